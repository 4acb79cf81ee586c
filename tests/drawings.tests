// Drawings for tests to round.

import random
import snapround { Point, Segment, Shape }

pub const highest = Int.max_value()
pub const lowest = Int.min_value()

// A spacing for small drawings, whose lines often touch its squares at a side or a corner.
pub type Fine = Int where 1 <= it <= 6

pub fn labeled(ends: [(Int, Int, Int, Int)]) -> List<Segment> {
  List.filled_by(ends.size, index => {
    (x1, y1, x2, y2) = ends[index]
    Segment("s{index}", Point(x1, y1), Point(x2, y2))
  })
}

// Returns `count` segments whose coordinates are from `-reach` to `reach`.
pub fn scattered(seed: Int, count: Size, reach: Int) -> List<Segment> {
  var rng = random.new(seed)
  labeled(
    List.filled_by(
      count,
      _ => (
        rng.between(-reach, reach),
        rng.between(-reach, reach),
        rng.between(-reach, reach),
        rng.between(-reach, reach),
      ),
    )
  )
}

pub fn points(pairs: [(Int, Int)]) -> List<Point> { pairs.map(((x, y)) => Point(x, y)) }

pub fn square(a: Int, b: Int) -> List<(Int, Int)> { [(a, a), (b, a), (b, b), (a, b)] }

pub fn shape(label: Str, rings: [List<(Int, Int)>]) -> Shape {
  Shape(label, rings.map(ring => points(ring)))
}

// Returns two shapes of up to three rings, each of up to five points from `-reach` to `reach`.
pub fn scribbles(seed: Int, reach: Int) -> List<Shape> {
  var rng = random.new(seed)
  List.filled_by(2, index => {
    rings = List.filled_by(rng.between(1, 3 - index), _ => {
      List.filled_by(rng.between(0, 5), _ => {
        Point(rng.between(-reach, reach), rng.between(-reach, reach))
      })
    })

    Shape("shape {index}", rings)
  })
}

// Returns a shape of triangles that each fill half a cell of a small lattice, within a few frames.
// It's rich in holes, islands and rings that touch.
pub fn mosaic(seed: Int, cells: Int, cell_width: Int) -> Shape {
  var rng = random.new(seed), rings = List<List<Point>>()
  for margin in 0..rng.between(0, 3) {
    (low, high) = ((margin - 1) * cell_width, (cells + 1 - margin) * cell_width)
    rings.push(points([(low, low), (high, low), (high, high), (low, high)]))
  }

  for _ in 0..rng.between(1, cells * cells) {
    (x, y) = (rng.below(cells), rng.below(cells))
    var corners = points([(x, y), (x + 1, y), (x + 1, y + 1), (x, y + 1)])
    corners.remove(rng.below(4))
    rings.push(corners.map(corner => Point(corner.x * cell_width, corner.y * cell_width)))
  }

  Shape("mosaic", rings)
}

// Returns a few rectangles on a small lattice, so that their sides often run together or cross.
pub fn rectangles(seed: Int) -> List<Shape> {
  var rng = random.new(seed)
  List.filled_by(rng.between(2, 5), index => {
    (left, bottom) = (4 * rng.below(3), 4 * rng.below(3))
    (right, top) = (left + 4 * rng.between(1, 3), bottom + 4 * rng.between(1, 3))
    shape("shape {index}", [[(left, bottom), (right, bottom), (right, top), (left, top)]])
  })
}

// Returns shapes that cover the square from -100 to 100 with no gap or overlap. In the middle are
// thin triangles, which often have a corner partway along a neighbor's side.
pub fn tiling(seed: Int) -> List<Shape> {
  var rng = random.new(seed)
  middle = points([(-12, -12), (12, -12), (12, 12), (-12, 12)])
  var triangles: List<List<Point>> = [middle[..3], middle[2..] + [middle[0]]]
  for _ in 0..rng.between(1, 20) {
    at = rng.below(triangles.size)
    rng.shuffle(edit triangles[at])
    (a, b, c) = (triangles[at][0], triangles[at][1], triangles[at][2])
    steps = (b.x - a.x).gcd(b.y - a.y)
    if steps < 2 { continue }

    step = rng.between(1, steps - 1)
    cut = Point(a.x + (b.x - a.x) / steps * step, a.y + (b.y - a.y) / steps * step)
    triangles[at] = [a, cut, c]
    triangles.push([cut, b, c])
  }

  var shapes = List.filled_by(4, index => Shape("shape {index}", []))
  shapes[0].rings = [middle, points([(-100, -100), (100, -100), (100, 100), (-100, 100)])]
  for triangle in triangles { shapes[rng.below(shapes.size)].rings.push(triangle) }

  shapes
}
