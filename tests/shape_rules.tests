// What users of shapes are promised, checked on the result alone.

import random
import snapround { Point, Polygon, RoundedShape, RoundedShapes, Shape }
import ./drawings { Fine }
import ./fractions { Vector, vector, whole }
import ./plane { Side, double_area, encloses, given_sides, is_close, sides, spelled, stroke }

// A point in each region that the edges enclose, since `encloses` looks just below an edge.
pub fn probes(rounded: RoundedShapes) -> List<Vector> {
  rounded.lines.edges.map(edge => Side { from: edge.from, to: edge.to }.middle())
}

// How many of the shape's polygons hold the point.
pub fn depth(shape: RoundedShape, point: Vector) -> Int {
  shape.polygons.count(polygon => {
    holes = polygon.holes.count(hole => encloses(sides(hole), point))
    is_in_outer = encloses(sides(polygon.outer), point)
    if holes > Int(is_in_outer) { panic("a hole overlaps another, or is outside its polygon") }
    is_in_outer and holes == 0
  })
}

fn expect_valid(rounded: RoundedShapes) {
  // No two of these cross, so rings that use each at most once can only touch at vertices.
  edges = rounded.lines.edges.map(edge => Side { from: edge.from, to: edge.to })
  points = probes(rounded)
  for shape in rounded.shapes {
    var unused = Set.of(edges)
    expect shape.polygons.map(polygon => spelled(polygon.outer)).is_sorted()
    expect points.all(point => depth(shape, point) <= 1)
    for polygon in shape.polygons {
      expect double_area(polygon.outer).sign() > 0
      expect polygon.holes.all(hole => double_area(hole).sign() < 0)
      expect polygon.holes.map(spelled).is_sorted() and is_one_piece(polygon)
      for ring in polygon.holes + [polygon.outer] {
        expect ring.size >= 3 and Set.of(ring).size == ring.size
        expect spelled(ring).min() == spelled(ring).first()
        for side in sides(ring) {
          expect unused.swap_remove(side) or unused.swap_remove(side.turned())
        }
      }
    }
  }
}

// The inside is cut in two if a ring touches twice a group of rings that touch each other.
pub fn is_one_piece(polygon: Polygon) -> Bool {
  var groups: List<List<Point>> = [polygon.outer]
  for hole in polygon.holes {
    if groups.any(group => hole.count(point => group.has(point)) > 1) { return false }
    touched = groups.filter(group => hole.any(point => group.has(point)))
    groups.retain(group => not touched.has(group))
    groups.push(hole + touched.flat_map(group => group))
  }

  true
}

test "a square isn't one piece if holes that touch reach across it" {
  outer = drawings.points([(0, 0), (4, 0), (4, 2), (4, 4), (0, 4), (0, 2)])
  left = drawings.points([(0, 2), (1, 3), (2, 2)])
  right = drawings.points([(2, 2), (3, 3), (4, 2)])
  expect is_one_piece(Polygon { outer, holes: [left] })
  expect not is_one_piece(Polygon { outer, holes: [left, right] })
}

fn expect_far_points_stay(shape: Shape, rounded: RoundedShape, spacing: Int, points: [Vector]) {
  given = shape.rings.flat_map(given_sides)
  for point in points {
    if depth(rounded, point) != Int(encloses(given, point)) {
      expect given.any(side => {
        is_close(stroke(side.from, side.to).squared_distance_to(point), spacing)
      })
    }
  }
}

test "polygons are valid, and only change the area near the sides" (seed: Int, spacing: Fine) {
  shapes = drawings.scribbles(seed, 12) + [drawings.mosaic(seed, 3, 5)]
  rounded = snapround.round_shapes(shapes, drawings.scattered(seed, 1, 12), spacing)
  expect_valid(rounded)

  points = List.filled_by(33 * 33, at => vector(at % 33 - 12, at / 33 - 12))
  for at, shape in shapes {
    expect_far_points_stay(shape, rounded.shapes[at], spacing, points)
  }
}

test "polygons are valid in a large mosaic" {
  expect_valid(snapround.round_shapes([drawings.mosaic(each(0..10), 8, 7)], [], each(1, 5)))
}

test "shapes that tile a square still do, with no gap or overlap" (seed: Int, spacing: Fine) {
  rounded = snapround.round_shapes(drawings.tiling(seed), drawings.scattered(seed, 2, 14), spacing)
  expect_valid(rounded)
  for point in probes(rounded) {
    is_in_middle = [point.x, point.y].all(n => n.times(n).compare(whole(50 * 50)) < 0)
    if is_in_middle { expect rounded.shapes.sum(shape => depth(shape, point)) == 1 }
  }
}

test "polygons don't depend on the rings' order, direction or start" (seed: Int, spacing: Fine) {
  shape = drawings.mosaic(seed, 6, 7)
  var rng = random.new(seed)
  var rings = shape.rings.map(ring => (ring[1..] + [ring[0]]).reversed())
  rng.shuffle(edit rings)
  expect snapround.round_shapes([Shape("turned", rings)], [], spacing).shapes[0].polygons
    == snapround.round_shapes([shape], [], spacing).shapes[0].polygons
}
