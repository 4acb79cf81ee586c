// A few families of parallel lines that meet but never cross take about as long as short strokes.

import snapround { Point, Polygon, Segment, Shape }
import ./timing { expect_fast, points, segment, spacing, strokes }

// These drawings take up to five times as long. Trying every pair takes hundreds of times as long.
const most_times_slower = 15

// `rise` is how far up the seam each left arm starts, from its right arm.
fn time_chevrons(name: Str, rise: Int) {
  width = 10_000_000
  arms = List.filled_by(160_000, at => {
    y = at / 2 * 40
    if at % 2 == 0 {
      segment(0, y + rise, -width, y + width)
    } else {
      segment(0, y, width, y + width)
    }
  })

  expect_fast(name, strokes(arms.size), most_times_slower, () => {
    rounded = snapround.round(arms, spacing)
    rounded.edges.size == arms.size and rounded.paths == arms.map(ends)
  })
}

fn ends(line: Segment) -> List<Point> { [line.from, line.to] }

// The outlines are `count` multiples of one with these corners.
fn time_outlines(name: Str, corners: [(Int, Int)], count: Size) {
  rings = List.filled_by(count, at => points(corners.map(((x, y)) => (x * (at + 1), y * (at + 1)))))
  shapes = rings.map(ring => Shape("outline", [ring]))
  expected = rings.map(outer => List.filled(1, Polygon { outer, holes: [] }))
  expect_fast(name, strokes(count * corners.size), most_times_slower, () => {
    snapround.round_shapes(shapes, [], spacing).shapes.map(shape => shape.polygons) == expected
  })
}

fn main() {
  time_chevrons("chevrons", 0)
  time_chevrons("staggered chevrons", 20)
  time_outlines("triangles", [(-80, -40), (80, -40), (0, 80)], 80_000)
  time_outlines("parallelograms", [(-160, -40), (80, -40), (160, 40), (-80, 40)], 40_000)
}
