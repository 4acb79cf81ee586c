// A few families of parallel lines that meet but never cross take about as long as short strokes.

import random
import snapround { Point, Polygon, Segment, Shape }
import ./drawings { points, segment, spacing }
import ./timing { expect_fast_against_lattice }

// These drawings take up to ten times as long. Trying every pair takes hundreds of times as long.
const most_times_slower = 25.0

// The number of lines in a drawing that's drawn at random.
const drawn_lines = 60_000

// `rise` is how far up the seam each left arm starts, from its right arm.
fn time_chevrons(name: Str, rise: Int) {
  width = 10_000_000
  arms = List.filled_by(160_000, at => {
    y = at / 2 * 40
    if at % 2 == 0 {
      segment(0, y + rise, -width, y + width)
    } else {
      segment(0, y, width, y + width)
    }
  })

  expect_fast_against_lattice(
    name,
    most_times_slower,
    arms.size,
    () => snapround.round(arms, spacing),
    rounded => rounded.edges.size == arms.size and rounded.paths == arms.map(ends),
  )
}

fn ends(line: Segment) -> List<Point> { [line.from, line.to] }

// The outlines are `count` multiples of one with these corners.
fn time_outlines(name: Str, corners: [(Int, Int)], count: Size) {
  rings = List.filled_by(count, at => points(corners.map(((x, y)) => (x * (at + 1), y * (at + 1)))))
  shapes = rings.map(ring => Shape("outline", [ring]))
  expected = rings.map(outer => List.filled(1, Polygon { outer, holes: [] }))
  expect_fast_against_lattice(
    name,
    most_times_slower,
    count * corners.size,
    () => snapround.round_shapes(shapes, [], spacing),
    rounded => rounded.shapes.map(shape => shape.polygons) == expected,
  )
}

// A line that takes `length` steps from its start.
data Run { start: Point, step: Point, length: Int }

fn Run.at(self, steps: Int) -> Point {
  Point(@start.x + steps * @step.x, @start.y + steps * @step.y)
}

// Stacked zigzags, with a slope for each column.
fn zigzags(edit rng: random.Rng) -> List<Run> {
  (slopes, width) = (List.filled_by(rng.between(2, 5), _ => rng.between(-4, 4)), 1_000_000)
  List.filled_by(drawn_lines, at => {
    (column, row) = (at % slopes.size, at / slopes.size)
    start = Point(column * width, slopes[..column].sum() * width + row)
    Run { start, step: Point(1, slopes[column]), length: width }
  })
}

// Nested outlines, which have a corner on each of three or more rays, and needn't be convex.
fn outlines(edit rng: random.Rng) -> List<Run> {
  var corners = List<Point>()
  for at, ray in points([(1, 0), (1, 1), (0, 1), (-1, 0), (-1, -1), (0, -1)]) {
    reach = rng.between(1, 4)
    if at % 2 == 0 or rng.below(3) == 0 { corners.push(Point(reach * ray.x, reach * ray.y)) }
  }

  List.filled_by(drawn_lines, at => {
    (from, to, size) =
      (corners[at % corners.size], corners[(at + 1) % corners.size], at / corners.size + 1)
    Run {
      start: Point(from.x * size, from.y * size),
      step: Point(to.x - from.x, to.y - from.y),
      length: size,
    }
  })
}

// Two families whose lines end just short of each other's sides, by turns.
fn herringbone() -> List<Run> {
  List.filled_by(drawn_lines, at => {
    Run { start: Point(at, at), step: Point(at % 2, 1 - at % 2), length: 1_000_000 }
  })
}

// Where the runs are cut short, by a random amount.
type Trim = nowhere | at_the_end | at_both_ends

// Trims the runs, and then turns, stretches and shears the whole drawing. That makes no crossing,
// and leaves the lines so far apart that none is bent.
fn time_runs(name: Str, runs: [Run], trim: Trim, edit rng: random.Rng) {
  var across = Point(0, 0), up = Point(0, 0)
  while across.x * up.y == across.y * up.x {
    across = Point(rng.between(-3, 3), rng.between(-3, 3))
    up = Point(rng.between(-40, 40), rng.between(-40, 40))
  }

  lines = runs.map(run => {
    first = if trim == :at_both_ends { rng.below(run.length) } else { 0 }
    last = if trim == :nowhere { run.length } else { rng.between(first + 1, run.length) }
    [from, to] = [run.at(first), run.at(last)].map(point => {
      Point(
        100_000 * (point.x * across.x + point.y * up.x),
        100_000 * (point.x * across.y + point.y * up.y),
      )
    }) else panic("a line has two ends")

    if rng.below(4) == 0 { Segment("line", to, from) } else { Segment("line", from, to) }
  })

  expect_fast_against_lattice(
    "{name}, trimmed {trim.name}",
    most_times_slower,
    lines.size,
    () => snapround.round(lines, spacing),
    rounded => rounded.paths == lines.map(ends),
  )
}

fn main() {
  var rng = random.new(1)
  for _ in 0..3 {
    for trim in Trim.all {
      time_runs("zigzags", zigzags(edit rng), trim, edit rng)
      time_runs("outlines", outlines(edit rng), trim, edit rng)
      time_runs("herringbone", herringbone(), trim, edit rng)
    }
  }

  time_chevrons("chevrons", 0)
  time_chevrons("staggered chevrons", 20)
  time_outlines("triangles", [(-80, -40), (80, -40), (0, 80)], 80_000)
  time_outlines("parallelograms", [(-160, -40), (80, -40), (160, 40), (-80, 40)], 40_000)
}
