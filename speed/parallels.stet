// Lines that lie side by side and never cross take about as long as any other lines that don't.
//
// No claim is about time. So this draws such lines at many slopes and lengths, and compares each
// drawing's time with that of as many short lines, which makes it fair on a slow machine.

import random
import snapround { Point, Rounded, Segment }
import ./drawings { spacing }
import ./timing { expect_fast }

const count = 40_000

// These drawings take up to three times as long. Trying every pair takes hundreds of times as long.
const most_times_slower = 25.0

// Rows of lines that run along `step`. A row has `dashes` lines, each within its own `length`
// steps. An end may be up to `wobble` steps to one side of its row.
data Field { step: Point, length: Int, dashes: Int, wobble: Int, row_gap: Int }

fn Field.point(self, along: Int, across: Int) -> Point {
  Point(along * @step.x - across * @step.y, along * @step.y + across * @step.x)
}

fn Field.draw(self, edit rng: random.Rng) -> List<Segment> {
  List.filled_by(count, at => {
    (along, across) = (at % @dashes * 2 * @length, at / @dashes * @row_gap)
    from = @point(along + rng.below(@length), across + rng.between(0, @wobble))
    to = @point(along + rng.below(@length), across + rng.between(0, @wobble))
    Segment("line", from, to)
  })
}

// Returns each field with the spacing to round it to.
fn fields(edit rng: random.Rng) -> List<(Field, Int)> {
  var all = List<(Field, Int)>()
  slopes = List.filled_by(4, _ => Point(rng.between(1, 30), rng.between(-30, 30)))
  for step in slopes + [Point(1, 0), Point(0, 1)] {
    for dashes in [1, rng.between(2, 10)] {
      length = 1 << rng.between(24, 48)
      all.push((Field { step, length, dashes, wobble: 20 * rng.below(2), row_gap: 50 }, spacing))
    }

    // These lie on top of each other, on a grid so coarse that they take no steps.
    all.push((Field { step, length: 1 << 20, dashes: 1, wobble: 0, row_gap: 0 }, 1 << 30))
  }

  all
}

fn bends_no_line(rounded: Rounded) -> Bool { rounded.paths.all(path => path.size <= 2) }

fn main() {
  var rng = random.new(1)
  short = Field { step: Point(1, 0), length: 100, dashes: count.isqrt(), wobble: 0, row_gap: 200 }
  short_lines = short.draw(edit rng)
  for (field, grid_spacing) in fields(edit rng) {
    lines = field.draw(edit rng)
    expect_fast(
      "{field}",
      most_times_slower,
      () => snapround.round(short_lines, spacing),
      () => snapround.round(lines, grid_spacing),
      (easy, rounded) => bends_no_line(easy) and bends_no_line(rounded),
    )
  }
}
