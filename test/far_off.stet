// A few far-off segments at most double the time that a large drawing takes.

import snapround
import ./timing { expect_fast, spacing, stroke, strokes }

fn main() {
  near = strokes(1_000_000)
  var all = copy near
  for bits in 20..=61 { all.extend([stroke(1 << bits, 0), stroke(0, 1 << bits)]) }

  expect_fast("far-off strokes", near, 2, () => {
    snapround.round(all, spacing).edges.size == 1_000_084
  })
}
