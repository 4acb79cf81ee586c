// A few far-off segments at most double the time that a large drawing takes.

import snapround
import ./drawings { lattice, spacing, stroke }
import ./timing { expect_fast_against_lattice }

const count = 1_000_000
const most_times_slower = 2.0

fn main() {
  var all = lattice(count)
  for bits in 20..=61 { all.extend([stroke(1 << bits, 0), stroke(0, 1 << bits)]) }

  expect_fast_against_lattice(
    "far-off strokes",
    most_times_slower,
    count,
    () => snapround.round(all, spacing),
    rounded => rounded.edges.size == 1_000_084,
  )
}
