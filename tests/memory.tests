// A few segments add little to the memory that a drawing needs, wherever they are.

import random
import sim
import snapround { Point, Segment }

// This counts memory that's freed again too, so it also grows with each level of a tree.
fn bytes_to_round(segments: [Segment]) -> Int {
  sim.bytes_allocated(() => { _ = snapround.round(segments, 10) })
}

fn stroke(x: Int, y: Int, rise: Int) -> Segment {
  Segment("stroke", Point(x, y), Point(x + 50, y + rise))
}

test "far-off segments add at most half to the memory that's allocated" {
  (columns, rise) = each((60, 30), (1, 30), (4000, 0))
  near = List.filled_by(4000, at => stroke(at % columns * 100, at / columns * 100, rise))

  // They go off along up to four rays, at distances that at least double.
  var rng = random.new(each(0..6)), far = List<Segment>()
  for _ in 0..rng.between(1, 4) {
    (dx, dy) = rng.choice([(1, 0), (0, 1), (-1, 0), (0, -1), (1, 1), (1, -1), (-1, -1)])
      else panic("there are some")
    for bits in 20..=61 {
      if rng.below(4) > 0 { far.push(stroke(dx * (1 << bits), dy * (1 << bits), rise)) }
    }
  }

  expect 2 * bytes_to_round(near + far) <= 3 * bytes_to_round(near)
}
