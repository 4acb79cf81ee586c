// Helps scripts and benchmarks to time a drawing against an easy one, which is fair on a slow
// machine.

import snapround { Point, Segment }

pub const spacing = 10

// One slow run may be the machine's fault.
const tries = 3

pub fn segment(x1: Int, y1: Int, x2: Int, y2: Int) -> Segment {
  Segment("line", Point(x1, y1), Point(x2, y2))
}

pub fn points(pairs: [(Int, Int)]) -> List<Point> { pairs.map(((x, y)) => Point(x, y)) }

pub fn stroke(x: Int, y: Int) -> Segment { segment(x, y, x + 50, y + 30) }

// Short strokes in columns of 1,000.
pub fn strokes(count: Size) -> List<Segment> {
  List.filled_by(count, at => stroke(at / 1000 * 100, at % 1000 * 100))
}

// Panics unless `is_right` returns true, in at most `times` as long as `easy` takes to round.
pub fn expect_fast<E>(name: Str, easy: [Segment], times: Int, is_right: fn() -> Bool fails E) {
  for _ in 0..tries {
    start = Clock.monotonic()
    _ = snapround.round(easy, spacing)
    middle = Clock.monotonic()
    if not is_right() { panic("{name}: the answer is wrong") }

    (usual, elapsed) = (middle - start, Clock.monotonic() - middle)
    Console.print("{name}: {elapsed.ms()} ms, against {usual.ms()} ms")
    if elapsed <= usual * times { return }
  }

  panic("{name}: it's too slow")
}
