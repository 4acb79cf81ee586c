// Times the package on large drawings of several kinds. Its argument is the size of the largest.

import random
import snapround { Point, Segment }

const spacing = 10

// Short strokes all over a sheet, as on a map.
fn strokes(count: Size) -> List<Segment> { scattered(count, 100 * count.isqrt(), 100) }

// Long lines, which cross each other all over the sheet.
fn tangle(count: Size) -> List<Segment> { scattered(count, 1_000_000, 1_000_000) }

fn scattered(count: Size, width: Int, reach: Int) -> List<Segment> {
  var rng = random.new(1)
  List.filled_by(count, _ => {
    from = Point(rng.below(width), rng.below(width))
    to = Point(from.x + rng.between(-reach, reach), from.y + rng.between(-reach, reach))
    Segment("stroke", from, to)
  })
}

// Long diagonals that never cross, though their bounding boxes all overlap.
fn hatching(count: Size) -> List<Segment> {
  length = 100 * count
  List.filled_by(count, at => Segment("hatch", Point(30 * at, 0), Point(30 * at + length, length)))
}

// The same diagonals, each starting and ending where it likes.
fn ragged(count: Size) -> List<Segment> {
  var rng = random.new(1)
  List.filled_by(count, at => {
    start = rng.below(100 * count)
    end = start + 100 + rng.below(100 * count)
    Segment("hatch", Point(30 * at + start, start), Point(30 * at + end, end))
  })
}

// Long lines from one point.
fn fan(count: Size) -> List<Segment> {
  List.filled_by(count, at => Segment("ray", Point(0, 0), Point(30 * at, 30 * (count - at))))
}

// Long lines that all cross at one point. This is the worst kind, as every pair is looked at.
fn star(count: Size) -> List<Segment> {
  fan(count).map(ray => Segment("spoke", Point(-ray.to.x, -ray.to.y), ray.to))
}

fn time(name: Str, segments: [Segment]) {
  start = Clock.monotonic()
  edges = snapround.round(segments, spacing).edges.size
  elapsed = Clock.monotonic() - start
  Console.print("{name}: {segments.size} segments, {edges} edges, {elapsed.ms()} ms")
}

fn main() -> u8 {
  count = Size.of(Env.args().first()?.to_int() else -1) else {
    Log.line("usage: bench COUNT")
    return 2
  }

  time("strokes", strokes(count))
  time("hatching", hatching(count))
  time("ragged", ragged(count))
  time("fan", fan(count))
  time("tangle", tangle(3 * count.isqrt()))
  time("star", star(10 * count.isqrt()))
  0
}
