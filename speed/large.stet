// Rounds the drawings in README.md's table at their full size, and prints how long each takes.
//
// The claims would still hold if the trees ruled nothing out, but then this would take hours. It
// takes about 35 s, so the limit in test/large.sh leaves room for a slow machine.

import random
import snapround { Point, Segment }
import ./drawings { spacing }
import ./timing { timed }

// Short strokes all over a sheet, as on a map.
fn scattered_strokes(count: Size) -> List<Segment> { scattered(count, 100 * count.isqrt(), 100) }

// Long lines, which cross each other all over the sheet.
fn tangle(count: Size) -> List<Segment> { scattered(count, 1_000_000, 1_000_000) }

fn scattered(count: Size, width: Int, reach: Int) -> List<Segment> {
  var rng = random.new(1)
  List.filled_by(count, _ => {
    from = Point(rng.below(width), rng.below(width))
    to = Point(from.x + rng.between(-reach, reach), from.y + rng.between(-reach, reach))
    Segment("stroke", from, to)
  })
}

// Long diagonals that never cross, though their bounding boxes all overlap.
fn hatching(count: Size) -> List<Segment> {
  length = 100 * count
  List.filled_by(count, at => Segment("hatch", Point(30 * at, 0), Point(30 * at + length, length)))
}

// The same diagonals, each starting and ending where it likes.
fn ragged(count: Size) -> List<Segment> {
  var rng = random.new(1)
  List.filled_by(count, at => {
    start = rng.below(100 * count)
    end = start + 100 + rng.below(100 * count)
    Segment("hatch", Point(30 * at + start, start), Point(30 * at + end, end))
  })
}

// Long lines from one point.
fn fan(count: Size) -> List<Segment> {
  List.filled_by(count, at => Segment("ray", Point(0, 0), Point(30 * at, 30 * (count - at))))
}

// Long lines that all cross at one point. This is the worst kind, as every pair is looked at.
fn star(count: Size) -> List<Segment> {
  fan(count).map(ray => Segment("spoke", Point(-ray.to.x, -ray.to.y), ray.to))
}

fn time_drawing(name: Str, segments: [Segment], edges: Int) {
  (rounded, elapsed) = timed(() => snapround.round(segments, spacing))
  Console.print("{name}: {segments.size} segments, {rounded.edges.size} edges, {elapsed.ms()} ms")
  if rounded.edges.size != edges { panic("{name}: there should be {edges} edges") }
}

fn main() {
  // A hatch or a ray is one edge, and a spoke is two. The other counts are from an earlier run.
  time_drawing("scattered strokes", scattered_strokes(1_000_000), edges: 1_395_880)
  time_drawing("hatching", hatching(1_000_000), edges: 1_000_000)
  time_drawing("ragged", ragged(1_000_000), edges: 1_000_000)
  time_drawing("fan", fan(1_000_000), edges: 1_000_000)
  time_drawing("tangle", tangle(3_000), edges: 1_125_275)
  time_drawing("star", star(10_000), edges: 20_000)
}
