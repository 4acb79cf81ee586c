// Drawings for tests to round.

import random
import snapround { Point, Segment, Shape }

// A spacing for small drawings, whose lines often touch its squares at a side or a corner.
pub type Fine = Int where 1 <= it <= 6

pub fn labeled(ends: [(Int, Int, Int, Int)]) -> List<Segment> {
  List.filled_by(ends.size, index => {
    (x1, y1, x2, y2) = ends[index]
    Segment("s{index}", Point(x1, y1), Point(x2, y2))
  })
}

// Returns `count` segments whose coordinates are from `-reach` to `reach`.
pub fn scattered(seed: Int, count: Size, reach: Int) -> List<Segment> {
  var rng = random.new(seed)
  labeled(
    List.filled_by(
      count,
      _ => (
        rng.between(-reach, reach),
        rng.between(-reach, reach),
        rng.between(-reach, reach),
        rng.between(-reach, reach),
      ),
    )
  )
}

pub fn points(pairs: [(Int, Int)]) -> List<Point> { pairs.map(((x, y)) => Point(x, y)) }

pub fn shape(label: Str, rings: [List<(Int, Int)>]) -> Shape {
  Shape(label, rings.map(ring => points(ring)))
}
