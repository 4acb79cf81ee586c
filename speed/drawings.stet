// Pieces of drawings that several of the checks use.

import snapround { Point, Segment }

pub const spacing = 10

pub fn segment(x1: Int, y1: Int, x2: Int, y2: Int) -> Segment {
  Segment("line", Point(x1, y1), Point(x2, y2))
}

pub fn points(pairs: [(Int, Int)]) -> List<Point> { pairs.map(((x, y)) => Point(x, y)) }

pub fn stroke(x: Int, y: Int) -> Segment { segment(x, y, x + 50, y + 30) }

// Short strokes in columns of 1,000. None meets another, so it's an easy drawing to round.
pub fn lattice(count: Size) -> List<Segment> {
  List.filled_by(count, at => stroke(at / 1000 * 100, at % 1000 * 100))
}
