// Short ways for tests to write points and lines.

import ./geometry { Line, Point }

pub fn point(x: Int, y: Int) -> Point { Point { x, y } }

pub fn line(x1: Int, y1: Int, x2: Int, y2: Int) -> Line {
  Line { from: point(x1, y1), to: point(x2, y2) }
}

// The lines from each corner to the next, and from the last to the first.
pub fn around(corners: [(Int, Int)]) -> List<Line> {
  List.filled_by(corners.size, at => {
    ((x1, y1), (x2, y2)) = (corners[at], corners[(at + 1) % corners.size])
    line(x1, y1, x2, y2)
  })
}
