// The grid, and the squares around its points.
//
// Each grid point is the center of a square, and stands for that square. A square has its low x and
// low y sides but not the other two, so every point of the plane is in exactly one. The sides fall
// between two integers if the spacing is odd, so this module counts in halves of a unit.

import ./exact { Determinant }
import ./geometry { Line, Point, Rect }

pub type Spacing = Int where it >= 1

pub data Grid { spacing: Spacing }

// Returns the center of the point's square, or none if that doesn't fit in an Int.
pub fn Grid.snap(self, point: Point) -> Point? {
  Point { x: try @round_halves(2 * i128(point.x)), y: try @round_halves(2 * i128(point.y)) }
}

// Whether both ends can be snapped. Then so can every point between them.
pub fn Grid.can_snap(self, line: Line) -> Bool {
  @snap(line.from) is not none and @snap(line.to) is not none
}

// Returns the center of the square in which two lines cross, or none if that doesn't fit in an Int.
pub fn Grid.snap_crossing(self, line: Line, other: Line) -> Point? {
  require line.crosses(other)

  // The crossing is `part / whole` of the way along `line`.
  gap = Line { from: line.from, to: other.from }
  part = Determinant { a: gap.dx(), b: other.dy(), c: gap.dy(), d: other.dx() }
  whole = Determinant { a: line.dx(), b: other.dy(), c: line.dy(), d: other.dx() }

  // Rounding down to a half never leaves a square, since its sides are on halves.
  x_halves = 2 * i128(line.from.x) + exact.share(2 * line.dx(), part, whole)
  y_halves = 2 * i128(line.from.y) + exact.share(2 * line.dy(), part, whole)
  Point { x: try @round_halves(x_halves), y: try @round_halves(y_halves) }
}

// Returns the multiple of the spacing that's nearest to `halves / 2`, or none if it doesn't fit in
// an Int. A tie rounds up.
fn Grid.round_halves(self, halves: i128) -> Int? {
  Int.of((halves + @spacing).floor_div(2 * i128(@spacing)) * @spacing)
}

// Whether any point of the line is in the block of squares that are centered in `centers`.
pub fn Grid.passes(self, line: Line, centers: Rect) -> Bool {
  x = @passage(line.from.x, line.to.x, centers.low.x, centers.high.x)
  y = @passage(line.from.y, line.to.y, centers.low.y, centers.high.y)
  if not x.happens() or not y.happens() { return false }

  // A line that doesn't move along one axis is in that band all the way.
  if x.length == 0 or y.length == 0 { return true }
  x.starts_before_end_of(y) and y.starts_before_end_of(x)
}

// How a line goes through a band of columns or of rows. The numbers are distances along that axis,
// from the start of the line and in its direction. A line that's rising is already in the band at
// `enter` and out at `leave`. One that's falling is still out at `enter`, and still in at `leave`.
type Passage { enter: i128, leave: i128, length: i128, is_rising: Bool }

fn Grid.passage(self, from: Int, to: Int, low: Int, high: Int) -> Passage {
  low_side = 2 * (i128(low) - from) - @spacing
  high_side = 2 * (i128(high) - from) + @spacing
  change = 2 * (i128(to) - from)
  if change >= 0 {
    Passage { enter: low_side, leave: high_side, length: change, is_rising: true }
  } else {
    Passage { enter: -high_side, leave: -low_side, length: -change, is_rising: false }
  }
}

// Whether the line is in the band somewhere between its two ends.
fn Passage.happens(self) -> Bool {
  if @is_rising { @enter <= @length and @leave > 0 } else { @enter < @length and @leave >= 0 }
}

// Whether the line is in this band before it's out of the other.
fn Passage.starts_before_end_of(self, other: Passage) -> Bool {
  order = exact.compare_products(@enter, other.length, other.leave, @length)
  order < 0 or (order == 0 and @is_rising and not other.is_rising)
}
