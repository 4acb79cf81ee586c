// The grid, and the squares around its points.
//
// Each grid point is the center of a square, and stands for that square. A square has its low x and
// low y sides but not the other two, so every point of the plane is in exactly one. The sides fall
// between two integers if the spacing is odd, so this module counts in halves of a unit.

part proofs/grid

import ./exact { Determinant }
import ./geometry { Fraction, Line, Point, Rect, Spot, are_crossing, crossing, spot_at }

pub type Spacing = Int where it >= 1

// Twice a coordinate, or twice a number between two coordinates.
type Halves = i128 where -0x1_0000_0000_0000_0000 <= it < 0x1_0000_0000_0000_0000

pub data Grid { spacing: Spacing }

// Returns the center of the point's square, or none if that doesn't fit in an Int.
pub fn Grid.snap(self, point: Point) -> Point? {
  claim every center: Point { (result == center) == @rounds(spot_at(point), center) }

  @snap_halves(2 * i128(point.x), 2 * i128(point.y))
}

// Whether both ends can be snapped. Then so can every point between them.
pub fn Grid.can_snap(self, line: Line) -> Bool {
  claim result == @has_squares_for(line)

  @snap(line.from) is not none and @snap(line.to) is not none
}

// Returns the center of the square in which two lines cross, or none if that doesn't fit in an Int.
pub fn Grid.snap_crossing(self, line: Line, other: Line) -> Point? {
  proved require are_crossing(line, other)
  claim every center: Point { (result == center) == @rounds(crossing(line, other), center) }
  claim never panics except ["deep recursion"]

  // The crossing is `part / whole` of the way along `line`.
  gap = Line { from: line.from, to: other.from }
  part = Determinant { a: gap.dx(), b: other.dy(), c: gap.dy(), d: other.dx() }
  whole = Determinant { a: line.dx(), b: other.dy(), c: line.dy(), d: other.dx() }

  // Rounding down to a half never leaves a square, since its sides are on halves.
  x_halves = 2 * i128(line.from.x) + exact.share(2 * line.dx(), part, whole)
  y_halves = 2 * i128(line.from.y) + exact.share(2 * line.dy(), part, whole)
  spec spot = crossing(line, other)
  prove x_halves * spot.scale <= 2 * spot.x < (x_halves + 1) * spot.scale
  prove y_halves * spot.scale <= 2 * spot.y < (y_halves + 1) * spot.scale
  prove every center: Point {
    @covers(Rect.at(center), spot)
      == @covers(Rect.at(center), Spot { x: x_halves, y: y_halves, scale: 2 })
  }

  @snap_halves(x_halves, y_halves)
}

fn Grid.snap_halves(self, x: Halves, y: Halves) -> Point? {
  claim every center: Point {
    (result == center) == @rounds(Spot { x, y, scale: 2 }, center)
  }

  Point { x: try @round_halves(x), y: try @round_halves(y) }
}

// Returns the multiple of the spacing that's nearest to `halves / 2`, or none if it doesn't fit in
// an Int. A tie rounds up.
fn Grid.round_halves(self, halves: Halves) -> Int? {
  claim every n: Int {
    (result == n) == (n % @spacing == 0 and 2 * n - @spacing <= halves < 2 * n + @spacing)
  }

  // Going up by half a square makes it a matter of rounding down.
  raised = (halves + @spacing).floor_div(2)
  nearest = raised - raised.floor_mod(@spacing)
  prove nearest % @spacing == 0
  Int.of(nearest)
}

// Whether any point of the line is in the block of squares that are centered in `centers`.
pub fn Grid.passes(self, line: Line, centers: Rect) -> Bool {
  claim if centers.holds(centers.low) and result { @meets(line, centers) }
  claim if @meets(line, centers) { result }

  x = @passage(line.from.x, line.to.x, centers.low.x, centers.high.x)
  y = @passage(line.from.y, line.to.y, centers.low.y, centers.high.y)
  prove every t: Fraction {
    @covers(centers, line.at(t)) == (x.includes(t) and y.includes(t))
  }

  prove if centers.holds(centers.low) and coincide(x, y) { @meets(line, centers) } by {
    coinciding_shares_time(x, y)
  }

  if not x.happens() or not y.happens() { return false }

  // A line that doesn't move along one axis is in that span all the way.
  if x.length == 0 or y.length == 0 { return true }
  x.starts_before_end_of(y) and y.starts_before_end_of(x)
}

// How a line goes through a span of columns or of rows. The numbers are distances along that axis,
// from the start of the line and in its direction. A line that's rising is already in the span at
// `enter` and out at `leave`. One that's falling is still out at `enter`, and still in at `leave`.
type Passage { enter: i128, leave: i128, length: i128, is_rising: Bool }

fn Grid.passage(self, from: Int, to: Int, low: Int, high: Int) -> Passage {
  claim result.is_proper() and if low <= high { result.enter < result.leave }
  claim every t: Fraction {
    result.includes(t) == @span_holds(low, high, from * t.bottom + (to - from) * t.top, t.bottom)
  }

  low_side = 2 * (i128(low) - from) - @spacing
  high_side = 2 * (i128(high) - from) + @spacing
  change = 2 * (i128(to) - from)
  if change >= 0 {
    Passage { enter: low_side, leave: high_side, length: change, is_rising: true }
  } else {
    Passage { enter: -high_side, leave: -low_side, length: -change, is_rising: false }
  }
}

// Whether the line is in the span somewhere between its two ends.
fn Passage.happens(self) -> Bool {
  if @is_rising { @enter <= @length and @leave > 0 } else { @enter < @length and @leave >= 0 }
}

// Whether the line is in this span before it's out of the other.
fn Passage.starts_before_end_of(self, other: Passage) -> Bool {
  claim result == @starts_in_time_for(other)

  order = exact.compare_products(@enter, other.length, other.leave, @length)
  order < 0 or (order == 0 and @is_rising and not other.is_rising)
}

// Claims are written in the terms below.

pub spec fn Grid.has(self, point: Point) -> Bool {
  point.x % @spacing == 0 and point.y % @spacing == 0
}

// Whether the spot is in the block of squares that are centered in `centers`.
pub spec fn Grid.covers(self, centers: Rect, spot: Spot) -> Bool {
  @span_holds(centers.low.x, centers.high.x, spot.x, spot.scale)
    and @span_holds(centers.low.y, centers.high.y, spot.y, spot.scale)
}

// Whether `value / scale` is in the span of columns, or of rows, that are centered from `low` to
// `high`.
pub spec fn Grid.span_holds(self, low: Int, high: Int, value: Int, scale: Int) -> Bool {
  (2 * low - @spacing) * scale <= 2 * value < (2 * high + @spacing) * scale
}

// Whether the spot is in the square of the grid point `center`.
pub spec fn Grid.rounds(self, spot: Spot, center: Point) -> Bool {
  @has(center) and @covers(Rect.at(center), spot)
}

// Whether the centers of the squares at both ends fit in an Int.
pub spec fn Grid.has_squares_for(self, line: Line) -> Bool {
  (any center: Point { @rounds(spot_at(line.from), center) })
    and any center: Point { @rounds(spot_at(line.to), center) }
}

pub spec fn Grid.meets(self, line: Line, centers: Rect) -> Bool {
  any t: Fraction { t.is_from_0_to_1() and @covers(centers, line.at(t)) }
}
