// Points and straight lines with integer coordinates, and exact tests of how they lie.

import ./exact

pub data Point { x: Int, y: Int }

// Points are ordered by x, and then by y.
pub Point is Ordered

pub fn Point.new(x: Int, y: Int) -> Point {
  claim result.x == x and result.y == y

  Point { x, y }
}

// The points from `from` to `to`, including both. The two may be equal.
pub data Line { from: Point, to: Point }

// An upright rectangle, including its sides.
pub data Rect { low: Point, high: Point }

pub fn Rect.at(point: Point) -> Rect {
  // Claims call this to name a square, so they wouldn't notice a slip in it.
  claim result.low == point and result.high == point

  Rect { low: point, high: point }
}

// The smallest rectangle that holds both.
pub fn Rect.joined(self, other: Rect) -> Rect {
  Rect {
    low: Point(min(@low.x, other.low.x), min(@low.y, other.low.y)),
    high: Point(max(@high.x, other.high.x), max(@high.y, other.high.y)),
  }
}

pub fn Rect.overlaps(self, other: Rect) -> Bool {
  @low.x <= other.high.x
    and other.low.x <= @high.x
    and @low.y <= other.high.y
    and other.low.y <= @high.y
}

pub fn Line.rect(self) -> Rect { Rect.at(@from).joined(Rect.at(@to)) }

// The longer side of the line's rectangle.
pub fn Line.extent(self) -> i128 { max(@dx().abs(), @dy().abs()) }

pub fn Line.dx(self) -> i128 { i128(@to.x) - @from.x }

pub fn Line.dy(self) -> i128 { i128(@to.y) - @from.y }

// Returns 1 if the point is to the left of the line, -1 if it's to the right, and 0 if it's in
// line.
pub fn Line.side_of(self, point: Point) -> Int {
  claim result == if @turn_to(point) < 0 { -1 } else if @turn_to(point) == 0 { 0 } else { 1 }

  exact.compare_products(@dx(), i128(point.y) - @from.y, @dy(), i128(point.x) - @from.x)
}

// Whether any of the rectangle is to the left of the line.
pub fn Line.has_on_left(self, rect: Rect) -> Bool {
  claim every point: Point {
    if rect.holds(point) and @turn_to(point) > 0 { result }
  }

  @side_of(@leftmost(rect.low, rect.high)) > 0
}

// Whether any of the rectangle is to the right of the line.
pub fn Line.has_on_right(self, rect: Rect) -> Bool {
  claim every point: Point {
    if rect.holds(point) and @turn_to(point) < 0 { result }
  }

  @side_of(@leftmost(rect.high, rect.low)) < 0
}

// The corner of a rectangle that's farthest to the left. Swapping `low` and `high` gives the
// opposite one.
fn Line.leftmost(self, low: Point, high: Point) -> Point {
  Point(if @dy() > 0 { low.x } else { high.x }, if @dx() > 0 { high.y } else { low.y })
}

// Whether each line goes from one side of the other to the opposite side. Lines that only touch or
// overlap don't cross.
pub fn Line.crosses(self, other: Line) -> Bool {
  claim result == are_crossing(self, other)

  @separates(other) and other.separates(self)
}

fn Line.separates(self, other: Line) -> Bool {
  claim result == @lies_between_ends_of(other)

  @side_of(other.from) * @side_of(other.to) < 0
}

// Orders the squares that this line passes by when it reaches them. Neither coordinate ever turns
// back along a line, so their centers are enough.
pub fn Line.reaches_first(self, a: Point, b: Point) -> Bool {
  if a.x != b.x {
    return if @from.x <= @to.x { a.x < b.x } else { a.x > b.x }
  }

  if @from.y <= @to.y { a.y < b.y } else { a.y > b.y }
}

// Claims are written in the terms below, whose numbers have no limit.

// This is spelled out, since the code's `<` depends on the order of Point's fields.
pub spec fn Point.is_before(self, other: Point) -> Bool {
  @x < other.x or (@x == other.x and @y < other.y)
}

// The number `top / bottom`.
pub spec data Fraction { top: Int, bottom: Int }

pub spec fn Fraction.is_from_0_to_1(self) -> Bool { @bottom > 0 and 0 <= @top <= @bottom }

// One minus this.
pub spec fn Fraction.rest(self) -> Fraction { Fraction { top: @bottom - @top, bottom: @bottom } }

// The point `(x / scale, y / scale)`, which may lie between the integers.
pub spec data Spot { x: Int, y: Int, scale: Int }

pub spec fn spot_at(point: Point) -> Spot { Spot { x: point.x, y: point.y, scale: 1 } }

// The spot that's `t` of the way along the line.
pub spec fn Line.at(self, t: Fraction) -> Spot {
  Spot {
    x: @from.x * t.bottom + (@to.x - @from.x) * t.top,
    y: @from.y * t.bottom + (@to.y - @from.y) * t.top,
    scale: t.bottom,
  }
}

pub spec fn Line.turned(self) -> Line { Line { from: @to, to: @from } }

pub spec fn Rect.holds(self, point: Point) -> Bool {
  @low.x <= point.x <= @high.x and @low.y <= point.y <= @high.y
}

// Twice the signed area of the triangle that the line makes with the point.
pub spec fn Line.turn_to(self, point: Point) -> Int {
  (@to.x - @from.x) * (point.y - @from.y) - (@to.y - @from.y) * (point.x - @from.x)
}

pub spec fn Line.lies_between_ends_of(self, other: Line) -> Bool {
  @turn_to(other.from) < 0 < @turn_to(other.to) or @turn_to(other.to) < 0 < @turn_to(other.from)
}

pub spec fn are_crossing(a: Line, b: Line) -> Bool {
  a.lies_between_ends_of(b) and b.lies_between_ends_of(a)
}

// How far along this line it crosses the other.
pub spec fn Line.time_of_crossing(self, other: Line) -> Fraction {
  (start, end) = (other.turn_to(@from), other.turn_to(@to))
  if start > end {
    Fraction { top: start, bottom: start - end }
  } else {
    Fraction { top: -start, bottom: end - start }
  }
}

pub spec fn crossing(a: Line, b: Line) -> Spot { a.at(a.time_of_crossing(b)) }

// The crossing is on both lines, so it's the same whichever is named first.
pub proof fn crossing_is_on_both(a: Line, b: Line) {
  require are_crossing(a, b)
  claim a.time_of_crossing(b).is_from_0_to_1() and b.time_of_crossing(a).is_from_0_to_1()
  claim crossing(a, b) == crossing(b, a)
}

pub proof fn crossing_lines_overlap(a: Line, b: Line) {
  require are_crossing(a, b)
  claim a.rect().overlaps(b.rect())

  crossing_is_on_both(a, b)
  stays_in_rect(a, a.time_of_crossing(b))
  stays_in_rect(b, b.time_of_crossing(a))
}

pub proof fn stays_in_rect(line: Line, t: Fraction) {
  require t.is_from_0_to_1()
  claim line.rect().low.x * t.bottom <= line.at(t).x <= line.rect().high.x * t.bottom
  claim line.rect().low.y * t.bottom <= line.at(t).y <= line.rect().high.y * t.bottom
}
