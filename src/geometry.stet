// Points and straight lines with integer coordinates, and exact tests of how they lie.

import ./exact

pub data Point { x: Int, y: Int }

// Points are ordered by x, and then by y.
pub Point is Ordered

pub fn Point.new(x: Int, y: Int) -> Point { Point { x, y } }

// The points from `from` to `to`, including both. The two may be equal.
pub data Line { from: Point, to: Point }

// An upright rectangle, including its sides.
pub data Rect { low: Point, high: Point }

pub fn Rect.at(point: Point) -> Rect { Rect { low: point, high: point } }

// The smallest rectangle that holds both.
pub fn Rect.joined(self, other: Rect) -> Rect {
  Rect {
    low: Point(min(@low.x, other.low.x), min(@low.y, other.low.y)),
    high: Point(max(@high.x, other.high.x), max(@high.y, other.high.y)),
  }
}

pub fn Rect.overlaps(self, other: Rect) -> Bool {
  @low.x <= other.high.x
    and other.low.x <= @high.x
    and @low.y <= other.high.y
    and other.low.y <= @high.y
}

pub fn Line.rect(self) -> Rect { Rect.at(@from).joined(Rect.at(@to)) }

// The longer side of the line's rectangle.
pub fn Line.extent(self) -> i128 { max(@dx().abs(), @dy().abs()) }

pub fn Line.dx(self) -> i128 { i128(@to.x) - @from.x }

pub fn Line.dy(self) -> i128 { i128(@to.y) - @from.y }

// Returns 1 if the point is to the left of the line, -1 if it's to the right, and 0 if it's in
// line.
pub fn Line.side_of(self, point: Point) -> Int {
  exact.compare_products(@dx(), i128(point.y) - @from.y, @dy(), i128(point.x) - @from.x)
}

// Whether any of the rectangle is to the left of the line.
pub fn Line.has_on_left(self, rect: Rect) -> Bool { @side_of(@leftmost(rect.low, rect.high)) > 0 }

// Whether any of the rectangle is to the right of the line.
pub fn Line.has_on_right(self, rect: Rect) -> Bool { @side_of(@leftmost(rect.high, rect.low)) < 0 }

// The corner of a rectangle that's farthest to the left. Swapping `low` and `high` gives the
// opposite one.
fn Line.leftmost(self, low: Point, high: Point) -> Point {
  Point(if @dy() > 0 { low.x } else { high.x }, if @dx() > 0 { high.y } else { low.y })
}

// Whether each line goes from one side of the other to the opposite side. Lines that only touch or
// overlap don't cross.
pub fn Line.crosses(self, other: Line) -> Bool { @separates(other) and other.separates(self) }

fn Line.separates(self, other: Line) -> Bool { @side_of(other.from) * @side_of(other.to) < 0 }

// Orders the squares that this line passes by when it reaches them. Neither coordinate ever turns
// back along a line, so their centers are enough.
pub fn Line.reaches_first(self, a: Point, b: Point) -> Bool {
  if a.x != b.x {
    return if @from.x <= @to.x { a.x < b.x } else { a.x > b.x }
  }

  if @from.y <= @to.y { a.y < b.y } else { a.y > b.y }
}
