// Exact geometry for the models and the rules. It calls none of the package's code.

import snapround { Point, RoundedShape }
import ./fractions { Fraction, Stroke, Vector, vector, whole }

pub fn stroke(from: Point, to: Point) -> Stroke {
  start = vector(from.x, from.y)
  Stroke { start, step: vector(to.x, to.y).minus(start) }
}

// Whether the distance is at most half a square's diagonal.
pub fn is_close(squared_distance: Fraction, spacing: Int) -> Bool {
  diagonal = vector(spacing, spacing)
  squared_distance.compare(diagonal.dot(diagonal).over(whole(4))) <= 0
}

pub data Side { from: Point, to: Point }

// The sides of a ring that's given to the package.
pub fn given_sides(ring: [Point]) -> List<Side> {
  is_closed = ring.size >= 2 and ring.first() == ring.last()
  sides(ring[..ring.size - Int(is_closed)])
}

pub fn sides(ring: [Point]) -> List<Side> {
  List.filled_by(ring.size, at => Side { from: ring[at], to: ring[(at + 1) % ring.size] })
}

pub fn rings_of(shape: RoundedShape) -> List<List<Point>> {
  shape.polygons.flat_map(polygon => polygon.holes + [polygon.outer])
}

// The ring as something that sorts by x and then y, whatever Point's own order is.
pub fn spelled(ring: [Point]) -> List<(Int, Int)> { ring.map(point => (point.x, point.y)) }

// This is 1 if `b` heads to the left of `a`, -1 if to the right, and 0 if they're parallel.
pub fn turn(a: Side, b: Side) -> Int {
  stroke(a.from, a.to).step.cross(stroke(b.from, b.to).step).sign()
}

// This is positive if the ring runs counterclockwise.
pub fn double_area(ring: [Point]) -> Fraction {
  var total = whole(0)
  for side in sides(ring) {
    total = total.plus(vector(side.from.x, side.from.y).cross(vector(side.to.x, side.to.y)))
  }

  total
}

// Whether a ray down from the point crosses the sides an odd number of times. A point that's on a
// side counts as just below it, or just to the right of an upright one.
pub fn encloses(all: [Side], point: Vector) -> Bool {
  column = point.x.floor().to_int() else panic("the point is among the sides")
  crossed = all.count(side => {
    (left, right) = if side.from.x < side.to.x {
      (side.from, side.to)
    } else {
      (side.to, side.from)
    }

    left.x <= column < right.x
      and stroke(left, right).step.cross(point.minus(vector(left.x, left.y))).sign() > 0
  })

  crossed % 2 == 1
}

pub fn Side.holds(self, point: Point) -> Bool {
  min(@from.x, @to.x) <= point.x <= max(@from.x, @to.x)
    and min(@from.y, @to.y) <= point.y <= max(@from.y, @to.y)
    and turn(self, Side { from: @from, to: point }) == 0
}

// Whether each has its ends on opposite sides of the other.
pub fn Side.crosses(self, other: Side) -> Bool { @separates(other) and other.separates(self) }

fn Side.separates(self, other: Side) -> Bool {
  turn(self, Side { from: @from, to: other.from }) * turn(self, Side { from: @from, to: other.to })
    < 0
}

pub fn Side.middle(self) -> Vector { stroke(@from, @to).at(whole(1).half()) }

pub fn Side.turned(self) -> Side { Side { from: @to, to: @from } }
