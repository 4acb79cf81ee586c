// Exact fractions of any size, so that the model and the rules needn't think about overflow.

import big { Integer }

// The bottom is positive. Fractions aren't reduced, so compare them with `compare`.
pub type Fraction { top: Integer, bottom: Integer }

pub fn whole(n: Int) -> Fraction {
  Fraction { top: Integer.from_int(n), bottom: Integer.from_int(1) }
}

pub fn Fraction.plus(self, other: Fraction) -> Fraction {
  top = @top.mul(other.bottom).add(other.top.mul(@bottom))
  Fraction { top, bottom: @bottom.mul(other.bottom) }
}

pub fn Fraction.minus(self, other: Fraction) -> Fraction {
  @plus(Fraction { top: other.top.neg(), bottom: other.bottom })
}

pub fn Fraction.times(self, other: Fraction) -> Fraction {
  Fraction { top: @top.mul(other.top), bottom: @bottom.mul(other.bottom) }
}

pub fn Fraction.over(self, other: Fraction) -> Fraction {
  require other.sign() != 0

  top = @top.mul(other.bottom).mul_int(other.sign())
  Fraction { top, bottom: @bottom.mul(other.top.abs()) }
}

pub fn Fraction.half(self) -> Fraction { @over(whole(2)) }

pub fn Fraction.sign(self) -> Int { @top.sign() }

pub fn Fraction.compare(self, other: Fraction) -> Int { @minus(other).sign() }

pub fn Fraction.is_from_0_to_1(self) -> Bool { @sign() >= 0 and @top.compare(@bottom) <= 0 }

pub fn Fraction.floor(self) -> Integer {
  (@top.div_rem_floor(@bottom) else panic("the bottom is positive")).quotient
}

// A point, or the difference between two.
pub data Vector { x: Fraction, y: Fraction }

pub fn vector(x: Int, y: Int) -> Vector { Vector { x: whole(x), y: whole(y) } }

pub fn Vector.minus(self, other: Vector) -> Vector {
  Vector { x: @x.minus(other.x), y: @y.minus(other.y) }
}

pub fn Vector.dot(self, other: Vector) -> Fraction { @x.times(other.x).plus(@y.times(other.y)) }

pub fn Vector.cross(self, other: Vector) -> Fraction { @x.times(other.y).minus(@y.times(other.x)) }

// The points `start + t * step`, for each t from 0 to 1.
pub data Stroke { start: Vector, step: Vector }

pub fn Stroke.at(self, t: Fraction) -> Vector {
  Vector { x: @start.x.plus(@step.x.times(t)), y: @start.y.plus(@step.y.times(t)) }
}

// The t at which this meets a stroke that isn't parallel to it.
pub fn Stroke.meeting(self, other: Stroke) -> Fraction? {
  turn = @step.cross(other.step)
  if turn.sign() == 0 { return none }

  gap = other.start.minus(@start)
  t = gap.cross(other.step).over(turn)
  if t.is_from_0_to_1() and gap.cross(@step).over(turn).is_from_0_to_1() { t } else { none }
}

// The t at which this is nearest to the point.
pub fn Stroke.nearest_to(self, point: Vector) -> Fraction {
  along = point.minus(@start).dot(@step)
  length = @step.dot(@step)
  if along.sign() <= 0 {
    whole(0)
  } else if along.compare(length) >= 0 {
    whole(1)
  } else {
    along.over(length)
  }
}

pub fn Stroke.squared_distance_to(self, point: Vector) -> Fraction {
  gap = point.minus(@at(@nearest_to(point)))
  gap.dot(gap)
}
