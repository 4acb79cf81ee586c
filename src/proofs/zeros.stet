// A fixed-point argument about linear functions on a square, with no grid in it.
//
// Choosing a place on each of two segments chooses a place in a unit square, and the gap between
// the two places is linear there. The segments meet where that gap is zero. If two such gaps agree
// in sign all around the square's border, in x or in y, and one has a zero, then so has the other.

// The place `(a / whole, b / whole)`.
pub spec data Place { a: Int, b: Int, whole: Int }

pub spec fn Place.is_in_square(self) -> Bool {
  @whole > 0 and 0 <= @a <= @whole and 0 <= @b <= @whole
}

pub spec fn Place.is_on_border(self) -> Bool {
  @is_in_square() and (@a == 0 or @a == @whole or @b == 0 or @b == @whole)
}

pub spec data Linear { base: Int, per_a: Int, per_b: Int }

// The function's value, times `place.whole`.
pub spec fn Linear.at(self, place: Place) -> Int {
  @base * place.whole + @per_a * place.a + @per_b * place.b
}

pub spec data Gap { x: Linear, y: Linear }

pub spec fn Gap.is_zero_at(self, place: Place) -> Bool {
  place.is_in_square() and @x.at(place) == 0 and @y.at(place) == 0
}

pub spec fn Gap.determinant(self) -> Int { @x.per_a * @y.per_b - @x.per_b * @y.per_a }

pub spec fn have_same_sign(a: Int, b: Int) -> Bool { (a > 0 and b > 0) or (a < 0 and b < 0) }

pub spec fn agree_at(one: Gap, other: Gap, place: Place) -> Bool {
  have_same_sign(one.x.at(place), other.x.at(place))
    or have_same_sign(one.y.at(place), other.y.at(place))
}

pub spec fn agree_on_border(one: Gap, other: Gap) -> Bool {
  every place: Place {
    if place.is_on_border() { agree_at(one, other, place) }
  }
}

// Where `other` is zero, given that `one` is zero at `place`.
pub spec fn moved_zero(one: Gap, other: Gap, place: Place) -> Place {
  slide(slide(place, one.x, other.y), other.y, other.x)
}

pub proof fn zero_survives(one: Gap, other: Gap, place: Place) {
  require one.is_zero_at(place), agree_on_border(one, other)
  claim other.is_zero_at(moved_zero(one, other, place))
  claim not moved_zero(one, other, place).is_on_border() and other.determinant() != 0

  halfway = slide(place, one.x, other.y)

  slide_finds_zero(place, one.x, one.y, other.y)
  slide_finds_zero(halfway, other.y, one.x, other.x)
  zero_is_single(one, other, moved_zero(one, other, place))
}

// Otherwise there would be a whole line of zeros, which would reach the border.
proof fn zero_is_single(one: Gap, other: Gap, place: Place) {
  require other.is_zero_at(place), agree_on_border(one, other)
  claim other.determinant() != 0

  heading = if other.x.per_a == 0 and other.x.per_b == 0 { level(other.y) } else { level(other.x) }
  exit_is_on_border(place, heading)
  value_at_exit(place, heading, other.x)
  value_at_exit(place, heading, other.y)
}

spec data Heading { a: Int, b: Int }

spec fn Heading.opposite(self) -> Heading { Heading { a: -@a, b: -@b } }

spec fn Linear.change(self, heading: Heading) -> Int { @per_a * heading.a + @per_b * heading.b }

// A way to move that doesn't change the function.
spec fn level(f: Linear) -> Heading {
  claim (result.a != 0 or result.b != 0) and f.change(result) == 0

  if f.per_a == 0 and f.per_b == 0 {
    Heading { a: 1, b: 0 }
  } else {
    Heading { a: f.per_b, b: -f.per_a }
  }
}

// It's `room / speed` of a heading from a place to the border.
spec data Trip { room: Int, speed: Int }

spec fn trip(place: Place, heading: Heading) -> Trip {
  a = if heading.a > 0 {
    Trip { room: place.whole - place.a, speed: heading.a }
  } else {
    Trip { room: place.a, speed: -heading.a }
  }

  b = if heading.b > 0 {
    Trip { room: place.whole - place.b, speed: heading.b }
  } else {
    Trip { room: place.b, speed: -heading.b }
  }

  if b.speed == 0 or (a.speed > 0 and a.room * b.speed <= b.room * a.speed) { a } else { b }
}

// Where one leaves the square.
spec fn exit(place: Place, heading: Heading) -> Place {
  way = trip(place, heading)
  Place {
    a: place.a * way.speed + heading.a * way.room,
    b: place.b * way.speed + heading.b * way.room,
    whole: place.whole * way.speed,
  }
}

proof fn exit_is_on_border(place: Place, heading: Heading) {
  require place.is_in_square(), heading.a != 0 or heading.b != 0
  claim exit(place, heading).is_on_border() and trip(place, heading).room >= 0
}

proof fn value_at_exit(place: Place, heading: Heading, f: Linear) {
  require f.at(place) == 0
  claim f.at(exit(place, heading)) == f.change(heading) * trip(place, heading).room
}

// Moves along the line on which `kept` is zero, to where `wanted` is zero too.
spec fn slide(place: Place, kept: Linear, wanted: Linear) -> Place {
  zero_between(exit(place, level(kept)), exit(place, level(kept).opposite()), wanted)
}

// `guide` is zero at the start, so it has opposite signs at the line's two ends. So has `wanted`.
proof fn slide_finds_zero(place: Place, kept: Linear, guide: Linear, wanted: Linear) {
  require place.is_in_square(), kept.at(place) == 0, guide.at(place) == 0
  require every edge: Place {
    if edge.is_on_border() and kept.at(edge) == 0 {
      have_same_sign(guide.at(edge), wanted.at(edge))
    }
  }

  claim Gap { x: kept, y: wanted }.is_zero_at(slide(place, kept, wanted))

  (forward, backward) = (level(kept), level(kept).opposite())

  // The line leaves the square at two places.
  exit_is_on_border(place, forward)
  exit_is_on_border(place, backward)

  // There `kept` is still zero, and `guide` has changed in opposite ways.
  value_at_exit(place, forward, kept)
  value_at_exit(place, backward, kept)
  value_at_exit(place, forward, guide)
  value_at_exit(place, backward, guide)
  (front, back) = (exit(place, forward), exit(place, backward))
  prove kept.at(front) == 0 and kept.at(back) == 0

  // This is why there's a zero between them.
  prove have_same_sign(wanted.at(front), -wanted.at(back))
  zero_is_between(front, back, kept, wanted)
}

spec fn zero_between(front: Place, back: Place, f: Linear) -> Place {
  blend(front, max(f.at(back), -f.at(back)), back, max(f.at(front), -f.at(front)))
}

spec fn blend(p: Place, p_weight: Int, q: Place, q_weight: Int) -> Place {
  Place {
    a: p.a * p_weight + q.a * q_weight,
    b: p.b * p_weight + q.b * q_weight,
    whole: p.whole * p_weight + q.whole * q_weight,
  }
}

proof fn blend_is_linear(p: Place, p_weight: Int, q: Place, q_weight: Int, f: Linear) {
  require p.is_in_square(), q.is_in_square(), p_weight > 0, q_weight > 0
  claim blend(p, p_weight, q, q_weight).is_in_square()
  claim f.at(blend(p, p_weight, q, q_weight)) == f.at(p) * p_weight + f.at(q) * q_weight
}

proof fn zero_is_between(front: Place, back: Place, kept: Linear, wanted: Linear) {
  require front.is_in_square(), back.is_in_square(), kept.at(front) == 0, kept.at(back) == 0
  require have_same_sign(wanted.at(front), -wanted.at(back))
  claim Gap { x: kept, y: wanted }.is_zero_at(zero_between(front, back, wanted))

  (at_front, at_back) = (wanted.at(front), wanted.at(back))
  blend_is_linear(front, max(at_back, -at_back), back, max(at_front, -at_front), wanted)
}
