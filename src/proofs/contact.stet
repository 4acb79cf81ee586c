// Two pieces that don't cross, and don't run through each other's ends, meet only at their ends.
//
// What's left to rule out is an overlap. Pieces that overlap are in line, so either one has an end
// inside the other, or they have the same ends.

import ../geometry { Fraction, Line, Point, Spot, are_crossing }
import ./planarity { turn }
import ./steps { is_at, runs_through }

// Whether each spot that's on both pieces is an end of `a`.
pub spec fn meets_only_at_its_ends(a: Line, b: Line) -> Bool {
  every t: Fraction {
    every u: Fraction {
      if 0 < t.top < t.bottom and u.is_from_0_to_1() { not are_same(a.at(t), b.at(u)) }
    }
  }
}

spec fn are_same(a: Spot, b: Spot) -> Bool {
  a.x * b.scale == b.x * a.scale and a.y * b.scale == b.y * a.scale
}

pub spec fn are_apart(a: Line, b: Line) -> Bool {
  a.from < a.to
    and b.from < b.to
    and a != b
    and not are_crossing(a, b)
    and not runs_through(a, b.from)
    and not runs_through(a, b.to)
    and not runs_through(b, a.from)
    and not runs_through(b, a.to)
}

pub proof fn apart_pieces_meet_only_at_ends(a: Line, b: Line) {
  require are_apart(a, b)
  claim meets_only_at_its_ends(a, b)

  prove every t: Fraction {
    every u: Fraction {
      if 0 < t.top < t.bottom and u.is_from_0_to_1() { not are_same(a.at(t), b.at(u)) }
    }
  } by {
    // Both are put over one denominator.
    whole = t.bottom * u.bottom
    inside_is_not_shared(
      a,
      b,
      Fraction { top: t.top * u.bottom, bottom: whole },
      Fraction { top: u.top * t.bottom, bottom: whole },
    )
  }
}

proof fn inside_is_not_shared(a: Line, b: Line, t: Fraction, u: Fraction) {
  require are_apart(a, b), 0 < t.top < t.bottom, u.is_from_0_to_1(), t.bottom == u.bottom
  claim a.at(t) != b.at(u)

  if a.at(t) == b.at(u) {
    if u.top == 0 {
      inside_is_run_through(a, t, b.from)
    } else if u.top == u.bottom {
      inside_is_run_through(a, t, b.to)
    } else if turn(a, b) != 0 {
      planarity.meeting_separates(a, b, t, u)
      planarity.meeting_separates(b, a, u, t)
    } else {
      parallel_meeting_is_in_line(a, b, t, u)
      parallel_meeting_is_in_line(b, a, u, t)
      overlap_has_an_end_inside(a, b, t, u)
    }
  }
}

proof fn inside_is_run_through(line: Line, t: Fraction, point: Point) {
  require line.from != line.to, 0 < t.top < t.bottom, is_at(line, t, point)
  claim runs_through(line, point)
}

proof fn parallel_meeting_is_in_line(a: Line, b: Line, t: Fraction, u: Fraction) {
  require t.bottom > 0, a.at(t) == b.at(u), turn(a, b) == 0
  claim a.turn_to(b.from) == 0 and a.turn_to(b.to) == 0
}

// Points that are in line are in the order of `<`, so this is a fact about intervals.
proof fn overlap_has_an_end_inside(a: Line, b: Line, t: Fraction, u: Fraction) {
  require a.from < a.to,
    b.from < b.to,
    0 < t.top < t.bottom,
    0 < u.top < u.bottom,
    a.at(t) == b.at(u)
  require a.turn_to(b.from) == 0, a.turn_to(b.to) == 0, b.turn_to(a.from) == 0, b.turn_to(a.to) == 0
  claim a == b
    or runs_through(a, b.from)
    or runs_through(a, b.to)
    or runs_through(b, a.from)
    or runs_through(b, a.to)

  // Each starts before the other ends.
  starts_before_end(a, b, t, u)
  starts_before_end(b, a, u, t)  // This is the same, the other way around.

  // So unless they're the same, one of the four ends is between the other piece's two.
  between_is_run_through(a, b.from)
  between_is_run_through(a, b.to)
  between_is_run_through(b, a.from)  // `b` may hold the start of `a`,
  between_is_run_through(b, a.to)    // or its end.
}

proof fn starts_before_end(a: Line, b: Line, t: Fraction, u: Fraction) {
  require a.from < a.to,
    b.from < b.to,
    0 < t.top < t.bottom,
    0 < u.top < u.bottom,
    a.at(t) == b.at(u)
  claim a.from < b.to

  // The spot that they share is after the one's start, and before the other's end.
  (spot, whole) = (a.at(t), t.bottom)
  prove (a.from.x * whole, a.from.y * whole) < (spot.x, spot.y)
  prove (spot.x, spot.y) < (b.to.x * whole, b.to.y * whole)  // This is the second half.
}

proof fn between_is_run_through(line: Line, point: Point) {
  require line.turn_to(point) == 0
  claim if line.from < point < line.to { runs_through(line, point) }

  part = if line.from.x == line.to.x {
    Fraction { top: point.y - line.from.y, bottom: line.to.y - line.from.y }
  } else {
    Fraction { top: point.x - line.from.x, bottom: line.to.x - line.from.x }
  }

  prove if line.from < point < line.to { is_at(line, part, point) }
}
