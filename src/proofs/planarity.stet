// Two steps never cross.
//
// Suppose that they did. Neither's stretch passes a square at the other's ends, so the gap between
// the stretches agrees with the gap between the steps all around the border (see zeros.stet). Then
// the stretches cross too. The square where they do is hot, so it's at an end of both steps. But
// steps that share an end don't cross.

import ../geometry { Fraction, Line, Point, Rect, Spot, are_crossing, crossing, spot_at }
import ../grid { Grid }
import ../hot { is_hot }
import ./squares { mix }
import ./steps { Stretch, is_around, is_step }
import ./zeros { Gap, Linear, Place, have_same_sign }

// Whether the step is on the path of a line in the drawing.
pub spec fn is_step_of(grid: Grid, lines: [Line], line: Line, step: Line) -> Bool {
  lines.has(line) and grid.has_squares_for(line) and is_step(grid, lines, line, step)
}

pub proof fn steps_never_cross(
  grid: Grid,
  lines: [Line],
  a: Line,
  a_step: Line,
  b: Line,
  b_step: Line,
) {
  require is_step_of(grid, lines, a, a_step), is_step_of(grid, lines, b, b_step)
  claim not are_crossing(a_step, b_step)

  steps.step_has_a_stretch(grid, a, a_step)
  steps.step_has_a_stretch(grid, b, b_step)
  prove every one: Stretch {
    every other: Stretch {
      if one.became(grid, a, a_step) and other.became(grid, b, b_step) {
        not are_crossing(a_step, b_step)
      }
    }
  } by {
    // Both are put over one denominator.
    rescaled_fits(grid, one, other.scale)
    rescaled_fits(grid, other, one.scale)
    stretches_never_cross(grid, lines, rescaled(one, other.scale), rescaled(other, one.scale))
  }
}

spec fn rescaled(stretch: Stretch, factor: Int) -> Stretch {
  Stretch {
    ..stretch,
    start: stretch.start * factor,
    end: stretch.end * factor,
    scale: stretch.scale * factor,
  }
}

proof fn rescaled_fits(grid: Grid, stretch: Stretch, factor: Int) {
  require stretch.fits(grid), factor > 0
  claim rescaled(stretch, factor).fits(grid)

  steps.rescaling_keeps_square(grid, stretch.line, stretch.step.from, stretch.start_time(), factor)
  steps.rescaling_keeps_square(grid, stretch.line, stretch.step.to, stretch.end_time(), factor)
}

spec fn are_comparable(grid: Grid, lines: [Line], a: Stretch, b: Stretch) -> Bool {
  is_step_of(grid, lines, a.line, a.step)
    and a.fits(grid)
    and is_step_of(grid, lines, b.line, b.step)
    and b.fits(grid)
    and a.scale == b.scale
}

spec fn share_an_end(a: Line, b: Line) -> Bool {
  a.from == b.from or a.from == b.to or a.to == b.from or a.to == b.to
}

// From a place between `c` and `d` to one between `a` and `b`.
spec fn gap(a: Spot, b: Spot, c: Spot, d: Spot) -> Gap {
  Gap {
    x: Linear { base: a.x - c.x, per_a: b.x - a.x, per_b: c.x - d.x },
    y: Linear { base: a.y - c.y, per_a: b.y - a.y, per_b: c.y - d.y },
  }
}

spec fn step_gap(a: Line, b: Line) -> Gap {
  gap(spot_at(a.from), spot_at(a.to), spot_at(b.from), spot_at(b.to))
}

spec fn stretch_gap(a: Stretch, b: Stretch) -> Gap { gap(a.first(), a.last(), b.first(), b.last()) }

spec fn part_a(place: Place) -> Fraction { Fraction { top: place.a, bottom: place.whole } }

spec fn part_b(place: Place) -> Fraction { Fraction { top: place.b, bottom: place.whole } }

proof fn gap_is_a_difference(a: Spot, b: Spot, c: Spot, d: Spot, place: Place) {
  claim gap(a, b, c, d).x.at(place) == mix(a.x, b.x, part_a(place)) - mix(c.x, d.x, part_b(place))
  claim gap(a, b, c, d).y.at(place) == mix(a.y, b.y, part_a(place)) - mix(c.y, d.y, part_b(place))
}

proof fn stretches_never_cross(grid: Grid, lines: [Line], a: Stretch, b: Stretch) {
  require are_comparable(grid, lines, a, b)
  claim not are_crossing(a.step, b.step)

  if are_crossing(a.step, b.step) {
    // The last step contradicts this.
    prove not share_an_end(a.step, b.step)
    (t, u) = (a.step.time_of_crossing(b.step), b.step.time_of_crossing(a.step))
    place = Place { a: t.top, b: u.top, whole: t.bottom }
    prove step_gap(a.step, b.step).is_zero_at(place)
    prove every edge: Place {
      if edge.is_on_border() {
        zeros.agree_at(step_gap(a.step, b.step), stretch_gap(a, b), edge)
      }
    } by {
      gaps_agree(grid, lines, a, b, edge)
    }

    zeros.zero_survives(step_gap(a.step, b.step), stretch_gap(a, b), place)
    meeting_is_at_an_end(
      grid,
      lines,
      a,
      b,
      zeros.moved_zero(step_gap(a.step, b.step), stretch_gap(a, b), place),
    )
  }
}

proof fn gaps_agree(grid: Grid, lines: [Line], a: Stretch, b: Stretch, edge: Place) {
  require are_comparable(grid, lines, a, b), not share_an_end(a.step, b.step), edge.is_on_border()
  claim zeros.agree_at(step_gap(a.step, b.step), stretch_gap(a, b), edge)

  bent = step_gap(a.step, b.step)
  prove bent.x.at(edge) == a.step.at(part_a(edge)).x - b.step.at(part_b(edge)).x
  prove bent.y.at(edge) == a.step.at(part_a(edge)).y - b.step.at(part_b(edge)).y
  gap_is_a_difference(a.first(), a.last(), b.first(), b.last(), edge)
  if edge.b == 0 {
    keeps_its_side(grid, lines, a, part_a(edge), b.step.from, b.first())
  } else if edge.b == edge.whole {
    keeps_its_side(grid, lines, a, part_a(edge), b.step.to, b.last())
  } else if edge.a == 0 {
    keeps_its_side(grid, lines, b, part_b(edge), a.step.from, a.first())
  } else {
    keeps_its_side(grid, lines, b, part_b(edge), a.step.to, a.last())
  }
}

// A stretch is outside any other hot square, in x or in y. In that coordinate, it's on the same
// side of each spot in the square as its step is of the center.
proof fn keeps_its_side(
  grid: Grid,
  lines: [Line],
  stretch: Stretch,
  part: Fraction,
  center: Point,
  spot: Spot,
) {
  require is_step(grid, lines, stretch.line, stretch.step),
    stretch.fits(grid),
    part.is_from_0_to_1()
  require is_hot(grid, lines, center), center != stretch.step.from, center != stretch.step.to
  require spot.scale == stretch.scale, grid.covers(Rect.at(center), spot)
  claim have_same_sign(
    stretch.step.at(part).x - center.x * part.bottom,
    mix(stretch.first().x, stretch.last().x, part) - spot.x * part.bottom,
  )
    or have_same_sign(
      stretch.step.at(part).y - center.y * part.bottom,
      mix(stretch.first().y, stretch.last().y, part) - spot.y * part.bottom,
    )

  steps.stretch_follows_step(grid, stretch, part)
  steps.passes_only_ends(grid, lines, stretch, part, center)
  (bent, straight) = (stretch.step.at(part), stretch.at(part))
  outside_span(grid, bent.x, straight.x, center.x, spot.x, stretch.scale, part.bottom)
  outside_span(grid, bent.y, straight.y, center.y, spot.y, stretch.scale, part.bottom)
}

proof fn outside_span(
  grid: Grid,
  bent: Int,
  straight: Int,
  center: Int,
  inside: Int,
  scale: Int,
  whole: Int,
) {
  require scale > 0, whole > 0, is_around(grid, bent, straight, scale, whole)
  require grid.span_holds(center, center, inside, scale)
  claim grid.span_holds(center, center, straight, scale * whole)
    or have_same_sign(bent - center * whole, straight - inside * whole)
}

proof fn meeting_is_at_an_end(grid: Grid, lines: [Line], a: Stretch, b: Stretch, place: Place) {
  require are_comparable(grid, lines, a, b), stretch_gap(a, b).is_zero_at(place)
  require not place.is_on_border(), stretch_gap(a, b).determinant() != 0
  claim share_an_end(a.step, b.step)

  (t, u) = (a.time(part_a(place)), b.time(part_b(place)))
  prove a.line.at(t) == b.line.at(u)
  stretches_are_not_parallel(a, b)
  is_strictly_inside(a.start, a.end, a.scale, part_a(place))
  is_strictly_inside(b.start, b.end, b.scale, part_b(place))
  squares.has_square_all_along(grid, a.line, t)
  prove every center: Point {
    if grid.rounds(a.line.at(t), center) { share_an_end(a.step, b.step) }
  } by {
    meeting_is_a_crossing(grid, a.line, b.line, t, u, center)

    // Both stretches pass this square, and neither passes a hot one but at its ends.
    prove is_hot(grid, lines, center)
    steps.passes_only_ends(grid, lines, a, part_a(place), center)
    steps.passes_only_ends(grid, lines, b, part_b(place), center)
  }
}

// Zero if the lines are parallel.
pub spec fn turn(a: Line, b: Line) -> Int {
  (a.to.x - a.from.x) * (b.to.y - b.from.y) - (a.to.y - a.from.y) * (b.to.x - b.from.x)
}

proof fn stretches_are_not_parallel(a: Stretch, b: Stretch) {
  require stretch_gap(a, b).determinant() != 0
  claim a.start != a.end and b.start != b.end and turn(a.line, b.line) != 0

  prove stretch_gap(a, b).determinant()
    == (a.start - a.end) * (b.end - b.start) * turn(a.line, b.line)
}

proof fn is_strictly_inside(start: Int, end: Int, scale: Int, part: Fraction) {
  require 0 <= start <= scale, 0 <= end <= scale, start != end, 0 < part.top < part.bottom
  claim 0 < mix(start, end, part) < scale * part.bottom
}

// Lines that aren't parallel, and meet away from their ends, cross just there.
proof fn meeting_is_a_crossing(
  grid: Grid,
  a: Line,
  b: Line,
  t: Fraction,
  u: Fraction,
  center: Point,
) {
  require 0 < t.top < t.bottom, 0 < u.top < u.bottom, a.at(t) == b.at(u), turn(a, b) != 0
  require grid.rounds(a.at(t), center)
  claim hot.holds_crossing(grid, center, a, b)

  meeting_separates(a, b, t, u)
  meeting_separates(b, a, u, t)
  same_time_same_square(grid, a, t, a.time_of_crossing(b), center)
}

pub proof fn meeting_separates(a: Line, b: Line, t: Fraction, u: Fraction) {
  require 0 < t.top < t.bottom, a.at(t) == b.at(u), turn(a, b) != 0
  claim b.lies_between_ends_of(a)
  claim a.time_of_crossing(b).top * t.bottom == t.top * a.time_of_crossing(b).bottom

  prove b.turn_to(a.from) * t.bottom == turn(a, b) * t.top
}

proof fn same_time_same_square(grid: Grid, line: Line, t: Fraction, u: Fraction, center: Point) {
  require t.bottom > 0,
    u.bottom > 0,
    u.top * t.bottom == t.top * u.bottom,
    grid.rounds(line.at(t), center)
  claim grid.rounds(line.at(u), center)

  prove line.at(t).x * u.bottom == line.at(u).x * t.bottom
    and line.at(t).y * u.bottom == line.at(u).y * t.bottom

  steps.rescaling_keeps_span(grid, center.x, line.at(t).x, t.bottom, u.bottom)
  steps.rescaling_keeps_span(grid, center.y, line.at(t).y, t.bottom, u.bottom)
  steps.rescaling_keeps_span(grid, center.x, line.at(u).x, u.bottom, t.bottom)
  steps.rescaling_keeps_span(grid, center.y, line.at(u).y, u.bottom, t.bottom)
}
