// A step of a path stays near its line, and runs through no other hot square's center.
//
// Both follow from a square being convex. The line has a spot in the square around each end of the
// step, so it has one in the square around every spot between them.

import ../geometry { Fraction, Line, Point, Rect, Spot }
import ../grid { Grid }
import ../hot { is_hot }
import ../routes { is_path }
import ./squares { is_time_in, mix }

// Whether `step` joins two hot squares that `line` passes, with none between them.
pub spec fn is_step(grid: Grid, lines: [Line], line: Line, step: Line) -> Bool {
  is_hot(grid, lines, step.from)
    and grid.has(step.from)
    and grid.meets(line, Rect.at(step.from))
    and is_hot(grid, lines, step.to)
    and grid.has(step.to)
    and grid.meets(line, Rect.at(step.to))
    and line.reaches_first(step.from, step.to)
    and every center: Point {
      if is_hot(grid, lines, center) and grid.meets(line, Rect.at(center)) {
        not (line.reaches_first(step.from, center) and line.reaches_first(center, step.to))
      }
    }
}

pub proof fn neighbors_make_a_step(grid: Grid, lines: [Line], line: Line, path: [Point], at: Int) {
  require is_path(grid, lines, line, path), 1 <= at < path.size
  claim is_step(grid, lines, line, Line { from: path[at - 1], to: path[at] })

  squares.is_on_the_way(grid, lines, line, path, at - 1)
  squares.is_on_the_way(grid, lines, line, path, at)
}

// The part of a line from `start / scale` to `end / scale` of the way along it, which became
// `step`.
pub spec data Stretch { line: Line, step: Line, start: Int, end: Int, scale: Int }

pub spec fn Stretch.start_time(self) -> Fraction { Fraction { top: @start, bottom: @scale } }

pub spec fn Stretch.end_time(self) -> Fraction { Fraction { top: @end, bottom: @scale } }

// How far along the whole line it is to go `part` of the way along the stretch.
pub spec fn Stretch.time(self, part: Fraction) -> Fraction {
  Fraction { top: mix(@start, @end, part), bottom: @scale * part.bottom }
}

pub spec fn Stretch.first(self) -> Spot { @line.at(@start_time()) }

pub spec fn Stretch.last(self) -> Spot { @line.at(@end_time()) }

pub spec fn Stretch.at(self, part: Fraction) -> Spot { @line.at(@time(part)) }

pub spec fn Stretch.fits(self, grid: Grid) -> Bool {
  @start_time().is_from_0_to_1()
    and @end_time().is_from_0_to_1()
    and grid.covers(Rect.at(@step.from), @first())
    and grid.covers(Rect.at(@step.to), @last())
}

pub spec fn stretch_between(line: Line, step: Line, t: Fraction, u: Fraction) -> Stretch {
  Stretch { line, step, start: t.top * u.bottom, end: u.top * t.bottom, scale: t.bottom * u.bottom }
}

pub proof fn stretch_fits(grid: Grid, line: Line, step: Line, t: Fraction, u: Fraction) {
  require is_time_in(grid, line, step.from, t), is_time_in(grid, line, step.to, u)
  claim stretch_between(line, step, t, u).fits(grid)

  rescaling_keeps_square(grid, line, step.from, t, u.bottom)
  rescaling_keeps_square(grid, line, step.to, u, t.bottom)
}

pub spec fn Stretch.became(self, grid: Grid, line: Line, step: Line) -> Bool {
  @line == line and @step == step and @fits(grid)
}

pub proof fn step_has_a_stretch(grid: Grid, line: Line, step: Line) {
  require grid.meets(line, Rect.at(step.from)), grid.meets(line, Rect.at(step.to))
  claim any stretch: Stretch { stretch.became(grid, line, step) }

  prove every t: Fraction {
    every u: Fraction {
      if is_time_in(grid, line, step.from, t) and is_time_in(grid, line, step.to, u) {
        any stretch: Stretch { stretch.became(grid, line, step) }
      }
    }
  } by {
    stretch_fits(grid, line, step, t, u)
  }
}

pub proof fn rescaling_keeps_square(
  grid: Grid,
  line: Line,
  center: Point,
  t: Fraction,
  factor: Int,
) {
  require is_time_in(grid, line, center, t), factor > 0
  claim is_time_in(grid, line, center, Fraction { top: t.top * factor, bottom: t.bottom * factor })

  rescaling_keeps_span(grid, center.x, line.at(t).x, t.bottom, factor)
  rescaling_keeps_span(grid, center.y, line.at(t).y, t.bottom, factor)
}

pub proof fn rescaling_keeps_span(grid: Grid, center: Int, value: Int, scale: Int, factor: Int) {
  require factor > 0
  claim grid.span_holds(center, center, value, scale)
    == grid.span_holds(center, center, value * factor, scale * factor)
}

// Whether `value / (scale * whole)` is in the span that's centered on `center / whole`.
pub spec fn is_around(grid: Grid, center: Int, value: Int, scale: Int, whole: Int) -> Bool {
  -grid.spacing * scale * whole <= 2 * (value - center * scale) < grid.spacing * scale * whole
}

proof fn around_a_center(grid: Grid, center: Int, value: Int, scale: Int, whole: Int) {
  claim is_around(grid, center * whole, value, scale, whole)
    == grid.span_holds(center, center, value, scale * whole)
}

proof fn spans_are_convex(
  grid: Grid,
  from: Int,
  to: Int,
  first: Int,
  last: Int,
  scale: Int,
  part: Fraction,
) {
  require grid.span_holds(from, from, first, scale),
    grid.span_holds(to, to, last, scale),
    part.is_from_0_to_1()
  claim is_around(grid, mix(from, to, part), mix(first, last, part), scale, part.bottom)
}

pub proof fn stretch_follows_step(grid: Grid, stretch: Stretch, part: Fraction) {
  spec spot = stretch.at(part)

  require stretch.fits(grid), part.is_from_0_to_1()

  claim stretch.time(part).is_from_0_to_1()
  claim spot.x == mix(stretch.first().x, stretch.last().x, part)
  claim spot.y == mix(stretch.first().y, stretch.last().y, part)
  claim is_around(grid, stretch.step.at(part).x, spot.x, stretch.scale, part.bottom)
  claim is_around(grid, stretch.step.at(part).y, spot.y, stretch.scale, part.bottom)

  step = stretch.step
  spans_are_convex(
    grid,
    step.from.x,
    step.to.x,
    stretch.first().x,
    stretch.last().x,
    stretch.scale,
    part,
  )
  spans_are_convex(
    grid,
    step.from.y,
    step.to.y,
    stretch.first().y,
    stretch.last().y,
    stretch.scale,
    part,
  )
}

// The only hot squares that a stretch passes are those at its ends.
pub proof fn passes_only_ends(
  grid: Grid,
  lines: [Line],
  stretch: Stretch,
  part: Fraction,
  center: Point,
) {
  require is_step(grid, lines, stretch.line, stretch.step),
    stretch.fits(grid),
    part.is_from_0_to_1()
  require is_hot(grid, lines, center)
  claim if grid.covers(Rect.at(center), stretch.at(part)) {
    center == stretch.step.from or center == stretch.step.to
  }

  if grid.covers(Rect.at(center), stretch.at(part)) {
    (line, step, time) = (stretch.line, stretch.step, stretch.time(part))
    stretch_follows_step(grid, stretch, part)
    squares.passes_in_order(
      grid,
      line,
      stretch.end_time(),
      stretch.start_time(),
      step.to,
      step.from,
    )
    prove stretch.start < stretch.end
    prove squares.is_no_later(stretch.start_time(), time)
      and squares.is_no_later(time, stretch.end_time())
    squares.passes_in_order(grid, line, stretch.start_time(), time, step.from, center)
    squares.passes_in_order(grid, line, time, stretch.end_time(), center, step.to)
  }
}

// Whether two spots are no more than half a square's diagonal apart.
pub spec fn are_near(spacing: Int, a: Spot, b: Spot) -> Bool {
  (dx, dy) = (a.x * b.scale - b.x * a.scale, a.y * b.scale - b.y * a.scale)
  side = spacing * a.scale * b.scale
  4 * (dx * dx + dy * dy) <= side * side + side * side
}

// Whether every spot on `piece` is near some spot on `line`.
pub spec fn stays_near(spacing: Int, piece: Line, line: Line) -> Bool {
  every part: Fraction {
    if part.is_from_0_to_1() { is_near(spacing, piece.at(part), line) }
  }
}

pub spec fn is_near(spacing: Int, spot: Spot, line: Line) -> Bool {
  any t: Fraction { t.is_from_0_to_1() and are_near(spacing, line.at(t), spot) }
}

pub proof fn piece_stays_near(grid: Grid, line: Line, piece: Line) {
  require grid.meets(line, Rect.at(piece.from)), grid.meets(line, Rect.at(piece.to))
  claim stays_near(grid.spacing, piece, line)

  step_has_a_stretch(grid, line, piece)
  prove every stretch: Stretch {
    every part: Fraction {
      if stretch.became(grid, line, piece) and part.is_from_0_to_1() {
        is_near(grid.spacing, piece.at(part), line)
      }
    }
  } by {
    stretch_follows_step(grid, stretch, part)
    around_is_near(grid, stretch.at(part), piece.at(part), stretch.scale)
  }
}

pub proof fn around_is_near(grid: Grid, a: Spot, b: Spot, scale: Int) {
  require b.scale > 0, a.scale == scale * b.scale
  require is_around(grid, b.x, a.x, scale, b.scale), is_around(grid, b.y, a.y, scale, b.scale)
  claim are_near(grid.spacing, a, b)

  side = grid.spacing * a.scale
  square_is_smaller(2 * (a.x - b.x * scale), side, b.scale)
  square_is_smaller(2 * (a.y - b.y * scale), side, b.scale)
}

proof fn square_is_smaller(n: Int, most: Int, factor: Int) {
  require -most <= n <= most
  claim n * n * factor * factor <= most * most * factor * factor
}

// Whether the point is on the line, and isn't one of its ends.
pub spec fn runs_through(line: Line, point: Point) -> Bool {
  point != line.from and point != line.to and any part: Fraction { is_at(line, part, point) }
}

pub spec fn is_at(line: Line, part: Fraction, point: Point) -> Bool {
  part.is_from_0_to_1()
    and line.at(part).x == point.x * part.bottom
    and line.at(part).y == point.y * part.bottom
}

pub proof fn step_avoids_center(grid: Grid, lines: [Line], line: Line, step: Line, center: Point) {
  require is_step(grid, lines, line, step), is_hot(grid, lines, center)
  claim not runs_through(step, center)

  step_has_a_stretch(grid, line, step)
  prove every stretch: Stretch {
    every part: Fraction {
      if stretch.became(grid, line, step) and is_at(step, part, center) {
        center == step.from or center == step.to
      }
    }
  } by {
    stretch_follows_step(grid, stretch, part)

    // Where the step is at the center, the stretch is in its square, in both x and y.
    around_a_center(grid, center.x, stretch.at(part).x, stretch.scale, part.bottom)
    around_a_center(grid, center.y, stretch.at(part).y, stretch.scale, part.bottom)
    passes_only_ends(grid, lines, stretch, part, center)
  }
}

// Whether every spot on the path is near the line. A path of one point has one piece, of no length.
pub spec fn path_stays_near(spacing: Int, path: [Point], line: Line) -> Bool {
  every at in 0..path.size {
    stays_near(spacing, Line { from: path[max(at - 1, 0)], to: path[at] }, line)
  }
}

pub proof fn path_is_near_and_on_grid(grid: Grid, lines: [Line], line: Line, path: [Point]) {
  require is_path(grid, lines, line, path)
  claim path_stays_near(grid.spacing, path, line)
  claim every vertex in path { grid.has(vertex) and is_hot(grid, lines, vertex) }

  prove every at in 0..path.size {
    grid.has(path[at])
      and is_hot(grid, lines, path[at])
      and stays_near(grid.spacing, Line { from: path[max(at - 1, 0)], to: path[at] }, line)
  } by {
    squares.is_on_the_way(grid, lines, line, path, at)
    piece_stays_near(grid, line, Line { from: path[max(at - 1, 0)], to: path[at] })
  }
}
