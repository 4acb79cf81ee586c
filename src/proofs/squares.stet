// The order in which a line passes squares, and what follows for the ends of its path.

import ../geometry { Fraction, Line, Point, Rect, spot_at }
import ../grid { Grid }
import ../hot { is_hot }
import ../routes { is_path }

pub spec fn is_no_later(t: Fraction, u: Fraction) -> Bool { t.top * u.bottom <= u.top * t.bottom }

// Whether the line is in the square of `center` when it's `t` of the way along.
pub spec fn is_time_in(grid: Grid, line: Line, center: Point, t: Fraction) -> Bool {
  t.is_from_0_to_1() and grid.covers(Rect.at(center), line.at(t))
}

// A smaller number never rounds to a larger one.
proof fn rounding_keeps_order(grid: Grid, a: Fraction, b: Fraction, near_a: Int, near_b: Int) {
  require a.bottom > 0, b.bottom > 0, near_a % grid.spacing == 0, near_b % grid.spacing == 0
  require grid.span_holds(near_a, near_a, a.top, a.bottom),
    grid.span_holds(near_b, near_b, b.top, b.bottom)
  claim if is_no_later(a, b) { near_a <= near_b }

  if is_no_later(a, b) {
    prove (2 * near_a - grid.spacing) * a.bottom * b.bottom <= 2 * a.top * b.bottom
    prove 2 * b.top * a.bottom < (2 * near_b + grid.spacing) * a.bottom * b.bottom
  }
}

pub spec fn mix(from: Int, to: Int, t: Fraction) -> Int { from * t.bottom + (to - from) * t.top }

proof fn never_turns_back(
  grid: Grid,
  from: Int,
  to: Int,
  t: Fraction,
  u: Fraction,
  first: Int,
  second: Int,
) {
  require t.bottom > 0, u.bottom > 0, is_no_later(t, u)
  require first % grid.spacing == 0, grid.span_holds(first, first, mix(from, to, t), t.bottom)
  require second % grid.spacing == 0, grid.span_holds(second, second, mix(from, to, u), u.bottom)
  claim if from <= to { first <= second } else { second <= first }

  a = Fraction { top: mix(from, to, t), bottom: t.bottom }
  b = Fraction { top: mix(from, to, u), bottom: u.bottom }
  prove b.top * a.bottom - a.top * b.bottom == (to - from) * (u.top * t.bottom - t.top * u.bottom)
  rounding_keeps_order(grid, a, b, first, second)
  rounding_keeps_order(grid, b, a, second, first)
}

// `reaches_first` is the order in which a line really passes its squares.
pub proof fn passes_in_order(
  grid: Grid,
  line: Line,
  t: Fraction,
  u: Fraction,
  first: Point,
  second: Point,
) {
  require t.bottom > 0,
    u.bottom > 0,
    grid.rounds(line.at(t), first),
    grid.rounds(line.at(u), second)
  claim if is_no_later(t, u) { not line.reaches_first(second, first) }

  if is_no_later(t, u) {
    never_turns_back(grid, line.from.x, line.to.x, t, u, first.x, second.x)
    never_turns_back(grid, line.from.y, line.to.y, t, u, first.y, second.y)
  }
}

pub proof fn meets_at(grid: Grid, line: Line, center: Point, t: Fraction) {
  require t.is_from_0_to_1(), grid.rounds(line.at(t), center)
  claim grid.meets(line, Rect.at(center))
}

// A path starts in the square of its line's start, and ends in the square of its end.
pub spec fn joins_ends(grid: Grid, line: Line, path: [Point]) -> Bool {
  path.size > 0
    and grid.rounds(spot_at(line.from), path[0])
    and grid.rounds(spot_at(line.to), path[path.size - 1])
    and (path.size == 1) == (path[0] == path[path.size - 1])
}

pub proof fn path_joins_ends(grid: Grid, lines: [Line], line: Line, path: [Point]) {
  require lines.has(line), is_path(grid, lines, line, path)
  require grid.has_squares_for(line)
  claim joins_ends(grid, line, path)

  prove every first: Point {
    every last: Point {
      if grid.rounds(spot_at(line.from), first) and grid.rounds(spot_at(line.to), last) {
        joins_ends(grid, line, path)
      }
    }
  } by {
    meets_at(grid, line, first, Fraction { top: 0, bottom: 1 })
    meets_at(grid, line, last, Fraction { top: 1, bottom: 1 })
    prove path.count_of(first) == 1 and path.count_of(last) == 1
    is_on_the_way(grid, lines, line, path, path.size - 1)
    lies_between_ends(grid, line, first, last, path[0])
    lies_between_ends(grid, line, first, last, path[path.size - 1])
    prove path[0] == first and path[path.size - 1] == last
  }
}

pub proof fn is_on_the_way(grid: Grid, lines: [Line], line: Line, path: [Point], at: Int) {
  require is_path(grid, lines, line, path), 0 <= at < path.size
  claim grid.has(path[at]) and is_hot(grid, lines, path[at]) and grid.meets(line, Rect.at(path[at]))
  claim path.count_of(path[at]) == 1
}

pub spec fn has_no_repeats(path: [Point]) -> Bool {
  every i in 0..path.size {
    every j in 0..i { path[j] != path[i] }
  }
}

pub proof fn path_has_no_repeats(grid: Grid, lines: [Line], line: Line, path: [Point]) {
  require is_path(grid, lines, line, path)
  claim has_no_repeats(path)
}

// Whether each spot of the line in a vertex's square is farther along it than each spot in an
// earlier vertex's square.
pub spec fn goes_forward(grid: Grid, line: Line, path: [Point]) -> Bool {
  every i in 0..path.size {
    every j in 0..i { leaves_before_entering(grid, line, path[j], path[i]) }
  }
}

pub spec fn leaves_before_entering(grid: Grid, line: Line, first: Point, second: Point) -> Bool {
  every t: Fraction {
    every u: Fraction {
      if is_time_in(grid, line, first, t) and is_time_in(grid, line, second, u) {
        t.top * u.bottom < u.top * t.bottom
      }
    }
  }
}

pub proof fn path_goes_forward(grid: Grid, lines: [Line], line: Line, path: [Point]) {
  require is_path(grid, lines, line, path)
  claim goes_forward(grid, line, path)

  prove every i in 0..path.size {
    every j in 0..i { leaves_before_entering(grid, line, path[j], path[i]) }
  } by {
    first_reached_is_left_first(grid, line, path[j], path[i])
  }
}

proof fn first_reached_is_left_first(grid: Grid, line: Line, first: Point, second: Point) {
  require grid.has(first), grid.has(second), line.reaches_first(first, second)
  claim leaves_before_entering(grid, line, first, second)

  prove every t: Fraction {
    every u: Fraction {
      if is_time_in(grid, line, first, t) and is_time_in(grid, line, second, u) {
        not is_no_later(u, t)
      }
    }
  } by {
    passes_in_order(grid, line, u, t, second, first)
  }
}

proof fn lies_between_ends(grid: Grid, line: Line, first: Point, last: Point, center: Point) {
  require grid.rounds(spot_at(line.from), first), grid.rounds(spot_at(line.to), last)
  require grid.has(center), grid.meets(line, Rect.at(center))
  claim not line.reaches_first(center, first) and not line.reaches_first(last, center)

  prove every t: Fraction {
    if t.is_from_0_to_1() and grid.rounds(line.at(t), center) {
      not line.reaches_first(center, first) and not line.reaches_first(last, center)
    }
  } by {
    passes_in_order(grid, line, Fraction { top: 0, bottom: 1 }, t, first, center)
    passes_in_order(grid, line, t, Fraction { top: 1, bottom: 1 }, center, last)
  }
}

// If the ends of a line have squares that fit in an Int, so does every spot between them.
pub proof fn has_square_all_along(grid: Grid, line: Line, t: Fraction) {
  require t.is_from_0_to_1(), grid.has_squares_for(line)
  claim any center: Point { grid.rounds(line.at(t), center) }

  prove every first: Point {
    every last: Point {
      if grid.rounds(spot_at(line.from), first) and grid.rounds(spot_at(line.to), last) {
        any center: Point { grid.rounds(line.at(t), center) }
      }
    }
  } by {
    x = nearest(grid, line.at(t).x, t.bottom)
    y = nearest(grid, line.at(t).y, t.bottom)
    never_turns_back(grid, line.from.x, line.to.x, Fraction { top: 0, bottom: 1 }, t, first.x, x)
    never_turns_back(grid, line.from.y, line.to.y, Fraction { top: 0, bottom: 1 }, t, first.y, y)
    never_turns_back(grid, line.from.x, line.to.x, t, Fraction { top: 1, bottom: 1 }, x, last.x)
    never_turns_back(grid, line.from.y, line.to.y, t, Fraction { top: 1, bottom: 1 }, y, last.y)
    prove grid.rounds(line.at(t), Point { x, y })
  }
}

spec fn nearest(grid: Grid, value: Int, scale: Int) -> Int {
  require scale > 0
  claim result % grid.spacing == 0 and grid.span_holds(result, result, value, scale)

  (2 * value + grid.spacing * scale).floor_div(2 * grid.spacing * scale) * grid.spacing
}
