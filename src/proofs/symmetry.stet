// A line's path doesn't depend on the order or the direction of the lines.
//
// Neither changes which squares are hot, or which of them the line passes. Those have only one
// order that goes forward along the line.

import ../geometry { Fraction, Line, Point, Rect, are_crossing, crossing }
import ../grid { Grid }
import ../hot { is_hot }
import ../routes { has_passed_squares }
import ./squares { goes_forward, is_time_in, leaves_before_entering }

pub spec fn are_among(part: [Line], all: [Line]) -> Bool {
  every line in part { all.has(line) or all.has(line.turned()) }
}

// What `round` claims of a path.
spec fn is_route(grid: Grid, lines: [Line], line: Line, path: [Point]) -> Bool {
  has_passed_squares(grid, lines, line, path) and goes_forward(grid, line, path)
}

pub proof fn paths_agree(
  grid: Grid,
  a_lines: [Line],
  a: Line,
  a_path: [Point],
  b_lines: [Line],
  b: Line,
  b_path: [Point],
) {
  require are_among(a_lines, b_lines), are_among(b_lines, a_lines)
  require is_route(grid, a_lines, a, a_path), is_route(grid, b_lines, b, b_path)
  claim if b == a { b_path == a_path }
  claim if b == a.turned() { b_path == a_path.reversed() }

  prove every center: Point {
    is_hot(grid, a_lines, center) == is_hot(grid, b_lines, center)
  } by {
    // What's hot in either drawing is hot in the other.
    stays_hot(grid, a_lines, b_lines, center)
    stays_hot(grid, b_lines, a_lines, center)
  }

  if b == a { has_one_route(grid, b_lines, b, b_path, a_path) }
  if b == a.turned() {
    turning_reverses_route(grid, b_lines, a, a_path)
    has_one_route(grid, b_lines, b, b_path, a_path.reversed())
  }
}

proof fn stays_hot(grid: Grid, part: [Line], all: [Line], center: Point) {
  require are_among(part, all)
  claim if is_hot(grid, part, center) { is_hot(grid, all, center) }

  prove every a in part {
    every b in part {
      if hot.holds_crossing(grid, center, a, b) { is_hot(grid, all, center) }
    }
  } by {
    turning_keeps_crossing(a, b)
    turning_keeps_crossing(a.turned(), b)
  }
}

proof fn turning_keeps_crossing(a: Line, b: Line) {
  require are_crossing(a, b)
  claim are_crossing(a.turned(), b) and crossing(a.turned(), b) == crossing(a, b)
  claim are_crossing(a, b.turned()) and crossing(a, b.turned()) == crossing(a, b)
}

proof fn turning_reverses_route(grid: Grid, lines: [Line], line: Line, path: [Point]) {
  require is_route(grid, lines, line, path)
  claim is_route(grid, lines, line.turned(), path.reversed())

  prove every center: Point {
    every t: Fraction {
      is_time_in(grid, line, center, t) == is_time_in(grid, line.turned(), center, t.rest())
        and is_time_in(grid, line.turned(), center, t) == is_time_in(grid, line, center, t.rest())
    }
  }

  prove every center: Point {
    grid.meets(line.turned(), Rect.at(center)) == grid.meets(line, Rect.at(center))
  }

  prove every first: Point {
    every second: Point {
      if leaves_before_entering(grid, line, first, second) {
        leaves_before_entering(grid, line.turned(), second, first)
      }
    }
  }
}

proof fn has_one_route(grid: Grid, lines: [Line], line: Line, one: [Point], other: [Point]) {
  require is_route(grid, lines, line, one), is_route(grid, lines, line, other)
  claim one == other

  // Both have the same squares, and both are sorted.
  route_is_sorted(grid, lines, line, one)
  route_is_sorted(grid, lines, line, other)
  same_members_sorted(one, other, (a, b) => line.reaches_first(a, b))
}

proof fn route_is_sorted(grid: Grid, lines: [Line], line: Line, path: [Point]) {
  require is_route(grid, lines, line, path)
  claim path.strictly_sorted((a, b) => line.reaches_first(a, b))

  prove every i in 0..path.size {
    every j in 0..i { line.reaches_first(path[j], path[i]) }
  } by {
    left_first_is_reached_first(grid, line, path[j], path[i])
  }
}

proof fn left_first_is_reached_first(grid: Grid, line: Line, first: Point, second: Point) {
  require grid.has(first),
    grid.meets(line, Rect.at(first)),
    grid.has(second),
    grid.meets(line, Rect.at(second))
  require leaves_before_entering(grid, line, first, second)
  claim line.reaches_first(first, second)

  prove every t: Fraction {
    every u: Fraction {
      if is_time_in(grid, line, first, t) and is_time_in(grid, line, second, u) {
        line.reaches_first(first, second)
      }
    }
  } by {
    squares.passes_in_order(grid, line, t, u, first, second)
  }
}
