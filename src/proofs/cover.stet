// Every spot on a line is near its path.
//
// The line is in the square of each vertex at some time. Between two such times it's a stretch,
// which follows the step between those vertices. The stretches reach from one end to the other.

import ../geometry { Fraction, Line, Point, Spot }
import ../grid { Grid }
import ../routes { is_path }
import ./squares { is_no_later, is_time_in }
import ./steps { Stretch, are_near, is_near }

// Whether every spot on the line is near some spot on the path.
pub spec fn line_stays_near(spacing: Int, line: Line, path: [Point]) -> Bool {
  every t: Fraction {
    if t.is_from_0_to_1() { is_near_path(spacing, line.at(t), path) }
  }
}

spec fn is_near_path(spacing: Int, spot: Spot, path: [Point]) -> Bool {
  any at in 0..path.size {
    is_near(spacing, spot, Line { from: path[max(at - 1, 0)], to: path[at] })
  }
}

pub proof fn line_is_near_path(grid: Grid, lines: [Line], line: Line, path: [Point]) {
  require is_path(grid, lines, line, path), squares.joins_ends(grid, line, path)
  claim line_stays_near(grid.spacing, line, path)

  prove every t: Fraction {
    if t.is_from_0_to_1() { is_near_path(grid.spacing, line.at(t), path) }
  } by {
    is_near_up_to(grid, lines, line, path, path.size - 1, Fraction { top: 1, bottom: 1 }, t)
  }
}

// The line is near the path until `end`, when it's in the square of the vertex at `at`.
proof fn is_near_up_to(
  grid: Grid,
  lines: [Line],
  line: Line,
  path: [Point],
  at: Int,
  end: Fraction,
  t: Fraction,
) {
  require is_path(grid, lines, line, path),
    squares.joins_ends(grid, line, path),
    0 <= at < path.size
  require is_time_in(grid, line, path[at], end), t.is_from_0_to_1(), is_no_later(t, end)
  claim is_near_path(grid.spacing, line.at(t), path)
  decreases at

  piece = Line { from: path[max(at - 1, 0)], to: path[at] }
  if at == 0 {
    is_near_between(grid, line, piece, Fraction { top: 0, bottom: 1 }, end, t)
  } else {
    squares.is_on_the_way(grid, lines, line, path, at - 1)
    prove every start: Fraction {
      if is_time_in(grid, line, piece.from, start) { is_near_path(grid.spacing, line.at(t), path) }
    } by {
      if is_no_later(t, start) {
        is_near_up_to(grid, lines, line, path, at - 1, start, t)
      } else {
        is_near_between(grid, line, piece, start, end, t)
      }
    }
  }
}

proof fn is_near_between(
  grid: Grid,
  line: Line,
  piece: Line,
  start: Fraction,
  end: Fraction,
  t: Fraction,
) {
  require is_time_in(grid, line, piece.from, start), is_time_in(grid, line, piece.to, end)
  require t.bottom > 0, is_no_later(start, t), is_no_later(t, end)
  claim is_near(grid.spacing, line.at(t), piece)

  stretch = steps.stretch_between(line, piece, start, end)
  steps.stretch_fits(grid, line, piece, start, end)
  prove stretch.start * t.bottom <= t.top * stretch.scale <= stretch.end * t.bottom
  part = part_at(stretch, t)
  steps.stretch_follows_step(grid, stretch, part)
  steps.around_is_near(grid, stretch.at(part), piece.at(part), stretch.scale)
  same_time_is_as_near(grid.spacing, line, stretch.time(part), t, piece.at(part))
}

// How far along the stretch it is to go `t` of the way along the whole line.
spec fn part_at(stretch: Stretch, t: Fraction) -> Fraction {
  if stretch.start == stretch.end { return Fraction { top: 0, bottom: 1 } }
  Fraction {
    top: t.top * stretch.scale - stretch.start * t.bottom,
    bottom: (stretch.end - stretch.start) * t.bottom,
  }
}

proof fn same_time_is_as_near(spacing: Int, line: Line, t: Fraction, u: Fraction, spot: Spot) {
  require t.bottom > 0, u.bottom > 0, t.top * u.bottom == u.top * t.bottom
  require are_near(spacing, line.at(t), spot)
  claim are_near(spacing, spot, line.at(u))

  prove rescaled(line.at(t), u.bottom) == rescaled(line.at(u), t.bottom)

  rescaling_keeps_nearness(spacing, line.at(t), spot, u.bottom)
  rescaling_keeps_nearness(spacing, line.at(u), spot, t.bottom)
}

spec fn rescaled(spot: Spot, factor: Int) -> Spot {
  Spot { x: spot.x * factor, y: spot.y * factor, scale: spot.scale * factor }
}

proof fn rescaling_keeps_nearness(spacing: Int, a: Spot, b: Spot, factor: Int) {
  require factor > 0
  claim are_near(spacing, rescaled(a, factor), b) == are_near(spacing, a, b)

  (dx, dy) = (a.x * b.scale - b.x * a.scale, a.y * b.scale - b.y * a.scale)
  side = spacing * a.scale * b.scale
  rescaling_keeps_order(4 * (dx * dx + dy * dy), side * side + side * side, factor * factor)
}

proof fn rescaling_keeps_order(a: Int, b: Int, factor: Int) {
  require factor > 0
  claim (a * factor <= b * factor) == (a <= b)
}
