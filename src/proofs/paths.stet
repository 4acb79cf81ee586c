// Carries what's proved of one path over to all of a drawing's.

part of snapround

proof fn paths_keep_their_promises(
  grid: Grid,
  segments: [Segment],
  lines: [Line],
  paths: [List<Point>],
) {
  spec spacing = grid.spacing

  require lines == segments.map(segment => segment.line()), are_routed(grid, lines, paths)

  claim go_forward(segments, spacing, paths), keeps_ends(segments, spacing, paths)
  claim is_on_grid(spacing, paths), never_strays(segments, spacing, paths)
  claim parity.have_no_repeats(paths)

  prove every at, line in lines { squares.goes_forward(grid, line, paths[at]) } by {
    squares.path_goes_forward(grid, lines, line, paths[at])
  }

  prove every at, line in lines { squares.joins_ends(grid, line, paths[at]) } by {
    squares.path_joins_ends(grid, lines, line, paths[at])
  }

  prove every at, line in lines {
    steps.path_stays_near(spacing, paths[at], line)
      and every vertex in paths[at] { grid.has(vertex) }
  } by {
    steps.path_is_near_and_on_grid(grid, lines, line, paths[at])
  }

  prove every at, line in lines { cover.line_stays_near(spacing, line, paths[at]) } by {
    cover.line_is_near_path(grid, lines, line, paths[at])
  }

  prove every at, path in paths { squares.has_no_repeats(path) } by {
    squares.path_has_no_repeats(grid, lines, lines[at], path)
  }
}
