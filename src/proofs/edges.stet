// Carries what's proved of the paths' steps over to the edges, which may run the other way.

part of snapround

spec fn is_step_either_way(grid: Grid, lines: [Line], piece: Line) -> Bool {
  any line in lines {
    planarity.is_step_of(grid, lines, line, piece)
      or planarity.is_step_of(grid, lines, line, piece.turned())
  }
}

spec fn are_routed(grid: Grid, lines: [Line], paths: [List<Point>]) -> Bool {
  paths.size == lines.size and every at, line in lines {
    routes.is_path(grid, lines, line, paths[at]) and grid.has_squares_for(line)
  }
}

proof fn edges_are_planar(
  grid: Grid,
  segments: [Segment],
  lines: [Line],
  paths: [List<Point>],
  edges: [Edge],
) {
  require are_routed(grid, lines, paths), lists_only_steps(segments, paths, edges)
  claim avoid_crossings_and_vertices(edges, paths)

  prove every edge in edges { is_step_either_way(grid, lines, line_of(edge)) } by {
    edge_is_a_step(grid, segments, lines, paths, edge, edge.originals[0])
  }

  prove every edge in edges {
    every other in edges { not are_crossing(line_of(edge), line_of(other)) }
  } by {
    pieces_never_cross(grid, lines, line_of(edge), line_of(other))
  }

  prove every edge in edges {
    every path in paths {
      every vertex in path { not steps.runs_through(line_of(edge), vertex) }
    }
  } by {
    piece_avoids_center(grid, lines, line_of(edge), vertex)
  }
}

proof fn edge_is_a_step(
  grid: Grid,
  segments: [Segment],
  lines: [Line],
  paths: [List<Point>],
  edge: Edge,
  original: Original,
) {
  require are_routed(grid, lines, paths), takes_step(segments, paths, original, edge.from, edge.to)
  claim is_step_either_way(grid, lines, line_of(edge))

  (line, path) = (lines[original.index], paths[original.index])
  prove every at in 1..path.size {
    planarity.is_step_of(grid, lines, line, Line { from: path[at - 1], to: path[at] })
  } by {
    steps.neighbors_make_a_step(grid, lines, line, path, at)
  }
}

proof fn pieces_never_cross(grid: Grid, lines: [Line], one: Line, other: Line) {
  require is_step_either_way(grid, lines, one), is_step_either_way(grid, lines, other)
  claim not are_crossing(one, other)

  prove every a in lines {
    every b in lines {
      every a_step: Line {
        every b_step: Line {
          if planarity.is_step_of(grid, lines, a, a_step)
              and planarity.is_step_of(grid, lines, b, b_step) {
            not are_crossing(a_step, b_step)
          }
        }
      }
    }
  } by {
    planarity.steps_never_cross(grid, lines, a, a_step, b, b_step)
  }

  turning_keeps_crossings(other, one)
  turning_keeps_crossings(other, one.turned())
}

proof fn turning_keeps_crossings(a: Line, b: Line) {
  claim are_crossing(a, b) == are_crossing(a.turned(), b)
}

proof fn piece_avoids_center(grid: Grid, lines: [Line], piece: Line, center: Point) {
  require is_step_either_way(grid, lines, piece), hot.is_hot(grid, lines, center)
  claim not steps.runs_through(piece, center)

  prove every line in lines {
    every step: Line {
      if steps.is_step(grid, lines, line, step) { not steps.runs_through(step, center) }
    }
  } by {
    steps.step_avoids_center(grid, lines, line, step, center)
  }

  prove every part: Fraction {
    if steps.is_at(piece, part, center) { steps.is_at(piece.turned(), part.rest(), center) }
  }
}

proof fn shared_spots_are_ends(segments: [Segment], paths: [List<Point>], edges: [Edge]) {
  require are_steps_of(segments, paths, edges), avoid_crossings_and_vertices(edges, paths)
  claim every_shared_spot_is_an_end(edges)

  prove every i, edge in edges {
    every j, other in edges {
      if i != j {
        contact.meets_only_at_its_ends(line_of(edge), line_of(other))
      }
    }
  } by {
    prove takes_step(segments, paths, edge.originals[0], edge.from, edge.to)
    prove takes_step(segments, paths, other.originals[0], other.from, other.to)
    contact.apart_pieces_meet_only_at_ends(line_of(edge), line_of(other))
  }
}
