// The terms that the claims of `round` are written in.

part of snapround

spec fn is_in_range(segment: Segment, spacing: Spacing) -> Bool {
  Grid { spacing }.has_squares_for(segment.line())
}

spec fn is_first_out_of_range(segments: [Segment], spacing: Spacing, index: Int) -> Bool {
  0 <= index < segments.size
    and not is_in_range(segments[index], spacing)
    and every earlier in 0..index { is_in_range(segments[earlier], spacing) }
}

spec fn follows_hot_squares(segments: [Segment], spacing: Spacing, paths: [List<Point>]) -> Bool {
  lines = segments.map(segment => segment.line())
  paths.size == lines.size and every at, line in lines {
    routes.has_passed_squares(Grid { spacing }, lines, line, paths[at])
  }
}

spec fn go_forward(segments: [Segment], spacing: Spacing, paths: [List<Point>]) -> Bool {
  paths.size == segments.size and every at, segment in segments {
    squares.goes_forward(Grid { spacing }, segment.line(), paths[at])
  }
}

spec fn keeps_ends(segments: [Segment], spacing: Spacing, paths: [List<Point>]) -> Bool {
  paths.size == segments.size and every at, segment in segments {
    squares.joins_ends(Grid { spacing }, segment.line(), paths[at])
  }
}

spec fn is_on_grid(spacing: Spacing, paths: [List<Point>]) -> Bool {
  every path in paths {
    every vertex in path { vertex.x % spacing == 0 and vertex.y % spacing == 0 }
  }
}

spec fn never_strays(segments: [Segment], spacing: Spacing, paths: [List<Point>]) -> Bool {
  paths.size == segments.size and every at, segment in segments {
    steps.path_stays_near(spacing, paths[at], segment.line())
      and cover.line_stays_near(spacing, segment.line(), paths[at])
  }
}

// Whether each edge has some length, crosses no other, and runs through no vertex of any path.
spec fn avoid_crossings_and_vertices(edges: [Edge], paths: [List<Point>]) -> Bool {
  every edge in edges {
    edge.from != edge.to
      and (every other in edges { not are_crossing(line_of(edge), line_of(other)) })
      and every path in paths {
        every vertex in path { not steps.runs_through(line_of(edge), vertex) }
      }
  }
}

// Whether each spot that's on two edges is an end of both. That also rules out two edges with the
// same ends, and doesn't rely on `are_crossing`, which decides what's hot.
spec fn every_shared_spot_is_an_end(edges: [Edge]) -> Bool {
  every i, edge in edges {
    every j, other in edges {
      if i != j {
        contact.meets_only_at_its_ends(line_of(edge), line_of(other))
      }
    }
  }
}

// This is spelled out, since the code's `<` depends on the order of Point's fields.
spec fn starts_at_lesser_end(edge: Edge) -> Bool {
  edge.from.x < edge.to.x or (edge.from.x == edge.to.x and edge.from.y < edge.to.y)
}

spec fn line_of(edge: Edge) -> Line { Line { from: edge.from, to: edge.to } }

// Whether the edges are the steps of the paths, each once, and list just the segments that take
// them.
spec fn are_steps_of(segments: [Segment], paths: [List<Point>], edges: [Edge]) -> Bool {
  lists_only_steps(segments, paths, edges)
    and (every index, path in paths {
      every at in 1..path.size { lists(edges, index, path[at - 1], path[at]) }
    })
    and every i in 0..edges.size {
      every j in 0..i { edges[i].from != edges[j].from or edges[i].to != edges[j].to }
    }
}

spec fn lists_only_steps(segments: [Segment], paths: [List<Point>], edges: [Edge]) -> Bool {
  every edge in edges {
    edge.from <= edge.to and edge.originals.size > 0 and every original in edge.originals {
      takes_step(segments, paths, original, edge.from, edge.to)
    }
  }
}

spec fn takes_step(
  segments: [Segment],
  paths: [List<Point>],
  original: Original,
  from: Point,
  to: Point,
) -> Bool {
  0 <= original.index < min(segments.size, paths.size)
    and original.label == segments[original.index].label
    and any at in 1..paths[original.index].size {
      matches_step(original, from, to, paths[original.index][at - 1], paths[original.index][at])
    }
}

spec fn lists(edges: [Edge], index: Int, start: Point, end: Point) -> Bool {
  any edge in edges {
    any original in edge.originals {
      original.index == index and matches_step(original, edge.from, edge.to, start, end)
    }
  }
}

// Whether the original, on the edge between `from` and `to`, goes from `start` to `end`.
spec fn matches_step(original: Original, from: Point, to: Point, start: Point, end: Point) -> Bool {
  if original.is_reversed { start == to and end == from } else { start == from and end == to }
}

// Whether the reports are of just the paths that are one point.
spec fn are_collapses_of(segments: [Segment], paths: [List<Point>], reports: [Collapsed]) -> Bool {
  (every report in reports {
    0 <= report.index < min(segments.size, paths.size)
      and report.label == segments[report.index].label
      and paths[report.index] == [report.at]
  })
    and every index, path in paths {
      if path.size == 1 {
        any report in reports { report.index == index }
      }
    }
}

// Whether the originals are in the order of the segments, with none listed twice.
spec fn has_rising_originals(edge: Edge) -> Bool {
  every i in 0..edge.originals.size {
    every j in 0..i { edge.originals[j].index < edge.originals[i].index }
  }
}

// Whether the reports are in the order of the segments, with none listed twice.
spec fn have_rising_indexes(reports: [Collapsed]) -> Bool {
  every i in 0..reports.size {
    every j in 0..i { reports[j].index < reports[i].index }
  }
}

// Whether, by the time that any step takes an edge, each earlier edge has been taken.
spec fn are_in_order_reached(paths: [List<Point>], edges: [Edge]) -> Bool {
  every i in 0..edges.size {
    every j in 0..i {
      every index, path in paths {
        every step in 1..path.size {
          if joins(edges[i], path[step - 1], path[step]) {
            is_reached_before(paths, edges[j], index, step)
          }
        }
      }
    }
  }
}

// Whether the edge is taken by a path before the one at `index`, or by that one before `step`.
spec fn is_reached_before(paths: [List<Point>], edge: Edge, index: Int, step: Int) -> Bool {
  any earlier, path in paths {
    any at in 1..path.size {
      (earlier < index or (earlier == index and at < step)) and joins(edge, path[at - 1], path[at])
    }
  }
}

// Whether the edge is between these two points, in either direction.
spec fn joins(edge: Edge, a: Point, b: Point) -> Bool {
  (edge.from == a and edge.to == b) or (edge.from == b and edge.to == a)
}
