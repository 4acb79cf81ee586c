// Rounds a drawing's segments onto a coarser grid, without creating a new crossing.
//
// The grid's points are the multiples of its spacing, and each is the center of a square. A square
// is hot if it holds an endpoint or a crossing, and each segment is bent through the centers of the
// hot squares that it passes.

pub module

// No drawing may overflow a sum or an index, whatever its coordinates.
must only panic explicitly

part shapes, src/proofs/edges

import ./src/geometry { Fraction, Line, are_crossing }
import ./src/grid { Grid, Spacing }
import ./src/hot
import ./src/lean
import ./src/parity
import ./src/polygons
import ./src/proofs/contact
import ./src/proofs/cover
import ./src/proofs/planarity
import ./src/proofs/squares
import ./src/proofs/steps
import ./src/routes

// A point with Int fields `x` and `y`, which `Point(x, y)` makes.
pub type Point = geometry.Point

// A straight piece of a drawing. Segments may share a label, and the two ends may be equal.
pub data Segment { label: Text, from: Point, to: Point }

pub fn Segment.new(take label: Text, from: Point, to: Point) -> Segment {
  claim result.label == old label and result.from == from and result.to == to

  Segment { label, from, to }
}

internal fn Segment.line(self) -> Line {
  // The claims of `round` call this too, so they wouldn't notice a slip in it.
  claim result.from == @from and result.to == @to

  Line { from: @from, to: @to }
}

// A drawing on the grid. Its coordinates are in the same units as the segments'.
pub data Rounded {
  // In the order that the segments first reach them. Edges meet only at their ends.
  edges: List<Edge>,
  // The segments that shrank to a point, in their own order.
  collapsed: List<Collapsed>,
  // For each segment, the grid points that it now goes through, from its `from` to its `to`.
  paths: List<List<Point>>,
}

// A piece that one or more segments run along. `from < to`, comparing x and then y. `originals` has
// each of those segments once, in their own order.
pub data Edge { from: Point, to: Point, originals: List<Original> }

// A segment on an edge. `index` is its position among the segments, and `is_reversed` says that it
// runs from the edge's `to` to its `from`.
pub data Original { index: Int, label: Text, is_reversed: Bool }

// A segment that lies within one square, and the center of that square.
pub data Collapsed { index: Int, label: Text, at: Point }

pub type Problem =
  // This spacing is zero or negative.
  | bad_spacing(Int)
  // The segment at this index has an end whose nearest grid point doesn't fit in an Int.
  | out_of_range(Int)

Problem is Shown {
  fn text(self) -> Text {
    match self {
      :bad_spacing(spacing) => "the grid's spacing has to be at least 1, and is {spacing}"
      :out_of_range(index) => "the segment at index {index} rounds to a point outside Int's range"
    }
  }
}

// Rounds the segments onto the grid whose points are the multiples of `spacing`.
pub fn round(segments: [Segment], spacing: Int) -> Rounded fails Problem {
  claim terminates
  claim never panics except ["deep recursion"]
  claim fails == (spacing < 1 or any segment in segments { not is_in_range(segment, spacing) })
  claim if spacing < 1 { fails :bad_spacing(spacing) }
  claim if spacing >= 1 and fails {
    fails :out_of_range(index) and is_first_out_of_range(segments, spacing, index)
  }

  claim if succeeds { follows_hot_squares(segments, spacing, result.paths) }
  claim if succeeds { go_forward(segments, spacing, result.paths) }
  claim if succeeds { parity.have_no_repeats(result.paths) }
  claim if succeeds { keeps_ends(segments, spacing, result.paths) }
  claim if succeeds { is_on_grid(spacing, result.paths) }
  claim if succeeds { never_strays(segments, spacing, result.paths) }
  claim if succeeds { avoid_crossings_and_vertices(result.edges, result.paths) }
  claim if succeeds { every_shared_spot_is_an_end(result.edges) }
  claim if succeeds {
    every edge in result.edges { starts_at_lesser_end(edge) }
  }

  claim if succeeds { are_steps_of(segments, result.paths, result.edges) }
  claim if succeeds { are_in_order_reached(result.paths, result.edges) }
  claim if succeeds { are_collapses_of(segments, result.paths, result.collapsed) }
  claim if succeeds {
    every edge in result.edges { has_rising_originals(edge) }
  }

  claim if succeeds { have_rising_indexes(result.collapsed) }

  grid = Grid { spacing: Spacing.of(spacing) else fail :bad_spacing(spacing) }
  lines = segments.map(segment => segment.line())
  if lines.find_where(line => not grid.can_snap(line)) is some(index) { fail :out_of_range(index) }

  paths = routes.paths(grid, lines)
  prove every at, line in lines { squares.goes_forward(grid, line, paths[at]) } by {
    squares.path_goes_forward(grid, lines, line, paths[at])
  }

  prove every at, line in lines { squares.joins_ends(grid, line, paths[at]) } by {
    squares.path_joins_ends(grid, lines, line, paths[at])
  }

  prove every at, line in lines {
    steps.path_stays_near(spacing, paths[at], line)
      and every vertex in paths[at] { grid.has(vertex) }
  } by {
    steps.path_is_near_and_on_grid(grid, lines, line, paths[at])
  }

  prove every at, line in lines { cover.line_stays_near(spacing, line, paths[at]) } by {
    cover.line_is_near_path(grid, lines, line, paths[at])
  }

  prove every at, path in paths { squares.has_no_repeats(path) } by {
    squares.path_has_no_repeats(grid, lines, lines[at], path)
  }

  edges = shared_edges(segments, paths)
  proof edges_are_planar(grid, segments, lines, paths, edges)
  proof shared_spots_are_ends(segments, paths, edges)
  Rounded { edges, collapsed: collapses(segments, paths), paths }
}

// Makes one edge of all the steps between the same two points.
fn shared_edges(segments: [Segment], paths: [List<Point>]) -> List<Edge> {
  proved require paths.size == segments.size
  proved require every path in paths { squares.has_no_repeats(path) }
  claim are_steps_of(segments, paths, result)
  claim are_in_order_reached(paths, result)
  claim every edge in result { has_rising_originals(edge) }

  var edges = List<Edge>(), positions = Map<Line, Int>()
  for index, path in paths {
    invariant is_index_of(positions, edges), lists_only_steps(segments, paths, edges)
    invariant are_in_order_reached(paths, edges)
    invariant every edge in edges { is_reached_before(paths, edge, index, 0) }
    invariant every edge in edges { has_rising_originals(edge) }
    invariant every edge in edges {
      every original in edge.originals { original.index < index }
    }

    for step in 1..path.size {
      invariant is_index_of(positions, edges), lists_only_steps(segments, paths, edges)
      invariant every done in 0..index {
        every at in 1..paths[done].size { lists(edges, done, paths[done][at - 1], paths[done][at]) }
      }

      invariant every at in 1..step { lists(edges, index, path[at - 1], path[at]) }
      invariant are_in_order_reached(paths, edges)
      invariant every edge in edges { is_reached_before(paths, edge, index, step) }
      invariant every edge in edges { has_rising_originals(edge) }
      invariant every edge in edges {
        every original in edge.originals {
          original.index < index
            or original.index == index and any at in 1..step { joins(edge, path[at - 1], path[at]) }
        }
      }

      (start, end) = (path[step - 1], path[step])
      is_reversed = end < start
      (from, to) = if is_reversed { (end, start) } else { (start, end) }
      original = Original { index, label: segments[index].label, is_reversed }

      position = positions.get_or_insert(Line { from, to }, edges.size)
      if position == edges.size {
        edges.push(Edge { from, to, originals: [original] })
      } else {
        edges[position].originals.push(original)
      }
    }
  }

  edges
}

fn collapses(segments: [Segment], paths: [List<Point>]) -> List<Collapsed> {
  proved require paths.size == segments.size
  claim are_collapses_of(segments, paths, result)
  claim have_rising_indexes(result)

  var collapsed = List<Collapsed>()
  for index, path in paths {
    if path is [at] {
      collapsed.push(Collapsed { index, label: segments[index].label, at })
    }
  }

  collapsed
}

// Claims are written in the terms below.

spec fn is_in_range(segment: Segment, spacing: Spacing) -> Bool {
  Grid { spacing }.has_squares_for(segment.line())
}

spec fn is_first_out_of_range(segments: [Segment], spacing: Spacing, index: Int) -> Bool {
  0 <= index < segments.size
    and not is_in_range(segments[index], spacing)
    and every earlier in 0..index { is_in_range(segments[earlier], spacing) }
}

spec fn follows_hot_squares(segments: [Segment], spacing: Spacing, paths: [List<Point>]) -> Bool {
  lines = segments.map(segment => segment.line())
  paths.size == lines.size and every at, line in lines {
    routes.has_passed_squares(Grid { spacing }, lines, line, paths[at])
  }
}

spec fn go_forward(segments: [Segment], spacing: Spacing, paths: [List<Point>]) -> Bool {
  paths.size == segments.size and every at, segment in segments {
    squares.goes_forward(Grid { spacing }, segment.line(), paths[at])
  }
}

spec fn keeps_ends(segments: [Segment], spacing: Spacing, paths: [List<Point>]) -> Bool {
  paths.size == segments.size and every at, segment in segments {
    squares.joins_ends(Grid { spacing }, segment.line(), paths[at])
  }
}

spec fn is_on_grid(spacing: Spacing, paths: [List<Point>]) -> Bool {
  every path in paths {
    every vertex in path { vertex.x % spacing == 0 and vertex.y % spacing == 0 }
  }
}

spec fn never_strays(segments: [Segment], spacing: Spacing, paths: [List<Point>]) -> Bool {
  paths.size == segments.size and every at, segment in segments {
    steps.path_stays_near(spacing, paths[at], segment.line())
      and cover.line_stays_near(spacing, segment.line(), paths[at])
  }
}

// Whether each edge has some length, crosses no other, and runs through no vertex of any path.
spec fn avoid_crossings_and_vertices(edges: [Edge], paths: [List<Point>]) -> Bool {
  every edge in edges {
    edge.from != edge.to
      and (every other in edges { not are_crossing(line_of(edge), line_of(other)) })
      and every path in paths {
        every vertex in path { not steps.runs_through(line_of(edge), vertex) }
      }
  }
}

// Whether each spot that's on two edges is an end of both. That also rules out two edges with the
// same ends, and doesn't rely on `are_crossing`, which decides what's hot.
spec fn every_shared_spot_is_an_end(edges: [Edge]) -> Bool {
  every i, edge in edges {
    every j, other in edges {
      if i != j {
        contact.meets_only_at_its_ends(line_of(edge), line_of(other))
      }
    }
  }
}

// This is spelled out, since the code's `<` depends on the order of Point's fields.
spec fn starts_at_lesser_end(edge: Edge) -> Bool {
  edge.from.x < edge.to.x or (edge.from.x == edge.to.x and edge.from.y < edge.to.y)
}

spec fn line_of(edge: Edge) -> Line { Line { from: edge.from, to: edge.to } }

// Whether the edges are the steps of the paths, each once, and list just the segments that take
// them.
spec fn are_steps_of(segments: [Segment], paths: [List<Point>], edges: [Edge]) -> Bool {
  lists_only_steps(segments, paths, edges)
    and (every index, path in paths {
      every at in 1..path.size { lists(edges, index, path[at - 1], path[at]) }
    })
    and every i in 0..edges.size {
      every j in 0..i { edges[i].from != edges[j].from or edges[i].to != edges[j].to }
    }
}

spec fn lists_only_steps(segments: [Segment], paths: [List<Point>], edges: [Edge]) -> Bool {
  every edge in edges {
    edge.from <= edge.to and edge.originals.size > 0 and every original in edge.originals {
      takes_step(segments, paths, original, edge.from, edge.to)
    }
  }
}

spec fn takes_step(
  segments: [Segment],
  paths: [List<Point>],
  original: Original,
  from: Point,
  to: Point,
) -> Bool {
  0 <= original.index < min(segments.size, paths.size)
    and original.label == segments[original.index].label
    and any at in 1..paths[original.index].size {
      matches_step(original, from, to, paths[original.index][at - 1], paths[original.index][at])
    }
}

spec fn lists(edges: [Edge], index: Int, start: Point, end: Point) -> Bool {
  any edge in edges {
    any original in edge.originals {
      original.index == index and matches_step(original, edge.from, edge.to, start, end)
    }
  }
}

// Whether the original, on the edge between `from` and `to`, goes from `start` to `end`.
spec fn matches_step(original: Original, from: Point, to: Point, start: Point, end: Point) -> Bool {
  if original.is_reversed { start == to and end == from } else { start == from and end == to }
}

spec fn is_index_of(positions: Map<Line, Int>, edges: [Edge]) -> Bool {
  (every at, edge in edges { positions.get(Line { from: edge.from, to: edge.to }) == at })
    and every line, at in positions {
      0 <= at < edges.size and edges[at].from == line.from and edges[at].to == line.to
    }
}

// Whether the reports are of just the paths that are one point.
spec fn are_collapses_of(segments: [Segment], paths: [List<Point>], reports: [Collapsed]) -> Bool {
  (every report in reports {
    0 <= report.index < min(segments.size, paths.size)
      and report.label == segments[report.index].label
      and paths[report.index] == [report.at]
  })
    and every index, path in paths {
      if path.size == 1 {
        any report in reports { report.index == index }
      }
    }
}

// Whether the originals are in the order of the segments, with none listed twice.
spec fn has_rising_originals(edge: Edge) -> Bool {
  every i in 0..edge.originals.size {
    every j in 0..i { edge.originals[j].index < edge.originals[i].index }
  }
}

// Whether the reports are in the order of the segments, with none listed twice.
spec fn have_rising_indexes(reports: [Collapsed]) -> Bool {
  every i in 0..reports.size {
    every j in 0..i { reports[j].index < reports[i].index }
  }
}

// Whether, by the time that any step takes an edge, each earlier edge has been taken.
spec fn are_in_order_reached(paths: [List<Point>], edges: [Edge]) -> Bool {
  every i in 0..edges.size {
    every j in 0..i {
      every index, path in paths {
        every step in 1..path.size {
          if joins(edges[i], path[step - 1], path[step]) {
            is_reached_before(paths, edges[j], index, step)
          }
        }
      }
    }
  }
}

// Whether the edge is taken by a path before the one at `index`, or by that one before `step`.
spec fn is_reached_before(paths: [List<Point>], edge: Edge, index: Int, step: Int) -> Bool {
  any earlier, path in paths {
    any at in 1..path.size {
      (earlier < index or (earlier == index and at < step)) and joins(edge, path[at - 1], path[at])
    }
  }
}

// Whether the edge is between these two points, in either direction.
spec fn joins(edge: Edge, a: Point, b: Point) -> Bool {
  (edge.from == a and edge.to == b) or (edge.from == b and edge.to == a)
}
