// Rounds a drawing's segments onto a coarser grid, without creating a new crossing.
//
// The grid's points are the multiples of its spacing, and each is the center of a square. A square
// is hot if it holds an endpoint or a crossing, and each segment is bent through the centers of the
// hot squares that it passes.

pub module

import ./src/geometry { Line }
import ./src/grid { Grid, Spacing }
import ./src/routes

// A point with Int fields `x` and `y`, which `Point(x, y)` makes.
pub type Point = geometry.Point

// A straight piece of a drawing. Segments may share a label, and the two ends may be equal.
pub data Segment { label: Text, from: Point, to: Point }

pub fn Segment.new(take label: Text, from: Point, to: Point) -> Segment {
  Segment { label, from, to }
}

fn Segment.line(self) -> Line { Line { from: @from, to: @to } }

// A drawing on the grid. Its coordinates are in the same units as the segments'.
pub data Rounded {
  // In the order that the segments first reach them. Edges meet only at their ends.
  edges: List<Edge>,
  // The segments that shrank to a point, in their own order.
  collapsed: List<Collapsed>,
  // For each segment, the grid points that it now goes through, from its `from` to its `to`.
  paths: List<List<Point>>,
}

// A piece that one or more segments run along. `from < to`, comparing x and then y.
pub data Edge { from: Point, to: Point, originals: List<Original> }

// A segment on an edge. `index` is its position among the segments, and `is_reversed` says that it
// runs from the edge's `to` to its `from`.
pub data Original { index: Int, label: Text, is_reversed: Bool }

// A segment that lies within one square, and the center of that square.
pub data Collapsed { index: Int, label: Text, at: Point }

pub type Problem =
  // This spacing is zero or negative.
  | bad_spacing(Int)
  // The segment at this index has an end whose nearest grid point doesn't fit in an Int.
  | out_of_range(Int)

Problem is Shown {
  fn text(self) -> Text {
    match self {
      :bad_spacing(spacing) => "the grid's spacing has to be at least 1, and is {spacing}"
      :out_of_range(index) => "the segment at index {index} rounds to a point outside Int's range"
    }
  }
}

// Rounds the segments onto the grid whose points are the multiples of `spacing`.
pub fn round(segments: [Segment], spacing: Int) -> Rounded fails Problem {
  grid = Grid { spacing: Spacing.of(spacing) else fail :bad_spacing(spacing) }
  lines = segments.map(segment => segment.line())
  if lines.find_where(line => not grid.can_snap(line)) is some(index) { fail :out_of_range(index) }

  paths = routes.paths(grid, lines)
  Rounded { edges: shared_edges(segments, paths), collapsed: collapses(segments, paths), paths }
}

// Makes one edge of all the steps between the same two points.
fn shared_edges(segments: [Segment], paths: [List<Point>]) -> List<Edge> {
  require paths.size == segments.size

  var edges = List<Edge>(), positions = Map<Line, Int>()
  for index, path in paths {
    for step in 1..path.size {
      (start, end) = (path[step - 1], path[step])
      is_reversed = end < start
      (from, to) = if is_reversed { (end, start) } else { (start, end) }
      original = Original { index, label: segments[index].label, is_reversed }

      position = positions.get_or_insert(Line { from, to }, edges.size)
      if position == edges.size {
        edges.push(Edge { from, to, originals: [original] })
      } else {
        edges[position].originals.push(original)
      }
    }
  }

  edges
}

fn collapses(segments: [Segment], paths: [List<Point>]) -> List<Collapsed> {
  require paths.size == segments.size

  var collapsed = List<Collapsed>()
  for index, path in paths {
    if path is [at] {
      collapsed.push(Collapsed { index, label: segments[index].label, at })
    }
  }

  collapsed
}
