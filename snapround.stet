// Rounds a drawing's segments onto a coarser grid, without creating a new crossing.
//
// The grid's points are the multiples of its spacing, and each is the center of a square. A square
// is hot if it holds an endpoint or a crossing, and each segment is bent through the centers of the
// hot squares that it passes.
//
// shapes.stet has the calls for shapes, and src/terms/ defines the terms that the claims use.

pub module

// No drawing may overflow a sum or an index, whatever its coordinates.
must only panic explicitly

part shapes, src/edges, src/rebuild, src/sides
part src/proofs/edges, src/proofs/paths, src/proofs/sides
part src/terms/lines, src/terms/shapes

import ./src/geometry { Fraction, Line, are_crossing }
import ./src/grid { Grid, Spacing }
import ./src/hot
import ./src/lean
import ./src/parity
import ./src/polygons
import ./src/proofs/contact
import ./src/proofs/cover
import ./src/proofs/planarity
import ./src/proofs/squares
import ./src/proofs/steps
import ./src/routes

// A point with Int fields `x` and `y`, which `Point(x, y)` makes.
pub type Point = geometry.Point

// A straight piece of a drawing. Segments may share a label, and the two ends may be equal.
pub data Segment { label: Text, from: Point, to: Point }

pub fn Segment.new(take label: Text, from: Point, to: Point) -> Segment {
  claim result.label == old label and result.from == from and result.to == to

  Segment { label, from, to }
}

// A drawing on the grid. Its coordinates are in the same units as the segments'.
pub data Rounded {
  // In the order that the segments first reach them. Edges meet only at their ends.
  edges: List<Edge>,
  // The segments that shrank to a point, in their own order.
  collapsed: List<Collapsed>,
  // For each segment, the grid points that it now goes through, from its `from` to its `to`.
  paths: List<List<Point>>,
}

// A piece that one or more segments run along. `from < to`, comparing x and then y. `originals` has
// each of those segments once, in their own order.
pub data Edge { from: Point, to: Point, originals: List<Original> }

// A segment on an edge. `index` is its position among the segments, and `is_reversed` says that it
// runs from the edge's `to` to its `from`.
pub data Original { index: Int, label: Text, is_reversed: Bool }

// A segment that lies within one square, and the center of that square.
pub data Collapsed { index: Int, label: Text, at: Point }

pub type Problem =
  // This spacing is zero or negative.
  | bad_spacing(Int)
  // The segment at this index has an end whose nearest grid point doesn't fit in an Int.
  | out_of_range(Int)

Problem is Shown {
  fn text(self) -> Text {
    match self {
      :bad_spacing(spacing) => "the grid's spacing has to be at least 1, and is {spacing}"
      :out_of_range(index) => "the segment at index {index} rounds to a point outside Int's range"
    }
  }
}

// Rounds the segments onto the grid whose points are the multiples of `spacing`.
pub fn round(segments: [Segment], spacing: Int) -> Rounded fails Problem {
  claim terminates
  claim never panics except ["deep recursion"]

  // It fails just for a bad spacing, or else for the first segment that's out of range.
  claim fails == (spacing < 1 or any segment in segments { not is_in_range(segment, spacing) })
  claim if spacing < 1 { fails :bad_spacing(spacing) }
  claim if spacing >= 1 and fails {
    fails :out_of_range(index) and is_first_out_of_range(segments, spacing, index)
  }

  // A path has the center of each hot square that its segment passes, once and in order.
  claim if succeeds { follows_hot_squares(segments, spacing, result.paths) }
  claim if succeeds { go_forward(segments, spacing, result.paths) }
  claim if succeeds { parity.have_no_repeats(result.paths) }
  claim if succeeds { keeps_ends(segments, spacing, result.paths) }

  // Its vertices are on the grid, and it stays within half a square's diagonal of its segment.
  claim if succeeds { is_on_grid(spacing, result.paths) }
  claim if succeeds { never_strays(segments, spacing, result.paths) }

  // Edges meet only at their ends.
  claim if succeeds { avoid_crossings_and_vertices(result.edges, result.paths) }
  claim if succeeds { every_shared_spot_is_an_end(result.edges) }

  // The edges are just the paths' steps, in order, and list the segments that take them.
  claim if succeeds { are_steps_of(segments, result.paths, result.edges) }
  claim if succeeds { are_in_order_reached(result.paths, result.edges) }
  claim if succeeds {
    every edge in result.edges { starts_at_lesser_end(edge) }
  }

  claim if succeeds {
    every edge in result.edges { has_rising_originals(edge) }
  }

  // The segments whose paths are one point are reported, in order.
  claim if succeeds { are_collapses_of(segments, result.paths, result.collapsed) }
  claim if succeeds { have_rising_indexes(result.collapsed) }

  grid = Grid { spacing: Spacing.of(spacing) else fail :bad_spacing(spacing) }
  lines = segments.map(segment => segment.line())
  if lines.find_where(line => not grid.can_snap(line)) is some(index) { fail :out_of_range(index) }

  paths = routes.paths(grid, lines)
  proof paths_keep_their_promises(grid, segments, lines, paths)
  edges = shared_edges(segments, paths)
  proof edges_are_planar(grid, segments, lines, paths, edges)
  proof shared_spots_are_ends(segments, paths, edges)
  Rounded { edges, collapsed: collapses(segments, paths), paths }
}

internal fn Segment.line(self) -> Line {
  // The claims of `round` call this too, so they wouldn't notice a slip in it.
  claim result.from == @from and result.to == @to

  Line { from: @from, to: @to }
}
