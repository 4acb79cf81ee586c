// Rounds closed shapes, together with any loose segments, into valid polygons.
//
// src/terms/shapes.stet defines the terms that the claims use.

part of snapround

// An area. A ring has a side from each point to the next, and from the last to the first, which
// needn't be repeated. Rings may run either way, come in any order, touch and cross. A point is
// inside if a ray from it crosses the sides an odd number of times.
pub data Shape { label: Text, rings: List<List<Point>> }

pub fn Shape.new(take label: Text, take rings: List<List<Point>>) -> Shape {
  claim result.label == old label and result.rings == old rings

  Shape { label, rings }
}

// Shapes and loose segments on the grid.
pub data RoundedShapes {
  // What `round` gives for the loose segments followed by every side, in order of shape, ring and
  // side. A side has its shape's label.
  lines: Rounded,
  // One for each shape, in order.
  shapes: List<RoundedShape>,
  // The shapes that have no polygon, in their own order.
  collapsed: List<CollapsedShape>,
}

pub data RoundedShape {
  label: Text,
  // Sorted by their outer rings. Their rings use, once each, just the edges that the shape's sides
  // run along an odd number of times. A lean ring joins those of a straight run into one side.
  polygons: List<Polygon>,
  // The edges that the shape's sides run along twice, four times and so on, sorted.
  leftovers: List<Leftover>,
  // The positions, rising, of the rings whose own sides run along no edge an odd number of times.
  collapsed_rings: List<Int>,
}

// One piece of a shape, with the ring `outer` and a sorted list of rings, `holes`. With y upward,
// `outer` runs counterclockwise and the holes clockwise. A ring starts at its least vertex, and
// repeats none.
pub type Polygon = polygons.Polygon

// An edge where a shape, or a gap in it, has narrowed to nothing. `from < to`.
pub data Leftover { from: Point, to: Point }

// A shape that has no polygon, and its position among the shapes.
pub data CollapsedShape { index: Int, label: Text }

// This is apart from Problem, since a new case there would break its callers' matches.
pub type ShapeProblem =
  // This spacing is zero or negative.
  | bad_spacing(Int)
  // The loose segment at this index has an end whose nearest grid point doesn't fit in an Int.
  | segment_out_of_range(Int)
  // The shape at this index has such a point.
  | shape_out_of_range(Int)

ShapeProblem is Shown {
  fn text(self) -> Text {
    match self {
      :bad_spacing(spacing) => "{Problem.bad_spacing(spacing)}"
      :segment_out_of_range(index) => "{Problem.out_of_range(index)}"
      :shape_out_of_range(index) =>
        "the shape at index {index} rounds to a point outside Int's range"
    }
  }
}

// Rounds the shapes and the loose segments together, onto the grid whose points are the multiples
// of `spacing`.
pub fn round_shapes(shapes: [Shape], segments: [Segment], spacing: Int) -> RoundedShapes
    fails ShapeProblem {
  spec has_far_segment = spacing >= 1
    and any segment in segments { not is_in_range(segment, spacing) }
  spec has_far_shape = spacing >= 1 and any shape in shapes { not shape.is_in_range(spacing) }

  claim terminates

  // It fails just for a bad spacing, or else the first segment, or else the first shape, that's out
  // of range.
  claim fails == (spacing < 1 or has_far_segment or has_far_shape)
  claim if spacing < 1 { fails :bad_spacing(spacing) }
  claim if has_far_segment {
    fails :segment_out_of_range(index) and is_first_out_of_range(segments, spacing, index)
  }

  claim if has_far_shape and not has_far_segment {
    fails :shape_out_of_range(index) and is_first_shape_out_of_range(shapes, spacing, index)
  }

  // The lines are those of `round`, so all that it promises holds for them.
  claim if succeeds {
    round(followed_by_sides(segments, shapes), spacing) returns lines and result.lines == lines
  }

  // A shape's rings use the edges that its sides run along an odd number of times. Its other edges,
  // and what collapsed, are reported.
  claim if succeeds {
    are_rebuilt(shapes, result.lines.paths[segments.size..], result.shapes)
  }

  claim if succeeds { are_collapsed_shapes_of(result.shapes, result.collapsed) }

  grid = Grid { spacing: Spacing.of(spacing) else fail :bad_spacing(spacing) }
  if segments.find_where(segment => not grid.can_snap(segment.line())) is some(index) {
    fail :segment_out_of_range(index)
  }

  if shapes.find_where(shape => not shape.can_snap_to(grid)) is some(index) {
    fail :shape_out_of_range(index)
  }

  lines = round(followed_by_sides(segments, shapes), spacing) catch _ {
    panic("the spacing and every point were checked")
  }

  rounded = rebuild_all(shapes, lines.paths[segments.size..])
  RoundedShapes { lines, collapsed: collapsed_shapes(rounded), shapes: rounded }
}

// Like `round_shapes`, but the polygons lose the vertices where their rings run exactly straight
// on, except where the rings through one, of any shape, don't all take the same two edges. They're
// sorted by the vertices that remain.
pub fn round_shapes_lean(shapes: [Shape], segments: [Segment], spacing: Int) -> RoundedShapes
    fails ShapeProblem {
  claim terminates

  // It fails just when and as `round_shapes` does.
  claim if round_shapes(shapes, segments, spacing) fails problem { fails own and own == problem }
  claim if round_shapes(shapes, segments, spacing) succeeds { succeeds }

  // Only the polygons differ, and each covers the same points as before.
  claim if succeeds {
    round_shapes(shapes, segments, spacing) returns full and is_lean_result(result, full)
  }

  var rounded = round_shapes(shapes, segments, spacing)
  junctions = lean.junctions_of(rounded.shapes.flat_map(shape => lean.ways_of(shape.polygons)))
  for edit shape in rounded.shapes { shape.polygons = lean.of(shape.polygons, junctions) }

  rounded
}
