// Rounds closed shapes, together with any loose segments, into valid polygons.

part of snapround

// An area. A ring has a side from each point to the next, and from the last to the first, which
// needn't be repeated. Rings may run either way, come in any order, touch and cross. A point is
// inside if a ray from it crosses the sides an odd number of times.
pub data Shape { label: Text, rings: List<List<Point>> }

pub fn Shape.new(take label: Text, take rings: List<List<Point>>) -> Shape {
  claim result.label == old label and result.rings == old rings

  Shape { label, rings }
}

// Shapes and loose segments on the grid.
pub data RoundedShapes {
  // What `round` gives for the loose segments followed by every side, in order of shape, ring and
  // side. A side has its shape's label.
  lines: Rounded,
  // One for each shape, in order.
  shapes: List<RoundedShape>,
  // The shapes that have no polygon, in their own order.
  collapsed: List<CollapsedShape>,
}

pub data RoundedShape {
  label: Text,
  // Sorted by their outer rings. Their rings use, once each, just the edges that the shape's sides
  // run along an odd number of times. A lean ring joins those of a straight run into one side.
  polygons: List<Polygon>,
  // The edges that the shape's sides run along twice, four times and so on, sorted.
  leftovers: List<Leftover>,
  // The positions, rising, of the rings whose own sides run along no edge an odd number of times.
  collapsed_rings: List<Int>,
}

// One piece of a shape, with the ring `outer` and a sorted list of rings, `holes`. With y upward,
// `outer` runs counterclockwise and the holes clockwise. A ring starts at its least vertex, and
// repeats none.
pub type Polygon = polygons.Polygon

// An edge where a shape, or a gap in it, has narrowed to nothing. `from < to`.
pub data Leftover { from: Point, to: Point }

// A shape that has no polygon, and its position among the shapes.
pub data CollapsedShape { index: Int, label: Text }

// This is apart from Problem, since a new case there would break its callers' matches.
pub type ShapeProblem =
  // This spacing is zero or negative.
  | bad_spacing(Int)
  // The loose segment at this index has an end whose nearest grid point doesn't fit in an Int.
  | segment_out_of_range(Int)
  // The shape at this index has such a point.
  | shape_out_of_range(Int)

ShapeProblem is Shown {
  fn text(self) -> Text {
    match self {
      :bad_spacing(spacing) => "{Problem.bad_spacing(spacing)}"
      :segment_out_of_range(index) => "{Problem.out_of_range(index)}"
      :shape_out_of_range(index) =>
        "the shape at index {index} rounds to a point outside Int's range"
    }
  }
}

// Rounds the shapes and the loose segments together, onto the grid whose points are the multiples
// of `spacing`.
pub fn round_shapes(shapes: [Shape], segments: [Segment], spacing: Int) -> RoundedShapes
    fails ShapeProblem {
  spec has_far_segment = spacing >= 1
    and any segment in segments { not is_in_range(segment, spacing) }
  spec has_far_shape = spacing >= 1 and any shape in shapes { not shape.is_in_range(spacing) }

  claim terminates
  claim fails == (spacing < 1 or has_far_segment or has_far_shape)
  claim if spacing < 1 { fails :bad_spacing(spacing) }
  claim if has_far_segment {
    fails :segment_out_of_range(index) and is_first_out_of_range(segments, spacing, index)
  }

  claim if has_far_shape and not has_far_segment {
    fails :shape_out_of_range(index) and is_first_shape_out_of_range(shapes, spacing, index)
  }

  claim if succeeds {
    round(followed_by_sides(segments, shapes), spacing) returns lines and result.lines == lines
  }

  claim if succeeds {
    are_rebuilt(shapes, result.lines.paths[segments.size..], result.shapes)
  }

  claim if succeeds { are_collapsed_shapes_of(result.shapes, result.collapsed) }

  grid = Grid { spacing: Spacing.of(spacing) else fail :bad_spacing(spacing) }
  if segments.find_where(segment => not grid.can_snap(segment.line())) is some(index) {
    fail :segment_out_of_range(index)
  }

  if shapes.find_where(shape => not shape.can_snap_to(grid)) is some(index) {
    fail :shape_out_of_range(index)
  }

  lines = round(followed_by_sides(segments, shapes), spacing) catch _ {
    panic("the spacing and every point were checked")
  }

  rounded = rebuild_all(shapes, lines.paths[segments.size..])
  RoundedShapes { lines, collapsed: collapsed_shapes(rounded), shapes: rounded }
}

// Like `round_shapes`, but the polygons lose the vertices where their rings run exactly straight
// on, except where the rings through one, of any shape, don't all take the same two edges. They're
// sorted by the vertices that remain.
pub fn round_shapes_lean(shapes: [Shape], segments: [Segment], spacing: Int) -> RoundedShapes
    fails ShapeProblem {
  claim terminates
  claim if round_shapes(shapes, segments, spacing) fails problem { fails own and own == problem }
  claim if round_shapes(shapes, segments, spacing) succeeds { succeeds }
  claim if succeeds {
    round_shapes(shapes, segments, spacing) returns full and is_lean_result(result, full)
  }

  var rounded = round_shapes(shapes, segments, spacing)
  junctions = lean.junctions_of(rounded.shapes.flat_map(shape => lean.ways_of(shape.polygons)))
  for edit shape in rounded.shapes { shape.polygons = lean.of(shape.polygons, junctions) }

  rounded
}

fn rebuild_all(shapes: [Shape], paths: [List<Point>]) -> List<RoundedShape> {
  proved require paths.size == sides_in_shapes(shapes), parity.have_no_repeats(paths)
  claim are_rebuilt(shapes, paths, result)

  var rounded = List<RoundedShape>(), start = 0
  for at, shape in shapes {
    invariant start == sides_in_shapes(shapes[..at]), rounded.size == at

    end = start + shape.rings.sum(ring => side_count(ring))
    rounded.push(rebuild(shape, paths[start..end]))
    start = end
  }

  rounded
}

fn rebuild(shape: Shape, paths: [List<Point>]) -> RoundedShape {
  proved require paths.size == sides_in(shape.rings), parity.have_no_repeats(paths)
  claim is_rebuilt(shape, paths, result)

  edges = parity.of(paths)
  RoundedShape {
    label: shape.label,
    polygons: polygons.enclosed_by(edges.odd),
    leftovers: leftovers_of(edges.even),
    collapsed_rings: collapsed_rings(shape.rings, paths),
  }
}

fn leftovers_of(edges: [Line]) -> List<Leftover> {
  proved require every edge: Line { edges.count_of(edge) <= 1 }
  claim every one: Leftover {
    result.has(one) == edges.has(Line { from: one.from, to: one.to })
  }

  claim are_rising(result)

  leftovers = edges.map(edge => Leftover { from: edge.from, to: edge.to })
  leftovers.sorted_by(leftover => (leftover.from, leftover.to))
}

fn collapsed_rings(rings: [List<Point>], paths: [List<Point>]) -> List<Int> {
  proved require paths.size == sides_in(rings)
  claim are_collapsed_rings_of(rings, paths, result)

  var collapsed = List<Int>(), start = 0
  for position, ring in rings {
    invariant start == sides_in(rings[..position])

    end = start + side_count(ring)
    if parity.of(paths[start..end]).odd.is_empty() { collapsed.push(position) }
    start = end
  }

  collapsed
}

fn collapsed_shapes(shapes: [RoundedShape]) -> List<CollapsedShape> {
  claim are_collapsed_shapes_of(shapes, result)

  var collapsed = List<CollapsedShape>()
  for index, shape in shapes {
    if shape.polygons.is_empty() { collapsed.push(CollapsedShape { index, label: shape.label }) }
  }

  collapsed
}

fn Shape.can_snap_to(self, grid: Grid) -> Bool {
  claim result == @is_in_range(grid.spacing)

  @rings.all(ring => ring.all(point => grid.snap(point) is not none))
}

fn followed_by_sides(segments: [Segment], shapes: [Shape]) -> List<Segment> {
  claim result == segments + shapes.flat_map(shape => shape_sides(shape))
  claim result.size == segments.size + sides_in_shapes(shapes)

  var all = copy segments
  for shape in shapes { all.append(shape.sides()) }

  all
}

fn Shape.sides(self) -> List<Segment> {
  claim result == shape_sides(self)

  @rings.flat_map(ring => sides_of(@label, ring))
}

fn sides_of(label: Str, ring: [Point]) -> List<Segment> {
  claim result == ring_sides(label, ring)

  count = side_count(ring)
  List.filled_by(
    count,
    at => Segment(label, ring[at], ring[if at + 1 < count { at + 1 } else { 0 }]),
  )
}

fn side_count(ring: [Point]) -> Size {
  claim result == corners_of(ring).size

  if ring.size >= 2 and ring[ring.size - 1] == ring[0] { ring.size - 1 } else { ring.size }
}

// Claims are written in the terms below.

spec fn Shape.is_in_range(self, spacing: Spacing) -> Bool {
  every ring in @rings {
    every point in ring {
      Grid { spacing }.has_squares_for(Line { from: point, to: point })
    }
  }
}

spec fn is_first_shape_out_of_range(shapes: [Shape], spacing: Spacing, index: Int) -> Bool {
  0 <= index < shapes.size
    and not shapes[index].is_in_range(spacing)
    and every earlier in 0..index { shapes[earlier].is_in_range(spacing) }
}

// A ring without its last point, if that repeats the first.
spec fn corners_of(ring: [Point]) -> [Point] {
  if ring.size >= 2 and ring.last() == ring.first() { ring[..ring.size - 1] } else { ring }
}

spec fn ring_sides(label: Str, ring: [Point]) -> [Segment] {
  corners = corners_of(ring)
  range_list(0, corners.size).map(at => {
    Segment {
      label,
      from: corners[at],
      to: corners[if at == corners.size - 1 { 0 } else { at + 1 }],
    }
  })
}

spec fn shape_sides(shape: Shape) -> [Segment] {
  claim result.size == sides_in(shape.rings) by { sides_add_up(shape, shape.rings) }

  shape.rings.flat_map(ring => ring_sides(shape.label, ring))
}

spec fn sides_in(rings: [List<Point>]) -> Int { rings.sum(ring => corners_of(ring).size) }

spec fn sides_in_shapes(shapes: [Shape]) -> Int { shapes.sum(shape => sides_in(shape.rings)) }

// `paths` has a path for each side of each shape.
spec fn are_rebuilt(shapes: [Shape], paths: [List<Point>], rounded: [RoundedShape]) -> Bool {
  rounded.size == shapes.size and every at, one in rounded { is_rebuilt_at(shapes, paths, at, one) }
}

spec fn is_rebuilt_at(
  shapes: [Shape],
  paths: [List<Point>],
  at: Int,
  rounded: RoundedShape,
) -> Bool {
  if not 0 <= at < shapes.size { return false }
  start = sides_in_shapes(shapes[..at])
  end = start + sides_in(shapes[at].rings)
  0 <= start <= end <= paths.size and is_rebuilt(shapes[at], paths[start..end], rounded)
}

spec fn is_rebuilt(shape: Shape, paths: [List<Point>], rounded: RoundedShape) -> Bool {
  rounded.label == shape.label
    and polygons.are_well_formed(rounded.polygons)
    and (every edge: Line {
      polygons.uses_in_polygons(rounded.polygons, edge) == parity.runs(paths, edge) % 2
    })
    and are_leftovers_of(paths, rounded.leftovers)
    and are_collapsed_rings_of(shape.rings, paths, rounded.collapsed_rings)
}

spec fn are_leftovers_of(paths: [List<Point>], leftovers: [Leftover]) -> Bool {
  (every one: Leftover {
    leftovers.has(one) == parity.is_run_evenly(paths, Line { from: one.from, to: one.to })
  }) and are_rising(leftovers)
}

spec fn are_rising(leftovers: [Leftover]) -> Bool {
  every i in 0..leftovers.size {
    every j in 0..i {
      leftovers[j].from.is_before(leftovers[i].from)
        or (leftovers[j].from == leftovers[i].from and leftovers[j].to.is_before(leftovers[i].to))
    }
  }
}

spec fn are_collapsed_rings_of(
  rings: [List<Point>],
  paths: [List<Point>],
  positions: [Int],
) -> Bool {
  (every at: Int { positions.has(at) == is_collapsed_ring(rings, paths, at) })
    and every i in 0..positions.size {
      every j in 0..i { positions[j] < positions[i] }
    }
}

spec fn is_collapsed_ring(rings: [List<Point>], paths: [List<Point>], at: Int) -> Bool {
  if not 0 <= at < rings.size { return false }
  start = sides_in(rings[..at])
  end = start + corners_of(rings[at]).size
  0 <= start <= end <= paths.size and parity.has_no_odd_edge(paths[start..end])
}

spec fn are_collapsed_shapes_of(shapes: [RoundedShape], reports: [CollapsedShape]) -> Bool {
  (every report in reports {
    0 <= report.index < shapes.size
      and report.label == shapes[report.index].label
      and shapes[report.index].polygons.is_empty()
  })
    and (every index, shape in shapes {
      if shape.polygons.is_empty() {
        any report in reports { report.index == index }
      }
    })
    and every i in 0..reports.size {
      every j in 0..i { reports[j].index < reports[i].index }
    }
}

spec fn is_lean_result(rounded: RoundedShapes, full: RoundedShapes) -> Bool {
  all = full.shapes.flat_map(shape => lean.ways_in(shape.polygons))
  rounded.lines == full.lines
    and rounded.collapsed == full.collapsed
    and rounded.shapes.size == full.shapes.size
    and every at, shape in rounded.shapes { is_lean_shape(shape, full.shapes[at], all) }
}

spec fn is_lean_shape(shape: RoundedShape, full: RoundedShape, all: [lean.Way]) -> Bool {
  shape.label == full.label
    and shape.leftovers == full.leftovers
    and shape.collapsed_rings == full.collapsed_rings
    and lean.are_lean_forms(shape.polygons, full.polygons, all)
}

// This takes the shape for its label. A lemma's own Str could be too long to label a Segment.
proof fn sides_add_up(shape: Shape, rings: [List<Point>]) {
  claim rings.flat_map(ring => ring_sides(shape.label, ring)).size == sides_in(rings)

  if rings.size > 0 { sides_add_up(shape, rings[..rings.size - 1]) }
}
