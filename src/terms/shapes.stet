// The terms that the claims of `round_shapes` and `round_shapes_lean` are written in.

part of snapround

spec fn Shape.is_in_range(self, spacing: Spacing) -> Bool {
  every ring in @rings {
    every point in ring {
      Grid { spacing }.has_squares_for(Line { from: point, to: point })
    }
  }
}

spec fn is_first_shape_out_of_range(shapes: [Shape], spacing: Spacing, index: Int) -> Bool {
  0 <= index < shapes.size
    and not shapes[index].is_in_range(spacing)
    and every earlier in 0..index { shapes[earlier].is_in_range(spacing) }
}

// A ring without its last point, if that repeats the first.
spec fn corners_of(ring: [Point]) -> [Point] {
  if ring.size >= 2 and ring.last() == ring.first() { ring[..ring.size - 1] } else { ring }
}

spec fn ring_sides(label: Str, ring: [Point]) -> [Segment] {
  corners = corners_of(ring)
  range_list(0, corners.size).map(at => {
    Segment {
      label,
      from: corners[at],
      to: corners[if at == corners.size - 1 { 0 } else { at + 1 }],
    }
  })
}

spec fn shape_sides(shape: Shape) -> [Segment] {
  claim result.size == sides_in(shape.rings) by { sides_add_up(shape, shape.rings) }

  shape.rings.flat_map(ring => ring_sides(shape.label, ring))
}

spec fn sides_in(rings: [List<Point>]) -> Int { rings.sum(ring => corners_of(ring).size) }

spec fn sides_in_shapes(shapes: [Shape]) -> Int { shapes.sum(shape => sides_in(shape.rings)) }

// `paths` has a path for each side of each shape.
spec fn are_rebuilt(shapes: [Shape], paths: [List<Point>], rounded: [RoundedShape]) -> Bool {
  rounded.size == shapes.size and every at, one in rounded { is_rebuilt_at(shapes, paths, at, one) }
}

spec fn is_rebuilt_at(
  shapes: [Shape],
  paths: [List<Point>],
  at: Int,
  rounded: RoundedShape,
) -> Bool {
  if not 0 <= at < shapes.size { return false }
  start = sides_in_shapes(shapes[..at])
  end = start + sides_in(shapes[at].rings)
  0 <= start <= end <= paths.size and is_rebuilt(shapes[at], paths[start..end], rounded)
}

spec fn is_rebuilt(shape: Shape, paths: [List<Point>], rounded: RoundedShape) -> Bool {
  rounded.label == shape.label
    and polygons.are_well_formed(rounded.polygons)
    and (every edge: Line {
      polygons.uses_in_polygons(rounded.polygons, edge) == parity.runs(paths, edge) % 2
    })
    and are_leftovers_of(paths, rounded.leftovers)
    and are_collapsed_rings_of(shape.rings, paths, rounded.collapsed_rings)
}

spec fn are_leftovers_of(paths: [List<Point>], leftovers: [Leftover]) -> Bool {
  (every one: Leftover {
    leftovers.has(one) == parity.is_run_evenly(paths, Line { from: one.from, to: one.to })
  }) and are_rising(leftovers)
}

spec fn are_rising(leftovers: [Leftover]) -> Bool {
  every i in 0..leftovers.size {
    every j in 0..i {
      leftovers[j].from.is_before(leftovers[i].from)
        or (leftovers[j].from == leftovers[i].from and leftovers[j].to.is_before(leftovers[i].to))
    }
  }
}

spec fn are_collapsed_rings_of(
  rings: [List<Point>],
  paths: [List<Point>],
  positions: [Int],
) -> Bool {
  (every at: Int { positions.has(at) == is_collapsed_ring(rings, paths, at) })
    and every i in 0..positions.size {
      every j in 0..i { positions[j] < positions[i] }
    }
}

spec fn is_collapsed_ring(rings: [List<Point>], paths: [List<Point>], at: Int) -> Bool {
  if not 0 <= at < rings.size { return false }
  start = sides_in(rings[..at])
  end = start + corners_of(rings[at]).size
  0 <= start <= end <= paths.size and parity.has_no_odd_edge(paths[start..end])
}

spec fn are_collapsed_shapes_of(shapes: [RoundedShape], reports: [CollapsedShape]) -> Bool {
  (every report in reports {
    0 <= report.index < shapes.size
      and report.label == shapes[report.index].label
      and shapes[report.index].polygons.is_empty()
  })
    and (every index, shape in shapes {
      if shape.polygons.is_empty() {
        any report in reports { report.index == index }
      }
    })
    and every i in 0..reports.size {
      every j in 0..i { reports[j].index < reports[i].index }
    }
}

spec fn is_lean_result(rounded: RoundedShapes, full: RoundedShapes) -> Bool {
  all = full.shapes.flat_map(shape => lean.ways_in(shape.polygons))
  rounded.lines == full.lines
    and rounded.collapsed == full.collapsed
    and rounded.shapes.size == full.shapes.size
    and every at, shape in rounded.shapes { is_lean_shape(shape, full.shapes[at], all) }
}

spec fn is_lean_shape(shape: RoundedShape, full: RoundedShape, all: [lean.Way]) -> Bool {
  shape.label == full.label
    and shape.leftovers == full.leftovers
    and shape.collapsed_rings == full.collapsed_rings
    and lean.are_lean_forms(shape.polygons, full.polygons, all)
}
