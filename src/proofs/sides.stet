// Counts a shape's sides.

part of snapround

// This takes the shape for its label. A lemma's own Str could be too long to label a Segment.
proof fn sides_add_up(shape: Shape, rings: [List<Point>]) {
  claim rings.flat_map(ring => ring_sides(shape.label, ring)).size == sides_in(rings)

  if rings.size > 0 { sides_add_up(shape, rings[..rings.size - 1]) }
}
