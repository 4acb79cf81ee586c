// Gets shapes ready to be rounded as segments.

part of snapround

fn Shape.can_snap_to(self, grid: Grid) -> Bool {
  claim result == @is_in_range(grid.spacing)

  @rings.all(ring => ring.all(point => grid.snap(point) is not none))
}

fn followed_by_sides(segments: [Segment], shapes: [Shape]) -> List<Segment> {
  claim result == segments + shapes.flat_map(shape => shape_sides(shape))
  claim result.size == segments.size + sides_in_shapes(shapes)

  var all = copy segments
  for shape in shapes { all.append(shape.sides()) }

  all
}

fn Shape.sides(self) -> List<Segment> {
  claim result == shape_sides(self)

  @rings.flat_map(ring => sides_of(@label, ring))
}

fn sides_of(label: Str, ring: [Point]) -> List<Segment> {
  claim result == ring_sides(label, ring)

  count = side_count(ring)
  List.filled_by(
    count,
    at => Segment(label, ring[at], ring[if at + 1 < count { at + 1 } else { 0 }]),
  )
}

fn side_count(ring: [Point]) -> Size {
  claim result == corners_of(ring).size

  if ring.size >= 2 and ring[ring.size - 1] == ring[0] { ring.size - 1 } else { ring.size }
}
