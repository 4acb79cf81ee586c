// Makes each shape again from the paths of its sides.

part of snapround

fn rebuild_all(shapes: [Shape], paths: [List<Point>]) -> List<RoundedShape> {
  proved require paths.size == sides_in_shapes(shapes), parity.have_no_repeats(paths)
  claim are_rebuilt(shapes, paths, result)

  var rounded = List<RoundedShape>(), start = 0
  for at, shape in shapes {
    invariant start == sides_in_shapes(shapes[..at]), rounded.size == at

    end = start + shape.rings.sum(ring => side_count(ring))
    rounded.push(rebuild(shape, paths[start..end]))
    start = end
  }

  rounded
}

fn rebuild(shape: Shape, paths: [List<Point>]) -> RoundedShape {
  proved require paths.size == sides_in(shape.rings), parity.have_no_repeats(paths)
  claim is_rebuilt(shape, paths, result)

  edges = parity.of(paths)
  RoundedShape {
    label: shape.label,
    polygons: polygons.enclosed_by(edges.odd),
    leftovers: leftovers_of(edges.even),
    collapsed_rings: collapsed_rings(shape.rings, paths),
  }
}

fn leftovers_of(edges: [Line]) -> List<Leftover> {
  proved require every edge: Line { edges.count_of(edge) <= 1 }
  claim every one: Leftover {
    result.has(one) == edges.has(Line { from: one.from, to: one.to })
  }

  claim are_rising(result)

  leftovers = edges.map(edge => Leftover { from: edge.from, to: edge.to })
  leftovers.sorted_by(leftover => (leftover.from, leftover.to))
}

fn collapsed_rings(rings: [List<Point>], paths: [List<Point>]) -> List<Int> {
  proved require paths.size == sides_in(rings)
  claim are_collapsed_rings_of(rings, paths, result)

  var collapsed = List<Int>(), start = 0
  for position, ring in rings {
    invariant start == sides_in(rings[..position])

    end = start + side_count(ring)
    if parity.of(paths[start..end]).odd.is_empty() { collapsed.push(position) }
    start = end
  }

  collapsed
}

fn collapsed_shapes(shapes: [RoundedShape]) -> List<CollapsedShape> {
  claim are_collapsed_shapes_of(shapes, result)

  var collapsed = List<CollapsedShape>()
  for index, shape in shapes {
    if shape.polygons.is_empty() { collapsed.push(CollapsedShape { index, label: shape.label }) }
  }

  collapsed
}
