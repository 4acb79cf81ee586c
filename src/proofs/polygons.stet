// Shows that a ring which uses each edge at most once has three vertices or more.

part of polygons

proof fn uses_are_copies(edges: [Line], edge: Line) {
  require every one in edges { one.from.is_before(one.to) }
  claim uses(edges, edge) == edges.count_of(edge)

  if edges.size > 0 { uses_are_copies(edges[..edges.size - 1], edge) }
}

proof fn rings_have_three_vertices(edges: [Line], polygons: [Polygon], polygon: Polygon) {
  require every edge in edges { edge.from.is_before(edge.to) }
  require every edge: Line {
    uses_in_polygons(polygons, edge) == edges.count_of(edge) <= 1
  }

  require polygons.has(polygon), polygon.has_simple_rings_in_order()
  claim polygon.has_three_vertices_per_ring()

  prove every edge: Line { polygon.uses(edge) <= uses_in_polygons(polygons, edge) }

  ring_has_three_vertices(edges, polygon.outer)
  prove every hole in polygon.holes { hole.size >= 3 } by { ring_has_three_vertices(edges, hole) }
}

// A ring of one vertex would use an edge of no length, and a ring of two would use an edge twice.
proof fn ring_has_three_vertices(edges: [Line], ring: [Point]) {
  require every edge in edges { edge.from.is_before(edge.to) }
  require every edge: Line { uses(sides(ring), edge) <= edges.count_of(edge) <= 1 }
  require is_simple(ring)
  claim ring.size >= 3

  first = Line { from: ring[0], to: ring[ring.size - 1] }
  prove if ring.size == 1 { sides(ring) == [first] and uses(sides(ring), first) == 1 }
  prove if ring.size == 2 {
    sides(ring) == [first, first.turned()] and uses(sides(ring), first) == 2
  }
}
