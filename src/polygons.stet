// Makes valid polygons of the area that some edges enclose.

part proofs/polygons

import ./geometry { Line, Point }
import ./pieces
import ./rings { is_simple, sides, uses, uses_in_rings }

// An area that's all one piece. With y upward, `outer` runs counterclockwise, and the holes, which
// are sorted, run clockwise. A ring starts at its least vertex, and repeats none.
pub data Polygon { outer: List<Point>, holes: List<List<Point>> }

// Returns the polygons, sorted by their outer rings. The edges have to start at their lesser ends
// and meet only at their ends, with an even number at each vertex.
pub fn enclosed_by(edges: [Line]) -> List<Polygon> {
  proved require every edge in edges { edge.from.is_before(edge.to) }
  proved require every edge: Line { edges.count_of(edge) <= 1 }
  claim every edge: Line { uses_in_polygons(result, edge) == edges.count_of(edge) }
  claim are_well_formed(result)

  var polygons = List<Polygon>()
  borders = pieces.borders(edges)
  for at, border in borders {
    invariant every polygon in polygons { polygon.has_simple_rings_in_order() }
    invariant every edge: Line {
      uses_in_polygons(polygons, edge) == borders[..at].sum(done => uses(done, edge))
    }

    polygons.push(polygon_of(border))
  }

  polygons.sort_by(polygon => first_side(polygon.outer))
  prove every edge: Line { uses_in_polygons(polygons, edge) == edges.count_of(edge) } by {
    uses_are_copies(edges, edge)
  }

  prove every polygon in polygons { polygon.has_three_vertices_per_ring() } by {
    rings_have_three_vertices(edges, polygons, polygon)
  }

  polygons
}

fn polygon_of(border: [Line]) -> Polygon {
  claim result.has_simple_rings_in_order()
  claim every edge: Line { result.uses(edge) == uses(border, edge) }

  var all = rings.along(border)
  at = all.find_where(rings.is_counterclockwise) else panic("a piece has an outer ring")
  outer = all.swap_remove(at)
  Polygon { outer, holes: all.sorted_by(ring => first_side(ring)) }
}

// No two rings share a side, so this sorts them just as comparing all their vertices would.
pub fn first_side(ring: [Point]) -> (Point, Point) {
  [first, second, ..] = ring else panic("a ring has three vertices")
  (first, second)
}

// Claims are written in the terms below.

// How many sides of the polygons' rings run along the edge.
pub spec fn uses_in_polygons(polygons: [Polygon], edge: Line) -> Int {
  polygons.sum(polygon => polygon.uses(edge))
}

spec fn Polygon.uses(self, edge: Line) -> Int {
  claim result >= 0

  uses(sides(@outer), edge) + uses_in_rings(@holes, edge)
}

pub spec fn are_well_formed(polygons: [Polygon]) -> Bool {
  (every polygon in polygons {
    polygon.has_simple_rings_in_order() and polygon.has_three_vertices_per_ring()
  }) and every at in 1..polygons.size { are_in_order(polygons[at - 1].outer, polygons[at].outer) }
}

// Whether each ring starts at its least vertex and repeats none, and the holes are sorted.
pub spec fn Polygon.has_simple_rings_in_order(self) -> Bool {
  is_simple(@outer)
    and (every hole in @holes { is_simple(hole) })
    and every at in 1..@holes.size { are_in_order(@holes[at - 1], @holes[at]) }
}

// Polygon is public, so its users' claims may still call that by its old name.
pub spec fn Polygon.is_tidy(self) -> Bool { @has_simple_rings_in_order() }

pub spec fn are_in_order(a: [Point], b: [Point]) -> Bool {
  if a.size < 2 or b.size < 2 { return true }
  a[0].is_before(b[0]) or (a[0] == b[0] and not b[1].is_before(a[1]))
}

spec fn Polygon.has_three_vertices_per_ring(self) -> Bool {
  @outer.size >= 3 and every hole in @holes { hole.size >= 3 }
}
