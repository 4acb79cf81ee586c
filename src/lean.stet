// Drops the vertices where a shape's rings run straight on.
//
// A vertex stays if two of the rings touch there. Valid rings touch only at vertices, and without
// it one ring's corner would lie partway along the other's side.

part proofs/lean

import ./geometry { Line, Point, Spot }
import ./polygons { Polygon, are_in_order, first_side }
import ./rings { is_simple }

// Returns the lean form of all of one shape's polygons, sorted by the vertices that remain.
pub fn of(full: [Polygon]) -> List<Polygon> {
  proved require every polygon in full { polygon.is_tidy() }
  claim are_lean_forms(result, full)

  touches = touches_of(full)
  var lean = full.map(polygon => lean_polygon(polygon, touches))
  spec all = vertices_of(full)
  spec unsorted = lean
  prove every at, source in full { is_lean_form(lean[at], source, all) } by {
    polygon_is_unchanged(lean[at], source, all)
  }

  lean.sort_by(polygon => first_side(polygon.outer))
  prove every one in lean { unsorted.has(one) }
  prove every one in unsorted { lean.has(one) }
  prove every at in 1..lean.size { are_in_order(lean[at - 1].outer, lean[at].outer) }
  lean
}

// A ring repeats no vertex, so one that's seen again is on another ring.
fn touches_of(full: [Polygon]) -> Set<Point> {
  claim are_touches(result, vertices_of(full))

  vertices = full.flat_map(polygon => polygon.outer + polygon.holes.flat_map(hole => hole))
  var seen = Set<Point>(), touches = Set<Point>()
  for at, vertex in vertices {
    invariant every point: Point { seen.has(point) == (vertices[..at].count_of(point) >= 1) }
    invariant are_touches(touches, vertices[..at])

    if not seen.add(vertex) { touches.add(vertex) }
  }

  touches
}

fn lean_polygon(polygon: Polygon, touches: Set<Point>) -> Polygon {
  claim every all: [Point] {
    if are_touches(touches, all) { has_lean_rings(result, polygon, all) }
  }

  var holes = polygon.holes.map(hole => lean_ring(hole, touches))
  holes.sort_by(hole => first_side(hole))
  Polygon { outer: lean_ring(polygon.outer, touches), holes }
}

// The least vertex is never between its neighbors, so the ring still starts there.
fn lean_ring(ring: [Point], touches: Set<Point>) -> List<Point> {
  claim every all: [Point] {
    if are_touches(touches, all) { result == lean_form(ring, all) }
  }

  var kept = List<Point>()
  for at, vertex in ring {
    before = ring[if at > 0 { at - 1 } else { ring.size - 1 }]
    after = ring[if at + 1 < ring.size { at + 1 } else { 0 }]
    if not runs_straight(before, vertex, after) or touches.has(vertex) { kept.push(vertex) }
  }

  kept
}

fn runs_straight(before: Point, vertex: Point, after: Point) -> Bool {
  claim result == is_partway(before, vertex, after)

  (before < vertex < after or after < vertex < before)
    and Line { from: before, to: after }.side_of(vertex) == 0
}

// Claims are written in the terms below. `all` has the vertices of all of a shape's rings.

pub spec fn are_lean_forms(lean: [Polygon], full: [Polygon]) -> Bool {
  all = vertices_of(full)
  lean.size == full.size
    and (every one in lean {
      any source in full { is_lean_form(one, source, all) }
    })
    and (every source in full {
      any one in lean { is_lean_form(one, source, all) }
    })
    and every at in 1..lean.size { are_in_order(lean[at - 1].outer, lean[at].outer) }
}

spec fn is_lean_form(lean: Polygon, full: Polygon, all: [Point]) -> Bool {
  opaque

  has_lean_rings(lean, full, all) and lean.is_tidy() and cover_the_same(lean, full)
}

spec fn has_lean_rings(lean: Polygon, full: Polygon, all: [Point]) -> Bool {
  opaque

  lean.outer == lean_form(full.outer, all)
    and lean.holes.size == full.holes.size
    and (every hole in lean.holes {
      any source in full.holes { hole == lean_form(source, all) }
    })
    and (every source in full.holes {
      any hole in lean.holes { hole == lean_form(source, all) }
    })
    and every at in 1..lean.holes.size { are_in_order(lean.holes[at - 1], lean.holes[at]) }
}

spec fn lean_form(ring: [Point], all: [Point]) -> [Point] { kept_of(ring, ring.size, all) }

// Those of the ring's first `count` vertices that stay.
spec fn kept_of(ring: [Point], count: Int, all: [Point]) -> [Point] {
  if not 0 < count <= ring.size { return [] }
  at = count - 1
  stays = not is_straight_at(ring, at) or all.count_of(ring[at]) >= 2
  if stays { kept_of(ring, at, all) + [ring[at]] } else { kept_of(ring, at, all) }
}

spec fn is_straight_at(ring: [Point], at: Int) -> Bool {
  last = ring.size - 1
  0 <= at <= last
    and is_partway(
      ring[if at == 0 { last } else { at - 1 }],
      ring[at],
      ring[if at == last { 0 } else { at + 1 }],
    )
}

// Whether `point` is on the line from `from` to `to`, and is neither end.
spec fn is_partway(from: Point, point: Point, to: Point) -> Bool {
  Line { from, to }.turn_to(point) == 0
    and ((from.is_before(point) and point.is_before(to))
      or (to.is_before(point) and point.is_before(from)))
}

spec fn vertices_of(polygons: [Polygon]) -> [Point] {
  polygons.flat_map(polygon => polygon.outer + polygon.holes.flat_map(hole => hole))
}

spec fn are_touches(touches: Set<Point>, all: [Point]) -> Bool {
  every point: Point { touches.has(point) == (all.count_of(point) >= 2) }
}

spec fn cover_the_same(a: Polygon, b: Polygon) -> Bool {
  every spot: Spot {
    if spot.scale > 0 { covers(a, spot) == covers(b, spot) }
  }
}

// Whether the spot is inside the polygon or on its border.
spec fn covers(polygon: Polygon, spot: Spot) -> Bool {
  outer = place_of(spot, polygon.outer)
  outer.is_on
    or (any hole in polygon.holes { place_of(spot, hole).is_on })
    or (outer.is_odd and every hole in polygon.holes { not place_of(spot, hole).is_odd })
}

// Whether a spot is on one of some sides, and whether a ray down from it crosses an odd number.
spec data Place { is_on: Bool, is_odd: Bool }

spec fn place_of(spot: Spot, ring: [Point]) -> Place {
  if ring.size == 0 { Place { is_on: false, is_odd: false } } else { walk(ring, ring[0], spot) }
}

// The spot's place among the sides that go through the vertices, and then on to `end`.
spec fn walk(vertices: [Point], end: Point, spot: Spot) -> Place {
  last = vertices.last() else return Place { is_on: false, is_odd: false }
  earlier = walk(vertices[..vertices.size - 1], last, spot)
  Place {
    is_on: earlier.is_on or lies_on(spot, last, end),
    is_odd: earlier.is_odd != lies_over(spot, last, end),
  }
}

spec fn lies_on(spot: Spot, from: Point, to: Point) -> Bool {
  (a, b) = (offset(from, spot), offset(to, spot))
  a.x * b.y == a.y * b.x
    and min(a.x, b.x) <= 0 <= max(a.x, b.x)
    and min(a.y, b.y) <= 0 <= max(a.y, b.y)
}

// Whether a ray down from the spot crosses the side, which has its left end and not its right.
spec fn lies_over(spot: Spot, from: Point, to: Point) -> Bool {
  (a, b) = (offset(from, spot), offset(to, spot))
  (a.x <= 0 < b.x and a.x * b.y > a.y * b.x) or (b.x <= 0 < a.x and a.x * b.y < a.y * b.x)
}

// Where the point is, as seen from the spot.
spec fn offset(point: Point, spot: Spot) -> Spot {
  Spot { x: point.x * spot.scale - spot.x, y: point.y * spot.scale - spot.y, scale: spot.scale }
}
