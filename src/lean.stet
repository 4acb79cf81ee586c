// Drops the vertices where rings run straight on.
//
// A vertex stays if it's a junction, where the rings through it don't all take the same two edges.
// Rings touch only at vertices, and without it one's corner would lie partway along another's side.

part proofs/lean

import ./geometry { Line, Point, Spot }
import ./polygons { Polygon, are_in_order, first_side }
import ./rings { is_simple }

// A ring's way through one of its vertices.
pub data Way { before: Point, vertex: Point, after: Point }

pub fn ways_of(polygons: [Polygon]) -> List<Way> {
  claim result == ways_in(polygons)

  polygons.flat_map(polygon => ring_ways(polygon.outer) + polygon.holes.flat_map(ring_ways))
}

fn ring_ways(ring: [Point]) -> List<Way> {
  claim result == ways_around(ring)

  List.filled_by(ring.size, at => way_at(ring, at))
}

fn way_at(ring: [Point], at: Int) -> Way {
  proved require 0 <= at < ring.size

  Way {
    before: ring[if at > 0 { at - 1 } else { ring.size - 1 }],
    vertex: ring[at],
    after: ring[if at + 1 < ring.size { at + 1 } else { 0 }],
  }
}

pub fn junctions_of(ways: [Way]) -> Set<Point> {
  claim are_junctions(result, ways)

  var firsts = Map<Point, Way>(), junctions = Set<Point>()
  for at, way in ways {
    invariant every point, first in firsts { first.vertex == point and ways.has(first) }
    invariant every point in junctions { is_junction(point, ways) }
    invariant every done in ways[..at] {
      firsts.get(done.vertex) is some(first)
        and (junctions.has(done.vertex) or take_same_edges(first, done))
    }

    first = firsts.get_or_insert(way.vertex, way)
    if way != first and way != first.turned() { junctions.add(way.vertex) }
  }

  junctions
}

fn Way.turned(self) -> Way { Way { before: @after, vertex: @vertex, after: @before } }

// Returns the lean form of all of one shape's polygons, sorted by the vertices that remain.
pub fn of(full: [Polygon], junctions: Set<Point>) -> List<Polygon> {
  proved require every polygon in full { polygon.has_simple_rings_in_order() }
  claim every all: [Way] {
    if are_junctions(junctions, all) { are_lean_forms(result, full, all) }
  }

  var lean = full.map(polygon => lean_polygon(polygon, junctions))
  prove every all: [Way] {
    every at, source in full {
      if are_junctions(junctions, all) { is_lean_form(lean[at], source, all) }
    }
  } by {
    polygon_is_unchanged(lean[at], source, all)
  }

  lean.sort_by(polygon => first_side(polygon.outer))
  prove every at in 1..lean.size { are_in_order(lean[at - 1].outer, lean[at].outer) }
  lean
}

fn lean_polygon(polygon: Polygon, junctions: Set<Point>) -> Polygon {
  claim every all: [Way] {
    if are_junctions(junctions, all) { has_lean_rings(result, polygon, all) }
  }

  var holes = polygon.holes.map(hole => lean_ring(hole, junctions))
  holes.sort_by(hole => first_side(hole))
  Polygon { outer: lean_ring(polygon.outer, junctions), holes }
}

// The least vertex is never between its neighbors, so the ring still starts there.
fn lean_ring(ring: [Point], junctions: Set<Point>) -> List<Point> {
  claim every all: [Way] {
    if are_junctions(junctions, all) { result == lean_form(ring, all) }
  }

  var kept = List<Point>()
  for at, vertex in ring {
    if not way_at(ring, at).is_straight() or junctions.has(vertex) { kept.push(vertex) }
  }

  kept
}

fn Way.is_straight(self) -> Bool {
  claim result == is_partway(@before, @vertex, @after)

  (@before < @vertex < @after or @after < @vertex < @before)
    and Line { from: @before, to: @after }.side_of(@vertex) == 0
}

// Claims are written in the terms below. `all` has the ways of every ring of every shape.

pub spec fn are_lean_forms(lean: [Polygon], full: [Polygon], all: [Way]) -> Bool {
  lean.size == full.size
    and (every one in lean {
      any source in full { is_lean_form(one, source, all) }
    })
    and (every source in full {
      any one in lean { is_lean_form(one, source, all) }
    })
    and every at in 1..lean.size { are_in_order(lean[at - 1].outer, lean[at].outer) }
}

spec fn is_lean_form(lean: Polygon, full: Polygon, all: [Way]) -> Bool {
  opaque

  has_lean_rings(lean, full, all)
    and lean.has_simple_rings_in_order()
    and cover_the_same(lean, full)
}

spec fn has_lean_rings(lean: Polygon, full: Polygon, all: [Way]) -> Bool {
  opaque

  lean.outer == lean_form(full.outer, all)
    and lean.holes.size == full.holes.size
    and (every hole in lean.holes {
      any source in full.holes { hole == lean_form(source, all) }
    })
    and (every source in full.holes {
      any hole in lean.holes { hole == lean_form(source, all) }
    })
    and every at in 1..lean.holes.size { are_in_order(lean.holes[at - 1], lean.holes[at]) }
}

spec fn lean_form(ring: [Point], all: [Way]) -> [Point] { kept_of(ring, ring.size, all) }

// Those of the ring's first `count` vertices that stay.
spec fn kept_of(ring: [Point], count: Int, all: [Way]) -> [Point] {
  if not 0 < count <= ring.size { return [] }
  at = count - 1
  stays = not is_straight_at(ring, at) or is_junction(ring[at], all)
  if stays { kept_of(ring, at, all) + [ring[at]] } else { kept_of(ring, at, all) }
}

spec fn is_straight_at(ring: [Point], at: Int) -> Bool {
  last = ring.size - 1
  0 <= at <= last
    and is_partway(
      ring[if at == 0 { last } else { at - 1 }],
      ring[at],
      ring[if at == last { 0 } else { at + 1 }],
    )
}

// Whether `point` is on the line from `from` to `to`, and is neither end.
spec fn is_partway(from: Point, point: Point, to: Point) -> Bool {
  Line { from, to }.turn_to(point) == 0
    and ((from.is_before(point) and point.is_before(to))
      or (to.is_before(point) and point.is_before(from)))
}

pub spec fn ways_in(polygons: [Polygon]) -> [Way] {
  polygons.flat_map(polygon => {
    ways_around(polygon.outer) + polygon.holes.flat_map(hole => ways_around(hole))
  })
}

spec fn ways_around(ring: [Point]) -> [Way] {
  last = ring.size - 1
  range_list(0, ring.size).map(at => {
    Way {
      before: ring[if at == 0 { last } else { at - 1 }],
      vertex: ring[at],
      after: ring[if at == last { 0 } else { at + 1 }],
    }
  })
}

pub spec fn are_junctions(junctions: Set<Point>, all: [Way]) -> Bool {
  every point: Point { junctions.has(point) == is_junction(point, all) }
}

spec fn is_junction(point: Point, all: [Way]) -> Bool {
  any a in all {
    any b in all {
      a.vertex == point and b.vertex == point and not take_same_edges(a, b)
    }
  }
}

spec fn take_same_edges(a: Way, b: Way) -> Bool {
  (a.before == b.before and a.after == b.after) or (a.before == b.after and a.after == b.before)
}

spec fn cover_the_same(a: Polygon, b: Polygon) -> Bool {
  every spot: Spot {
    if spot.scale > 0 { covers(a, spot) == covers(b, spot) }
  }
}

// Whether the spot is inside the polygon or on its border.
spec fn covers(polygon: Polygon, spot: Spot) -> Bool {
  outer = place_of(spot, polygon.outer)
  outer.is_on
    or (any hole in polygon.holes { place_of(spot, hole).is_on })
    or (outer.is_odd and every hole in polygon.holes { not place_of(spot, hole).is_odd })
}

// Whether a spot is on one of some sides, and whether a ray down from it crosses an odd number.
spec data Place { is_on: Bool, is_odd: Bool }

spec fn place_of(spot: Spot, ring: [Point]) -> Place {
  if ring.size == 0 { Place { is_on: false, is_odd: false } } else { walk(ring, ring[0], spot) }
}

// The spot's place among the sides that go through the vertices, and then on to `end`.
spec fn walk(vertices: [Point], end: Point, spot: Spot) -> Place {
  last = vertices.last() else return Place { is_on: false, is_odd: false }
  earlier = walk(vertices[..vertices.size - 1], last, spot)
  Place {
    is_on: earlier.is_on or lies_on(spot, last, end),
    is_odd: earlier.is_odd != lies_over(spot, last, end),
  }
}

spec fn lies_on(spot: Spot, from: Point, to: Point) -> Bool {
  (a, b) = (offset(from, spot), offset(to, spot))
  a.x * b.y == a.y * b.x
    and min(a.x, b.x) <= 0 <= max(a.x, b.x)
    and min(a.y, b.y) <= 0 <= max(a.y, b.y)
}

// Whether a ray down from the spot crosses the side, which has its left end and not its right.
spec fn lies_over(spot: Spot, from: Point, to: Point) -> Bool {
  (a, b) = (offset(from, spot), offset(to, spot))
  (a.x <= 0 < b.x and a.x * b.y > a.y * b.x) or (b.x <= 0 < a.x and a.x * b.y < a.y * b.x)
}

// Where the point is, as seen from the spot.
spec fn offset(point: Point, spot: Spot) -> Spot {
  Spot { x: point.x * spot.scale - spot.x, y: point.y * spot.scale - spot.y, scale: spot.scale }
}
