// Drops the vertices where a shape's rings run straight on.
//
// A vertex stays if two of the rings touch there. Valid rings touch only at vertices, and without
// it one ring's corner would lie partway along the other's side.

import ./geometry { Line, Point }
import ./polygons { Polygon, first_side }

// Returns the lean form of all of one shape's polygons, sorted by the vertices that remain.
pub fn of(full: [Polygon]) -> List<Polygon> {
  touches = touches_of(full)
  var lean = full.map(polygon => lean_polygon(polygon, touches))
  lean.sort_by(polygon => first_side(polygon.outer))
  lean
}

// A ring repeats no vertex, so one that's seen again is on another ring.
fn touches_of(full: [Polygon]) -> Set<Point> {
  var seen = Set<Point>(), touches = Set<Point>()
  for vertex in full.flat_map(polygon => polygon.outer + polygon.holes.flat_map(hole => hole)) {
    if not seen.add(vertex) { touches.add(vertex) }
  }

  touches
}

fn lean_polygon(polygon: Polygon, touches: Set<Point>) -> Polygon {
  var holes = polygon.holes.map(hole => lean_ring(hole, touches))
  holes.sort_by(hole => first_side(hole))
  Polygon { outer: lean_ring(polygon.outer, touches), holes }
}

// The least vertex is never between its neighbors, so the ring still starts there.
fn lean_ring(ring: [Point], touches: Set<Point>) -> List<Point> {
  var kept = List<Point>()
  for at, vertex in ring {
    before = ring[if at > 0 { at - 1 } else { ring.size - 1 }]
    after = ring[if at + 1 < ring.size { at + 1 } else { 0 }]
    if not runs_straight(before, vertex, after) or touches.has(vertex) { kept.push(vertex) }
  }

  kept
}

fn runs_straight(before: Point, vertex: Point, after: Point) -> Bool {
  (before < vertex < after or after < vertex < before)
    and Line { from: before, to: after }.side_of(vertex) == 0
}
