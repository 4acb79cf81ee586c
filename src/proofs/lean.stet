// Shows that a lean polygon covers the same points as the one that it came from.
//
// Joining two sides at a point partway between their far ends changes neither which spots lie on
// them, nor whether a ray crosses them an odd number of times. A lean ring is made by such joins.

part of lean

proof fn polygon_is_unchanged(lean: Polygon, full: Polygon, all: [Way]) {
  require full.has_simple_rings_in_order(), has_lean_rings(lean, full, all)
  claim lean.has_simple_rings_in_order() and cover_the_same(lean, full)

  ring_is_simple(full.outer, full.outer.size, all)
  prove every hole in full.holes { is_simple(lean_form(hole, all)) } by {
    ring_is_simple(hole, hole.size, all)
  }

  prove every spot: Spot {
    if spot.scale > 0 { covers(lean, spot) == covers(full, spot) }
  } by {
    ring_is_unchanged(full.outer, all, spot)
    prove every hole in full.holes { place_of(spot, lean_form(hole, all)) == place_of(spot, hole) }
  }
}

proof fn ring_is_simple(ring: [Point], count: Int, all: [Way]) {
  require is_simple(ring), 1 <= count <= ring.size

  spec kept = kept_of(ring, count, all)
  claim is_simple(kept) and kept[0] == ring[0]
  claim every vertex in kept { ring[..count].has(vertex) }

  if count > 1 { ring_is_simple(ring, count - 1, all) }
}

proof fn ring_is_unchanged(ring: [Point], all: [Way], spot: Spot) {
  require is_simple(ring), spot.scale > 0
  claim place_of(spot, lean_form(ring, all)) == place_of(spot, ring)

  ring_is_simple(ring, ring.size, all)
  walks_agree(ring, ring.size, all, spot)
}

// Compares the walk along the ring's first `count` sides with that through the vertices that stay.
proof fn walks_agree(ring: [Point], count: Int, all: [Way], spot: Spot) {
  require is_simple(ring), 1 <= count <= ring.size, spot.scale > 0

  spec kept = kept_of(ring, count, all)
  spec vertex = ring[count - 1]
  spec next = ring[if count == ring.size { 0 } else { count }]
  claim kept.size > 0
  claim kept[kept.size - 1] == vertex or is_partway(kept[kept.size - 1], vertex, next)
  claim walk(kept, next, spot) == walk(ring[..count], next, spot)

  if count > 1 {
    walks_agree(ring, count - 1, all, spot)
    earlier = kept_of(ring, count - 1, all)
    start = earlier[earlier.size - 1]
    if is_straight_at(ring, count - 1) {
      if start != ring[count - 2] { run_goes_on(start, ring[count - 2], vertex, next) }
      sides_join(start, vertex, next, spot)
    }
  }
}

proof fn run_goes_on(a: Point, b: Point, c: Point, d: Point) {
  require is_partway(a, b, c), is_partway(b, c, d)
  claim is_partway(a, c, d)

  // The middle step has some length, so the steps that are parallel to it are parallel.
  turn = Line { from: a, to: d }.turn_to(c)
  prove turn * (c.x - b.x) == 0
  prove turn * (c.y - b.y) == 0  // This is the half that counts if the step is upright.
}

proof fn sides_join(from: Point, point: Point, to: Point, spot: Spot) {
  require is_partway(from, point, to), spot.scale > 0
  claim lies_on(spot, from, to) == (lies_on(spot, from, point) or lies_on(spot, point, to))
  claim lies_over(spot, from, to) == (lies_over(spot, from, point) != lies_over(spot, point, to))
}
