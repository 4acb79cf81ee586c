// Rounding shapes as README.md words it, slowly. It calls none of the package's code, and has no
// sweep: it casts a ray from each edge, traces borders by their angles, and tries each hole in each
// outer ring.

import snapround {
  CollapsedShape, Leftover, Point, Polygon, RoundedShape, RoundedShapes, Segment, Shape,
}
import ./model
import ./plane { Side, double_area, encloses, given_sides, rings_of, sides, spelled, turn }

fn segments_of(shapes: [Shape]) -> List<Segment> {
  shapes.flat_map(shape => {
    shape.rings.flat_map(given_sides).map(side => Segment(shape.label, side.from, side.to))
  })
}

pub fn first_out_of_range(shapes: [Shape], spacing: Int) -> Int? {
  shapes.find_where(shape => model.first_out_of_range(segments_of([shape]), spacing) is not none)
}

// Returns the whole result, or none if a hot square's center doesn't fit in an Int.
pub fn round(shapes: [Shape], loose: [Segment], spacing: Int) -> RoundedShapes? {
  lines = try model.round(loose + segments_of(shapes), spacing)
  var rounded = List<RoundedShape>(), collapsed = List<CollapsedShape>(), next = loose.size
  for index, shape in shapes {
    var runs = List<Side>(), collapsed_rings = List<Int>()
    for position, ring in shape.rings {
      count = given_sides(ring).size
      own = lines.edges.flat_map(edge => {
        originals = edge.originals.filter(original => next <= original.index < next + count)
        originals.map(_ => Side { from: edge.from, to: edge.to })
      })

      if with_parity(own, 1).is_empty() { collapsed_rings.push(position) }
      runs += own
      next += count
    }

    polygons = polygons_of(with_parity(runs, 1))
    leftovers = with_parity(runs, 0).map(edge => Leftover { from: edge.from, to: edge.to })
    if polygons.is_empty() { collapsed.push(CollapsedShape { index, label: shape.label }) }
    rounded.push(RoundedShape { label: shape.label, polygons, leftovers, collapsed_rings })
  }

  RoundedShapes { lines, shapes: rounded, collapsed }
}

// The same result with lean polygons.
pub fn lean(full: RoundedShapes) -> RoundedShapes {
  rings = full.shapes.flat_map(rings_of)
  shapes = full.shapes.map(shape => {
    polygons = shape.polygons.map(polygon => {
      holes = polygon.holes.map(hole => lean_ring(hole, rings)).sorted_by(spelled)
      Polygon { outer: lean_ring(polygon.outer, rings), holes }
    })

    RoundedShape { ..shape, polygons: polygons.sorted_by(polygon => spelled(polygon.outer)) }
  })

  RoundedShapes { ..full, shapes }
}

// A vertex goes only if every ring through it runs straight on along the same two edges.
fn lean_ring(ring: [Point], rings: [List<Point>]) -> List<Point> {
  kept = ring.filter(vertex => {
    own = shortcut(ring, vertex)
    others = rings.filter(other => other.has(vertex)).map(other => shortcut(other, vertex))
    not (own.holds(vertex) and others.all(other => other == own or other == own.turned()))
  })

  from_least(kept)
}

// The side that would join the vertex's two neighbors.
fn shortcut(ring: [Point], vertex: Point) -> Side {
  at = ring.find(vertex) else panic("it's on the ring")
  rest = ring[at + 1..] + ring[..at]
  Side { from: rest[rest.size - 1], to: rest[0] }
}

fn with_parity(runs: [Side], parity: Int) -> List<Side> {
  edges = Set.of(runs).keys().filter(edge => runs.count(run => run == edge) % 2 == parity)
  edges.sorted_by(edge => spelled([edge.from, edge.to]))
}

fn polygons_of(edges: [Side]) -> List<Polygon> {
  turned = edges.map(edge => if encloses(edges, edge.middle()) { edge.turned() } else { edge })
  rings = walks(turned).flat_map(split).map(from_least).sorted_by(spelled)
  outers = rings.filter(ring => double_area(ring).sign() > 0)
  var polygons = outers.map(outer => Polygon { outer, holes: [] })
  for hole in rings.filter(ring => double_area(ring).sign() < 0) {
    var around = outers.filter(outer => encloses(sides(outer), sides(hole)[0].middle()))
    around.sort_with((a, b) => double_area(a).compare(double_area(b)) < 0)
    polygons[outers.find(around[0]) else panic("it's an outer ring")].holes.push(hole)
  }

  polygons
}

// Goes around with the inside on the left, and always takes the sharpest turn to the left.
fn walks(edges: [Side]) -> List<List<Point>> {
  var all = List<List<Point>>(), taken = Set<Side>()
  for first in edges {
    var walk = List<Point>(), edge = first
    while taken.add(edge) {
      walk.push(edge.from)
      var exits = edges.filter(exit => exit.from == edge.to)
      exits.sort_with((a, b) => turns_farther_left(edge, a, b))
      edge = exits[0]
    }

    if not walk.is_empty() { all.push(walk) }
  }

  all
}

fn turns_farther_left(arrival: Side, a: Side, b: Side) -> Bool {
  (a_turn, b_turn) = (turn(arrival, a), turn(arrival, b))
  if a_turn == b_turn { turn(b, a) > 0 } else { a_turn > b_turn }
}

// Cuts a walk in two wherever it repeats a vertex.
fn split(walk: [Point]) -> List<List<Point>> {
  for end, point in walk {
    if walk[..end].find(point) is some(start) {
      return split(walk[start..end]) + split(walk[..start] + walk[end..])
    }
  }

  [copy walk]
}

fn from_least(ring: [Point]) -> List<Point> {
  List.filled_by(ring.size, at => ring[at..] + ring[..at]).sorted_by(spelled)[0]
}
