// Joins the border of one piece of an area into rings.
//
// A piece's rings can touch, but never so as to close a loop, since that would cut the piece in
// two. So there's only one way to make rings that repeat no vertex, and a walk along the border
// finds it whichever way it turns.

import ./geometry { Line, Point }
import ./parity { is_between }
import ./proofs/squares { has_no_repeats }

// Returns rings that use each edge once, in its own direction. Each starts at its least vertex. As
// many edges have to leave each vertex as arrive there.
pub fn along(border: [Line]) -> List<List<Point>> {
  claim every ring in result { is_simple(ring) }
  claim every edge: Line { uses_in_rings(result, edge) == uses(border, edge) }

  var exits = exits_of(border)
  var rings = List<List<Point>>(), trail = Trail {}
  for done, first in border {
    invariant are_by_start(exits), trail.edges.is_empty()
    invariant every start, edges in exits {
      edges.is_empty() or any later in border[done..] { later.from == start }
    }

    invariant every ring in rings { is_simple(ring) }
    invariant every edge: Line {
      uses_in_rings(rings, edge) + uses_in_exits(exits, edge) == uses(border, edge)
    }

    var here = first.from
    while take_exit(edit exits, here) is some(edge) {
      decreases exits.values().sum(edges => edges.size)
      invariant are_by_start(exits), trail.joins(first.from, here)
      invariant every start, edges in exits {
        edges.is_empty() or any later in border[done..] { later.from == start }
      }

      invariant every ring in rings { is_simple(ring) }
      invariant every any_edge: Line {
        uses_in_rings(rings, any_edge)
            + uses(trail.edges, any_edge)
            + uses_in_exits(exits, any_edge)
          == uses(border, any_edge)
      }

      if trail.follow(edge) is some(circuit) { rings.push(ring_of(circuit)) }
      here = edge.to
    }

    if not trail.edges.is_empty() { panic("a walk can only get stuck where it began") }
  }

  rings
}

fn exits_of(border: [Line]) -> Map<Point, List<Line>> {
  claim are_by_start(result)
  claim every start, _ in result {
    any edge in border { edge.from == start }
  }

  claim every edge: Line { uses_in_exits(result, edge) == uses(border, edge) } by {
    sum_by_groups(
      border,
      line => line.from,
      result,
      line => Int(is_between(edge, line.from, line.to)),
    )
  }

  border.group_by(edge => edge.from)
}

fn take_exit(edit exits: Map<Point, List<Line>>, vertex: Point) -> Line? {
  claim every other: Line {
    uses_in_exits(old exits, other)
      == uses_in_exits(exits, other)
        + if result is some(edge) { Int(is_between(other, edge.from, edge.to)) } else { 0 }
  }

  exits.get(vertex)?.pop()
}

// The edges that a walk has taken and that aren't yet in a ring, and the vertices where they start.
type Trail { edges: List<Line> = [], starts: Set<Point> = Set() }
  claim is_chain(@edges) and have_distinct_starts(@edges)
  claim every point: Point {
    @starts.has(point) == any edge in @edges { edge.from == point }
  }
  claim if @edges.last() is some(last) { not @starts.has(last.to) }

// Adds an edge. If it comes back to the trail, this cuts off the circuit and returns it.
fn Trail.follow(edit self, edge: Line) -> List<Line>? {
  proved require if @edges.last() is some(last) { last.to == edge.from }
  claim every other: Line {
    uses(@edges, other) + uses(result else [], other)
      == uses(old @edges, other) + Int(is_between(other, edge.from, edge.to))
  }

  claim if result is some(circuit) { is_circuit(circuit) }
  claim every start: Point {
    if (old self).joins(start, edge.from) { @joins(start, edge.to) }
  }

  @edges.push(edge)
  @starts.add(edge.from)
  if not @starts.has(edge.to) { return none }

  start = @edges.find_last_where(taken => taken.from == edge.to) else panic("it's among the starts")
  circuit = @edges.split_off(start)
  spec starts = @starts
  for at, taken in circuit {
    invariant every point: Point {
      @starts.has(point) == (starts.has(point) and every i in 0..at { circuit[i].from != point })
    }

    @starts.swap_remove(taken.from)
  }

  circuit
}

fn ring_of(circuit: [Line]) -> List<Point> {
  proved require is_circuit(circuit)
  claim is_simple(result)
  claim every edge: Line { uses(sides(result), edge) == uses(circuit, edge) }

  least = circuit.find_min_by(edge => edge.from) else panic("a circuit has an edge")
  rotated = circuit[least..] + circuit[..least]
  ring = rotated.map(edge => edge.from)
  prove sides(ring) == rotated
  ring
}

// Whether a ring runs counterclockwise. Its first vertex has to be its least, which is a corner
// that turns the way the whole ring does.
pub fn is_counterclockwise(ring: [Point]) -> Bool {
  [first, second, .., last] = ring else panic("a ring has three vertices")
  Line { from: first, to: second }.side_of(last) > 0
}

// Claims are written in the terms below.

// Whether the ring starts at its least vertex, and repeats none.
pub spec fn is_simple(ring: [Point]) -> Bool {
  ring.size > 0 and has_no_repeats(ring) and every vertex in ring { not vertex.is_before(ring[0]) }
}

pub spec fn sides(ring: [Point]) -> [Line] {
  range_list(0, ring.size).map(at => {
    Line { from: ring[at], to: ring[if at == ring.size - 1 { 0 } else { at + 1 }] }
  })
}

// How many of the lines run along the edge. It's 0 unless the edge starts at its lesser end.
pub spec fn uses(lines: [Line], edge: Line) -> Int {
  claim result >= 0

  lines.sum(line => Int(is_between(edge, line.from, line.to)))
}

pub spec fn uses_in_rings(rings: [List<Point>], edge: Line) -> Int {
  claim result >= 0

  rings.sum(ring => uses(sides(ring), edge))
}

spec fn uses_in_exits(exits: Map<Point, List<Line>>, edge: Line) -> Int {
  exits.entry_list().sum(entry => uses(entry.value, edge))
}

spec fn are_by_start(exits: Map<Point, List<Line>>) -> Bool {
  every start, edges in exits {
    every edge in edges { edge.from == start }
  }
}

spec fn Trail.joins(self, start: Point, end: Point) -> Bool {
  if @edges.is_empty() {
    start == end
  } else {
    @edges[0].from == start and @edges[@edges.size - 1].to == end
  }
}

spec fn is_chain(edges: [Line]) -> Bool {
  every at in 1..edges.size { edges[at - 1].to == edges[at].from }
}

spec fn have_distinct_starts(edges: [Line]) -> Bool {
  every i in 0..edges.size {
    every j in 0..i { edges[j].from != edges[i].from }
  }
}

spec fn is_circuit(edges: [Line]) -> Bool {
  edges.size > 0
    and is_chain(edges)
    and have_distinct_starts(edges)
    and edges[edges.size - 1].to == edges[0].from
}
