// Joins the border of one piece of an area into rings.
//
// A piece's rings can touch, but never so as to close a loop, since that would cut the piece in
// two. So there's only one way to make rings that repeat no vertex, and a walk along the border
// finds it whichever way it turns.

import ./geometry { Line, Point }

// Returns rings that use each edge once, in its own direction. Each starts at its least vertex. As
// many edges have to leave each vertex as arrive there.
pub fn along(border: [Line]) -> List<List<Point>> {
  var exits = border.group_by(edge => edge.from)
  var rings = List<List<Point>>(), trail = Trail {}
  for first in border {
    var here = first.from
    while exits.get(here)?.pop() is some(edge) {
      decreases exits.values().sum(edges => edges.size)

      if trail.follow(edge) is some(circuit) { rings.push(ring_of(circuit)) }
      here = edge.to
    }

    if not trail.edges.is_empty() { panic("a walk can only get stuck where it began") }
  }

  rings
}

// The edges that a walk has taken and that aren't yet in a ring, and the vertices where they start.
type Trail { edges: List<Line> = [], starts: Set<Point> = Set() }

// Adds an edge. If it comes back to the trail, this cuts off the circuit and returns it.
fn Trail.follow(edit self, edge: Line) -> List<Line>? {
  @edges.push(edge)
  @starts.add(edge.from)
  if not @starts.has(edge.to) { return none }

  start = @edges.find_last_where(taken => taken.from == edge.to) else panic("it's among the starts")
  circuit = @edges.split_off(start)
  for taken in circuit { @starts.swap_remove(taken.from) }
  circuit
}

fn ring_of(circuit: [Line]) -> List<Point> {
  least = circuit.find_min_by(edge => edge.from) else panic("a circuit has an edge")
  (circuit[least..] + circuit[..least]).map(edge => edge.from)
}

// Whether a ring runs counterclockwise. Its first vertex has to be its least, which is a corner
// that turns the way the whole ring does.
pub fn is_counterclockwise(ring: [Point]) -> Bool {
  [first, second, .., last] = ring else panic("a ring has three vertices")
  Line { from: first, to: second }.side_of(last) > 0
}
