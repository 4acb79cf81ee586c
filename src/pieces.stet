// Finds the pieces of the area that some edges enclose.
//
// A sweep goes through the vertices. Going up its front, the gaps between edges are outside and
// inside by turns, so each edge is either the floor or the ceiling of a gap that's inside. A gap's
// floor and ceiling border the same piece, and that's all it takes to group the edges. Pieces that
// meet only at a point never share a gap, so they stay apart.

import ./front { Front, Strand }
import ./geometry { Line }
import ./rings { uses }

// Returns the border of each piece: its edges, each turned so that the piece is on its left.
//
// The edges have to start at their lesser ends and meet only at their ends, with an even number at
// each vertex.
pub fn borders(edges: [Line]) -> List<List<Line>> {
  claim every edge: Line {
    result.sum(border => uses(border, edge)) == uses(edges, edge)
  }

  var ordered = copy edges
  ordered.sort_with(starts_first)
  roles = sweep(ordered)

  var by_piece = Map<Int, List<Line>>()
  for id, edge in ordered {
    invariant every other: Line {
      by_piece.values().sum(border => uses(border, other)) == uses(ordered[..id], other)
    }

    turned = if roles[id].is_floor { edge } else { Line { from: edge.to, to: edge.from } }
    by_piece.get_or_insert(roles[id].leader, []).push(turned)
  }

  by_piece.values()
}

// Edges that start at the same vertex go from the bottom up.
fn starts_first(a: Line, b: Line) -> Bool {
  if a.from == b.from { a.side_of(b.to) > 0 } else { a.from < b.from }
}

// An edge's `leader` is the id of an earlier edge of its piece, or else its own. Following leaders
// ends at the same edge for all that are known to share a piece.
type Role { is_floor: Bool, leader: Int }

// Returns each edge's role, with the first edge of its piece as its leader.
fn sweep(edges: [Line]) -> List<Role> {
  claim result.size == edges.size

  var vertices = edges.flat_map(edge => [edge.from, edge.to]).sorted()
  vertices.dedup()

  var roles = List.filled_by(edges.size, id => Role { is_floor: false, leader: id })
  var front = Front(), starting = List<Strand>(), next = 0
  for vertex in vertices {
    invariant lead_back(roles), 0 <= next <= edges.size, front.has_ids_below(edges.size)

    starting.clear()
    while edges.get(next) is some(edge) and edge.from == vertex {
      starting.push(Strand { id: next, edge })
      next += 1
    }

    neighbors = front.advance(vertex, starting)
    var floor = if neighbors.below is some(id) and roles[id].is_floor { id } else { none }
    for strand in starting {
      if floor.take() is some(id) {
        join(edit roles, id, strand.id)
      } else {
        roles[strand.id].is_floor = true
        floor = strand.id
      }
    }

    if floor is some(id) {
      join(edit roles, id, neighbors.above else panic("the edges enclose an area"))
    }
  }

  for id in 0..roles.size { roles[id].leader = last_leader(edit roles, id) }

  roles
}

fn join(edit roles: [Role], floor: Int, ceiling: Int) {
  proved require lead_back(roles), 0 <= floor < roles.size, 0 <= ceiling < roles.size
  claim lead_back(roles)

  (a, b) = (last_leader(edit roles, floor), last_leader(edit roles, ceiling))
  roles[max(a, b)].leader = min(a, b)
}

// This halves the way as it goes, so that no long chain is followed twice.
fn last_leader(edit roles: [Role], id: Int) -> Int {
  proved require lead_back(roles), 0 <= id < roles.size
  claim lead_back(roles) and 0 <= result <= id

  var at = id
  while roles[at].leader != at {
    decreases at

    roles[at].leader = roles[roles[at].leader].leader
    at = roles[at].leader
  }

  at
}

// Claims are written in the terms below.

spec fn lead_back(roles: [Role]) -> Bool {
  every id, role in roles { 0 <= role.leader <= id }
}
