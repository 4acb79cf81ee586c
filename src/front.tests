import random
import ./line_helpers { line, point }

test "a vertex's neighbors are the nearest level edges, in blocks of any size" (seed: Int) {
  // Each edge has a row of its own, and the row is its id.
  var rng = random.new(seed)
  edges = List.filled_by(40, row => line(rng.below(10), row, 10 + rng.between(0, 10), row))
  var front = Front(rng.between(1, 4))
  for vertex in edges.flat_map(edge => [edge.from, edge.to]).sorted() {
    own = Strand { id: vertex.y, edge: edges[vertex.y] }
    passing = edges.filter(edge => edge.from < vertex < edge.to).map(edge => edge.from.y)
    expect front.advance(vertex, [own].filter(strand => strand.edge.from == vertex)) == Neighbors {
      below: passing.last_where(row => row < vertex.y),
      above: passing.first_where(row => row > vertex.y),
    }

    expect front.blocks.all(block => block.size <= 2 * front.block_size)
  }

  expect front.blocks == [[]]
}

test "many blocks of strands can start at one vertex, and end at another" {
  var front = Front(each(1, 2, 3))
  out = List.filled_by(20, row => Strand { id: row, edge: line(0, 0, 10, row) })
  expect front.advance(point(0, 0), out) == Neighbors { below: none, above: none }
  expect front.blocks.size > 3

  // All but the outer two come back together.
  for row in 0..20 {
    end = if row is 0 | 19 { point(30, row) } else { point(20, 10) }
    next = Strand { id: 100 + row, edge: Line { from: point(10, row), to: end } }
    expect front.advance(point(10, row), [next]) == Neighbors {
      below: if row > 0 { 99 + row } else { none },
      above: if row < 19 { row + 1 } else { none },
    }
  }

  expect front.advance(point(20, 10), []) == Neighbors { below: 100, above: 119 }
  expect front.blocks.flat_map(block => block.map(strand => strand.id)) == [100, 119]
}
