import ./line_helpers { around }

// Each piece's border is given as it should come back, with the piece on its left.
fn expect_pieces(pieces: [List<Line>]) {
  edges = pieces
    .flat_map(border => border)
    .map(edge => Line { from: min(edge.from, edge.to), to: max(edge.from, edge.to) })

  expect borders(edges).map(in_order).sorted() == pieces.map(in_order).sorted()
}

fn in_order(border: [Line]) -> List<(geometry.Point, geometry.Point)> {
  border.map(edge => (edge.from, edge.to)).sorted()
}

test "no edges enclose nothing" { expect borders([]).is_empty() }

test "arms that the sweep meets apart are one piece" {
  expect_pieces([around([(0, 0), (9, 0), (9, 8), (0, 8), (5, 6), (1, 4), (5, 2)])])
}

test "pieces that meet at one point stay apart" {
  expect_pieces([
    around([(0, 0), (4, 1), (4, 3)]),
    around([(0, 0), (4, -3), (4, -1)]),
    around([(0, 0), (0, 4), (-2, 4)]),
    around([(0, 0), (-2, -4), (0, -4)]),
  ])
}

test "holes go with the piece around them, and an island in one doesn't" {
  outer = around([(0, 0), (20, 0), (20, 20), (0, 20)])
  lake = around([(2, 2), (2, 10), (18, 10), (18, 2)])
  pond = around([(4, 12), (4, 14), (6, 12)])
  expect_pieces([outer + lake + pond, around([(4, 4), (8, 4), (4, 8)])])
}
