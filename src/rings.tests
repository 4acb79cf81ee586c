import random
import ./line_helpers { around, point }

test "a ring starts at its least vertex, and keeps those where it runs straight on" {
  expect along(around([(4, 4), (0, 4), (0, 2), (0, 0), (4, 0)]))
    == [[point(0, 0), point(4, 0), point(4, 4), point(0, 4), point(0, 2)]]
}

test "rings that touch come apart, whatever the order of their edges" (seed: Int) {
  // Two holes touch the outer ring at one vertex, and a third touches one of those.
  corners: List<List<(Int, Int)>> = [
    [(0, 0), (20, 0), (20, 20), (0, 20)],
    [(0, 0), (2, 8), (4, 8)],
    [(0, 0), (8, 4), (8, 2)],
    [(8, 4), (10, 10), (12, 6)],
  ]

  var border = corners.flat_map(ring => around(ring)), rng = random.new(seed)
  rng.shuffle(edit border)
  rings = along(border).sorted()
  expect rings == corners.map(ring => ring.map(((x, y)) => point(x, y))).sorted()
  expect rings.map(is_counterclockwise) == [false, false, true, false]
}
