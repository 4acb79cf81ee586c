// Shapes that are small enough to work out by hand.

import snapround {
  Collapsed, CollapsedShape, Original, Point, Polygon, RoundedShape, Segment, Shape, ShapeProblem,
  round_shapes,
}
import ./drawings { highest, lowest, points, shape, square }
import ./expected { intact, leftover, polygon }

fn expect_polygons(rings: [List<(Int, Int)>], polygons: [Polygon], spacing: Int = 10) {
  rounded = round_shapes([shape("area", rings)], [], spacing)
  expect rounded.shapes == [intact("area", polygons)] and rounded.collapsed.is_empty()
}

fn lot() -> Shape {
  shape("lot", [
    [(2, 1), (-3, 58), (61, 62), (58, -4), (2, 1)],
    [(21, 19), (39, 22), (38, 41), (22, 38)],
    [(9, 49), (12, 49), (11, 52)],
  ])
}

test "a lot keeps its yard as a hole, and its well collapses" {
  rounded = round_shapes([lot()], [], 10)
  yard = polygon([(0, 0), (60, 0), (60, 60), (0, 60)], [[(20, 20), (20, 40), (40, 40), (40, 20)]])
  expect rounded.shapes == [RoundedShape { ..intact("lot", [yard]), collapsed_rings: [2] }]
  expect rounded.collapsed.is_empty()
  expect rounded.lines.paths.size == 11
  expect rounded.lines.collapsed
    == [8, 9, 10].map(index => Collapsed { index, label: "lot", at: Point(10, 50) })
}

test "a neck that closes leaves two polygons and a leftover" {
  bottom = points([(0, 0), (20, 0), (20, 8), (40, 8), (40, 0), (60, 0)])
  top = points([(60, 20), (40, 20), (40, 12), (20, 12), (20, 20), (0, 20)])
  rounded = round_shapes([Shape("bone", [bottom + top])], [], 10)
  ends = intact("bone", [
    polygon([(0, 0), (20, 0), (20, 10), (20, 20), (0, 20)]),
    polygon([(40, 0), (60, 0), (60, 20), (40, 20), (40, 10)]),
  ])

  expect rounded.shapes == [RoundedShape { ..ends, leftovers: [leftover(20, 10, 40, 10)] }]
  expect rounded.collapsed.is_empty()
}

test "a bay whose mouth closes becomes a hole" {
  expect_polygons(
    [[(0, 0), (60, 0), (60, 40), (32, 40), (40, 20), (20, 20), (28, 40), (0, 40)]],
    [polygon([(0, 0), (60, 0), (60, 40), (30, 40), (0, 40)], [[(20, 20), (30, 40), (40, 20)]])],
  )
}

test "a shape whose pieces meet only at points becomes two polygons" {
  expect_polygons(
    [[(0, 0), (40, 0), (40, 40), (0, 40)], [(2, 20), (20, 10), (38, 20), (20, 30)]],
    [
      polygon([(0, 0), (40, 0), (40, 20), (20, 10), (0, 20)]),
      polygon([(0, 20), (20, 30), (40, 20), (40, 40), (0, 40)]),
    ],
  )

  expect_polygons(
    [[(0, 0), (50, 30), (50, 0), (0, 30)]],
    [polygon([(0, 0), (30, 20), (0, 30)]), polygon([(30, 20), (50, 0), (50, 30)])],
  )
}

test "neighbors still share their border, and gain a vertex where a road crosses" {
  west = shape("west", [[(0, 0), (40, 0), (46, 60), (0, 60)]])
  east = shape("east", [[(40, 0), (80, 0), (80, 60), (46, 60), (44, 40)]])
  rounded = round_shapes([west, east], [Segment("road", Point(-20, 18), Point(100, 18))], 10)
  expect rounded.shapes == [
    intact("west", [polygon([(0, 0), (40, 0), (40, 20), (40, 40), (50, 60), (0, 60), (0, 20)])]),
    intact("east", [polygon([(40, 0), (80, 0), (80, 20), (80, 60), (50, 60), (40, 40), (40, 20)])]),
  ]

  expect rounded.collapsed.is_empty()
  expect rounded.lines.paths.size == 10
  expect rounded.lines.paths[0] == points([(-20, 20), (0, 20), (40, 20), (80, 20), (100, 20)])

  border = rounded.lines.edges.filter(edge => [edge.from, edge.to] == [Point(40, 0), Point(40, 20)])
  expect border.flat_map(edge => edge.originals) == [
    Original { index: 2, label: "west", is_reversed: false },
    Original { index: 9, label: "east", is_reversed: true },
  ]
}

test "shapes that vanish are reported, with their leftovers and collapsed rings" {
  wall = shape("wall", [[(0, 1), (50, 1), (50, 3), (0, 3)]])
  frame = shape("frame", [
    [(98, -2), (132, -2), (132, 32), (98, 32)],
    [(101, 1), (129, 1), (129, 29), (101, 29)],
  ])
  bits = shape("bits", [[], [(200, 0)], [(200, 20), (230, 20)]])
  rounded = round_shapes([wall, frame, shape("none", []), bits], [], 10)
  labels: List<Text> = ["wall", "frame", "none", "bits"]
  expect rounded.shapes.map(one => one.label) == labels
  expect rounded.shapes.all(one => one.polygons.is_empty())
  expect rounded.collapsed
    == List.filled_by(4, index => CollapsedShape { index, label: labels[index] })
  expect rounded.shapes.map(one => one.collapsed_rings) == [[0], [], [], [0, 1, 2]]
  expect rounded.shapes.map(one => one.leftovers) == [
    [leftover(0, 0, 50, 0)],
    [
      leftover(100, 0, 100, 30),
      leftover(100, 0, 130, 0),
      leftover(100, 30, 130, 30),
      leftover(130, 0, 130, 30),
    ],
    [],
    [leftover(200, 20, 230, 20)],
  ]
}

test "an island in a lake is a polygon of its own, and keeps its pond" {
  expect_polygons(
    [square(31, 41), square(1, 71), square(21, 51), square(11, 61)],
    [
      polygon(square(0, 70), [[(10, 10), (10, 60), (60, 60), (60, 10)]]),
      polygon(square(20, 50), [[(30, 30), (30, 40), (40, 40), (40, 30)]]),
    ],
  )
}

test "a shape can be as large as an Int allows" {
  expect_polygons(
    [[(lowest, lowest), (lowest, highest), (highest, highest), (highest, lowest)]],
    [polygon(square(lowest, highest))],
    spacing: 1,
  )
}

test "rings that start at one vertex are sorted by their second, and not by its direction" {
  // The upper triangle's second vertex is the lesser, as a polygon and as a hole.
  triangles: List<List<(Int, Int)>> = [[(0, 0), (80, 10), (80, 20)], [(0, 0), (20, 30), (10, 40)]]
  expect_polygons(triangles, [polygon(triangles[1]), polygon(triangles[0])])
  expect_polygons(triangles + [square(-10, 90)], [
    polygon(square(-10, 90), [[(0, 0), (10, 40), (20, 30)], [(0, 0), (80, 20), (80, 10)]]),
  ])
}

test "each hole goes with its own island, when the sweep's front has several blocks" {
  // The islands are one above another, and start and end in no order.
  islands = List.filled_by(500, row => {
    (left, right, y) = (row * 37 % 101, 200 + row * 53 % 103, row * 10)
    polygon(
      [(left, y), (right, y), (right, y + 9), (left, y + 9)],
      [[(left + 2, y + 2), (left + 2, y + 7), (right - 2, y + 4)]],
    )
  })

  rings = islands.flat_map(island => island.holes + [island.outer])
  expect round_shapes([Shape("islands", rings)], [], 1).shapes[0].polygons
    == islands.sorted_by(island => island.outer[0])
}

test "shapes that overlap aren't merged" {
  rounded = round_shapes([shape("a", [square(0, 20)]), shape("b", [square(10, 30)])], [], 10)
  expect rounded.shapes == [
    intact("a", [polygon([(0, 0), (20, 0), (20, 10), (20, 20), (10, 20), (0, 20)])]),
    intact("b", [polygon([(10, 10), (20, 10), (30, 10), (30, 30), (10, 30), (10, 20)])]),
  ]
}

test "a ring that goes around several times is collapsed if that number is even" {
  laps = each(1..=4)
  ring = List.filled(laps, points([(0, 0), (30, 0), (0, 30)])).flat_map(lap => lap)
  rounded = round_shapes([Shape("track", [ring])], [], 10).shapes[0]
  expect rounded.collapsed_rings.size == if laps % 2 == 0 { 1 } else { 0 }
  expect rounded.leftovers.size == if laps % 2 == 0 { 3 } else { 0 }
}

fn paths_of(ring: [Point]) -> List<List<Point>> {
  round_shapes([Shape("ring", [copy ring])], [], 10).lines.paths
}

test "only one repeat of a ring's first point is dropped, and a lone point has a side" {
  (a, b) = (Point(0, 0), Point(30, 0))
  expect paths_of([]).is_empty()
  expect paths_of([a]) == [[a]] and paths_of([a, a]) == [[a]]
  expect paths_of([a, a, a]) == [[a], [a]]
  expect paths_of([a, b]) == [[a, b], [b, a]] and paths_of([a, b, a]) == [[a, b], [b, a]]
  expect paths_of([a, b, a, a]) == [[a, b], [b, a], [a]]
}

test "a bad spacing comes first, then a loose segment, and then a shape" {
  near = shape("near", [[(0, 0), (30, 0), (0, 30)]])
  far = shape("far", [[(0, 0), (highest, 0), (0, 30)]])
  loose = drawings.labeled([(0, 0, 1, 1), (0, 0, 1, 1), (0, 0, 0, highest)])
  expect round_shapes([near, far], [], 10) fails :shape_out_of_range(1)
  expect round_shapes([near, far, far], loose[..2], 10) fails :shape_out_of_range(1)
  expect round_shapes([near, far], loose, 10) fails :segment_out_of_range(2)
  expect round_shapes([near, far], loose, 0) fails :bad_spacing(0)
}

test "a shape is named by its own position, after shapes with no sides" {
  far = shape("far", [[], [(0, 0)], [(0, lowest)]])
  expect round_shapes(
    [shape("none", []), shape("empty", [[]]), far],
    [],
    10,
  ) fails :shape_out_of_range(2)
}

test "a failure's message says what's out of range" {
  expect "{ShapeProblem.bad_spacing(-3)}" == "the grid's spacing has to be at least 1, and is -3"
  expect "{ShapeProblem.segment_out_of_range(4)}"
    == "the segment at index 4 rounds to a point outside Int's range"
  expect "{ShapeProblem.shape_out_of_range(4)}"
    == "the shape at index 4 rounds to a point outside Int's range"
}
