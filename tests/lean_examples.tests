// Lean polygons that are small enough to work out by hand.

import snapround {
  Collapsed, CollapsedShape, Point, Polygon, Rounded, RoundedShape, RoundedShapes, Segment, Shape,
  round_shapes, round_shapes_lean,
}
import ./drawings { highest, lowest, points, shape, square }
import ./expected { intact, leftover, polygon }

fn expect_lean(rings: [List<(Int, Int)>], polygons: [Polygon], spacing: Int = 10) {
  rounded = round_shapes_lean([shape("area", rings)], [], spacing)
  expect rounded.shapes == [intact("area", polygons)] and rounded.collapsed.is_empty()
}

// Each ring is a shape of its own, and gives one polygon.
fn expect_lean_map(rings: [List<(Int, Int)>], outers: [List<(Int, Int)>]) {
  rounded = round_shapes_lean(rings.map(ring => shape("lot", [ring])), [], 10)
  expect rounded.shapes == outers.map(outer => intact("lot", [polygon(outer)]))
  expect rounded.collapsed.is_empty()
}

fn full_polygons(rings: [List<(Int, Int)>]) -> List<Polygon> {
  round_shapes([shape("area", rings)], [], 10).shapes[0].polygons
}

test "a traced lot and its yard keep only their corners when lean" {
  rings: List<List<(Int, Int)>> = [
    [(19, -3), (42, 1), (58, -2), (61, 21), (59, 40), (31, 38), (-2, 41), (2, 18), (1, 2)],
    [(21, 9), (29, 11), (41, 10), (39, 31), (18, 29)],
  ]

  expect_lean(rings, [
    polygon([(0, 0), (60, 0), (60, 40), (0, 40)], [[(20, 10), (20, 30), (40, 30), (40, 10)]]),
  ])

  full = full_polygons(rings)[0]
  expect full.outer.size == 9 and full.holes[0].size == 5
}

test "a lean ring loses the vertices along a slope, and keeps a slight bend" {
  expect_lean(
    [[(0, 0), (21, 9), (39, 22), (60, 30), (60, 70), (30, 60), (0, 40)]],
    [polygon([(0, 0), (60, 30), (60, 70), (30, 60), (0, 40)])],
  )
}

test "neighbors lose the vertices on their border, and the lines don't" {
  west = shape("west", [[(0, 0), (41, 1), (39, 19), (42, 41), (40, 60), (0, 60)]])
  east = shape("east", [[(41, 1), (80, 0), (80, 60), (40, 60), (42, 41), (39, 19)]])
  rounded = round_shapes_lean([west, east], [], 10)
  expect rounded.shapes == [
    intact("west", [polygon([(0, 0), (40, 0), (40, 60), (0, 60)])]),
    intact("east", [polygon([(40, 0), (80, 0), (80, 60), (40, 60)])]),
  ]

  expect rounded.collapsed.is_empty()
  expect rounded.lines.edges.count(edge => edge.from.x == 40 and edge.to.x == 40) == 3
}

test "a road leaves no vertex on a lot" {
  road = Segment("road", Point(-20, 18), Point(60, 18))
  rounded = round_shapes_lean([shape("lot", [square(0, 40)])], [road], 10)
  expect rounded.shapes == [intact("lot", [polygon(square(0, 40))])]
  expect rounded.collapsed.is_empty()
  expect rounded.lines.paths[0] == points([(-20, 20), (0, 20), (40, 20), (60, 20)])
}

test "polygons are sorted by the vertices that remain" {
  rings: List<List<(Int, Int)>> = [
    [(0, 0), (20, 0), (60, 0), (60, 40)],
    [(0, 0), (30, 50), (0, 50)],
  ]

  expect_lean(rings, [polygon(rings[1]), polygon([(0, 0), (60, 0), (60, 40)])])
  expect full_polygons(rings) == [polygon(rings[0]), polygon(rings[1])]
}

test "holes are sorted by the vertices that remain" {
  holes: List<List<(Int, Int)>> = [
    [(0, 0), (20, 10), (80, 40), (80, 0)],
    [(0, 0), (30, 80), (60, 80)],
  ]

  rings = holes + [square(-10, 90)]
  expect_lean(rings, [polygon(square(-10, 90), [holes[1], [(0, 0), (80, 40), (80, 0)]])])
  expect full_polygons(rings) == [polygon(square(-10, 90), holes)]
}

test "a wall vanishes, and its leftovers aren't joined" {
  wall = shape("wall", [[(0, 1), (20, 1), (50, 1), (50, 3), (0, 3)]])
  rounded = round_shapes_lean([wall], [], 10)
  leftovers = [leftover(0, 0, 20, 0), leftover(20, 0, 50, 0)]
  expect rounded.shapes == [RoundedShape { ..intact("wall", []), leftovers, collapsed_rings: [0] }]
  expect rounded.collapsed == [CollapsedShape { index: 0, label: "wall" }]
}

test "straight is exact at the limits of an Int" {
  low = (lowest, lowest)
  high = (highest, highest)
  corner = (lowest, highest)
  expect_lean([[low, (0, 0), high, corner]], [polygon([low, high, corner])], spacing: 1)

  bent = [low, (0, 0), (highest, highest - 1), corner]
  expect_lean([bent], [polygon(bent)], spacing: 1)

  far = shape("far", [[low, (0, 0), high, corner]])
  expect round_shapes_lean([far], [], 10) fails :shape_out_of_range(0)
  expect round_shapes_lean([far], [], 0) fails :bad_spacing(0)
}

test "an outer ring keeps the vertex where a hole touches it" {
  expect_lean(
    [[(0, 0), (30, 0), (60, 0), (60, 40), (32, 40), (40, 20), (20, 20), (28, 40), (0, 40)]],
    [polygon([(0, 0), (60, 0), (60, 40), (30, 40), (0, 40)], [[(20, 20), (30, 40), (40, 20)]])],
  )
}

test "a lean outer ring keeps a vertex that it was given, where a hole touches it" {
  outer: List<(Int, Int)> = [(0, 0), (60, 0), (60, 40), (30, 40), (0, 40)]
  hole: List<(Int, Int)> = [(20, 20), (30, 40), (40, 20)]
  expect_lean([outer, hole], [polygon(outer, [hole])])
}

test "a hole keeps the vertex where another hole or an island touches it" {
  lake: List<(Int, Int)> = [(10, 10), (10, 50), (50, 50), (50, 30), (50, 10)]
  pond: List<(Int, Int)> = [(50, 30), (70, 40), (70, 20)]
  island: List<(Int, Int)> = [(30, 20), (50, 30), (30, 40)]
  expect_lean([square(0, 80), square(10, 50), pond], [polygon(square(0, 80), [lake, pond])])
  expect_lean(
    [square(0, 80), square(10, 50), island],
    [polygon(square(0, 80), [lake]), polygon(island)],
  )
}

test "a polygon keeps the vertex where another touches it, of its own shape or not" {
  tip: List<(Int, Int)> = [(40, 20), (60, 10), (60, 30)]
  touched: List<(Int, Int)> = [(0, 0), (40, 0), (40, 20), (40, 40), (0, 40)]
  expect_lean([square(0, 40), tip], [polygon(touched), polygon(tip)])
  expect_lean_map([square(0, 40), tip], [touched, tip])
}

test "three lots at a T share its vertex, and lose the one that two run straight through" {
  expect_lean_map(
    [
      [(0, 40), (80, 40), (80, 80), (0, 80)],
      [(0, 0), (41, 0), (39, 19), (39, 41), (0, 40)],
      [(41, 0), (80, 0), (80, 40), (39, 41), (39, 19)],
    ],
    [
      [(0, 40), (40, 40), (80, 40), (80, 80), (0, 80)],
      [(0, 0), (40, 0), (40, 40), (0, 40)],
      [(40, 0), (80, 0), (80, 40), (40, 40)],
    ],
  )
}

test "a lot keeps the vertex where a neighbor's corner touches it" {
  tip: List<(Int, Int)> = [(40, 20), (70, 0), (70, 40)]
  expect_lean_map([square(0, 40), tip], [[(0, 0), (40, 0), (40, 20), (40, 40), (0, 40)], tip])
}

test "shapes that overlap keep the vertices where they cross, though both run straight on" {
  expect_lean_map(
    [square(0, 40), square(20, 60)],
    [
      [(0, 0), (40, 0), (40, 20), (40, 40), (20, 40), (0, 40)],
      [(20, 20), (40, 20), (60, 20), (60, 60), (20, 60), (20, 40)],
    ],
  )
}

test "shapes that run straight along the same two edges both lose the vertex" {
  expect_lean_map(
    [square(0, 40), [(0, 0), (20, 0), (40, 0), (40, 40), (0, 40)]],
    [square(0, 40), square(0, 40)],
  )
}

test "another shape's leftover and a loose segment keep no vertex" {
  wall = shape("wall", [[(40, 19), (70, 19), (70, 21), (40, 21)]])
  road = Segment("road", Point(20, -20), Point(20, 60))
  rounded = round_shapes_lean([shape("lot", [square(0, 40)]), wall], [road], 10)
  leftovers = [leftover(40, 20, 70, 20)]
  expect rounded.shapes == [
    intact("lot", [polygon(square(0, 40))]),
    RoundedShape { ..intact("wall", []), leftovers, collapsed_rings: [0] },
  ]

  expect rounded.collapsed == [CollapsedShape { index: 1, label: "wall" }]
}

test "a ring loses the vertex where a leftover meets it" {
  spiked = shape("spiked", [[(0, 0), (40, 0), (40, 19), (70, 20), (40, 21), (40, 40), (0, 40)]])
  lot = intact("spiked", [polygon(square(0, 40))])
  expect round_shapes_lean([spiked], [], 10).shapes
    == [RoundedShape { ..lot, leftovers: [leftover(40, 20, 70, 20)] }]
}

test "a lean hole keeps the vertices where the two shapes that fill it meet" {
  house = shape("house", [square(0, 80), [(20, 20), (60, 20), (60, 40), (60, 60), (20, 60)]])
  west: List<(Int, Int)> = [(20, 20), (40, 20), (40, 60), (20, 60)]
  east: List<(Int, Int)> = [(40, 20), (60, 20), (60, 60), (40, 60)]
  shapes = [house, shape("west", [west]), shape("east", [east])]

  lean = round_shapes_lean(shapes, [], 10)
  hole: List<(Int, Int)> = [(20, 20), (20, 60), (40, 60), (60, 60), (60, 20), (40, 20)]
  expect lean.shapes == [
    intact("house", [polygon(square(0, 80), [hole])]),
    intact("west", [polygon(west)]),
    intact("east", [polygon(east)]),
  ]

  full = round_shapes(shapes, [], 10)
  expect full.shapes == [
    intact("house", [polygon(square(0, 80), [hole[..4] + [(60, 40)] + hole[4..]])]),
    intact("west", [polygon(west)]),
    intact("east", [polygon(east[..2] + [(60, 40)] + east[2..])]),
  ]

  expect lean.collapsed.is_empty() and full.collapsed.is_empty()
}

// The test runs once with each call.
fn round_full_or_lean(shapes: [Shape], loose: [Segment]) -> RoundedShapes {
  is_lean = each(false, true)
  if is_lean { round_shapes_lean(shapes, loose, 10) } else { round_shapes(shapes, loose, 10) }
}

test "a shape that vanishes still bends its neighbor, full or lean" {
  lot = shape("lot", [[(0, 0), (100, 10), (100, 50), (0, 50)]])
  rounded = round_full_or_lean([lot, shape("speck", [[(18, 1), (22, 1), (20, -3)]])], [])
  expect rounded.shapes == [
    intact("lot", [polygon([(0, 0), (20, 0), (100, 10), (100, 50), (0, 50)])]),
    RoundedShape { ..intact("speck", []), collapsed_rings: [0] },
  ]

  expect rounded.collapsed == [CollapsedShape { index: 1, label: "speck" }]
  expect rounded.lines.collapsed
    == [4, 5, 6].map(index => Collapsed { index, label: "speck", at: Point(20, 0) })
}

test "a corner partway along a neighbor's sloping side stays on their border, full or lean" {
  north = shape("north", [[(0, 0), (100, 10), (0, 50)]])
  south = shape("south", [[(30, 3), (100, 10), (100, -50), (30, -50)]])
  rounded = round_full_or_lean([north, south], [])
  expect rounded.shapes == [
    intact("north", [polygon([(0, 0), (30, 0), (100, 10), (0, 50)])]),
    intact("south", [polygon([(30, -50), (100, -50), (100, 10), (30, 0)])]),
  ]

  expect rounded.collapsed.is_empty()
}

test "a map with no shapes and no segments stays empty, full or lean" {
  lines = Rounded { edges: [], collapsed: [], paths: [] }
  expect round_full_or_lean([], []) == RoundedShapes { lines, shapes: [], collapsed: [] }
}

test "a map with no shapes still rounds its loose segment, full or lean" {
  rounded = round_full_or_lean([], [Segment("road", Point(1, 2), Point(41, 2))])
  expect rounded.shapes.is_empty() and rounded.collapsed.is_empty()
  expect rounded.lines.edges.map(edge => (edge.from, edge.to)) == [(Point(0, 0), Point(40, 0))]
}
