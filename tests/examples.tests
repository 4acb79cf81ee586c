// Drawings that are small enough to work out by hand.

import snapround { Collapsed, Edge, Original, Point, Problem, Rounded, Segment }

fn segment(label: Str, x1: Int, y1: Int, x2: Int, y2: Int) -> Segment {
  Segment(label, Point(x1, y1), Point(x2, y2))
}

test "a line bends through a corner that rounding would push across it" {
  // The corner is just above the road. Alone, the road would round to a line above (50, 0).
  drawing = [segment("road", 0, -4, 100, 6), segment("wall", 50, 2, 50, 40)]
  expect snapround.round(drawing, 10).paths
    == [[Point(0, 0), Point(50, 0), Point(100, 10)], [Point(50, 0), Point(50, 40)]]
}

test "segments that cross share a vertex" {
  drawing = [segment("a", 0, 0, 43, 41), segment("b", 41, 0, 0, 44)]
  expect snapround.round(drawing, 10).paths
    == [[Point(0, 0), Point(20, 20), Point(40, 40)], [Point(40, 0), Point(20, 20), Point(0, 40)]]
}

test "a crossing at a square's corner is in the square above it and to its right" {
  drawing = [segment("a", -30, -30, 20, 20), segment("b", -30, 20, 20, -30)]
  expect snapround.round(drawing, 10).paths == [
    [Point(-30, -30), Point(0, 0), Point(20, 20)],
    [Point(-30, 20), Point(0, 0), Point(20, -30)],
  ]
}

test "rounding a result again can bend a line further" {
  once = snapround.round([segment("road", 0, 4, 100, 14), segment("wall", 20, 0, 20, -50)], 10)
  expect once.paths == [[Point(0, 0), Point(100, 10)], [Point(20, 0), Point(20, -50)]]

  twice = snapround.round(once.paths.map(path => Segment("again", path[0], path[1])), 10)
  expect twice.paths == [[Point(0, 0), Point(20, 0), Point(100, 10)], once.paths[1]]
}

test "a steep segment visits each column's squares in its own direction" {
  drawing = [segment("a", 2, 40, 8, 0), segment("b", 0, 30, 10, 10)]
  expect snapround.round(drawing, 10).paths[0]
    == [Point(0, 40), Point(0, 30), Point(10, 20), Point(10, 10), Point(10, 0)]
}

test "segments that fall together share an edge, which says which way each runs" {
  drawing = [segment("bank", 20, 2, 0, 1), segment("bank", 1, -3, 38, -2)]
  first = Original { index: 0, label: "bank", is_reversed: true }
  second = Original { index: 1, label: "bank", is_reversed: false }
  expect snapround.round(drawing, 10).edges == [
    Edge { from: Point(0, 0), to: Point(20, 0), originals: [first, second] },
    Edge { from: Point(20, 0), to: Point(40, 0), originals: [second] },
  ]
}

test "copies in both directions are all listed, on each side of a crossing" {
  out = segment("out", 0, 0, 40, 40)
  drawing = [out, segment("across", 0, 40, 40, 0), segment("back", 40, 40, 0, 0), out]
  copies: List<Original> = [
    Original { index: 0, label: "out", is_reversed: false },
    Original { index: 2, label: "back", is_reversed: true },
    Original { index: 3, label: "out", is_reversed: false },
  ]

  across = Original { index: 1, label: "across", is_reversed: false }
  expect snapround.round(drawing, 10).edges == [
    Edge { from: Point(0, 0), to: Point(20, 20), originals: copies },
    Edge { from: Point(20, 20), to: Point(40, 40), originals: copies },
    Edge { from: Point(0, 40), to: Point(20, 20), originals: [across] },
    Edge { from: Point(20, 20), to: Point(40, 0), originals: [across] },
  ]
}

test "a segment within one square collapses, and still bends its neighbors" {
  drawing = [
    segment("road", 0, 0, 40, 10),
    segment("speck", 18, 7, 22, 9),
    segment("dot", 71, 0, 71, 0),
  ]
  rounded = snapround.round(drawing, 10)
  expect rounded.paths[0] == [Point(0, 0), Point(20, 10), Point(40, 10)]
  expect rounded.collapsed == [
    Collapsed { index: 1, label: "speck", at: Point(20, 10) },
    Collapsed { index: 2, label: "dot", at: Point(70, 0) },
  ]
}

test "a short segment across a square's side doesn't collapse" {
  rounded = snapround.round([segment("short", 4, 0, 5, 0)], 10)
  expect rounded.collapsed.is_empty() and rounded.paths == [[Point(0, 0), Point(10, 0)]]
}

test "an empty drawing stays empty" {
  expect snapround.round([], 10) == Rounded { edges: [], collapsed: [], paths: [] }
}

test "a spacing below 1 is refused" {
  expect snapround.round([], 0) fails :bad_spacing(0)
  expect snapround.round([], Int.min_value()) fails :bad_spacing(lowest)
    and lowest == Int.min_value()
  expect snapround.round([segment("far", 0, 0, Int.max_value(), 0)], -10) fails :bad_spacing(-10)
}

test "a segment that would round out of Int's range is named" {
  drawing = [segment("near", 0, 0, 5, 5), segment("far", 0, 0, Int.max_value(), 0)]
  expect snapround.round(drawing, 10) fails :out_of_range(1)
  expect snapround.round(drawing[..] + drawing, 10) fails :out_of_range(1)
  expect snapround.round(drawing, 7).paths[1].last() == Point(Int.max_value(), 0)
}

test "either end can be out of range, in any direction" {
  // On a grid of 10, these are the first coordinates that round too far.
  far = each(Int.max_value() - 2, Int.min_value() + 2)
  near = far - far.sign()
  (x1, y1, x2, y2) = each((far, 0, 0, 0), (0, far, 0, 0), (0, 0, far, 0), (0, 0, 0, far))
  drawing = [segment("near", near, near, near, near), segment("far", x1, y1, x2, y2)]
  expect snapround.round(drawing, 10) fails :out_of_range(1)
}

test "a failure's message has its number" {
  expect "{Problem.bad_spacing(-3)}" == "the grid's spacing has to be at least 1, and is -3"
  expect "{Problem.out_of_range(4)}"
    == "the segment at index 4 rounds to a point outside Int's range"
}
