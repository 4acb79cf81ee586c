// What users are promised, checked on the result alone and with no thought for hot squares.

import snapround { Collapsed, Edge, Point, Rounded, Segment }
import ./drawings { Fine }
import ./fractions { whole }
import ./plane { is_close, stroke }

fn expect_rules(segments: [Segment], spacing: Int) {
  rounded = snapround.round(segments, spacing)
  for at, edge in rounded.edges {
    expect edge.from < edge.to and not edge.originals.is_empty()
    expect [edge.from.x, edge.from.y, edge.to.x, edge.to.y].all(n => n % spacing == 0)
    for other in rounded.edges[..at] { expect meet_only_at_ends(edge, other) }
    for dot in rounded.collapsed { expect not runs_through(edge, dot.at) }
  }

  expect rounded.collapsed.map(dot => dot.index).is_sorted()
  expect rounded.paths.size == segments.size
  for index, segment in segments {
    expect_close(segment, rounded.paths[index], spacing)
    expect_accounted_for(rounded, index, segment.label)
  }
}

fn meet_only_at_ends(a: Edge, b: Edge) -> Bool {
  if a.from == b.from and a.to == b.to { return false }
  if runs_through(a, b.from) or runs_through(a, b.to) { return false }
  if runs_through(b, a.from) or runs_through(b, a.to) { return false }
  t = stroke(a.from, a.to).meeting(stroke(b.from, b.to)) else return true
  t.sign() == 0 or t.compare(whole(1)) == 0
}

fn runs_through(edge: Edge, point: Point) -> Bool {
  edge.from < point < edge.to
    and stroke(edge.from, edge.to).step.cross(stroke(edge.from, point).step).sign() == 0
}

// The path stays near the segment, and the segment stays near the path.
fn expect_close(segment: Segment, path: [Point], spacing: Int) {
  original = stroke(segment.from, segment.to)
  pieces = List.filled_by(path.size, at => stroke(path[max(at - 1, 0)], path[at]))
  for quarter in 0..=4 {
    t = whole(quarter).over(whole(4))
    expect pieces.all(piece => is_close(original.squared_distance_to(piece.at(t)), spacing))
    expect pieces.any(piece => is_close(piece.squared_distance_to(original.at(t)), spacing))
  }

  expect is_covered(segment, path, spacing)
  for gap in [stroke(segment.from, path[0]), stroke(segment.to, path[path.size - 1])] {
    expect is_close(gap.step.dot(gap.step), spacing)
  }
}

// Whether every point of the segment is near the path. If two points are near one straight piece,
// so are all those between them. So it's enough to find a chain of such pairs from end to end.
fn is_covered(segment: Segment, path: [Point], spacing: Int) -> Bool {
  original = stroke(segment.from, segment.to)
  var reached = whole(0)
  for at in 0..=path.size {
    piece = stroke(path[max(at - 1, 0)], path[min(at, path.size - 1)])
    next = if at < path.size { original.nearest_to(piece.at(whole(1))) } else { whole(1) }
    for t in [reached, next] {
      if not is_close(piece.squared_distance_to(original.at(t)), spacing) { return false }
    }

    reached = next
  }

  true
}

test "a segment isn't covered by a path that's only near its ends and its quarters" {
  segment = Segment("road", Point(0, 0), Point(400, 0))
  expect is_covered(segment, [Point(0, 0), Point(50, 7), Point(100, 0), Point(400, 0)], 10)
  expect not is_covered(segment, [Point(0, 0), Point(50, 8), Point(100, 0), Point(400, 0)], 10)
}

// The edges that list a segment are just the steps of its path. If it has none, it's collapsed.
fn expect_accounted_for(rounded: Rounded, index: Int, label: Str) {
  var listed = List<(Point, Point)>()
  for edge in rounded.edges {
    expect edge.originals.map(original => original.index).is_sorted()
    for original in edge.originals.filter(original => original.index == index) {
      expect original.label == label
      listed.push(if original.is_reversed { (edge.to, edge.from) } else { (edge.from, edge.to) })
    }
  }

  path = rounded.paths[index]
  steps = List.filled_by(path.size - 1, at => (path[at], path[at + 1]))
  expect listed.sorted() == steps.sorted()

  reports = rounded.collapsed.filter(dot => dot.index == index)
  if steps.is_empty() {
    expect reports == [Collapsed { index, label, at: path[0] }]
  } else {
    expect reports.is_empty()
  }
}

test "the rules for edges and paths hold for crowded drawings" (seed: Int, spacing: Fine) {
  expect_rules(drawings.scattered(seed, 6, 8), spacing)
}

test "the rules for edges and paths hold for drawings of every magnitude" {
  bits = each(3..=62)
  expect_rules(drawings.scattered(bits, 6, (1 << bits) - 1), each(1, 1 << (bits - 3)))
}

// On a grid of 2, these points are the centers, sides and corners of four squares.
test "the rules for edges and paths hold for every two segments on 4 by 4 points" {
  var all = List<(Int, Int, Int, Int)>()
  for a in 0..16 {
    for b in a..16 { all.push((a % 4 - 1, a / 4 - 1, b % 4 - 1, b / 4 - 1)) }
  }

  for at, first in all {
    for second in all[..=at] { expect_rules(drawings.labeled([first, second]), 2) }
  }
}

test "a segment's path doesn't depend on order or direction" (seed: Int, spacing: Fine) {
  segments = drawings.scattered(seed, 20, 20)
  turned = segments.reversed().map(segment => Segment(segment.label, segment.to, segment.from))
  expect snapround.round(turned, spacing).paths.reversed().map(path => path.reversed())
    == snapround.round(segments, spacing).paths
}
