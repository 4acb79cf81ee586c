import ./deep_trees { cut_only_at_middles, depth, doubling }
import ./geometry { Point, Rect }
import ./line_helpers { line }

test "the stack holds a tree that only has cuts at the middle, and is as deep as those make it" {
  expect depth(cut_only_at_middles(doubling(line(0, 0, 0, 0)))) == 249
}

test "far-off lines are fenced off together" {
  near = List.filled_by(1000, at => line(at, 0, at, 5))
  far = List.filled_by(40, at => line(1 << (20 + at), 0, 1 << (20 + at), 5))
  tree = Tree(near + far, [], (_, _) => true)
  expect tree.children[0].bounds.starts == Rect { low: Point(0, 0), high: Point(999, 0) }
}
