import ./geometry { Point, Rect }
import ./line_helpers { line }

fn Tree.depth(self) -> Int { 1 + (@children.map(child => child.depth()).max() else 0) }

// A line at each power of two along each of the four axes.
fn doubling() -> List<Line> {
  var lines = List.filled(20, line(0, 0, 0, 0))
  for bits in 0..62 {
    far = 1 << bits
    lines.extend([line(far, 0, 0, 0), line(0, far, 0, 0), line(0, 0, far, 0), line(0, 0, 0, far)])
  }

  lines
}

test "the stack holds a tree that only has cuts at the middle, and is as deep as those make it" {
  expect grow(doubling(), [], 0, (_, _) => true).depth() == 249
}

test "far-off lines are fenced off together" {
  near = List.filled_by(1000, at => line(at, 0, at, 5))
  far = List.filled_by(40, at => line(1 << (20 + at), 0, 1 << (20 + at), 5))
  tree = Tree(near + far, [], (_, _) => true)
  expect tree.children[0].bounds.starts == Rect { low: Point(0, 0), high: Point(999, 0) }
}
