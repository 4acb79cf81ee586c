// Lines that make a tree as deep as cuts at the middle can.

import ./geometry { Line }
import ./line_helpers { line }
import ./tree { Tree }

// More copies of `core` than fit in a leaf, and a line at each power of two from it along each of
// the four axes.
pub fn doubling(core: Line) -> List<Line> {
  (x1, y1, x2, y2) = (core.from.x, core.from.y, core.to.x, core.to.y)
  var lines = List.filled(20, core)
  for bits in 0..62 {
    far = 1 << bits
    lines.extend([
      line(x1 + far, y1, x2, y2),
      line(x1, y1 + far, x2, y2),
      line(x1, y1, x2 + far, y2),
      line(x1, y1, x2, y2 + far),
    ])
  }

  lines
}

// A guessed cut would take off many of the far lines at once.
pub fn cut_only_at_middles(lines: [Line]) -> Tree {
  Tree.new(copy lines, [], (_, _) => true, max_guesses: 0)
}

pub fn depth(tree: Tree) -> Int { 1 + (tree.children.map(depth).max() else 0) }
