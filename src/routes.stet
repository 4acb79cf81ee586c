// Reroutes lines through the hot squares.

import ./geometry { Line, Point, Rect }
import ./grid { Grid }
import ./hot
import ./tree { Tree }

// Returns a path for each line: the centers of the hot squares that it passes, in order.
pub fn paths(grid: Grid, lines: [Line]) -> List<List<Point>> {
  // The tree holds each center as a line of no length.
  centers = Tree(hot.centers(grid, lines).map(center => Line { from: center, to: center }))
  lines.map(line => path(grid, centers, line))
}

fn path(grid: Grid, centers: Tree, line: Line) -> List<Point> {
  var passed = List<Point>()
  add_passed(edit passed, grid, line, centers)
  passed.sort_with((a, b) => line.reaches_first(a, b))
  passed
}

// Adds the centers in the tree whose squares the line passes.
fn add_passed(edit passed: List<Point>, grid: Grid, line: Line, centers: Tree) {
  if not grid.passes(line, centers.bounds.starts) { return }
  for dot in centers.lines {
    if grid.passes(line, Rect.at(dot.from)) { passed.push(dot.from) }
  }

  for child in centers.children { add_passed(edit passed, grid, line, child) }
}
