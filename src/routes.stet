// Reroutes lines through the hot squares.

import ./geometry { Line, Point, Rect }
import ./grid { Grid }
import ./hot
import ./tree { Tree }

// Returns a path for each line: the centers of the hot squares that it passes, in order.
pub fn paths(grid: Grid, lines: [Line]) -> List<List<Point>> {
  // The tree holds each center as a line of no length.
  centers = Tree(hot.centers(grid, lines).map(center => Line { from: center, to: center }))
  lines.map(line => path(grid, centers, line))
}

fn path(grid: Grid, centers: Tree, line: Line) -> List<Point> {
  var nearby = List<Line>()
  centers.gather(edit nearby, bounds => grid.passes(line, bounds.starts))

  var passed = nearby.map(dot => dot.from).filter(center => grid.passes(line, Rect.at(center)))
  passed.sort_with((a, b) => line.reaches_first(a, b))
  passed
}
