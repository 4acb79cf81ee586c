// Reroutes lines through the hot squares.

import ./geometry { Line, Point, Rect }
import ./grid { Grid }
import ./hot

// Returns a path for each line: the centers of the hot squares that it passes, in order.
pub fn paths(grid: Grid, lines: [Line]) -> List<List<Point>> {
  require lines.all(line => grid.can_snap(line))

  centers = hot.centers(grid, lines)
  lines.map(line => path(grid, centers, line))
}

fn path(grid: Grid, centers: [Point], line: Line) -> List<Point> {
  var passed = centers.filter(center => grid.passes(line, Rect.at(center)))
  passed.sort_with((a, b) => line.reaches_first(a, b))
  passed
}
