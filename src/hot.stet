// Finds the hot squares: those that hold an endpoint or a crossing.

import ./geometry { Line, Point }
import ./grid { Grid }

// Returns the center of each hot square, once. Lines that touch or overlap need no search, since
// they start and stop doing so at endpoints.
pub fn centers(grid: Grid, lines: [Line]) -> List<Point> {
  require lines.all(line => grid.can_snap(line))

  var hot = Set<Point>()
  for at, line in lines {
    hot.add(grid.snap(line.from) else panic("an endpoint can be snapped"))
    hot.add(grid.snap(line.to) else panic("an endpoint can be snapped"))
    for other in lines[..at] {
      if not line.crosses(other) { continue }
      hot.add(grid.snap_crossing(line, other) else panic("a crossing is between two endpoints"))
    }
  }

  hot.keys()
}
