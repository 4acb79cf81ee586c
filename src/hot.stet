// Finds the hot squares: those that hold an endpoint or a crossing.

import ./geometry { Line, Point }
import ./grid { Grid }
import ./tree { Bounds, Tree }

// Returns the center of each hot square, once. Lines that touch or overlap need no search, since
// they start and stop doing so at endpoints.
pub fn centers(grid: Grid, lines: [Line]) -> List<Point> {
  tree = Tree(lines)
  var hot = Set<Point>(), nearby = List<Line>()
  for line in lines {
    hot.add(grid.snap(line.from) else panic("the caller checked that each end can be snapped"))
    hot.add(grid.snap(line.to) else panic("the caller checked that each end can be snapped"))

    nearby.clear()
    tree.gather(edit nearby, bounds => may_cross_shorter(line, bounds))
    for other in nearby {
      if other.extent() <= line.extent() and line.crosses(other) {
        hot.add(grid.snap_crossing(line, other) else panic("a crossing is between two ends"))
      }
    }
  }

  hot.keys()
}

// Whether the line may cross one within these bounds that's no longer than itself. It's left to the
// longer line to find a crossing, because a short one can rule out few of the long ones around it.
fn may_cross_shorter(line: Line, bounds: Bounds) -> Bool {
  if bounds.least_extent > line.extent() or not line.rect().overlaps(bounds.rect()) { return false }
  (line.has_on_left(bounds.starts) and line.has_on_right(bounds.ends))
    or (line.has_on_right(bounds.starts) and line.has_on_left(bounds.ends))
}
