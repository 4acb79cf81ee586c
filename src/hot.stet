// Finds the hot squares: those that hold an endpoint or a crossing.

import ./geometry { Line, Point }
import ./grid { Grid }
import ./tree { Bounds, Tree }

// Returns the center of each hot square, once. Lines that touch or overlap need no search, since
// they start and stop doing so at endpoints.
pub fn centers(grid: Grid, lines: [Line]) -> List<Point> {
  all = Tree.new(copy lines)
  var hot = Set<Point>()
  for line in lines {
    hot.add(grid.snap(line.from) else panic("the caller checked that each end can be snapped"))
    hot.add(grid.snap(line.to) else panic("the caller checked that each end can be snapped"))
    add_crossings(edit hot, grid, line, all)
  }

  hot.keys()
}

// Adds the squares in which the line crosses those in the tree that are no longer than itself.
fn add_crossings(edit hot: Set<Point>, grid: Grid, line: Line, others: Tree) {
  if not may_cross_shorter(line, others.bounds) { return }
  for other in others.lines {
    if other.extent() > line.extent() or not line.crosses(other) { continue }
    center = grid.snap_crossing(line, other) else panic("a crossing is between two ends")
    hot.add(center)
  }

  for child in others.children { add_crossings(edit hot, grid, line, child) }
}

// Whether the line may cross one within these bounds that's no longer than itself. It's left to the
// longer line to find a crossing, because a short one can rule out few of the long ones around it.
fn may_cross_shorter(line: Line, bounds: Bounds) -> Bool {
  if bounds.least_extent > line.extent() or not line.rect().overlaps(bounds.rect()) { return false }
  (line.has_on_left(bounds.starts) and line.has_on_right(bounds.ends))
    or (line.has_on_right(bounds.starts) and line.has_on_left(bounds.ends))
}
