import ./deep_trees { cut_only_at_middles, depth, doubling }
import ./line_helpers { line }

fn crossings_in(tree: Tree, searcher: Line) -> Set<Point> {
  var found = Set<Point>()
  add_crossings(edit found, Grid { spacing: 1 }, searcher, tree)
  found
}

test "a search finds a crossing at the bottom of a tree of 249 levels" {
  core = line(0, 0, 1, 1)
  lines = doubling(core)
  tree = cut_only_at_middles(lines)
  expect depth(tree) == 249

  // Of the lines that are no longer, this crosses only the core, which is in the deepest leaf.
  searcher = line(0, 1, 1, 0)
  expect lines.filter(one => one.extent() <= 1 and searcher.crosses(one)) == List.filled(20, core)
  expect crossings_in(tree, searcher) == Set.of([Point(1, 1)])
}

test "a search misses no crossing at any level of a tree of 249 levels" {
  lines = doubling(line(0, 0, 1, 1))
  tree = cut_only_at_middles(lines)
  for bits in 0..62 {
    // It's long enough to find the lines that reach just past `far`.
    far = 1 << bits
    searcher = line(-far, 2 * far, 2 * far, -far)
    crossed = lines.filter(one => one.extent() <= searcher.extent() and searcher.crosses(one))
    centers = crossed.filter_map(one => Grid { spacing: 1 }.snap_crossing(searcher, one))
    expect not centers.is_empty() and crossings_in(tree, searcher) == Set.of(centers)
  }
}
