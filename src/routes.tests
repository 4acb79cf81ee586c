import random
import ./deep_trees { cut_only_at_middles, depth, doubling }
import ./line_helpers { line }

// The same job with no tree, which tries every pair.
fn plain_paths(grid: Grid, lines: [Line]) -> List<List<Point>> {
  var found = List<Point?>()
  for at, one in lines {
    found.push(grid.snap(one.from))
    found.push(grid.snap(one.to))
    for other in lines[..at] {
      if one.crosses(other) { found.push(grid.snap_crossing(one, other)) }
    }
  }

  centers = Set.of(found.map(center => center else panic("these lines are small"))).keys()
  lines.map(one => {
    var passed = centers.filter(center => grid.passes(one, Rect.at(center)))
    passed.sort_with((a, b) => one.reaches_first(a, b))
    passed
  })
}

test "the trees miss nothing among long, short and upright lines" (seed: Int) {
  var rng = random.new(seed)
  lines = List.filled_by(120, _ => {
    (x, y) = (rng.between(-60, 60), rng.between(-60, 60))
    (width, height) = (rng.below(4).pow(3), rng.below(4).pow(3))
    line(x, y, x + rng.between(-width, width), y + rng.between(-height, height))
  })

  grid = Grid { spacing: rng.between(1, 6) }
  expect paths(grid, lines) == plain_paths(grid, lines)
}

test "slanted cuts miss nothing among crowded lines that run one way" (seed: Int) {
  var rng = random.new(seed)
  (slope, scale) = (rng.between(-3, 3), if rng.below(8) == 0 { (1 << 52) + 1 } else { 1 })
  lines = List.filled_by(80, _ => {
    (row, start, end) = (rng.between(-150, 150), rng.between(-300, 300), rng.between(-300, 300))
    (start_y, end_y) = (row + slope * start, row + slope * end + rng.between(-1, 1))
    line(start * scale, start_y * scale, end * scale, end_y * scale)
  })

  grid = Grid { spacing: rng.between(1, 6) * scale }
  expect paths(grid, lines) == plain_paths(grid, lines)
}

test "the trees miss nothing among more copies of a line than fit in a leaf" {
  lines = List.filled(100, line(0, 0, 40, 40)) + List.filled(100, line(0, 40, 40, 0))
  grid = Grid { spacing: 10 }
  expect paths(grid, lines) == plain_paths(grid, lines)
}

test "the trees miss nothing among lines at ever-doubling distances" {
  lines = doubling(line(0, 0, 0, 0))
  grid = Grid { spacing: 1 }
  expect paths(grid, lines) == plain_paths(grid, lines)
}

test "a search finds the hot squares at every level of a deep tree" {
  lines = doubling(line(0, 0, 0, 0))
  grid = Grid { spacing: 1 }

  // A dot has only two coordinates to halve, so its trees are about half as deep as those of lines.
  centers = cut_only_at_middles(hot.centers(grid, lines).map(dot_at))
  expect depth(centers) == 110
  expect lines.map(one => path(grid, centers, one)) == plain_paths(grid, lines)
}
