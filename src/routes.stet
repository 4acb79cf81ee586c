// Reroutes lines through the hot squares.

import ./bounds { Bounds }
import ./geometry { Line, Point, Rect }
import ./grid { Grid }
import ./hot
import ./tree { Tree }

// Returns a path for each line: the centers of the hot squares that it passes, in order.
pub fn paths(grid: Grid, lines: [Line]) -> List<List<Point>> {
  proved require every line in lines { grid.has_squares_for(line) }
  claim result.size == lines.size
  claim every at, line in lines { is_path(grid, lines, line, result[at]) }

  centers = tree_of_dots(grid, hot.centers(grid, lines), lines)
  lines.map(line => path(grid, centers, line))
}

// A tree holds a point as a line of no length.
fn dot_at(center: Point) -> Line { Line { from: center, to: center } }

fn tree_of_dots(grid: Grid, centers: [Point], lines: [Line]) -> Tree {
  claim holds_only_dots(result)
  claim every center: Point { result.copies(dot_at(center)) == centers.count_of(center) }

  Tree(centers.map(dot_at), lines, (line, bounds) => may_pass(grid, line, bounds))
}

// Whether the line may pass the square of a center that's within these bounds.
fn may_pass(grid: Grid, line: Line, bounds: Bounds) -> Bool {
  claim every center: Point {
    if bounds.holds(dot_at(center)) and grid.meets(line, Rect.at(center)) { result }
  }

  bounds.bands.all(band => band.may_be_passed_by(line, grid)) and grid.passes(line, bounds.starts)
}

fn path(grid: Grid, centers: Tree, line: Line) -> List<Point> {
  proved require holds_only_dots(centers)
  claim every center: Point {
    result.count_of(center) == passed_copies(grid, line, centers, center)
  }

  claim is_in_order(line, result)

  var passed = List<Point>()
  add_passed(edit passed, grid, line, centers)
  passed.sort_with((a, b) => line.reaches_first(a, b))
  passed
}

// Adds the centers in the tree whose squares the line passes.
fn add_passed(edit passed: List<Point>, grid: Grid, line: Line, centers: Tree) {
  proved require holds_only_dots(centers)
  claim every center: Point {
    passed.count_of(center)
      == (old passed).count_of(center) + passed_copies(grid, line, centers, center)
  }

  if not may_pass(grid, line, centers.bounds) { return }
  for at, dot in centers.lines {
    invariant every center: Point {
      passed.count_of(center)
        == (old passed).count_of(center)
          + if grid.meets(line, Rect.at(center)) {
            centers.lines[..at].count_of(dot_at(center))
          } else {
            0
          }
    }

    prove centers.copies(dot) > 0
    if grid.passes(line, Rect.at(dot.from)) { passed.push(dot.from) }
  }

  spec before = passed
  for at, child in centers.children {
    invariant every center: Point {
      passed.count_of(center)
        == before.count_of(center)
          + if grid.meets(line, Rect.at(center)) {
            centers.children[..at].sum(done => done.copies(dot_at(center)))
          } else {
            0
          }
    }

    add_passed(edit passed, grid, line, child)
  }
}

// Claims are written in the terms below.

pub spec fn is_path(grid: Grid, lines: [Line], line: Line, path: [Point]) -> Bool {
  is_in_order(line, path) and has_passed_squares(grid, lines, line, path)
}

// Whether the path has each hot square that the line meets, once, and nothing else.
pub spec fn has_passed_squares(grid: Grid, lines: [Line], line: Line, path: [Point]) -> Bool {
  every center: Point {
    path.count_of(center)
      == if hot.is_hot(grid, lines, center) and grid.meets(line, Rect.at(center)) { 1 } else { 0 }
  }
}

// This is the code's own order. `squares.goes_forward` is the one that callers are promised.
pub spec fn is_in_order(line: Line, path: [Point]) -> Bool {
  every i in 0..path.size {
    every j in 0..i { not line.reaches_first(path[i], path[j]) }
  }
}

spec fn holds_only_dots(centers: Tree) -> Bool {
  every dot: Line {
    if centers.copies(dot) > 0 { dot.from == dot.to }
  }
}

spec fn passed_copies(grid: Grid, line: Line, centers: Tree, center: Point) -> Int {
  if grid.meets(line, Rect.at(center)) { centers.copies(dot_at(center)) } else { 0 }
}
