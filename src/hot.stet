// Finds the hot squares: those that hold an endpoint or a crossing.

import ./bounds { Bounds }
import ./geometry { Line, Point, are_crossing, crossing, spot_at }
import ./grid { Grid }
import ./proofs/squares
import ./tree { Tree }

// Returns the center of each hot square, once.
pub fn centers(grid: Grid, lines: [Line]) -> List<Point> {
  proved require every line in lines { grid.has_squares_for(line) }
  claim every center: Point {
    result.count_of(center) == if is_hot(grid, lines, center) { 1 } else { 0 }
  }

  // A copy makes no more squares hot. No cut in the tree can part copies, so a search that came
  // near one would have to try them all.
  distinct = Set.of(lines).keys()
  prove every line: Line { distinct.has(line) == lines.has(line) }
  prove every center: Point {
    is_hot(grid, distinct, center) == is_hot(grid, lines, center)
  }

  search(grid, distinct)
}

// Lines that touch or overlap needn't be found, since they start and stop doing so at endpoints.
fn search(grid: Grid, lines: [Line]) -> List<Point> {
  proved require every line in lines { grid.has_squares_for(line) }
  claim every center: Point {
    result.count_of(center) == if is_hot(grid, lines, center) { 1 } else { 0 }
  }

  all = Tree.new(copy lines, lines, may_cross_shorter)
  var hot = Set<Point>()
  for at, line in lines {
    invariant every center: Point {
      hot.has(center) == any done in lines[..at] {
        holds_end(grid, center, done) or holds_crossing_in(grid, center, done, all)
      }
    }

    hot.add(grid.snap(line.from) else panic("the caller checked that each end can be snapped"))
    hot.add(grid.snap(line.to) else panic("the caller checked that each end can be snapped"))
    add_crossings(edit hot, grid, line, all)
  }

  prove every a in lines {
    every b in lines {
      if are_crossing(a, b) { crossing(a, b) == crossing(b, a) }
    }
  } by {
    geometry.crossing_is_on_both(a, b)
  }

  // The longer of two lines found their crossing.
  prove every center: Point {
    every a in lines {
      every b in lines {
        if holds_crossing(grid, center, a, b) { hot.has(center) }
      }
    }
  } by {
    prove holds_crossing_in(grid, center, a, all) or holds_crossing_in(grid, center, b, all)
  }

  prove every center: Point { hot.has(center) == is_hot(grid, lines, center) }

  // Without these steps, only `stet prove --thorough` finds the proof.
  prove every center: Point {
    hot.keys().count_of(center) == if is_hot(grid, lines, center) { 1 } else { 0 }
  } by {
    prove hot.keys().count_of(center) == if hot.has(center) { 1 } else { 0 }
    prove hot.has(center) == is_hot(grid, lines, center)
  }

  hot.keys()
}

// Adds the squares in which the line crosses those in the tree that are no longer than itself.
fn add_crossings(edit hot: Set<Point>, grid: Grid, line: Line, others: Tree) {
  proved require grid.has_squares_for(line)
  claim every center: Point {
    hot.has(center) == ((old hot).has(center) or holds_crossing_in(grid, center, line, others))
  }

  if not may_cross_shorter(line, others.bounds) { return }
  for at, other in others.lines {
    invariant every center: Point {
      hot.has(center)
        == ((old hot).has(center)
          or any done in others.lines[..at] { holds_crossing_of_shorter(grid, center, line, done) })
    }

    if other.extent() > line.extent() or not line.crosses(other) { continue }
    proof squares.has_square_all_along(grid, line, line.time_of_crossing(other))
    center = grid.snap_crossing(line, other) else panic("a crossing is between two ends")
    hot.add(center)
  }

  spec before = hot
  for at, child in others.children {
    invariant every center: Point {
      hot.has(center)
        == (before.has(center)
          or any done in others.children[..at] { holds_crossing_in(grid, center, line, done) })
    }

    add_crossings(edit hot, grid, line, child)
  }
}

// Whether the line may cross one within these bounds that's no longer than itself. It's left to the
// longer line to find a crossing, because a short one can rule out few of the long ones around it.
fn may_cross_shorter(line: Line, bounds: Bounds) -> Bool {
  claim every other: Line {
    if bounds.holds(other) and other.extent() <= line.extent() and are_crossing(line, other) {
      result
    }
  } by {
    geometry.crossing_lines_overlap(line, other)
  }

  if bounds.least_extent > line.extent() or not line.rect().overlaps(bounds.rect()) { return false }
  if not bounds.bands.all(band => band.may_be_crossed_by(line)) { return false }
  (line.has_on_left(bounds.starts) and line.has_on_right(bounds.ends))
    or (line.has_on_right(bounds.starts) and line.has_on_left(bounds.ends))
}

// Claims are written in the terms below.

// Whether `center` is a grid point whose square holds an endpoint or a crossing.
pub spec fn is_hot(grid: Grid, lines: [Line], center: Point) -> Bool {
  any line in lines {
    holds_end(grid, center, line)
      or any other in lines { holds_crossing(grid, center, line, other) }
  }
}

pub spec fn holds_end(grid: Grid, center: Point, line: Line) -> Bool {
  grid.rounds(spot_at(line.from), center) or grid.rounds(spot_at(line.to), center)
}

pub spec fn holds_crossing(grid: Grid, center: Point, a: Line, b: Line) -> Bool {
  are_crossing(a, b) and grid.rounds(crossing(a, b), center)
}

spec fn holds_crossing_of_shorter(grid: Grid, center: Point, line: Line, other: Line) -> Bool {
  other.extent() <= line.extent() and holds_crossing(grid, center, line, other)
}

spec fn holds_crossing_in(grid: Grid, center: Point, line: Line, others: Tree) -> Bool {
  any other: Line {
    others.copies(other) > 0 and holds_crossing_of_shorter(grid, center, line, other)
  }
}
