// A tree of lines, for finding a few of them without looking at them all.
//
// It's a k-d tree on the four coordinates of a line's ends. Bounding the two ends separately keeps
// long diagonals apart, where one box around each would overlap all the others.

import ./geometry { Line, Point, Rect }

const leaf_size = 16

// What's true of each line in a part of the tree.
pub data Bounds { starts: Rect, ends: Rect, least_extent: i128 }

// A rectangle that holds the whole of each line.
pub fn Bounds.rect(self) -> Rect { @starts.joined(@ends) }

// A leaf has only lines, and a branch has only children.
pub type Tree {
  pub readonly bounds: Bounds,
  pub readonly lines: List<Line>,
  pub readonly children: List<Tree>,
}
  claim every line: Line {
    if copies_in(@lines, @children, line) > 0 { @bounds.holds(line) }
  }

pub fn Tree.new(take lines: List<Line>) -> Tree {
  claim terminates
  decreases lines.size
  claim every line: Line { result.copies(line) == (old lines).count_of(line) }

  bounds = bounds_of(lines)
  axis = bounds.widest_axis()
  (low, high) = bounds.range(axis)
  if lines.size <= leaf_size or low >= high { return Tree { bounds, lines, children: [] } }

  // Each level halves one of four 64-bit ranges, so there are at most 256 below the root.
  middle = Int((i128(low) + high).floor_div(2))
  lower = lines.filter(line => axis.of(line) <= middle)
  lines.retain(line => axis.of(line) > middle)

  // allow(deep-input): the depth is limited by the width of an Int, and not by the lines.
  Tree { bounds, lines: [], children: [Tree.new(lower), Tree.new(lines)] }
}

fn bounds_of(lines: [Line]) -> Bounds {
  claim every line in lines { result.holds(line) }
  claim every axis: Axis { result.is_tight(axis, lines) }

  // This holds no point, and joining it to a rectangle changes nothing.
  nowhere = Rect {
    low: Point(Int.max_value(), Int.max_value()),
    high: Point(Int.min_value(), Int.min_value()),
  }

  var bounds = Bounds { starts: nowhere, ends: nowhere, least_extent: i128.max_value() }
  for line in lines {
    bounds = Bounds {
      starts: bounds.starts.joined(Rect.at(line.from)),
      ends: bounds.ends.joined(Rect.at(line.to)),
      least_extent: min(bounds.least_extent, line.extent()),
    }
  }

  bounds
}

type Axis = from_x | from_y | to_x | to_y

fn Axis.of(self, line: Line) -> Int {
  match self {
    :from_x => line.from.x
    :from_y => line.from.y
    :to_x => line.to.x
    :to_y => line.to.y
  }
}

fn Bounds.range(self, axis: Axis) -> (Int, Int) {
  (
    axis.of(Line { from: @starts.low, to: @ends.low }),
    axis.of(Line { from: @starts.high, to: @ends.high }),
  )
}

fn Bounds.width(self, axis: Axis) -> i128 {
  (low, high) = @range(axis)
  i128(high) - low
}

fn Bounds.widest_axis(self) -> Axis {
  var widest = Axis.from_x
  for axis in Axis.all {
    if @width(axis) > @width(widest) { widest = axis }
  }

  widest
}

// Claims are written in the terms below.

pub spec fn Bounds.holds(self, line: Line) -> Bool {
  @starts.holds(line.from) and @ends.holds(line.to) and @least_extent <= line.extent()
}

// Whether some line is at each end of the range, so that splitting it leaves lines on both sides.
spec fn Bounds.is_tight(self, axis: Axis, lines: [Line]) -> Bool {
  (low, high) = @range(axis)
  lines.is_empty()
    or (lines.any(line => axis.of(line) == low) and lines.any(line => axis.of(line) == high))
}

// How many times the line is in the tree.
pub spec fn Tree.copies(self, line: Line) -> Int {
  claim result >= 0

  @lines.count_of(line) + @children.sum(child => child.copies(line))
}

spec fn copies_in(lines: [Line], children: [Tree], line: Line) -> Int {
  lines.count_of(line) + children.sum(child => child.copies(line))
}
