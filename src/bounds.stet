// What's known of some lines, so that a search can rule them all out at once.
//
// Bounding the two ends separately keeps long diagonals apart, where one box around each would
// overlap all the others.

import ./band { Band, Heading }
import ./geometry { Line, Point, Rect }

// What's true of each of the lines.
pub data Bounds { starts: Rect, ends: Rect, least_extent: i128, bands: List<Band> }

// A rectangle that holds the whole of each line.
pub fn Bounds.rect(self) -> Rect { @starts.joined(@ends) }

// The closest bounds on the lines, with a band along each heading.
pub fn Bounds.around(lines: [Line], headings: [Heading]) -> Bounds {
  claim every line in lines { result.holds(line) }
  claim every axis: Axis { result.is_tight(axis, lines) }

  // This holds no point, and joining it to a rectangle changes nothing.
  nowhere = Rect {
    low: Point(Int.max_value(), Int.max_value()),
    high: Point(Int.min_value(), Int.min_value()),
  }

  var starts = nowhere, ends = nowhere, least_extent = i128.max_value()
  for line in lines {
    starts = starts.joined(Rect.at(line.from))
    ends = ends.joined(Rect.at(line.to))
    least_extent = min(least_extent, line.extent())
  }

  Bounds { starts, ends, least_extent, bands: headings.map(heading => Band.around(lines, heading)) }
}

// One of the four coordinates of a line's ends.
pub type Axis = from_x | from_y | to_x | to_y

pub fn Axis.of(self, line: Line) -> Int {
  match self {
    :from_x => line.from.x
    :from_y => line.from.y
    :to_x => line.to.x
    :to_y => line.to.y
  }
}

pub fn Bounds.range(self, axis: Axis) -> (Int, Int) {
  (
    axis.of(Line { from: @starts.low, to: @ends.low }),
    axis.of(Line { from: @starts.high, to: @ends.high }),
  )
}

pub fn Bounds.width(self, axis: Axis) -> i128 {
  (low, high) = @range(axis)
  i128(high) - low
}

pub fn Bounds.widest_axis(self) -> Axis {
  var widest = Axis.from_x
  for axis in Axis.all {
    if @width(axis) > @width(widest) { widest = axis }
  }

  widest
}

// Claims are written in the terms below.

pub spec fn Bounds.holds(self, line: Line) -> Bool {
  @starts.holds(line.from)
    and @ends.holds(line.to)
    and @least_extent <= line.extent()
    and every band in @bands { band.holds(line.from) and band.holds(line.to) }
}

// Whether some line is at each end of the range, so that splitting it leaves lines on both sides.
pub spec fn Bounds.is_tight(self, axis: Axis, lines: [Line]) -> Bool {
  (low, high) = @range(axis)
  lines.is_empty()
    or (lines.any(line => axis.of(line) == low) and lines.any(line => axis.of(line) == high))
}
