// Strips of the plane that run in any direction. One can fit closely around lines that lie side by
// side, wherever they start and end.

part proofs/band

import ./geometry { Fraction, Line, Point, are_crossing }
import ./grid { Grid }
import ./proofs/squares { is_time_in, mix }

const longest_run = 1 << 60

// This is small enough that a sum of a few offsets fits in an i128.
type Run = Int where -longest_run <= it <= longest_run

pub data Heading { dx: Run, dy: Run } where dx != 0 or dy != 0

const level = Heading { dx: 1, dy: 0 }

// The way that the line runs, or very nearly if it's huge. A line of no length is level.
pub fn Heading.along(line: Line) -> Heading {
  shrink: i128 = if line.extent() <= longest_run { 1 } else { 16 }
  (dx, dy) = (Int(line.dx() / shrink), Int(line.dy() / shrink))
  if dx == 0 and dy == 0 { level } else { Heading { dx, dy } }
}

pub fn Heading.is_parallel_to(self, other: Heading) -> Bool {
  @offset(Point(other.dx, other.dy)) == 0
}

// How far the point is to the left of the origin, times the heading's length.
pub fn Heading.offset(self, point: Point) -> i128 { i128(@dx) * point.y - i128(@dy) * point.x }

// The difference between the greatest and least offsets of a square's corners.
fn Heading.width_of_square(self, grid: Grid) -> i128 {
  i128(grid.spacing) * (@dx.abs() + @dy.abs())
}

// The points whose offsets are from `low` to `high`.
pub data Band { heading: Heading, low: i128, high: i128 }

// The narrowest band along the heading that holds the lines.
pub fn Band.around(lines: [Line], heading: Heading) -> Band {
  claim every line in lines { result.holds(line.from) and result.holds(line.to) }

  var low = i128.max_value(), high = i128.min_value()
  for line in lines {
    (from, to) = (heading.offset(line.from), heading.offset(line.to))
    low = min(low, min(from, to))
    high = max(high, max(from, to))
  }

  Band { heading, low, high }
}

// Whether the line may cross one that's in the band. It can't if it only touches the band's side.
pub fn Band.may_be_crossed_by(self, line: Line) -> Bool {
  claim every other: Line {
    if @holds(other.from) and @holds(other.to) and are_crossing(line, other) { result }
  } by {
    crossing_lines_share_offsets(@heading, line, other)
    crossing_lines_share_offsets(@heading, other, line)
  }

  (from, to) = (@heading.offset(line.from), @heading.offset(line.to))
  min(from, to) < @high and max(from, to) > @low
}

// Whether the line may pass a square whose center is in the band.
pub fn Band.may_be_passed_by(self, line: Line, grid: Grid) -> Bool {
  claim every center: Point {
    every t: Fraction {
      if @holds(center) and is_time_in(grid, line, center, t) { result }
    }
  } by {
    passing_line_is_in_reach(@heading, grid, line, center, t)
  }

  (from, to) = (@heading.offset(line.from), @heading.offset(line.to))
  margin = @heading.width_of_square(grid) / 2
  min(from, to) - margin <= @high and max(from, to) + margin >= @low
}

// Claims are written in the terms below.

pub spec fn Band.holds(self, point: Point) -> Bool { @low <= @heading.offset(point) <= @high }
