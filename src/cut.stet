// Ways to divide lines in two.

import ./band { Heading }
import ./bounds { Axis }
import ./geometry { Line }

// What to measure each line by, and the greatest value that's in the lower part.
pub type Cut =
  | upright(Axis, Int)
  // By where a line is, across the heading.
  | slanted(Heading, i128)
  // By how far a line strays from running along the heading, which parts one family from others.
  | tilted(Heading, i128)

// Both parts are new lists, and the whole is freed. If one kept its room, each level of the tree
// would hold that much memory again.
pub fn Cut.divide(self, take lines: List<Line>) -> (List<Line>, List<Line>) {
  claim every line: Line {
    result.0.count_of(line) + result.1.count_of(line) == (old lines).count_of(line)
  }

  claim result.0.size + result.1.size == (old lines).size
  claim if (old lines).any(line => @is_lower(line)) { result.0.size > 0 }
  claim if (old lines).any(line => not @is_lower(line)) { result.1.size > 0 }

  (lines.filter(line => @is_lower(line)), lines.filter(line => not @is_lower(line)))
}

pub fn Cut.is_lower(self, line: Line) -> Bool {
  match self {
    :upright(axis, limit) => axis.of(line) <= limit
    :slanted(heading, limit) => offset_sum(heading, line) <= limit
    :tilted(heading, limit) => tilt(heading, line) <= limit
  }
}

pub fn offset_sum(heading: Heading, line: Line) -> i128 {
  heading.offset(line.from) + heading.offset(line.to)
}

pub fn tilt(heading: Heading, line: Line) -> i128 {
  (heading.offset(line.to) - heading.offset(line.from)).abs()
}
