// Short ways for tests to write the results that they expect.

import snapround { Leftover, Point, Polygon, RoundedShape }
import ./drawings { points }

pub fn polygon(outer: [(Int, Int)], holes: [List<(Int, Int)>] = []) -> Polygon {
  Polygon { outer: points(outer), holes: holes.map(hole => points(hole)) }
}

// A shape that has lost nothing.
pub fn intact(label: Str, polygons: [Polygon]) -> RoundedShape {
  RoundedShape { label, polygons, leftovers: [], collapsed_rings: [] }
}

pub fn leftover(x1: Int, y1: Int, x2: Int, y2: Int) -> Leftover {
  Leftover { from: Point(x1, y1), to: Point(x2, y2) }
}
