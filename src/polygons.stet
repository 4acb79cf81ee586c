// Makes valid polygons of the area that some edges enclose.

import ./geometry { Line, Point }
import ./pieces
import ./rings

// An area that's all one piece. With y upward, `outer` runs counterclockwise, and the holes, which
// are sorted, run clockwise. A ring starts at its least vertex, and repeats none.
pub data Polygon { outer: List<Point>, holes: List<List<Point>> }

// Returns the polygons, sorted by their outer rings. The edges have to start at their lesser ends
// and meet only at their ends, with an even number at each vertex.
pub fn enclosed_by(edges: [Line]) -> List<Polygon> {
  var polygons = pieces.borders(edges).map(border => polygon_of(border))
  polygons.sort_with((a, b) => a.outer < b.outer)
  polygons
}

fn polygon_of(border: [Line]) -> Polygon {
  var all = rings.along(border)
  at = all.find_where(rings.is_counterclockwise) else panic("a piece has an outer ring")
  outer = all.swap_remove(at)
  Polygon { outer, holes: all.sorted() }
}
