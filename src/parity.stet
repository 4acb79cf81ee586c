// Finds which edges some paths run along an odd number of times, and which an even number.

import ./geometry { Line, Point }

// The edges that the paths run along, in either direction. Each is in one list, once, and starts at
// its lesser end.
pub data Parity { odd: List<Line>, even: List<Line> }

pub fn of(paths: [List<Point>]) -> Parity {
  var is_odd = Map<Line, Bool>()
  for path in paths {
    for at in 1..path.size {
      edit flag = is_odd.get_or_insert(edge_between(path[at - 1], path[at]), false)
      flag = not flag
    }
  }

  edges = is_odd.keys()
  Parity { odd: edges.filter(edge => is_odd[edge]), even: edges.filter(edge => not is_odd[edge]) }
}

fn edge_between(a: Point, b: Point) -> Line {
  if b < a { Line { from: b, to: a } } else { Line { from: a, to: b } }
}
