// Finds which edges some paths run along an odd number of times, and which an even number.

import ./geometry { Line, Point }
import ./proofs/squares { has_no_repeats }

// The edges that the paths run along, in either direction. Each is in one list, once, and starts at
// its lesser end.
pub data Parity { odd: List<Line>, even: List<Line> }

pub fn of(paths: [List<Point>]) -> Parity {
  claim every edge: Line { result.odd.count_of(edge) == runs(paths, edge) % 2 }
  claim every edge: Line {
    result.even.count_of(edge) == Int(is_run_evenly(paths, edge))
  }

  claim result.odd.is_empty() == has_no_odd_edge(paths)
  claim every edge in result.odd {
    if have_no_repeats(paths) { edge.from.is_before(edge.to) }
  } by {
    run_edge_rises(paths, edge)
  }

  var is_odd = Map<Line, Bool>()
  for index, path in paths {
    invariant every edge: Line { records(is_odd, edge, runs(paths[..index], edge)) }

    for at in 1..path.size {
      invariant every edge: Line {
        records(is_odd, edge, runs(paths[..index], edge) + runs_before(path, at, edge))
      }

      edit flag = is_odd.get_or_insert(edge_between(path[at - 1], path[at]), false)
      flag = not flag
    }
  }

  edges = is_odd.keys()
  Parity { odd: edges.filter(edge => is_odd[edge]), even: edges.filter(edge => not is_odd[edge]) }
}

fn edge_between(a: Point, b: Point) -> Line {
  if b < a { Line { from: b, to: a } } else { Line { from: a, to: b } }
}

// Claims are written in the terms below.

// How many of the paths' steps run along the edge. It's 0 unless the edge starts at its lesser end.
pub spec fn runs(paths: [List<Point>], edge: Line) -> Int {
  claim result >= 0

  paths.sum(path => runs_before(path, path.size, edge))
}

// Whether they run along it twice, four times and so on.
pub spec fn is_run_evenly(paths: [List<Point>], edge: Line) -> Bool {
  runs(paths, edge) > 0 and runs(paths, edge) % 2 == 0
}

pub spec fn has_no_odd_edge(paths: [List<Point>]) -> Bool {
  every edge: Line { runs(paths, edge) % 2 == 0 }
}

// The same count, for the steps to the vertices before the one at `end`.
spec fn runs_before(path: [Point], end: Int, edge: Line) -> Int {
  claim result >= 0

  if not 2 <= end <= path.size { return 0 }
  runs_before(path, end - 1, edge) + Int(is_between(edge, path[end - 2], path[end - 1]))
}

pub spec fn is_between(edge: Line, a: Point, b: Point) -> Bool {
  not edge.to.is_before(edge.from)
    and ((edge.from == a and edge.to == b) or (edge.from == b and edge.to == a))
}

spec fn records(is_odd: Map<Line, Bool>, edge: Line, count: Int) -> Bool {
  if count == 0 { not is_odd.has(edge) } else { is_odd.get(edge) == (count % 2 == 1) }
}

pub spec fn have_no_repeats(paths: [List<Point>]) -> Bool {
  every path in paths { has_no_repeats(path) }
}

proof fn run_edge_rises(paths: [List<Point>], edge: Line) {
  claim if have_no_repeats(paths) and runs(paths, edge) > 0 { edge.from.is_before(edge.to) }
}
