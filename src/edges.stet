// Turns the segments' paths into shared edges, and reports of those that collapsed.

part of snapround

// Makes one edge of all the steps between the same two points.
fn shared_edges(segments: [Segment], paths: [List<Point>]) -> List<Edge> {
  proved require paths.size == segments.size
  proved require every path in paths { squares.has_no_repeats(path) }
  claim are_steps_of(segments, paths, result)
  claim are_in_order_reached(paths, result)
  claim every edge in result { has_rising_originals(edge) }

  var edges = List<Edge>(), positions = Map<Line, Int>()
  for index, path in paths {
    invariant is_index_of(positions, edges), lists_only_steps(segments, paths, edges)
    invariant are_in_order_reached(paths, edges)
    invariant every edge in edges { is_reached_before(paths, edge, index, 0) }
    invariant every edge in edges { has_rising_originals(edge) }
    invariant every edge in edges {
      every original in edge.originals { original.index < index }
    }

    for step in 1..path.size {
      invariant is_index_of(positions, edges), lists_only_steps(segments, paths, edges)
      invariant every done in 0..index {
        every at in 1..paths[done].size { lists(edges, done, paths[done][at - 1], paths[done][at]) }
      }

      invariant every at in 1..step { lists(edges, index, path[at - 1], path[at]) }
      invariant are_in_order_reached(paths, edges)
      invariant every edge in edges { is_reached_before(paths, edge, index, step) }
      invariant every edge in edges { has_rising_originals(edge) }
      invariant every edge in edges {
        every original in edge.originals {
          original.index < index
            or original.index == index and any at in 1..step { joins(edge, path[at - 1], path[at]) }
        }
      }

      (start, end) = (path[step - 1], path[step])
      is_reversed = end < start
      (from, to) = if is_reversed { (end, start) } else { (start, end) }
      original = Original { index, label: segments[index].label, is_reversed }

      position = positions.get_or_insert(Line { from, to }, edges.size)
      if position == edges.size {
        edges.push(Edge { from, to, originals: [original] })
      } else {
        edges[position].originals.push(original)
      }
    }
  }

  edges
}

fn collapses(segments: [Segment], paths: [List<Point>]) -> List<Collapsed> {
  proved require paths.size == segments.size
  claim are_collapses_of(segments, paths, result)
  claim have_rising_indexes(result)

  var collapsed = List<Collapsed>()
  for index, path in paths {
    if path is [at] {
      collapsed.push(Collapsed { index, label: segments[index].label, at })
    }
  }

  collapsed
}

// The invariants above also use this term.
spec fn is_index_of(positions: Map<Line, Int>, edges: [Edge]) -> Bool {
  (every at, edge in edges { positions.get(Line { from: edge.from, to: edge.to }) == at })
    and every line, at in positions {
      0 <= at < edges.size and edges[at].from == line.from and edges[at].to == line.to
    }
}
