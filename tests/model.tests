// Snap rounding as SPEC.md words it, slowly, in fractions. It calls none of the package's code.

import snapround { Collapsed, Edge, Original, Point, Rounded, Segment }
import ./fractions { Fraction, Stroke, Vector, vector, whole }
import ./plane { stroke }

// Returns the index of the first segment with an end whose square's center doesn't fit in an Int.
pub fn first_out_of_range(segments: [Segment], spacing: Int) -> Int? {
  segments.find_where(segment => {
    [segment.from, segment.to].any(end => square_of(vector(end.x, end.y), spacing) is none)
  })
}

// Returns the whole result, or none if a hot square's center doesn't fit in an Int.
pub fn round(segments: [Segment], spacing: Int) -> Rounded? {
  all = try paths(segments, spacing)

  // Every step is an edge of its own at first.
  var steps = List<Edge>(), collapsed = List<Collapsed>()
  for index, segment in segments {
    (label, points) = (segment.label, all[index])
    if points.size == 1 { collapsed.push(Collapsed { index, label, at: points[0] }) }
    for at in 1..points.size {
      ends = [points[at - 1], points[at]].sorted_by(point => (point.x, point.y))
      original = Original { index, label, is_reversed: ends[0] == points[at] }
      steps.push(Edge { from: ends[0], to: ends[1], originals: [original] })
    }
  }

  Rounded { edges: merged(steps), collapsed, paths: all }
}

// The first step between two points keeps its place, and takes the originals of the rest.
fn merged(steps: [Edge]) -> List<Edge> {
  var edges = List<Edge>()
  for at, step in steps {
    if steps[..at].any(other => have_same_ends(step, other)) { continue }
    alike = steps.filter(other => have_same_ends(step, other))
    edges.push(Edge { ..step, originals: alike.flat_map(other => other.originals) })
  }

  edges
}

fn have_same_ends(a: Edge, b: Edge) -> Bool { a.from == b.from and a.to == b.to }

fn paths(segments: [Segment], spacing: Int) -> List<List<Point>>? {
  strokes = segments.map(segment => stroke(segment.from, segment.to))
  var hot = Set<Point>()
  for at, one in strokes {
    var times = [whole(0), whole(1)] + strokes[..at].filter_map(other => one.meeting(other))
    for t in times { hot.add(try square_of(one.at(t), spacing)) }
  }

  strokes.map(one => path(one, hot, spacing))
}

fn square_of(point: Vector, spacing: Int) -> Point? {
  Point { x: try nearest(point.x, spacing), y: try nearest(point.y, spacing) }
}

fn nearest(value: Fraction, spacing: Int) -> Int? {
  value.over(whole(spacing)).plus(whole(1).half()).floor().mul_int(spacing).to_int()
}

fn path(one: Stroke, hot: Set<Point>, spacing: Int) -> List<Point> {
  var visits = List<(Fraction, Point)>()
  for center in hot {
    if time_in_square(one, center, spacing) is some(t) { visits.push((t, center)) }
  }

  visits.sort_with((a, b) => a.0.compare(b.0) < 0)
  visits.map(visit => visit.1)
}

// A stroke can only enter or leave a square where it's level with a side. So it's enough to look
// there, at its ends, and once in each stretch between those.
fn time_in_square(one: Stroke, center: Point, spacing: Int) -> Fraction? {
  var times: List<Fraction> = [whole(0), whole(1)]
  offset = vector(center.x, center.y).minus(one.start)
  for side in [whole(spacing).half(), whole(-spacing).half()] {
    if one.step.x.sign() != 0 { times.push(offset.x.plus(side).over(one.step.x)) }
    if one.step.y.sign() != 0 { times.push(offset.y.plus(side).over(one.step.y)) }
  }

  times.retain(t => t.is_from_0_to_1())
  times.sort_with((a, b) => a.compare(b) < 0)
  for at in 1..times.size { times.push(times[at - 1].plus(times[at]).half()) }
  for t in times {
    if square_of(one.at(t), spacing) == center { return t }
  }

  none
}
