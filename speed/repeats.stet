// Many copies of a small drawing take about as long as that many short strokes.

import random
import snapround { Edge, Original, Point, Polygon, Segment, Shape }
import ./drawings { points, segment, spacing }
import ./timing { expect_fast_against_lattice }

const copies = 80_000

// These drawings take less time than the strokes. Trying every pair takes hundreds of times as
// long.
const most_times_slower = 5.0

fn repeated<T: Copy>(items: [T], times: Size) -> List<T> {
  List.filled_by(items.size * times, at => items[at % items.size])
}

// An edge that lists every copy of one segment of a pair.
fn edge(x1: Int, y1: Int, x2: Int, y2: Int, which: Int) -> Edge {
  originals = List.filled_by(copies, at => {
    Original { index: 2 * at + which, label: "line", is_reversed: false }
  })

  Edge { from: Point(x1, y1), to: Point(x2, y2), originals }
}

fn time_pair(name: Str, pair: [Segment], edges: [Edge]) {
  segments = repeated(pair, copies)
  expect_fast_against_lattice(
    name,
    most_times_slower,
    segments.size,
    () => snapround.round(segments, spacing),
    rounded => rounded.edges == edges,
  )
}

fn time_lots() {
  wide = points([(0, 0), (200, 0), (200, 100), (0, 100)])
  tall = points([(50, 100), (150, 100), (150, 400), (50, 400)])
  touched = points([(0, 0), (200, 0), (200, 100), (150, 100), (50, 100), (0, 100)])
  shapes = repeated([Shape("wide", [wide]), Shape("tall", [tall])], copies / 2)
  pair = [touched, tall].map(outer => List.filled(1, Polygon { outer, holes: [] }))
  for kind in ["full", "lean"] {
    expect_fast_against_lattice(
      "{kind} lots",
      most_times_slower,
      4 * shapes.size,
      () => if kind == "lean" {
        snapround.round_shapes_lean(shapes, [], spacing)
      } else {
        snapround.round_shapes(shapes, [], spacing)
      },
      rounded => rounded.shapes.map(shape => shape.polygons) == repeated(pair, copies / 2),
    )
  }
}

// The ends are on a small lattice, so the segments often touch, overlap, cross or nearly do.
fn time_any_drawing(seed: Int) {
  var rng = random.new(seed)
  drawing = List.filled_by(rng.between(2, 6), _ => {
    segment(37 * rng.below(6), 37 * rng.below(6), 37 * rng.below(6), 37 * rng.below(6))
  })

  paths = snapround.round(drawing, spacing).paths
  var trips = List<Segment>(), expected = List<List<Point>>()
  for _ in 0..copies {
    (at, is_turned) = (rng.below(drawing.size), rng.below(2) == 0)
    (from, to) = (drawing[at].from, drawing[at].to)
    trips.push(if is_turned { Segment("back", to, from) } else { Segment("out", from, to) })
    expected.push(if is_turned { paths[at].reversed() } else { paths[at] })
  }

  expect_fast_against_lattice(
    "drawing {seed}",
    most_times_slower,
    copies,
    () => snapround.round(trips, spacing),
    rounded => rounded.paths == expected,
  )
}

fn main() {
  for seed in 0..20 { time_any_drawing(seed) }

  time_pair(
    "a T",
    [segment(0, 0, 100, 0), segment(50, 0, 50, 200)],
    [edge(0, 0, 50, 0, 0), edge(50, 0, 100, 0, 0), edge(50, 0, 50, 200, 1)],
  )

  time_pair(
    "a near miss",
    [segment(0, 0, 100, 100), segment(60, 40, 250, -150)],
    [edge(0, 0, 100, 100, 0), edge(60, 40, 250, -150, 1)],
  )

  time_lots()
}
