// Times large maps of shapes against rounding their sides alone, and exits with 1 if one takes over
// three times as long. The first three maps have fixed sizes, and its argument is that of the rest.
//
// With the argument `lean`, it times lean polygons against full ones instead, and exits with 1 if
// they take over half as long again.

import random
import snapround { Point, RoundedShapes, Segment, Shape }

const spacing = 10
const most_times_slower = 3
const most_lean_percent = 150

// One slow run may be the machine's fault.
const tries = 3

fn rectangle(x: Int, y: Int, width: Int, height: Int) -> List<Point> {
  [Point(x, y), Point(x + width, y), Point(x + width, y + height), Point(x, y + height)]
}

// A square in the cell at position `at`, counting along rows. A cell is 100 wide.
fn in_cell(at: Int, columns: Int, margin: Int) -> List<Point> {
  width = 100 - 2 * margin
  rectangle(at % columns * 100 + margin, at / columns * 100 + margin, width, width)
}

// Lots that share their borders, whose corners are off the grid.
fn lots(rows: Size) -> List<Shape> {
  var rng = random.new(1)
  corners = List.filled_by((rows + 1) * (rows + 1), at => {
    Point(at % (rows + 1) * 100 + rng.below(30), at / (rows + 1) * 100 + rng.below(30))
  })

  List.filled_by(rows * rows, index => {
    at = index + index / rows
    Shape("lot", [[corners[at], corners[at + 1], corners[at + rows + 2], corners[at + rows + 1]]])
  })
}

fn holes(count: Size, columns: Int) -> List<Shape> {
  outer = rectangle(0, 0, 100 * columns, 100 * count.ceil_div(columns))
  [Shape("field", List.filled_by(count, at => in_cell(at, columns, 23)) + [outer])]
}

fn islands(count: Size, columns: Int) -> List<Shape> {
  [Shape("islands", List.filled_by(2 * count, at => in_cell(at / 2, columns, 12 + at % 2 * 21)))]
}

// Lots with 20 points on each side, which wobble by less than half a square.
fn traced(count: Size, columns: Int) -> List<Shape> {
  var rng = random.new(1)
  List.filled_by(count, index => {
    corners = rectangle(index % columns * 500, index / columns * 500, 400, 400)
    ring = List.filled_by(80, at => {
      (from, to) = (corners[at / 20], corners[(at / 20 + 1) % 4])
      Point(
        from.x + (to.x - from.x) * (at % 20) / 20 + rng.between(-4, 4),
        from.y + (to.y - from.y) * (at % 20) / 20 + rng.between(-4, 4),
      )
    })

    Shape("lot", [ring])
  })
}

// Each island is in the hole of the one before.
fn nested(count: Size) -> List<Shape> {
  rings = List.filled_by(2 * count, at => {
    width = 40 * (2 * count - at)
    rectangle(20 * at, 20 * at, width, width)
  })

  [Shape("target", rings)]
}

// Long holes, one above another, which start and end in no order.
fn slots(count: Size) -> List<Shape> {
  var rng = random.new(1)
  rings = List.filled_by(count, at => {
    rectangle(20 + rng.below(1_000_000), 20 + 40 * at, 1_000_000 + rng.below(1_000_000), 20)
  })

  [Shape("grate", rings + [rectangle(0, 0, 4_000_000, 40 * count + 20)])]
}

// Holes that all touch at one vertex.
fn petals(count: Size) -> List<Shape> {
  reach = 60 * count
  rings = List.filled_by(count, at => {
    ring: List<Point> = [Point(0, 0), Point(reach, 60 * at), Point(reach, 60 * at + 30)]
    ring
  })

  [Shape("fan", rings + [rectangle(-100, -100, reach + 200, reach + 200)])]
}

fn sides_of(shapes: [Shape]) -> List<Segment> {
  shapes.flat_map(shape => shape.rings.flat_map(ring => {
    List.filled_by(ring.size, at => Segment(shape.label, ring[at], ring[(at + 1) % ring.size]))
  }))
}

fn is_fast(name: Str, shapes: [Shape]) -> Bool {
  sides = sides_of(shapes)
  for _ in 0..tries {
    start = Clock.monotonic()
    lines = snapround.round(sides, spacing)
    middle = Clock.monotonic()
    rounded = snapround.round_shapes(shapes, [], spacing)
    (alone, whole) = (middle - start, Clock.monotonic() - middle)
    if rounded.lines != lines { panic("the lines should be those of the sides") }

    polygons = rounded.shapes.sum(shape => shape.polygons.size)
    hole_count = rounded.shapes.sum(shape => shape.polygons.sum(polygon => polygon.holes.size))
    times = "{whole.ms()} ms against {alone.ms()} ms"
    Console.print("{name}: {polygons} polygons, {hole_count} holes, {times}")
    if whole <= alone * most_times_slower { return true }
  }

  false
}

fn vertex_count(rounded: RoundedShapes) -> Int {
  rounded.shapes.sum(shape => {
    shape.polygons.sum(polygon => polygon.outer.size + polygon.holes.sum(hole => hole.size))
  })
}

fn is_fast_when_lean(name: Str, shapes: [Shape]) -> Bool {
  for _ in 0..tries {
    start = Clock.monotonic()
    full = snapround.round_shapes(shapes, [], spacing)
    middle = Clock.monotonic()
    lean = snapround.round_shapes_lean(shapes, [], spacing)
    (full_time, lean_time) = (middle - start, Clock.monotonic() - middle)
    if lean.lines != full.lines { panic("the lines should be the same") }

    times = "{lean_time.ms()} ms against {full_time.ms()} ms"
    Console.print("{name}: {vertex_count(lean)} of {vertex_count(full)} vertices, {times}")
    if lean_time * 100 <= full_time * most_lean_percent { return true }
  }

  false
}

fn time_lean() -> u8 {
  results = [
    is_fast_when_lean("traced lots", traced(5_000, 70)),
    is_fast_when_lean("lots", lots(500)),
    is_fast_when_lean("holes", holes(100_000, 316)),
    is_fast_when_lean("islands", islands(100_000, 316)),
    is_fast_when_lean("petals", petals(100_000)),
  ]

  if results.has(false) { 1 } else { 0 }
}

fn main() -> u8 {
  if Env.args() is [mode] and mode == "lean" { return time_lean() }

  count = Size.of(Env.args().first()?.to_int() else -1) else {
    Log.line("usage: shapes COUNT | lean")
    return 2
  }

  results = [
    is_fast("lots", lots(500)),
    is_fast("holes", holes(100_000, 316)),
    is_fast("islands", islands(100_000, 316)),
    is_fast("holes in a column", holes(count, 1)),
    is_fast("holes in a row", holes(count, count)),
    is_fast("slots", slots(count)),
    is_fast("petals", petals(count)),
    is_fast("islands in a column", islands(count, 1)),
    is_fast("nested islands", nested(count)),
  ]

  if results.has(false) { 1 } else { 0 }
}
