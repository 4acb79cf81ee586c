// Large maps take at most three times as long to round as their sides alone.

import snapround { Segment, Shape }
import ./drawings { spacing }
import ./maps
import ./timing { expect_fast }

const most_times_slower = 3.0

fn sides_of(shapes: [Shape]) -> List<Segment> {
  shapes.flat_map(shape => shape.rings.flat_map(ring => {
    List.filled_by(ring.size, at => Segment(shape.label, ring[at], ring[(at + 1) % ring.size]))
  }))
}

fn time_map(name: Str, shapes: [Shape], polygons: Int, holes: Int) {
  sides = sides_of(shapes)
  expect_fast(
    name,
    most_times_slower,
    () => snapround.round(sides, spacing),
    () => snapround.round_shapes(shapes, [], spacing),
    (lines, rounded) => {
      rounded.lines == lines
        and rounded.shapes.sum(shape => shape.polygons.size) == polygons
        and rounded.shapes.sum(shape => shape.polygons.sum(polygon => polygon.holes.size)) == holes
    },
  )
}

fn main() {
  // These are the maps in README.md's table.
  time_map("lots", maps.lots(500), polygons: 250_000, holes: 0)
  time_map("holes", maps.holes(100_000, 316), polygons: 1, holes: 100_000)
  time_map("islands", maps.islands(100_000, 316), polygons: 100_000, holes: 100_000)

  // These are laid out to be hard on the sweep.
  count = 25_000
  time_map("holes in a column", maps.holes(count, 1), polygons: 1, holes: count)
  time_map("holes in a row", maps.holes(count, count), polygons: 1, holes: count)
  time_map("slots", maps.slots(count), polygons: 1, holes: count)
  time_map("petals", maps.petals(count), polygons: 1, holes: count)
  time_map("islands in a column", maps.islands(count, 1), polygons: count, holes: count)
  time_map("nested islands", maps.nested(count), polygons: count, holes: count)
}
