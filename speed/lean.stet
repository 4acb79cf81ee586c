// On large maps, lean polygons take at most half as long again as full ones.

import snapround { RoundedShapes, Shape }
import ./drawings { spacing }
import ./maps
import ./timing { expect_fast }

const most_times_slower = 1.5

fn vertex_count(rounded: RoundedShapes) -> Int {
  rounded.shapes.sum(shape => {
    shape.polygons.sum(polygon => polygon.outer.size + polygon.holes.sum(hole => hole.size))
  })
}

fn time_map(name: Str, shapes: [Shape], full_vertices: Int, lean_vertices: Int) {
  expect_fast(
    name,
    most_times_slower,
    () => snapround.round_shapes(shapes, [], spacing),
    () => snapround.round_shapes_lean(shapes, [], spacing),
    (full, lean) => {
      lean.lines == full.lines
        and vertex_count(full) == full_vertices
        and vertex_count(lean) == lean_vertices
    },
  )
}

fn main() {
  time_map("traced lots", maps.traced(5_000, 70), full_vertices: 400_000, lean_vertices: 20_000)
  time_map("lots", maps.lots(500), full_vertices: 1_000_000, lean_vertices: 1_000_000)
  time_map("holes", maps.holes(100_000, 316), full_vertices: 400_004, lean_vertices: 400_004)
  time_map("islands", maps.islands(100_000, 316), full_vertices: 800_000, lean_vertices: 800_000)
  time_map("petals", maps.petals(100_000), full_vertices: 300_004, lean_vertices: 300_004)
}
