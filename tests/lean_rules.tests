// What users of lean polygons are promised, checked against the polygons that they came from.

import snapround { Point, RoundedShape, Segment, Shape }
import ./drawings { Fine }
import ./fractions { Vector }
import ./shape_model { double_area, rings_of, sides, spelled }
import ./shape_rules { depth, is_one_piece, probes }

fn expect_rules(shapes: [Shape], loose: [Segment], spacing: Int) {
  full = snapround.round_shapes(shapes, loose, spacing)
  points = probes(full)
  for at, lean in snapround.round_shapes_lean(shapes, loose, spacing).shapes {
    expect_valid(lean)
    expect_same_cover(full.shapes[at], lean, points)
  }
}

fn expect_valid(shape: RoundedShape) {
  expect shape.polygons.map(polygon => spelled(polygon.outer)).is_sorted()
  for polygon in shape.polygons {
    expect double_area(polygon.outer).sign() > 0
    expect polygon.holes.all(hole => double_area(hole).sign() < 0)
    expect polygon.holes.map(spelled).is_sorted() and is_one_piece(polygon)
  }

  rings = rings_of(shape)
  vertices = rings.flat_map(ring => ring)
  for ring in rings {
    expect ring.size >= 3 and Set.of(ring).size == ring.size
    expect spelled(ring).min() == spelled(ring).first()
    for side in sides(ring) {
      expect vertices.all(point => not side.holds(point) or point == side.from or point == side.to)
    }
  }
}

fn expect_same_cover(full: RoundedShape, lean: RoundedShape, points: [Vector]) {
  expect lean.polygons.size == full.polygons.size
  for polygon in full.polygons {
    leaner = lean.polygons.first_where(one => is_traced_by(one.outer, polygon.outer))
      else panic("a polygon was lost")
    expect leaner.holes.size == polygon.holes.size
    expect polygon.holes.all(hole => leaner.holes.any(one => is_traced_by(one, hole)))
  }

  expect points.all(point => depth(lean, point) == depth(full, point))
}

// Whether the lean ring only lost vertices, and still passes through those.
fn is_traced_by(lean: [Point], full: [Point]) -> Bool {
  full.filter(vertex => lean.has(vertex)) == lean
    and full.all(vertex => sides(lean).any(side => side.holds(vertex)))
}

test "lean polygons are valid, and cover the same points" (seed: Int, spacing: Fine) {
  shapes = drawings.scribbles(seed, 12) + [drawings.mosaic(seed, 3, 5)]
  expect_rules(shapes, drawings.scattered(seed, 1, 12), spacing)
}

test "the same holds in a large mosaic, where many rings touch" {
  expect_rules([drawings.mosaic(each(0..10), 8, 7)], [], each(1, 5))
}

test "the same holds for shapes that tile a square" (seed: Int, spacing: Fine) {
  expect_rules(drawings.tiling(seed), drawings.scattered(seed, 2, 14), spacing)
}
