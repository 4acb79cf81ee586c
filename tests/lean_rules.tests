// What users of lean polygons are promised, checked against the polygons that they came from.

import snapround { Point, RoundedShape, Segment, Shape }
import ./drawings { Fine }
import ./fractions { Vector }
import ./plane { rings_of, sides }
import ./validity { depth, expect_valid, probes }

fn expect_rules(shapes: [Shape], loose: [Segment], spacing: Int) {
  full = snapround.round_shapes(shapes, loose, spacing)
  points = probes(full)
  lean = snapround.round_shapes_lean(shapes, loose, spacing)
  for at, shape in lean.shapes {
    expect_valid(shape, points)
    expect_same_cover(full.shapes[at], shape, points)
  }

  expect_sides_meet_at_ends(full.shapes)
  expect_sides_meet_at_ends(lean.shapes)
}

// Any two sides on the map either have the same two ends, or meet at most at an end of both. If two
// met anywhere else, they'd cross or an end of one would be partway along the other.
fn expect_sides_meet_at_ends(shapes: [RoundedShape]) {
  all = shapes.flat_map(rings_of).flat_map(ring => sides(ring))
  vertices = Set.of(all.map(side => side.from)).keys()
  for at, side in all {
    expect vertices.all(point => not side.holds(point) or point == side.from or point == side.to)
    expect not all[..at].any(other => side.crosses(other))
  }
}

fn expect_same_cover(full: RoundedShape, lean: RoundedShape, points: [Vector]) {
  expect lean.polygons.size == full.polygons.size
  for polygon in full.polygons {
    leaner = lean.polygons.first_where(one => is_traced_by(one.outer, polygon.outer))
      else panic("a polygon was lost")
    expect leaner.holes.size == polygon.holes.size
    expect polygon.holes.all(hole => leaner.holes.any(one => is_traced_by(one, hole)))
  }

  expect points.all(point => depth(lean, point) == depth(full, point))
}

// Whether the lean ring only lost vertices, and still passes through those.
fn is_traced_by(lean: [Point], full: [Point]) -> Bool {
  full.filter(vertex => lean.has(vertex)) == lean
    and full.all(vertex => sides(lean).any(side => side.holds(vertex)))
}

test "lean polygons are valid, and cover the same points" (seed: Int, spacing: Fine) {
  shapes = drawings.scribbles(seed, 12) + [drawings.mosaic(seed, 3, 5)]
  expect_rules(shapes, drawings.scattered(seed, 1, 12), spacing)
}

test "lean polygons are valid and cover the same points in a large mosaic, where many rings touch" {
  expect_rules([drawings.mosaic(each(0..10), 8, 7)], [], each(1, 5))
}

test "lean tiles of a square are valid, and cover the same points" (seed: Int, spacing: Fine) {
  expect_rules(drawings.tiling(seed), drawings.scattered(seed, 2, 14), spacing)
}

test "lean rectangles that abut, overlap and repeat are valid, and cover the same points" (
  seed: Int,
  spacing: Fine,
) {
  expect_rules(drawings.rectangles(seed), drawings.scattered(seed, 1, 12), spacing)
}
