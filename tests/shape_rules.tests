// What users of shapes are promised, checked on the result alone.

import random
import snapround { RoundedShape, RoundedShapes, Shape }
import ./drawings { Fine }
import ./fractions { Vector, vector, whole }
import ./plane { Side, encloses, given_sides, is_close, rings_of, sides, stroke }
import ./validity { depth, expect_valid, probes }

fn expect_valid_map(rounded: RoundedShapes) {
  // No two of these cross, so rings that use each at most once can only touch at vertices.
  edges = rounded.lines.edges.map(edge => Side { from: edge.from, to: edge.to })
  points = probes(rounded)
  for shape in rounded.shapes {
    expect_valid(shape, points)

    var unused = Set.of(edges)
    for side in rings_of(shape).flat_map(ring => sides(ring)) {
      expect unused.swap_remove(side) or unused.swap_remove(side.turned())
    }
  }
}

fn expect_far_points_stay(shape: Shape, rounded: RoundedShape, spacing: Int, points: [Vector]) {
  given = shape.rings.flat_map(given_sides)
  for point in points {
    if depth(rounded, point) != Int(encloses(given, point)) {
      expect given.any(side => {
        is_close(stroke(side.from, side.to).squared_distance_to(point), spacing)
      })
    }
  }
}

test "polygons are valid, and only change the area near the sides" (seed: Int, spacing: Fine) {
  shapes = drawings.scribbles(seed, 12) + [drawings.mosaic(seed, 3, 5)]
  rounded = snapround.round_shapes(shapes, drawings.scattered(seed, 1, 12), spacing)
  expect_valid_map(rounded)

  points = List.filled_by(33 * 33, at => vector(at % 33 - 12, at / 33 - 12))
  for at, shape in shapes {
    expect_far_points_stay(shape, rounded.shapes[at], spacing, points)
  }
}

test "polygons are valid in a large mosaic" {
  expect_valid_map(snapround.round_shapes([drawings.mosaic(each(0..10), 8, 7)], [], each(1, 5)))
}

test "shapes that tile a square still do, with no gap or overlap" (seed: Int, spacing: Fine) {
  rounded = snapround.round_shapes(drawings.tiling(seed), drawings.scattered(seed, 2, 14), spacing)
  expect_valid_map(rounded)
  for point in probes(rounded) {
    is_in_middle = [point.x, point.y].all(n => n.times(n).compare(whole(50 * 50)) < 0)
    if is_in_middle { expect rounded.shapes.sum(shape => depth(shape, point)) == 1 }
  }
}

test "polygons don't depend on the rings' order, direction or start" (seed: Int, spacing: Fine) {
  shape = drawings.mosaic(seed, 6, 7)
  var rng = random.new(seed)
  var rings = shape.rings.map(ring => (ring[1..] + [ring[0]]).reversed())
  rng.shuffle(edit rings)
  expect snapround.round_shapes([Shape("turned", rings)], [], spacing).shapes[0].polygons
    == snapround.round_shapes([shape], [], spacing).shapes[0].polygons
}
