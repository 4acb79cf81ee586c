// The package gives the model's results and failures.

import snapround { Point, Segment, Shape }
import ./drawings { Fine }
import ./model
import ./shape_model

fn expect_agreement(segments: [Segment], spacing: Int) {
  if model.first_out_of_range(segments, spacing) is some(index) {
    expect snapround.round(segments, spacing) fails :out_of_range(index)
  } else {
    expect snapround.round(segments, spacing) == model.round(segments, spacing)
  }
}

test "crowded drawings round as in the model" (seed: Int, spacing: Fine) {
  expect_agreement(drawings.scattered(seed, 5, 8), spacing)
}

type Positive = Int where it >= 1

test "segments round as in the model, with any coordinates and spacing" (
  ends: [(Int, Int, Int, Int); 3],
  spacing: Positive,
) {
  expect_agreement(drawings.labeled(ends), spacing)
}

test "drawings of every magnitude round as in the model, on a fine grid and a coarse one" {
  bits = each(3..=62)
  spacing = each(1, (1 << (bits - 2)) - 1)
  expect_agreement(drawings.scattered(bits, 5, (1 << bits) - 1), spacing)
}

test "ties are still exact when a crowded drawing is blown up" (seed: Int, spacing: Fine) {
  scale = (1 << 59) + 1
  ends = drawings.scattered(seed, 4, 8).map(
    segment => (
      segment.from.x * scale,
      segment.from.y * scale,
      segment.to.x * scale,
      segment.to.y * scale,
    )
  )

  expect_agreement(drawings.labeled(ends), spacing * scale)
}

test "drawings that fill several levels of the tree round as in the model" {
  (count, reach, spacing) = each((70, 6, 1), (70, 12, 2), (40, 300, 7), (25, 1 << 61, 1 << 57))
  expect_agreement(drawings.scattered(count, count, reach), spacing)
}

fn expect_shapes_agree(shapes: [Shape], loose: [Segment], spacing: Int) {
  if model.first_out_of_range(loose, spacing) is some(index) {
    expect snapround.round_shapes(shapes, loose, spacing) fails :segment_out_of_range(index)
    expect snapround.round_shapes_lean(shapes, loose, spacing) fails :segment_out_of_range(index)
  } else if shape_model.first_out_of_range(shapes, spacing) is some(index) {
    expect snapround.round_shapes(shapes, loose, spacing) fails :shape_out_of_range(index)
    expect snapround.round_shapes_lean(shapes, loose, spacing) fails :shape_out_of_range(index)
  } else {
    expected = shape_model.round(shapes, loose, spacing)
    expect snapround.round_shapes(shapes, loose, spacing) == expected
    expect snapround.round_shapes_lean(shapes, loose, spacing) == expected.map(shape_model.lean)
  }
}

test "crowded shapes and a loose segment round as in the model" (seed: Int, spacing: Fine) {
  expect_shapes_agree(drawings.scribbles(seed, 8), drawings.scattered(seed, 1, 8), spacing)
}

test "shapes with holes and islands that touch round as in the model" (seed: Int) {
  expect_shapes_agree([drawings.mosaic(seed, 3, 2)], [], 1)
}

test "rectangles that abut, overlap and repeat round as in the model" (seed: Int, spacing: Fine) {
  expect_shapes_agree(drawings.rectangles(seed), drawings.scattered(seed, 1, 12), spacing)
}

test "shapes round as in the model, with any coordinates and spacing" (
  rings: [[(Int, Int); 3]; 2],
  loose: (Int, Int, Int, Int),
  spacing: Positive,
) {
  shapes = rings.map(ring => Shape("triangle", [drawings.points(ring)]))
  expect_shapes_agree(shapes, drawings.labeled([loose]), spacing)
}

test "shapes of every magnitude round as in the model, on a fine grid and a coarse one" {
  bits = each(3..=62)
  spacing = each(1, (1 << (bits - 2)) - 1)
  expect_shapes_agree(drawings.scribbles(bits, (1 << bits) - 1), [], spacing)
}

test "straight runs and bends of one unit round as in the model, at every magnitude" {
  (bits, bend) = (each(3..=63), each(-1, 0, 1))
  (run, rise) = ((1 << (bits - 1)) - 1, (1 << (bits - 2)) + 1)
  slope = List.filled_by(5, at => Point((at - 2) * run, (at - 2) * rise + bend * Int(at == 1)))
  expect_shapes_agree([Shape("wedge", [slope + [Point(-2 * run, 2 * rise)]])], [], 1)
}
