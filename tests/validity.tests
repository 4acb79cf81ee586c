// Checks that apply to any polygons, full or lean.

import snapround { Point, Polygon, RoundedShape, RoundedShapes }
import ./drawings
import ./fractions { Vector }
import ./plane { Side, double_area, encloses, rings_of, sides, spelled }

// `points` has to have a probe in each region of the map.
pub fn expect_valid(shape: RoundedShape, points: [Vector]) {
  expect points.all(point => depth(shape, point) <= 1)
  expect shape.polygons.map(polygon => spelled(polygon.outer)).is_sorted()
  for polygon in shape.polygons {
    expect double_area(polygon.outer).sign() > 0
    expect polygon.holes.all(hole => double_area(hole).sign() < 0)
    expect polygon.holes.map(spelled).is_sorted() and is_one_piece(polygon)
  }

  for ring in rings_of(shape) {
    expect ring.size >= 3 and Set.of(ring).size == ring.size
    expect spelled(ring).min() == spelled(ring).first()
  }
}

// A point in each region that the edges enclose, since `encloses` looks just below an edge.
pub fn probes(rounded: RoundedShapes) -> List<Vector> {
  rounded.lines.edges.map(edge => Side { from: edge.from, to: edge.to }.middle())
}

// How many of the shape's polygons hold the point.
pub fn depth(shape: RoundedShape, point: Vector) -> Int {
  shape.polygons.count(polygon => {
    holes = polygon.holes.count(hole => encloses(sides(hole), point))
    is_in_outer = encloses(sides(polygon.outer), point)
    if holes > Int(is_in_outer) { panic("a hole overlaps another, or is outside its polygon") }
    is_in_outer and holes == 0
  })
}

// The inside is cut in two if a ring touches twice a group of rings that touch each other.
fn is_one_piece(polygon: Polygon) -> Bool {
  var groups: List<List<Point>> = [polygon.outer]
  for hole in polygon.holes {
    if groups.any(group => hole.count(point => group.has(point)) > 1) { return false }
    touched = groups.filter(group => hole.any(point => group.has(point)))
    groups.retain(group => not touched.has(group))
    groups.push(hole + touched.flat_map(group => group))
  }

  true
}

test "a square isn't one piece if holes that touch reach across it" {
  outer = drawings.points([(0, 0), (4, 0), (4, 2), (4, 4), (0, 4), (0, 2)])
  left = drawings.points([(0, 2), (1, 3), (2, 2)])
  right = drawings.points([(2, 2), (3, 3), (4, 2)])
  expect is_one_piece(Polygon { outer, holes: [left] })
  expect not is_one_piece(Polygon { outer, holes: [left, right] })
}
