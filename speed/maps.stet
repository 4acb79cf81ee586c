// Large maps of shapes, for shapes.stet and lean.stet to time.

import random
import snapround { Point, Shape }

fn rectangle(x: Int, y: Int, width: Int, height: Int) -> List<Point> {
  [Point(x, y), Point(x + width, y), Point(x + width, y + height), Point(x, y + height)]
}

// A square in the cell at position `at`, counting along rows. A cell is 100 wide.
fn in_cell(at: Int, columns: Int, margin: Int) -> List<Point> {
  width = 100 - 2 * margin
  rectangle(at % columns * 100 + margin, at / columns * 100 + margin, width, width)
}

// Lots that share their borders, whose corners are off the grid.
pub fn lots(rows: Size) -> List<Shape> {
  var rng = random.new(1)
  corners = List.filled_by((rows + 1) * (rows + 1), at => {
    Point(at % (rows + 1) * 100 + rng.below(30), at / (rows + 1) * 100 + rng.below(30))
  })

  List.filled_by(rows * rows, index => {
    at = index + index / rows
    Shape("lot", [[corners[at], corners[at + 1], corners[at + rows + 2], corners[at + rows + 1]]])
  })
}

pub fn holes(count: Size, columns: Int) -> List<Shape> {
  outer = rectangle(0, 0, 100 * columns, 100 * count.ceil_div(columns))
  [Shape("field", List.filled_by(count, at => in_cell(at, columns, 23)) + [outer])]
}

pub fn islands(count: Size, columns: Int) -> List<Shape> {
  [Shape("islands", List.filled_by(2 * count, at => in_cell(at / 2, columns, 12 + at % 2 * 21)))]
}

// Lots with 20 points on each side, which wobble by less than half a square.
pub fn traced(count: Size, columns: Int) -> List<Shape> {
  var rng = random.new(1)
  List.filled_by(count, index => {
    corners = rectangle(index % columns * 500, index / columns * 500, 400, 400)
    ring = List.filled_by(80, at => {
      (from, to) = (corners[at / 20], corners[(at / 20 + 1) % 4])
      Point(
        from.x + (to.x - from.x) * (at % 20) / 20 + rng.between(-4, 4),
        from.y + (to.y - from.y) * (at % 20) / 20 + rng.between(-4, 4),
      )
    })

    Shape("lot", [ring])
  })
}

// Each island is in the hole of the one before.
pub fn nested(count: Size) -> List<Shape> {
  rings = List.filled_by(2 * count, at => {
    width = 40 * (2 * count - at)
    rectangle(20 * at, 20 * at, width, width)
  })

  [Shape("target", rings)]
}

// Long holes, one above another, which start and end in no order.
pub fn slots(count: Size) -> List<Shape> {
  var rng = random.new(1)
  rings = List.filled_by(count, at => {
    rectangle(20 + rng.below(1_000_000), 20 + 40 * at, 1_000_000 + rng.below(1_000_000), 20)
  })

  [Shape("grate", rings + [rectangle(0, 0, 4_000_000, 40 * count + 20)])]
}

// Holes that all touch at one vertex.
pub fn petals(count: Size) -> List<Shape> {
  reach = 60 * count
  rings = List.filled_by(count, at => {
    ring: List<Point> = [Point(0, 0), Point(reach, 60 * at), Point(reach, 60 * at + 30)]
    ring
  })

  [Shape("fan", rings + [rectangle(-100, -100, reach + 200, reach + 200)])]
}
