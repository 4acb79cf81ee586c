import ./line_helpers { line, point }

const tens = Grid { spacing: 10 }

fn passes_origin(line: Line) -> Bool { tens.passes(line, Rect.at(point(0, 0))) }

test "a point goes to the nearest grid point, and a tie rounds up" {
  expect tens.snap(point(14, -16)) == point(10, -20)
  expect tens.snap(point(15, -15)) == point(20, -10)
  expect Grid { spacing: 3 }.snap(point(1, 2)) == point(0, 3)
}

test "a grid point that doesn't fit in an Int is none" {
  corner = point(Int.max_value(), Int.min_value())
  expect Grid { spacing: 1 }.snap(corner) == corner
  expect Grid { spacing: 2 }.snap(corner) is none
}

test "a square has its low sides, and not its high ones" {
  expect passes_origin(line(-5, -20, -5, 20)) and passes_origin(line(-20, -5, 20, -5))
  expect not passes_origin(line(5, -20, 5, 20)) and not passes_origin(line(-20, 5, 20, 5))
  expect passes_origin(line(-9, 0, -5, 0)) and not passes_origin(line(9, 0, 5, 0))
}

test "a square has only its lowest corner" {
  expect passes_origin(line(-10, 0, 0, -10)) and passes_origin(line(0, -10, -10, 0))
  for other in [line(10, 0, 0, 10), line(-10, 0, 0, 10), line(0, -10, 10, 0)] {
    expect not passes_origin(other)
    expect not passes_origin(Line { from: other.to, to: other.from })
  }
}

test "a line passes a block if it passes any of its squares" {
  block = Rect { low: point(0, 0), high: point(30, 10) }
  expect tens.passes(line(30, 19, 39, 10), block)
  expect not tens.passes(line(30, 20, 40, 10), block)
}

test "a crossing between integers goes to the nearest grid point, and a tie rounds up" {
  ones = Grid { spacing: 1 }
  expect ones.snap_crossing(line(0, 0, 1, 1), line(0, 1, 1, 0)) == point(1, 1)
  expect ones.snap_crossing(line(0, 0, -1, -1), line(0, -1, -1, 0)) == point(0, 0)
  expect ones.snap_crossing(line(0, 0, 2, 1), line(0, 1, 1, 0)) == point(1, 0)
}

test "a crossing that's a hair short of a square's side stays in its own square" {
  // These cross at x = 5 * reach / (reach + 1). The sizes are on both sides of each change of
  // width.
  reach = (1 << each(3..=62)) - each(0, 1)
  expect tens.snap_crossing(line(0, -reach, 5, 1), line(-reach, 0, reach, 0)) == point(0, 0)
  expect tens.snap_crossing(line(-reach, 0, reach, 0), line(0, -reach, 5, 1)) == point(0, 0)
  expect tens.snap_crossing(line(-reach, 0, reach, 0), line(0, -reach, -5, 1)) == point(0, 0)
}

test "the diagonals of the whole plane cross at (-1/2, -1/2)" {
  (low, high) = (Int.min_value(), Int.max_value())
  crossing =
    Grid { spacing: 1 }.snap_crossing(line(low, low, high, high), line(low, high, high, low))
  expect crossing == point(0, 0)
}
