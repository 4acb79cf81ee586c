fn line(x1: Int, y1: Int, x2: Int, y2: Int) -> Line {
  Line { from: Point { x: x1, y: y1 }, to: Point { x: x2, y: y2 } }
}

test "a point is to the left, to the right or in line" {
  rising = line(0, 0, 4, 2)
  expect rising.side_of(Point { x: 2, y: 2 }) == 1
  expect rising.side_of(Point { x: 2, y: 0 }) == -1
  expect rising.side_of(Point { x: 6, y: 3 }) == 0
}

test "one unit is told apart on the longest line" {
  longest = line(Int.min_value(), Int.min_value(), Int.max_value(), Int.max_value())
  expect longest.side_of(Point { x: 7, y: 8 }) == 1
  expect longest.side_of(Point { x: 7, y: 7 }) == 0
  expect longest.side_of(Point { x: 7, y: 6 }) == -1
}

test "lines that touch, overlap or fall short don't cross" {
  level = line(0, 0, 4, 0)
  expect level.crosses(line(2, -1, 2, 1))
  expect not level.crosses(line(2, 0, 2, 1))
  expect not level.crosses(line(2, 0, 6, 0))
  expect not level.crosses(line(5, -1, 5, 1))
  expect not level.crosses(line(2, 0, 2, 0))
}
