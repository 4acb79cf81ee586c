import ./line_helpers { line, point }

test "a point is to the left, to the right or in line" {
  rising = line(0, 0, 4, 2)
  expect rising.side_of(point(2, 2)) == 1
  expect rising.side_of(point(2, 0)) == -1
  expect rising.side_of(point(6, 3)) == 0
}

test "one unit is told apart on the longest line" {
  longest = line(Int.min_value(), Int.min_value(), Int.max_value(), Int.max_value())
  expect longest.side_of(point(7, 8)) == 1
  expect longest.side_of(point(7, 7)) == 0
  expect longest.side_of(point(7, 6)) == -1
}

test "lines that touch, overlap or fall short don't cross" {
  level = line(0, 0, 4, 0)
  expect level.crosses(line(2, -1, 2, 1))
  expect not level.crosses(line(2, 0, 2, 1))
  expect not level.crosses(line(2, 0, 6, 0))
  expect not level.crosses(line(5, -1, 5, 1))
  expect not level.crosses(line(2, 0, 2, 0))
}
