import ./line_helpers { line }

// The points where x - y is from 0 to 20.
fn diagonal() -> Band {
  first = line(0, 0, 100, 100)
  Band.around([first, line(70, 50, 30, 10)], Heading.along(first))
}

test "a line that only touches a band's side crosses nothing in it" {
  expect diagonal().may_be_crossed_by(line(0, 50, 51, 50))
  expect not diagonal().may_be_crossed_by(line(0, 50, 50, 50))
  expect not diagonal().may_be_crossed_by(line(20, 0, 90, 70))
}

test "a band's squares reach as far as their corners" {
  tens = Grid { spacing: 10 }
  (near, far) = each((-10, -11), (30, 31))
  expect diagonal().may_be_passed_by(line(near, 0, near + 50, 50), tens)
  expect not diagonal().may_be_passed_by(line(far, 0, far + 50, 50), tens)
}

test "the shortest and longest lines have headings" {
  (low, high) = (Int.min_value(), Int.max_value())
  expect Heading.along(line(3, 4, 3, 4)) == level
  falling = Heading.along(line(low, high, high, low))
  expect falling.dx > 0 and falling.dy == -falling.dx
}

test "headings are parallel whatever their lengths and directions" {
  rising = Heading { dx: 2, dy: 3 }
  expect rising.is_parallel_to(Heading { dx: -4, dy: -6 })
  expect not rising.is_parallel_to(Heading { dx: 2, dy: -3 })
}
