import ./shapes { line }

// The points where x - y is from 0 to 20.
fn diagonal() -> Band {
  first = line(0, 0, 100, 100)
  Band.empty(Heading.along(first)).widened_for(first).widened_for(line(70, 50, 30, 10))
}

test "a line that only touches a band's side crosses nothing in it" {
  expect diagonal().may_be_crossed_by(line(0, 50, 51, 50))
  expect not diagonal().may_be_crossed_by(line(0, 50, 50, 50))
  expect not diagonal().may_be_crossed_by(line(20, 0, 90, 70))
}

test "a band's squares reach as far as their corners" {
  tens = Grid { spacing: 10 }
  (near, far) = each((-10, -11), (30, 31))
  expect diagonal().may_be_passed_by(line(near, 0, near + 50, 50), tens)
  expect not diagonal().may_be_passed_by(line(far, 0, far + 50, 50), tens)
}

test "the shortest and longest lines have headings" {
  (low, high) = (Int.min_value(), Int.max_value())
  expect Heading.along(line(3, 4, 3, 4)) == level
  falling = Heading.along(line(low, high, high, low))
  expect falling.dx > 0 and falling.dy == -falling.dx
}
