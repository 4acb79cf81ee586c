import system { FakeStdout }

test "the road bends to meet the shed, and shares edges with the cable" {
  var stdout = FakeStdout.new()
  _ = with Console = edit stdout { main() }
  expect stdout.out.utf8_lossy().lines() == [
    "(0, 0) to (30, 0): road, cable",
    "(30, 0) to (50, 0): road, cable",
    "(50, 0) to (80, 0): road",
    "(80, 0) to (100, 10): road",
    "(40, 30) to (50, 0): west wall",
    "(50, 0) to (60, 30): east wall",
    "(80, 0) to (80, 20): drain",
    "(80, -20) to (80, 0): drain",
    "post collapsed to (20, 20)",
    "the road goes through (0, 0) (30, 0) (50, 0) (80, 0) (100, 10)",
  ]
}
