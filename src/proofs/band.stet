// Why a band never rules out a line that crosses one in it, or passes a square that's centered in
// it.

part of band

// The crossing is strictly between each line's ends, and at most one of them runs along the
// heading.
proof fn crossing_lines_share_offsets(heading: Heading, a: Line, b: Line) {
  require are_crossing(a, b)
  claim min(heading.offset(a.from), heading.offset(a.to))
    < max(heading.offset(b.from), heading.offset(b.to))

  (t, u) = (a.time_of_crossing(b), b.time_of_crossing(a))
  equal_mixes_overlap(
    heading.offset(a.from),
    heading.offset(a.to),
    t,
    heading.offset(b.from),
    heading.offset(b.to),
    u,
  )
}

proof fn passing_line_is_in_reach(
  heading: Heading,
  grid: Grid,
  line: Line,
  center: Point,
  t: Fraction,
) {
  spec from = heading.offset(line.from) - heading.offset(center)
  spec to = heading.offset(line.to) - heading.offset(center)

  require is_time_in(grid, line, center, t)

  claim 2 * min(from, to) <= heading.width_of_square(grid)
  claim 2 * max(from, to) >= -heading.width_of_square(grid)

  // The spot is within half a square of the center on each axis, which bounds its offset. That
  // offset is between those of the line's ends.
  (x, y) = (line.at(t).x - center.x * t.bottom, line.at(t).y - center.y * t.bottom)
  product_is_bounded(heading.dx, 2 * y, grid.spacing * t.bottom)
  product_is_bounded(heading.dy, 2 * x, grid.spacing * t.bottom)
  small_mix_has_ends_in_reach(from, to, t, heading.width_of_square(grid))
}

proof fn equal_mixes_overlap(a: Int, b: Int, t: Fraction, c: Int, d: Int, u: Fraction) {
  require 0 < t.top < t.bottom, 0 < u.top < u.bottom, t.bottom == u.bottom
  require mix(a, b, t) == mix(c, d, u), a != b or c != d
  claim min(a, b) < max(c, d)
}

proof fn small_mix_has_ends_in_reach(from: Int, to: Int, t: Fraction, width: Int) {
  require t.is_from_0_to_1(), -width * t.bottom <= 2 * mix(from, to, t) <= width * t.bottom
  claim 2 * min(from, to) <= width and 2 * max(from, to) >= -width
}

proof fn product_is_bounded(factor: Int, n: Int, bound: Int) {
  require -bound <= n <= bound
  claim -max(factor, -factor) * bound <= factor * n <= max(factor, -factor) * bound
}
