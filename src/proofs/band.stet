// Why a band never rules out a line that crosses one in it, or passes a square that's centered in
// it.

part of band

// The crossing is strictly between each line's ends, and at most one of them runs along the
// heading.
proof fn crossing_lines_share_offsets(heading: Heading, a: Line, b: Line) {
  require are_crossing(a, b)
  claim min(heading.offset(a.from), heading.offset(a.to))
    < max(heading.offset(b.from), heading.offset(b.to))

  geometry.crossing_is_on_both(a, b)
  (t, u) = (a.time_of_crossing(b), b.time_of_crossing(a))
  offset_is_mixed(heading, a, t)
  offset_is_mixed(heading, b, u)
  mix_is_between(heading.offset(a.from), heading.offset(a.to), t)
  mix_is_between(heading.offset(b.from), heading.offset(b.to), u)
  prove mix(heading.offset(a.from), heading.offset(a.to), t)
    == mix(heading.offset(b.from), heading.offset(b.to), u)
  prove 0 < t.top < t.bottom and 0 < u.top < u.bottom and t.bottom == u.bottom
  prove heading.offset(a.from) != heading.offset(a.to)
    or heading.offset(b.from) != heading.offset(b.to)
  equal_mixes_overlap(
    heading.offset(a.from),
    heading.offset(a.to),
    t,
    heading.offset(b.from),
    heading.offset(b.to),
    u,
  )
}

proof fn passing_line_is_in_reach(
  heading: Heading,
  grid: Grid,
  line: Line,
  center: Point,
  t: Fraction,
) {
  spec from = heading.offset(line.from) - heading.offset(center)
  spec to = heading.offset(line.to) - heading.offset(center)

  require is_time_in(grid, line, center, t)

  claim 2 * min(from, to) <= heading.width_of_square(grid)
  claim 2 * max(from, to) >= -heading.width_of_square(grid)

  offset_is_mixed(heading, line, t)
  (x, y) = (line.at(t).x - center.x * t.bottom, line.at(t).y - center.y * t.bottom)
  reach = heading.width_of_square(grid) * t.bottom
  product_is_bounded(heading.dx, 2 * y, grid.spacing * t.bottom)
  product_is_bounded(heading.dy, 2 * x, grid.spacing * t.bottom)
  prove -reach <= 2 * (heading.dx * y - heading.dy * x) <= reach
  prove -reach <= 2 * mix(from, to, t) <= reach
  small_mix_has_ends_in_reach(from, to, t, heading.width_of_square(grid))
}

proof fn offset_is_mixed(heading: Heading, line: Line, t: Fraction) {
  claim heading.dx * line.at(t).y - heading.dy * line.at(t).x
    == mix(heading.offset(line.from), heading.offset(line.to), t)
}

proof fn mix_is_between(from: Int, to: Int, t: Fraction) {
  require t.is_from_0_to_1()
  claim min(from, to) * t.bottom <= mix(from, to, t) <= max(from, to) * t.bottom
  claim if from != to and 0 < t.top < t.bottom {
    min(from, to) * t.bottom < mix(from, to, t) < max(from, to) * t.bottom
  }
}

proof fn equal_mixes_overlap(a: Int, b: Int, t: Fraction, c: Int, d: Int, u: Fraction) {
  require 0 < t.top < t.bottom, 0 < u.top < u.bottom, t.bottom == u.bottom
  require mix(a, b, t) == mix(c, d, u), a != b or c != d
  claim min(a, b) < max(c, d)

  mix_is_between(a, b, t)
  mix_is_between(c, d, u)
}

proof fn small_mix_has_ends_in_reach(from: Int, to: Int, t: Fraction, width: Int) {
  require t.is_from_0_to_1(), -width * t.bottom <= 2 * mix(from, to, t) <= width * t.bottom
  claim 2 * min(from, to) <= width and 2 * max(from, to) >= -width

  mix_is_between(from, to, t)
}

proof fn product_is_bounded(factor: Int, n: Int, bound: Int) {
  require -bound <= n <= bound
  claim -max(factor, -factor) * bound <= factor * n <= max(factor, -factor) * bound
}
