part of grid

// Whether the line is in the band when it's `t` of the way along.
spec fn Passage.includes(self, t: Fraction) -> Bool { @has_begun(t) and @is_unfinished(t) }

spec fn Passage.has_begun(self, t: Fraction) -> Bool {
  if @is_rising {
    @enter * t.bottom <= @length * t.top
  } else {
    @enter * t.bottom < @length * t.top
  }
}

spec fn Passage.is_unfinished(self, t: Fraction) -> Bool {
  if @is_rising {
    @length * t.top < @leave * t.bottom
  } else {
    @length * t.top <= @leave * t.bottom
  }
}

spec fn Passage.is_proper(self) -> Bool { @length > 0 or (@length == 0 and @is_rising) }

spec fn Passage.starts_in_time_for(self, other: Passage) -> Bool {
  @enter * other.length < other.leave * @length
    or (@enter * other.length == other.leave * @length and @is_rising and not other.is_rising)
}

spec fn coincide(x: Passage, y: Passage) -> Bool {
  x.happens()
    and y.happens()
    and (x.length == 0 or y.length == 0 or (x.starts_in_time_for(y) and y.starts_in_time_for(x)))
}

proof fn shared_time_coincides(x: Passage, y: Passage, t: Fraction) {
  require x.is_proper(), y.is_proper(), t.is_from_0_to_1(), x.includes(t), y.includes(t)
  claim coincide(x, y)

  happens_in_time(x, y, t)
  happens_in_time(y, x, t)
}

proof fn happens_in_time(x: Passage, y: Passage, t: Fraction) {
  require x.is_proper(), t.is_from_0_to_1(), x.includes(t), y.includes(t)
  claim x.happens()
  claim if x.length > 0 and y.length > 0 { x.starts_in_time_for(y) }

  if x.length > 0 and y.length > 0 {
    order_chains(Fraction { top: x.enter, bottom: x.length }, t, Fraction {
      top: y.leave,
      bottom: y.length,
    })
  }
}

// Negative if a < b, zero if they're equal, and positive if a > b.
spec fn order(a: Fraction, b: Fraction) -> Int { a.top * b.bottom - b.top * a.bottom }

proof fn order_chains(a: Fraction, b: Fraction, c: Fraction) {
  require a.bottom > 0, b.bottom > 0, c.bottom > 0
  claim if order(a, b) <= 0 and order(b, c) <= 0 { order(a, c) <= 0 }
  claim if order(a, b) <= 0 and order(b, c) <= 0 and order(a, b) + order(b, c) < 0 {
    order(a, c) < 0
  }

  prove order(a, c) * b.bottom == order(a, b) * c.bottom + order(b, c) * a.bottom
}

spec fn Passage.first_time(self) -> Fraction {
  if @enter > 0 {
    Fraction { top: @enter, bottom: @length }
  } else {
    Fraction { top: 0, bottom: 1 }
  }
}

spec fn Passage.last_time(self) -> Fraction {
  if @leave < @length {
    Fraction { top: @leave, bottom: @length }
  } else {
    Fraction { top: 1, bottom: 1 }
  }
}

spec fn later(a: Fraction, b: Fraction) -> Fraction {
  if order(a, b) < 0 { b } else { a }
}

spec fn earlier(a: Fraction, b: Fraction) -> Fraction {
  if order(a, b) < 0 { a } else { b }
}

// Adding the tops and the bottoms of two fractions gives one between them.
spec fn mediant(a: Fraction, b: Fraction) -> Fraction {
  Fraction { top: a.top + b.top, bottom: a.bottom + b.bottom }
}

spec fn shared_time(x: Passage, y: Passage) -> Fraction {
  mediant(later(x.first_time(), y.first_time()), earlier(x.last_time(), y.last_time()))
}

proof fn coinciding_shares_time(x: Passage, y: Passage) {
  require x.is_proper(), y.is_proper(), x.enter < x.leave, y.enter < y.leave, coincide(x, y)
  claim shared_time(x, y).is_from_0_to_1()
  claim x.includes(shared_time(x, y)) and y.includes(shared_time(x, y))

  start = later(x.first_time(), y.first_time())
  end = earlier(x.last_time(), y.last_time())
  spans_overlap(x, x)
  spans_overlap(x, y)
  spans_overlap(y, x)
  spans_overlap(y, y)
  includes_mediant(x, start, end)
  includes_mediant(y, start, end)
}

proof fn spans_overlap(x: Passage, y: Passage) {
  require x.is_proper(), y.is_proper(), coincide(x, y)
  claim x.first_time().is_from_0_to_1() and x.last_time().is_from_0_to_1()
  claim x.has_begun(y.last_time()) and x.is_unfinished(y.first_time())
}

proof fn includes_mediant(x: Passage, start: Fraction, end: Fraction) {
  require x.is_proper(), x.happens(), start.is_from_0_to_1(), end.is_from_0_to_1()
  require order(x.first_time(), start) <= 0, order(end, x.last_time()) <= 0
  require x.has_begun(end), x.is_unfinished(start)
  claim x.includes(mediant(start, end))

  prove x.enter * start.bottom <= x.length * start.top
  prove x.length * end.top <= x.leave * end.bottom
}

proof fn meets_at(grid: Grid, line: Line, centers: Rect, t: Fraction) {
  require t.is_from_0_to_1(), grid.covers(centers, line.at(t))
  claim grid.meets(line, centers)
}

// If `halves` is twice `value / scale`, rounded down, the two are in the same band.
proof fn halves_suffice(grid: Grid, halves: Int, value: Int, scale: Int, center: Int) {
  require scale > 0, halves * scale <= 2 * value < (halves + 1) * scale
  claim grid.band_holds(center, center, halves, 2) == grid.band_holds(center, center, value, scale)
}
