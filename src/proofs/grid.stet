part of grid

// Whether the line is in the span when it's `t` of the way along.
spec fn Passage.includes(self, t: Fraction) -> Bool { @has_begun(t) and @is_unfinished(t) }

spec fn Passage.has_begun(self, t: Fraction) -> Bool {
  if @is_rising {
    @enter * t.bottom <= @length * t.top
  } else {
    @enter * t.bottom < @length * t.top
  }
}

spec fn Passage.is_unfinished(self, t: Fraction) -> Bool {
  if @is_rising {
    @length * t.top < @leave * t.bottom
  } else {
    @length * t.top <= @leave * t.bottom
  }
}

spec fn Passage.is_proper(self) -> Bool { @length > 0 or (@length == 0 and @is_rising) }

spec fn Passage.starts_in_time_for(self, other: Passage) -> Bool {
  @enter * other.length < other.leave * @length
    or (@enter * other.length == other.leave * @length and @is_rising and not other.is_rising)
}

spec fn coincide(x: Passage, y: Passage) -> Bool {
  x.happens()
    and y.happens()
    and (x.length == 0 or y.length == 0 or (x.starts_in_time_for(y) and y.starts_in_time_for(x)))
}

// Negative if a < b, zero if they're equal, and positive if a > b.
spec fn order(a: Fraction, b: Fraction) -> Int { a.top * b.bottom - b.top * a.bottom }

spec fn Passage.first_time(self) -> Fraction {
  if @enter > 0 {
    Fraction { top: @enter, bottom: @length }
  } else {
    Fraction { top: 0, bottom: 1 }
  }
}

spec fn Passage.last_time(self) -> Fraction {
  if @leave < @length {
    Fraction { top: @leave, bottom: @length }
  } else {
    Fraction { top: 1, bottom: 1 }
  }
}

spec fn later(a: Fraction, b: Fraction) -> Fraction {
  if order(a, b) < 0 { b } else { a }
}

spec fn earlier(a: Fraction, b: Fraction) -> Fraction {
  if order(a, b) < 0 { a } else { b }
}

// Adding the tops and the bottoms of two fractions gives one between them.
spec fn mediant(a: Fraction, b: Fraction) -> Fraction {
  Fraction { top: a.top + b.top, bottom: a.bottom + b.bottom }
}

spec fn shared_time(x: Passage, y: Passage) -> Fraction {
  mediant(later(x.first_time(), y.first_time()), earlier(x.last_time(), y.last_time()))
}

proof fn coinciding_shares_time(x: Passage, y: Passage) {
  require x.is_proper(), y.is_proper(), x.enter < x.leave, y.enter < y.leave, coincide(x, y)
  claim shared_time(x, y).is_from_0_to_1()
  claim x.includes(shared_time(x, y)) and y.includes(shared_time(x, y))

  start = later(x.first_time(), y.first_time())
  end = earlier(x.last_time(), y.last_time())
  includes_mediant(x, start, end)
  includes_mediant(y, start, end)
}

proof fn includes_mediant(x: Passage, start: Fraction, end: Fraction) {
  require x.is_proper(), x.happens(), start.is_from_0_to_1(), end.is_from_0_to_1()
  require order(x.first_time(), start) <= 0, order(end, x.last_time()) <= 0
  require x.has_begun(end), x.is_unfinished(start)
  claim x.includes(mediant(start, end))
}
