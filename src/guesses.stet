// Guesses which bands and cuts will make a tree quick to search. A bad guess only costs time.
//
// Cuts at the middle of a coordinate aren't enough for lines that lie side by side with uneven
// ends, since a search along them would enter both parts of nearly every cut. Nor are they where
// two families of lines meet, as in chevrons. So a few of the searches guide the building. Each
// part is also bounded by bands that run their ways and its own lines' way, and is cut by one of
// those where it saves them work.
//
// Throughout, `enters` says whether a search for a line has to look within some bounds.

import random
import ./band { Band, Heading }
import ./bounds { Axis, Bounds }
import ./cut { Cut, offset_sum, tilt }
import ./geometry { Line }

// A part keeps a guide for this many of its lines, so that guiding costs less than dividing.
const lines_per_guide = 8

// A small part may still keep this many guides.
const guides_in_small_part = 16

// A part's own heading is that of the longest among this many of its lines.
const lines_for_heading = 16

// A part's other bands run along some of this many guides.
const guides_for_bands = 16

// A part tries this many bands after its first. That's enough for a family of parallel lines and
// one at each of its ends. Searches that need some other band go on to the part's children, where
// they're more of the guides.
const max_extra_bands = 2

// In a part with fewer lines, trying out cuts would cost more than it could save.
const least_for_trial = 64

// The guides for a whole tree, in no order.
pub fn guides_among(searchers: [Line]) -> List<Line> {
  sample(searchers, searchers.size / lines_per_guide)
}

// Those of its parent's guides that a part keeps.
pub fn guides_within(
  bounds: Bounds,
  line_count: Size,
  guides: [Line],
  enters: pure fn(Line, Bounds) -> Bool,
) -> List<Line> {
  var kept = guides.filter(guide => enters(guide, bounds))
  kept.truncate(max(guides_in_small_part, line_count / lines_per_guide))
  kept
}

// Draws `count` lines, the same on every run. Even steps could fall in with a drawing's pattern.
fn sample(lines: [Line], count: Size) -> List<Line> {
  proved require count <= lines.size

  var rng = random.new(lines.size)
  List.filled_by(count, _ => lines[rng.below(lines.size)])
}

// Bounds the lines by rectangles, and by bands along a few of the lines and guides.
pub fn guided_bounds(
  lines: [Line],
  guides: [Line],
  enters: pure fn(Line, Bounds) -> Bool,
) -> Bounds {
  // Answers depend on these claims, and on nothing else in this module.
  claim every line in lines { result.holds(line) }
  claim every axis: Axis { result.is_tight(axis, lines) }

  var bounds = Bounds.around(lines, [])
  width = bounds.width(bounds.widest_axis())
  candidates = guides.first_items(guides_for_bands)

  // The first band is always kept, to cut by.
  first = longest_own(lines, width)
    else candidates.first_where(guide => is_long(guide, width) and enters(guide, bounds))
    else return bounds
  bounds.bands.push(Band.around(lines, Heading.along(first)))

  // Each band costs every search some time, so another is only kept if it keeps its guide out.
  var tries = 0
  for guide in candidates {
    if tries == max_extra_bands { break }
    if not is_long(guide, width) { continue }

    heading = Heading.along(guide)
    has_band = bounds.bands.any(band => band.heading.is_parallel_to(heading))
    if has_band or not enters(guide, bounds) { continue }

    tries += 1
    band = Band.around(lines, heading)
    if not enters(guide, Bounds { ..bounds, bands: [band] }) { bounds.bands.push(band) }
  }

  bounds
}

// A line that's short for a part's width gets no band, since the rectangles serve it well enough.
fn is_long(line: Line, width: i128) -> Bool { 2 * line.extent() > width }

fn longest_own(lines: [Line], width: i128) -> Line? {
  longest = try lines.first_items(lines_for_heading).max_by(line => line.extent())
  if is_long(longest, width) { longest } else { none }
}

// Returns the cut whose parts the guides enter least, in a trial on a sample of the lines. That may
// be `middle`.
pub fn best_cut(
  middle: Cut,
  lines: [Line],
  bounds: Bounds,
  guides: [Line],
  enters: pure fn(Line, Bounds) -> Bool,
) -> Cut {
  if lines.size < least_for_trial { return middle }

  // A large part gets a larger trial, since a small one can miss a sparse family among dense ones.
  tried = sample(lines, 4 * lines.size.isqrt())
  upright = near_most_lines(middle, tried)
  headings = bounds.bands.map(band => band.heading)
  if headings.is_empty() { return upright }

  // A tie goes to the earlier cut.
  cuts = [upright] + cuts_by_headings(headings, tried)
  judges = guides.first_items(tried.size / 2)
  cuts.min_by(cut => entries(cut, tried, headings, judges, enters)) else panic("there's a cut")
}

// Moves an upright cut that's far from most of the lines to just outside those. It then takes off
// all the far-off lines on that side at once, where cuts at the middle might each take one.
fn near_most_lines(cut: Cut, lines: [Line]) -> Cut {
  proved require lines.size >= 2

  :upright(axis, limit) = cut else return cut
  values = lines.map(line => i128(axis.of(line))).sorted()
  (low, high) = (values[lines.size / 4], values[lines.size * 3 / 4 - 1])
  reach = 2 * (high - low)
  :upright(axis, Int(i128(limit).clamp(low - reach - 1, high + reach)))
}

// A tilted cut by the first heading, and a slanted one by each.
fn cuts_by_headings(headings: [Heading], lines: [Line]) -> List<Cut> {
  var cuts = List<Cut>()
  if headings.first() is some(first)
      and dividing_value(lines.map(line => tilt(first, line))) is some(limit) {
    cuts.push(:tilted(first, limit))
  }

  for heading in headings {
    if dividing_value(lines.map(line => offset_sum(heading, line))) is some(limit) {
      cuts.push(:slanted(heading, limit))
    }
  }

  cuts
}

// The last of the lower half of the values that has some value above it. Returns none if they're
// all equal.
fn dividing_value(take values: List<i128>) -> i128? {
  values.sort()
  greatest = try values.last()
  try values[..values.size / 2].last_where(value => value < greatest)
}

// How many times a guide enters one of the cut's two parts.
fn entries(
  cut: Cut,
  lines: [Line],
  headings: [Heading],
  guides: [Line],
  enters: pure fn(Line, Bounds) -> Bool,
) -> Int {
  lower = Bounds.around(lines.filter(line => cut.is_lower(line)), headings)
  upper = Bounds.around(lines.filter(line => not cut.is_lower(line)), headings)
  guides.count(guide => enters(guide, lower)) + guides.count(guide => enters(guide, upper))
}
