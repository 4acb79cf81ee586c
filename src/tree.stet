// A tree of lines, for finding a few of them without looking at them all.
//
// It's a k-d tree on the four coordinates of a line's ends.
//
// That isn't enough for lines that lie side by side with uneven ends, since a search along them
// would enter both parts of nearly every cut. Nor is it where two families of lines meet, as in
// chevrons. So a few of the searches guide the building. Each part is also bounded by bands that
// run their ways and its own lines' way, and is cut by one of those where it saves them work.

import random
import ./band as bands { Band, Heading }
import ./bounds { Axis, Bounds }
import ./geometry { Line }

const leaf_size = 16

// A part keeps a guide for this many of its lines, so that guiding costs less than dividing.
const lines_per_guide = 8

// In a part with fewer lines, trying out cuts would cost more than it could save.
const least_for_trial = 64

// A part's bands run along some of this many of its lines and guides.
const few = 16

// This is enough for a family of parallel lines and one at each of its ends. Searches that need
// some other band go on to a part's children, where they're more of the guides.
const max_bands = 3

// The most cuts on the way to a leaf that are chosen by a sample. Most of them leave no part with
// over three quarters of the lines, so this is plenty.
const max_sampled_cuts = 128

// A leaf has only lines, and a branch has only children.
pub type Tree {
  pub readonly bounds: Bounds,
  pub readonly lines: List<Line>,
  pub readonly children: List<Tree>,
}
  claim every line: Line {
    if copies_in(@lines, @children, line) > 0 { @bounds.holds(line) }
  }

// Builds a tree that suits a search for each of `searchers`. `enters` says whether such a search
// has to look within some bounds. Those two only affect the tree's shape, and not what's in it.
pub fn Tree.new(
  take lines: List<Line>,
  searchers: [Line],
  enters: pure fn(Line, Bounds) -> Bool,
) -> Tree {
  claim every line: Line { result.copies(line) == (old lines).count_of(line) }

  grow(lines, sample(searchers, searchers.size / lines_per_guide), max_sampled_cuts, enters)
}

// `outer_guides` is a sample of the searchers that enter this part's parent, in no order.
fn grow(
  take lines: List<Line>,
  outer_guides: [Line],
  sampled_cuts_left: Size,
  enters: pure fn(Line, Bounds) -> Bool,
) -> Tree {
  claim terminates
  decreases lines.size + sampled_cuts_left
  claim every line: Line { result.copies(line) == (old lines).count_of(line) }

  bounds = guided_bounds(lines, outer_guides, enters)
  axis = bounds.widest_axis()
  (low, high) = bounds.range(axis)
  if lines.size <= leaf_size or low >= high { return Tree { bounds, lines, children: [] } }

  wanted = max(few, lines.size / lines_per_guide)
  guides = outer_guides.filter(guide => enters(guide, bounds)).first_items(wanted)
  middle = Int((i128(low) + high).floor_div(2))
  sampled = if sampled_cuts_left > 0 {
    better_cut(axis, middle, lines, bounds, guides, enters)
  } else {
    none
  }

  (lower, upper) = (sampled else Cut.upright(axis, middle)).divide(lines)

  // Any other cut halves one of four 64-bit ranges, so the depth is at most 256 + max_sampled_cuts.
  left = sampled_cuts_left - Int(sampled is not none)

  // allow(deep-input): the depth is limited by the width of an Int, and not by the lines.
  Tree {
    bounds,
    lines: [],
    children: [grow(lower, guides, left, enters), grow(upper, guides, left, enters)],
  }
}

// Draws `count` lines, the same on every run. Even steps could fall in with a drawing's pattern.
fn sample(lines: [Line], count: Size) -> List<Line> {
  proved require count <= lines.size

  var rng = random.new(lines.size)
  List.filled_by(count, _ => lines[rng.below(lines.size)])
}

// Bounds the lines by a band along one of their own, and by one along each guide that still enters.
// A line that's short for the part gets no band, since the rectangles serve it well enough.
fn guided_bounds(lines: [Line], guides: [Line], enters: pure fn(Line, Bounds) -> Bool) -> Bounds {
  claim every line in lines { result.holds(line) }
  claim every axis: Axis { result.is_tight(axis, lines) }

  var bounds = Bounds.around(lines, [])
  width = bounds.width(bounds.widest_axis())
  longest = lines.first_items(few).max_by(line => line.extent())
  if longest is some(own) and 2 * own.extent() > width {
    bounds.bands.push(Band.around(lines, Heading.along(own)))
  }

  var tries = bounds.bands.size
  for guide in guides.first_items(few) {
    if tries == max_bands { break }
    if 2 * guide.extent() <= width { continue }

    heading = Heading.along(guide)
    has_band = bounds.bands.any(band => band.heading.is_parallel_to(heading))
    if has_band or not enters(guide, bounds) { continue }

    // Each band costs every search some time. The first is kept to cut by, and the rest if they
    // help.
    tries += 1
    bounds.bands.push(Band.around(lines, heading))
    if tries > 1 and enters(guide, bounds) { _ = bounds.bands.pop() }
  }

  bounds
}

// A way to divide lines in two, and the greatest value that's in the lower part.
type Cut =
  | upright(Axis, Int)
  // By where a line is, across the heading.
  | slanted(Heading, i128)
  // By how far a line strays from running along the heading, which parts one family from others.
  | tilted(Heading, i128)

fn Cut.is_lower(self, line: Line) -> Bool {
  match self {
    :upright(axis, limit) => axis.of(line) <= limit
    :slanted(heading, limit) => offset_sum(heading, line) <= limit
    :tilted(heading, limit) => tilt(heading, line) <= limit
  }
}

// Both parts are new lists, and the whole is freed. If one kept its room, each level of the tree
// would hold that much memory again.
fn Cut.divide(self, take lines: List<Line>) -> (List<Line>, List<Line>) {
  (lines.filter(line => @is_lower(line)), lines.filter(line => not @is_lower(line)))
}

fn offset_sum(heading: Heading, line: Line) -> i128 {
  heading.offset(line.from) + heading.offset(line.to)
}

fn tilt(heading: Heading, line: Line) -> i128 {
  (heading.offset(line.to) - heading.offset(line.from)).abs()
}

// Returns a cut that suits a sample of the lines better than the one at the middle of `axis` does.
fn better_cut(
  axis: Axis,
  middle: Int,
  lines: [Line],
  bounds: Bounds,
  guides: [Line],
  enters: pure fn(Line, Bounds) -> Bool,
) -> Cut? {
  if lines.size < least_for_trial { return none }

  // A large part gets a larger trial, since a small one can miss a sparse family among dense ones.
  tried = sample(lines, 4 * lines.size.isqrt())
  fence = fence_before(axis, middle, tried)
  upright = fence else Cut.upright(axis, middle)
  headings = bounds.bands.map(band => band.heading)
  better_slant(upright, tried, headings, guides.first_items(tried.size / 2), enters) else fence
}

// If `middle` is far from most of the lines, returns a cut just outside those. It takes off all the
// far-off lines on that side at once, where cuts at the middle might each take one.
fn fence_before(axis: Axis, middle: Int, tried: [Line]) -> Cut? {
  proved require tried.size >= 2

  values = tried.map(line => i128(axis.of(line))).sorted()
  (low, high) = (values[tried.size / 4], values[tried.size * 3 / 4 - 1])
  reach = 2 * (high - low)
  if middle < low - reach { return Cut.upright(axis, Int(low - reach - 1)) }
  if middle > high + reach { Cut.upright(axis, Int(high + reach)) } else { none }
}

// Returns the cut by one of the headings whose parts the guides enter least, if that's less than
// with `upright`.
fn better_slant(
  upright: Cut,
  tried: [Line],
  headings: [Heading],
  guides: [Line],
  enters: pure fn(Line, Bounds) -> Bool,
) -> Cut? {
  first = try headings.first()
  var cuts: List<Cut> = [upright]
  if median(tried.map(line => tilt(first, line))) is some(limit) {
    cuts.push(:tilted(first, limit))
  }

  for heading in headings {
    if median(tried.map(line => offset_sum(heading, line))) is some(limit) {
      cuts.push(:slanted(heading, limit))
    }
  }

  best = try cuts.find_min_by(cut => cut.entries(tried, headings, guides, enters))
  if best > 0 { cuts[best] } else { none }
}

// Values that tie for the greatest are left above the result, even if they're most of the values.
fn median(take values: List<i128>) -> i128? {
  values.sort()
  greatest = try values.last()
  try values[..values.size / 2].last_where(value => value < greatest)
}

// How many times a guide enters one of the two parts.
fn Cut.entries(
  self,
  lines: [Line],
  headings: [Heading],
  guides: [Line],
  enters: pure fn(Line, Bounds) -> Bool,
) -> Int {
  lower = Bounds.around(lines.filter(line => @is_lower(line)), headings)
  upper = Bounds.around(lines.filter(line => not @is_lower(line)), headings)
  guides.count(guide => enters(guide, lower)) + guides.count(guide => enters(guide, upper))
}

// Claims are written in the terms below.

// How many times the line is in the tree.
pub spec fn Tree.copies(self, line: Line) -> Int {
  claim result >= 0

  @lines.count_of(line) + @children.sum(child => child.copies(line))
}

spec fn copies_in(lines: [Line], children: [Tree], line: Line) -> Int {
  lines.count_of(line) + children.sum(child => child.copies(line))
}
