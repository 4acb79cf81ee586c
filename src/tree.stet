// A tree of lines, for finding a few of them without looking at them all.
//
// It's a k-d tree on the four coordinates of a line's ends. Bounding the two ends separately keeps
// long diagonals apart, where one box around each would overlap all the others.
//
// That isn't enough for lines that lie side by side with uneven ends, since a search along them
// would enter both parts of nearly every cut. So a few of the searches guide the building. Each
// part is also bounded by a band that runs their way, and is cut that way where it saves them work.

import random
import ./band { Band, Heading }
import ./geometry { Line, Point, Rect }

const leaf_size = 16

// A part keeps a guide for this many of its lines, so that guiding costs less than dividing.
const lines_per_guide = 8

// A cut is tried on this many of a part's lines and guides.
const trial_lines = 32
const trial_guides = 16

// The most cuts on the way to a leaf that are chosen by a sample. Most of them leave no part with
// over three quarters of the lines, so this is plenty.
const max_sampled_cuts = 128

// What's true of each line in a part of the tree.
pub data Bounds { starts: Rect, ends: Rect, least_extent: i128, band: Band }

// A rectangle that holds the whole of each line.
pub fn Bounds.rect(self) -> Rect { @starts.joined(@ends) }

// A leaf has only lines, and a branch has only children.
pub type Tree {
  pub readonly bounds: Bounds,
  pub readonly lines: List<Line>,
  pub readonly children: List<Tree>,
}
  claim every line: Line {
    if copies_in(@lines, @children, line) > 0 { @bounds.holds(line) }
  }

// Builds a tree that suits a search for each of `searchers`. `enters` says whether such a search
// has to look within some bounds. Those two only affect the tree's shape, and not what's in it.
pub fn Tree.new(
  take lines: List<Line>,
  searchers: [Line],
  enters: pure fn(Line, Bounds) -> Bool,
) -> Tree {
  claim every line: Line { result.copies(line) == (old lines).count_of(line) }

  grow(lines, sample(searchers, searchers.size / lines_per_guide), max_sampled_cuts, enters)
}

// `outer_guides` is a sample of the searchers that enter this part's parent, in no order.
fn grow(
  take lines: List<Line>,
  outer_guides: [Line],
  sampled_cuts_left: Size,
  enters: pure fn(Line, Bounds) -> Bool,
) -> Tree {
  claim terminates
  decreases lines.size + sampled_cuts_left
  claim every line: Line { result.copies(line) == (old lines).count_of(line) }

  bounds = bounds_of(lines, heading_of(outer_guides))
  axis = bounds.widest_axis()
  (low, high) = bounds.range(axis)
  if lines.size <= leaf_size or low >= high { return Tree { bounds, lines, children: [] } }

  wanted = max(trial_guides, lines.size / lines_per_guide)
  guides = outer_guides.filter(guide => enters(guide, bounds)).first_items(wanted)
  middle = Int((i128(low) + high).floor_div(2))
  sampled = if sampled_cuts_left > 0 {
    better_cut(axis, middle, lines, guides, enters)
  } else {
    none
  }

  (lower, upper) = (sampled else Cut.upright(axis, middle)).divide(lines)

  // Any other cut halves one of four 64-bit ranges, so the depth is at most 256 + max_sampled_cuts.
  left = sampled_cuts_left - Int(sampled is not none)

  // allow(deep-input): the depth is limited by the width of an Int, and not by the lines.
  Tree {
    bounds,
    lines: [],
    children: [grow(lower, guides, left, enters), grow(upper, guides, left, enters)],
  }
}

// Draws `count` lines, the same on every run. Even steps could fall in with a drawing's pattern.
fn sample(lines: [Line], count: Size) -> List<Line> {
  proved require count <= lines.size

  var rng = random.new(lines.size)
  List.filled_by(count, _ => lines[rng.below(lines.size)])
}

// A long guide's heading is the most exact, and its search has the most to gain.
fn heading_of(guides: [Line]) -> Heading {
  longest = guides.first_items(trial_guides).max_by(guide => guide.extent()) else return band.level
  Heading.along(longest)
}

// A way to divide lines in two, and the greatest value that's in the lower part.
type Cut = upright(Axis, Int) | slanted(Heading, i128)

fn Cut.is_lower(self, line: Line) -> Bool {
  match self {
    :upright(axis, limit) => axis.of(line) <= limit
    :slanted(heading, limit) => offset_sum(heading, line) <= limit
  }
}

// Both parts are new lists, and the whole is freed. If one kept its room, each level of the tree
// would hold that much memory again.
fn Cut.divide(self, take lines: List<Line>) -> (List<Line>, List<Line>) {
  (lines.filter(line => @is_lower(line)), lines.filter(line => not @is_lower(line)))
}

fn offset_sum(heading: Heading, line: Line) -> i128 {
  heading.offset(line.from) + heading.offset(line.to)
}

// Returns a cut that suits a sample of the lines better than the one at the middle of `axis` does.
fn better_cut(
  axis: Axis,
  middle: Int,
  lines: [Line],
  guides: [Line],
  enters: pure fn(Line, Bounds) -> Bool,
) -> Cut? {
  // In a small part, the trial would cost more than it could save.
  if lines.size < 2 * trial_lines { return none }

  tried = sample(lines, trial_lines)
  fence = fence_before(axis, middle, tried)
  upright = fence else Cut.upright(axis, middle)
  better_slant(upright, tried, guides.first_items(trial_guides), enters) else fence
}

// If `middle` is far from most of the lines, returns a cut just outside those. It takes off all the
// far-off lines on that side at once, where cuts at the middle might each take one.
fn fence_before(axis: Axis, middle: Int, tried: [Line]) -> Cut? {
  proved require tried.size == trial_lines

  values = tried.map(line => i128(axis.of(line))).sorted()
  (low, high) = (values[trial_lines / 4], values[trial_lines * 3 / 4 - 1])
  reach = 2 * (high - low)
  if middle < low - reach { return Cut.upright(axis, Int(low - reach - 1)) }
  if middle > high + reach { Cut.upright(axis, Int(high + reach)) } else { none }
}

// Returns a cut along the guides, if a trial finds that they enter fewer parts than with `upright`.
fn better_slant(
  upright: Cut,
  tried: [Line],
  few: [Line],
  enters: pure fn(Line, Bounds) -> Bool,
) -> Cut? {
  proved require tried.size == trial_lines

  heading = heading_of(few)
  upright_entries = upright.entries(tried, few, enters)
  if upright_entries <= few.size { return none }

  // Lines that tie for the greatest sum go in the upper part, even if they're most of the lines.
  sums = tried.map(line => offset_sum(heading, line)).sorted()
  limit = try sums[..trial_lines / 2].last_where(sum => sum < sums[trial_lines - 1])
  slanted = Cut.slanted(heading, limit)
  if slanted.entries(tried, few, enters) < upright_entries { slanted } else { none }
}

// How many times a guide enters one of the two parts.
fn Cut.entries(self, lines: [Line], guides: [Line], enters: pure fn(Line, Bounds) -> Bool) -> Int {
  heading = heading_of(guides)
  lower = bounds_of(lines.filter(line => @is_lower(line)), heading)
  upper = bounds_of(lines.filter(line => not @is_lower(line)), heading)
  guides.count(guide => enters(guide, lower)) + guides.count(guide => enters(guide, upper))
}

fn bounds_of(lines: [Line], heading: Heading) -> Bounds {
  claim every line in lines { result.holds(line) }
  claim every axis: Axis { result.is_tight(axis, lines) }

  // This holds no point, and joining it to a rectangle changes nothing.
  nowhere = Rect {
    low: Point(Int.max_value(), Int.max_value()),
    high: Point(Int.min_value(), Int.min_value()),
  }

  var bounds = Bounds {
    starts: nowhere,
    ends: nowhere,
    least_extent: i128.max_value(),
    band: Band.empty(heading),
  }

  for line in lines {
    bounds = Bounds {
      starts: bounds.starts.joined(Rect.at(line.from)),
      ends: bounds.ends.joined(Rect.at(line.to)),
      least_extent: min(bounds.least_extent, line.extent()),
      band: bounds.band.widened_for(line),
    }
  }

  bounds
}

type Axis = from_x | from_y | to_x | to_y

fn Axis.of(self, line: Line) -> Int {
  match self {
    :from_x => line.from.x
    :from_y => line.from.y
    :to_x => line.to.x
    :to_y => line.to.y
  }
}

fn Bounds.range(self, axis: Axis) -> (Int, Int) {
  (
    axis.of(Line { from: @starts.low, to: @ends.low }),
    axis.of(Line { from: @starts.high, to: @ends.high }),
  )
}

fn Bounds.width(self, axis: Axis) -> i128 {
  (low, high) = @range(axis)
  i128(high) - low
}

fn Bounds.widest_axis(self) -> Axis {
  var widest = Axis.from_x
  for axis in Axis.all {
    if @width(axis) > @width(widest) { widest = axis }
  }

  widest
}

// Claims are written in the terms below.

pub spec fn Bounds.holds(self, line: Line) -> Bool {
  @starts.holds(line.from)
    and @ends.holds(line.to)
    and @least_extent <= line.extent()
    and @band.holds(line.from)
    and @band.holds(line.to)
}

// Whether some line is at each end of the range, so that splitting it leaves lines on both sides.
spec fn Bounds.is_tight(self, axis: Axis, lines: [Line]) -> Bool {
  (low, high) = @range(axis)
  lines.is_empty()
    or (lines.any(line => axis.of(line) == low) and lines.any(line => axis.of(line) == high))
}

// How many times the line is in the tree.
pub spec fn Tree.copies(self, line: Line) -> Int {
  claim result >= 0

  @lines.count_of(line) + @children.sum(child => child.copies(line))
}

spec fn copies_in(lines: [Line], children: [Tree], line: Line) -> Int {
  lines.count_of(line) + children.sum(child => child.copies(line))
}
