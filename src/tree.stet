// A tree of lines, for finding a few of them without looking at them all.
//
// It's a k-d tree on the four coordinates of a line's ends. Searches rely only on its claims: each
// line is in the tree, and within the bounds of every part that has it. Its shape is left to
// guesses.stet.

import ./bounds { Bounds }
import ./cut { Cut }
import ./geometry { Line }
import ./guesses

const leaf_size = 16

// The most cuts on the way to a leaf that aren't at the middle. Most of them leave no part with
// over three quarters of the lines, so this is plenty.
const max_guessed_cuts = 128

type GuessCount = Int where 0 <= it <= max_guessed_cuts

// A leaf has only lines, and a branch has only children.
pub type Tree {
  pub readonly bounds: Bounds,
  pub readonly lines: List<Line>,
  pub readonly children: List<Tree>,
}
  claim every line: Line {
    if copies_in(@lines, @children, line) > 0 { @bounds.holds(line) }
  }

// Builds a tree that suits a search for each of `searchers`. `enters` says whether such a search
// has to look within some bounds. Those two and `max_guesses` only affect the tree's shape, and not
// what's in it.
pub fn Tree.new(
  take lines: List<Line>,
  searchers: [Line],
  enters: pure fn(Line, Bounds) -> Bool,
  max_guesses: GuessCount = max_guessed_cuts,
) -> Tree {
  claim every line: Line { result.copies(line) == (old lines).count_of(line) }

  grow(lines, guesses.guides_among(searchers), max_guesses, enters)
}

// `outer_guides` is a sample of the searchers that enter this part's parent.
fn grow(
  take lines: List<Line>,
  outer_guides: [Line],
  guesses_left: GuessCount,
  enters: pure fn(Line, Bounds) -> Bool,
) -> Tree {
  claim terminates
  decreases lines.size + guesses_left
  claim every line: Line { result.copies(line) == (old lines).count_of(line) }

  bounds = guesses.guided_bounds(lines, outer_guides, enters)
  axis = bounds.widest_axis()
  (low, high) = bounds.range(axis)
  if lines.size <= leaf_size or low >= high { return Tree { bounds, lines, children: [] } }

  guides = guesses.guides_within(bounds, lines.size, outer_guides, enters)
  middle = Cut.upright(axis, Int((i128(low) + high).floor_div(2)))
  cut = if guesses_left > 0 {
    guesses.best_cut(middle, lines, bounds, guides, enters)
  } else {
    middle
  }

  (lower, upper) = cut.divide(lines)

  // A middle cut halves one of four 64-bit ranges, so the depth is at most 256 + max_guessed_cuts.
  left = guesses_left - Int(cut != middle)

  // allow(deep-input): the depth is limited by the width of an Int, and not by the lines.
  Tree {
    bounds,
    lines: [],
    children: [grow(lower, guides, left, enters), grow(upper, guides, left, enters)],
  }
}

// Claims are written in the terms below.

// How many times the line is in the tree.
pub spec fn Tree.copies(self, line: Line) -> Int {
  claim result >= 0

  @lines.count_of(line) + @children.sum(child => child.copies(line))
}

spec fn copies_in(lines: [Line], children: [Tree], line: Line) -> Int {
  lines.count_of(line) + children.sum(child => child.copies(line))
}
