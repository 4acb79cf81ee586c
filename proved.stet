// Laws about two calls of `round`. This file is only here for its proofs, and can't be imported.

import ./snapround { Segment }
import ./src/grid { Grid }
import ./src/proofs/symmetry

// Whether each of `part` is among `all`, in either direction and with any label.
spec fn are_among(part: [Segment], all: [Segment]) -> Bool {
  every one in part {
    any other in all {
      other.line() == one.line() or other.line() == one.line().turned()
    }
  }
}

// Reordering, turning, relabeling or repeating a drawing's segments changes no segment's path,
// except that one which is turned has its path reversed.
pub proof fn paths_depend_only_on_the_picture(
  a: [Segment],
  b: [Segment],
  spacing: Int,
  i: Int,
  j: Int,
) {
  require are_among(a, b), are_among(b, a), 0 <= i < a.size, 0 <= j < b.size
  claim (snapround.round(a, spacing) succeeds) == (snapround.round(b, spacing) succeeds)
  claim if snapround.round(a, spacing) returns one and snapround.round(b, spacing) returns other {
    (if b[j].line() == a[i].line() { other.paths[j] == one.paths[i] })
      and if b[j].line() == a[i].line().turned() { other.paths[j] == one.paths[i].reversed() }
  }

  if snapround.round(a, spacing) returns one and snapround.round(b, spacing) returns other {
    (grid, a_lines, b_lines) =
      (Grid { spacing }, a.map(segment => segment.line()), b.map(segment => segment.line()))
    symmetry.paths_agree(
      grid,
      a_lines,
      a[i].line(),
      one.paths[i],
      b_lines,
      b[j].line(),
      other.paths[j],
    )
  }
}
