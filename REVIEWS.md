# Reviews

## 2027-01-07, at 07206d2
One bug, of speed. No wrong answer or panic was found.

### Bug: chevron hatching takes minutes, though nothing crosses or bends
**Input.** `round` with a spacing of 10, on 160,000 segments that make 80,000 stacked Vs. With W = 10,000,000, for each i in 0..80,000:
- (0, 40i) to (-W, 40i + W)
- (0, 40i) to (W, 40i + W)

**Right answer.** The same 160,000 edges, in a second or two. README.md says that time mostly grows with the segments, the pairs that cross and the steps. Here no pair crosses, and each path is one step. README.md warns of crowded lines "that aren't parallel", but these are two ordinary hatches, each exactly parallel, that lie on opposite sides of a seam and only share their ends on it.

**What it did.** It gave 160,000 edges after 194 s. Doubling the drawing about quadruples the time, so README.md's million diagonals would take hours in this form.

| Drawing | Segments | Time |
|-|-:|-:|
| The Vs | 20,000 | 2.9 s |
| The Vs | 40,000 | 12 s |
| The Vs | 80,000 | 60 s |
| The Vs | 160,000 | 194 s |
| Each V drawn left to right, as a polyline | 160,000 | 196 s |
| The Vs with their arms starting at x = -10 and x = 10 | 160,000 | 1.0 s |
| The left arms going down to (-W, 40i - W), so that each V is straight | 160,000 | 1.1 s |
| The right arms alone | 80,000 | 0.3 s |

Arms of uneven length are slow too (22 s for 80,000 segments). So are shapes: 13,333 chevron stripes of six sides each took 22 s in `round_shapes`, and as long when lean.

### For the owner to decide
These are all known gaps, and each behaved as README.md or NOTES.md says. The spacing is 10.
- **A lean ring can keep a straight vertex,** against the ticket's words. The ring (0, 0) (60, 0) (60, 40) (30, 40) (0, 40), with the hole (20, 20) (30, 40) (40, 20), keeps (30, 40). This is the open question in NOTES.md.
- **Rounding a result again can change it,** so a drawing that's rounded on each save may drift. (0, 4) to (100, 14), beside (20, 0) to (20, -50), becomes (0, 0) to (100, 10). A second rounding bends it through (20, 0), and joins two lines that were apart.
- **Neighbors rounded in separate calls can part, with no warning.** (0, 0) (100, 10) (0, 50) and (30, 3) (100, 10) (100, -50) (30, -50) share a border. Rounded separately, the second's corner moves to (30, 0) and the first's side stays, which opens a sliver. In one call there's none.
- **The costs that the owner has accepted still stand.** A tangle of 40,000 lines in one square took 49 s, 200,000 uneven spokes took 15 s, and 501,000 edges with 2,000-byte labels took 1.1 GB.

### What was tried
All of it went through a separate program that imports the package.
- 33,000 random maps, full and lean, against a new checker in exact fractions. They had ties, empty, repeated and self-crossing rings, touching rectangles, tilings, loose segments, coordinates near 2^40 and at Int's limits, and spacings up to the largest Int. It checked paths, range failures, leftovers, collapses, ring directions, which polygon has each hole, that polygons are one piece, sorting, and sample points for moved area, gaps and overlaps. All agreed.
- About 30 kinds of large drawing, at 10,000 and 80,000 segments: nested rings, combs, stars, fans, checkerboards, repeats, separate hatches at many slopes and very coarse grids. Only chevrons, and a tight spiral that rounds to millions of edges, were slow. On the largest maps, of up to a million polygons, lean took at most 1.2 times as long as full.
- Coordinates that double up to 2^62, for deep trees. The stack held.
- README.md's three examples print what it shows.
