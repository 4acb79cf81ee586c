# Reviews

## 2027-01-07, at 07206d2
One bug, of speed. No wrong answer or panic was found.

### Bug: chevron hatching takes minutes, though nothing crosses or bends
**Input.** `round` with a spacing of 10, on 160,000 segments that make 80,000 stacked Vs. With W = 10,000,000, for each i in 0..80,000:
- (0, 40i) to (-W, 40i + W)
- (0, 40i) to (W, 40i + W)

**Right answer.** The same 160,000 edges, in a second or two. README.md says that time mostly grows with the segments, the pairs that cross and the steps. Here no pair crosses, and each path is one step. README.md warns of crowded lines "that aren't parallel", but these are two ordinary hatches, each exactly parallel, that lie on opposite sides of a seam and only share their ends on it.

**What it did.** It gave 160,000 edges after 194 s. Doubling the drawing about quadruples the time, so README.md's million diagonals would take hours in this form.

| Drawing | Segments | Time |
|-|-:|-:|
| The Vs | 20,000 | 2.9 s |
| The Vs | 40,000 | 12 s |
| The Vs | 80,000 | 60 s |
| The Vs | 160,000 | 194 s |
| Each V drawn left to right, as a polyline | 160,000 | 196 s |
| The Vs with their arms starting at x = -10 and x = 10 | 160,000 | 1.0 s |
| The left arms going down to (-W, 40i - W), so that each V is straight | 160,000 | 1.1 s |
| The right arms alone | 80,000 | 0.3 s |

Arms of uneven length are slow too (22 s for 80,000 segments). So are shapes: 13,333 chevron stripes of six sides each took 22 s in `round_shapes`, and as long when lean.

### For the owner to decide
These are all known gaps, and each behaved as README.md or NOTES.md says. The spacing is 10.
- **A lean ring can keep a straight vertex,** against the ticket's words. The ring (0, 0) (60, 0) (60, 40) (30, 40) (0, 40), with the hole (20, 20) (30, 40) (40, 20), keeps (30, 40). This is the open question in NOTES.md.
- **Rounding a result again can change it,** so a drawing that's rounded on each save may drift. (0, 4) to (100, 14), beside (20, 0) to (20, -50), becomes (0, 0) to (100, 10). A second rounding bends it through (20, 0), and joins two lines that were apart.
- **Neighbors rounded in separate calls can part, with no warning.** (0, 0) (100, 10) (0, 50) and (30, 3) (100, 10) (100, -50) (30, -50) share a border. Rounded separately, the second's corner moves to (30, 0) and the first's side stays, which opens a sliver. In one call there's none.
- **The costs that the owner has accepted still stand.** A tangle of 40,000 lines in one square took 49 s, 200,000 uneven spokes took 15 s, and 501,000 edges with 2,000-byte labels took 1.1 GB.

### What was tried
All of it went through a separate program that imports the package.
- 33,000 random maps, full and lean, against a new checker in exact fractions. They had ties, empty, repeated and self-crossing rings, touching rectangles, tilings, loose segments, coordinates near 2^40 and at Int's limits, and spacings up to the largest Int. It checked paths, range failures, leftovers, collapses, ring directions, which polygon has each hole, that polygons are one piece, sorting, and sample points for moved area, gaps and overlaps. All agreed.
- About 30 kinds of large drawing, at 10,000 and 80,000 segments: nested rings, combs, stars, fans, checkerboards, repeats, separate hatches at many slopes and very coarse grids. Only chevrons, and a tight spiral that rounds to millions of edges, were slow. On the largest maps, of up to a million polygons, lean took at most 1.2 times as long as full.
- Coordinates that double up to 2^62, for deep trees. The stack held.
- README.md's three examples print what it shows.

## 2027-01-07, at 3b36b61
Two new bugs: one that stops users from shipping, and one of speed. The chevron bug above is still open, and has more inputs below. No wrong answer or panic was found.

### Bug: a program that imports the package and rounds shapes can't be released
**Input.** With stet 20270105-b000e3838, make a project by `stet new DIR tool`, and remove its sample rules and tests. Run `stet add PATH/TO/THIS/FOLDER local/snapround`, and make README.md's example under "Shapes" its src/main.stet. Then run `stet check --fix` and `stet release`.

**Right answer.** A release, as README.md's first example gets. SPEC.md asks for a package that other programs import, and `stet release` is how they ship. README.md rules out a release only for a program that says `must not panic`, and this one doesn't.

**What it did.** It built no release, and exited with 1:
```text
It couldn't prove `label.size <= 1 << 48` for `rings.flat_map(ring => ring_sides(label, ring))`.
...
release: FAILED: the claim at deps/local.snapround/shapes.stet:371 isn't proved.
```

| Where | Command | Result |
|-|-|-|
| Importing, with the "Shapes" example | `stet release` and `stet prove`, with or without `--thorough` | Fail |
| Importing, with the "Lean polygons" example | `stet release` | Fails the same way |
| Importing, with the first example, which only calls `round` | `stet release` | Passes |
| Importing, with the "Shapes" example | `stet build` and `stet prove deps` | Pass, and the program prints the right answer |
| In this project | `stet prove --thorough` | Passes |
| In a subfolder of this project, with the "Shapes" example | `stet release` on that file | Passes |

So this project's own proof run doesn't show it. The same claim is proved in one place and refused in the other, so the toolchain may share the blame.

### Bug: repeats of two segments that meet in a T take minutes, though nothing crosses
**Input.** `round` with a spacing of 10, on 80,000 copies of this pair, as when many trips along the same two streets are laid over each other:
- (0, 0) to (100, 0)
- (50, 0) to (50, 200)

**Right answer.** Three edges, in well under a second. NOTES.md accepts repeated segments, and README.md says that time mostly grows with the segments, the pairs that cross and the steps. Here no pair crosses, there are four hot squares, and a path has one or two steps. README.md warns of "long, crowded lines", but these are two short lines at right angles, and nearly the same drawings take a twentieth of a second.

**What it did.** It gave the three edges after 279 s. Doubling the copies quadruples the time.

| Drawing | Segments | Time |
|-|-:|-:|
| The T | 20,000 | 4.4 s |
| The T | 40,000 | 17 s |
| The T | 80,000 | 68 s |
| The T | 160,000 | 279 s |
| The T with its stem ending at (50, 90) | 160,000 | 0.05 s |
| The T with its stem starting at (50, 10) | 160,000 | 0.05 s |
| (0, 0) to (100, 100) and (60, 40) to (250, -150), which don't even touch | 80,000 | 92 s |

Shapes are slow too. `round_shapes` took 151 s on 40,000 copies of the neighbors (0, 0) (200, 0) (200, 100) (0, 100) and (50, 100) (150, 100) (150, 400) (50, 400).

### More inputs for the chevron bug
These look like that bug, and are worth trying on its fix. The spacing is 10, nothing crosses, and each path is one step.
- **Nested triangles, as in offset outlines.** `round_shapes` took 80 s on the shapes (-80i, -40i) (80i, -40i) (0, 80i), for i in 1..=80,000. Half as many took 23 s. With (-40i, -40i) (80i, -40i) (-40i, 80i), all 80,000 took 2 s.
- **Nested parallelograms.** (-160i, -40i) (80i, -40i) (160i, 40i) (-80i, 40i), for i in 1..=40,000, took 46 s.
- **Arms that share no ends.** (0, 40i) to (W, 40i + W) and (0, 40i + 20) to (-W, 40i + W), for i in 0..40,000 and the same W, took 61 s.

### For the owner to decide
- **A few far-off segments can triple the memory,** which README.md doesn't mention. A million scattered strokes took 11 s and 1.3 GB. With 84 tiny segments added, one at each power of two from 2^20 to 2^61 along each axis, they took 26 s and 4.2 GB. Few real drawings are like that.

### What was tried
All of it went through separate programs that import the package.
- 400 random shapes of up to 68,000 edges, full and lean. In 374, over 512 edges lay side by side, so the sweep had to split and join its blocks. They were pixel and triangle mosaics, overlapping rectangles, tangles, fans and nested rings, with and without a frame, and scaled by up to 2^38. A new checker tested the edges used, ring directions, sorting, that no polygon is pinched in two, the lean vertices, samples of holes' owners and of covered points, and that swapping x and y mirrors the result. All agreed.
- 200 random drawings of uneven parallel lines, with end ticks, strokes between them and lines across them. At 80,000 segments, none took over 2.2 s.
- About 40 other large drawings, mostly of repeats and nested outlines, and also zigzags, a hatched circle and coordinates that are multiples of 2^32. Apart from those above, only repeats that really cross were far slower, as README.md warns.
- Releasing README.md's three examples, building and comparing the public types from outside, the messages for a bad spacing and a shape out of range, no shapes at all, and eight tasks calling at once.
