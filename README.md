# snapround
Rounds a drawing's segments onto a coarser grid, without creating a new crossing.

Rounding each point alone can push a corner through a nearby line. This package marks as *hot* every grid square that holds an endpoint or a crossing, and bends each segment through the centers of the hot squares that it passes. You get short shared edges, each listing the segments that run along it.

## Using it
Add it to your project with `stet add PATH/TO/THIS/FOLDER local/snapround`, and then:

```stet
import local/snapround { Point, Segment }

fn main() {
  drawing = [
    Segment("road", Point(0, -4), Point(100, 6)),
    Segment("cable", Point(52, -1), Point(1, -2)),
    Segment("post", Point(19, 21), Point(22, 23)),
  ]

  rounded = snapround.round(drawing, 10)
  for edge in rounded.edges {
    labels = edge.originals.map(original => original.label).join(" and ")
    Console.print("({edge.from.x}, {edge.from.y}) to ({edge.to.x}, {edge.to.y}): {labels}")
  }

  for dot in rounded.collapsed { Console.print("{dot.label} collapsed") }
}
```
```text
(0, 0) to (20, 0): road and cable
(20, 0) to (50, 0): road and cable
(50, 0) to (100, 10): road
post collapsed
```
demo/main.stet is a longer program to start from.

`round(segments, spacing)` returns these, in the same units as the segments:

| Field | What it holds |
|-|-|
| `edges` | Each has `from`, `to` and `originals`. `from` is the lesser end, by x and then y. An original has a segment's `index` and `label`, and `is_reversed` if the segment runs from `to` to `from`. |
| `collapsed` | The `index` and `label` of each segment that shrank to a point, and that point, `at`. |
| `paths` | For each segment, the grid points that it now goes through, from its start to its end. Use these to rebuild a polyline or a polygon. |

Grid points are the multiples of `spacing`, and a coordinate that's exactly halfway rounds up. Any Int will do as a coordinate, and all the arithmetic is exact. The call fails with `:bad_spacing(spacing)` if the spacing is below 1, and with `:out_of_range(index)` if an end of that segment would round to a number that doesn't fit in an Int.

## What's proved
These are claims of `round`, and hold for every drawing.
- Every vertex lies exactly on the grid.
- Edges meet only at their ends: a point that's on two edges is an end of both. So no two cross, overlap or join the same points. None runs through a vertex, even a collapsed segment's.
- Every point of a path, and not just its vertices, is within half a square's diagonal of its segment. Every point of the segment is that close to the path too.
- A path has the center of each hot square that its segment passes, once, and nothing else. It starts and ends in the squares of the segment's ends.
- A path is in order of distance along its segment, which has left each vertex's square for good before it enters the next.
- A segment is reported as collapsed exactly when both its ends are in one square.
- The edges are just the steps of the paths. Each lists the segments that take that step and no others, with their labels and directions. An edge's `from` is its lesser end.
- The edges come in the order that the segments first reach them.
- No segment is listed twice on an edge, or twice as collapsed. Both lists are in the order of the segments.
- The call fails only in the two cases above, and always does then. A bad spacing is reported first, with its value. Otherwise the index is that of the first segment that's out of range.
- The call ends, and doesn't overflow or panic, given enough memory and stack.

proved.stet has a law about two calls. Reordering, turning, relabeling or repeating the segments doesn't change whether the call succeeds, or any segment's path, except that a turned segment's is reversed.

src/proofs/ has the arguments, and planarity.stet there explains why edges can't cross.

The proofs stop at these points:
- They assume the claims of Stet's `big`, `random` and std, and that memory and stack don't run out.
- "Every point" means every point that's a fraction of the way along a segment or an edge. That includes each crossing and each end of an overlap.
- An edge may still pass very close to a vertex, and rounding a result again may change it.

No rule is left to a check at run time. The code's few `panic` calls are proved to be unreachable. The depth of its recursion isn't proved, so a program that says `must not panic` can't be released if it calls `round`.

## What's only tested
- The wording of the failures' messages.
- Speed. test/large.sh rounds the drawings in the table below at full size, and fails if they take five minutes. test/parallels.stet checks that lines which lie side by side stay fast at many slopes and lengths. Memory was only measured by hand.
- That there's enough stack. The trees recurse, and a test builds one about as deep as an Int's width allows.

The tests also compare the whole result with a slow model in exact fractions.

## Speed
For most drawings, the time grows with the number of segments, the pairs that cross and the steps in the paths. bench/main.stet measured these on one core:

| Drawing | Segments | Edges | Time |
|-|-:|-:|-:|
| Short strokes, scattered | 1,000,000 | 1,400,000 | 11 s |
| Long parallel diagonals | 1,000,000 | 1,000,000 | 5 s |
| The same, with uneven ends | 1,000,000 | 1,000,000 | 11 s |
| Long lines in a tangle | 3,000 | 1,100,000 | 1.4 s |
| Lines that all cross at one point | 10,000 | 20,000 | 5 s |

The whole run peaks at 1.2 GB. Some drawings cost more than their results suggest:
- Every pair that crosses is looked at, as in the last row, however coarse the grid. A tangle of 40,000 lines within one square takes 40 s, though they all collapse.
- Long, crowded lines that aren't parallel can be slow even if none cross. 200,000 spokes that start and end at uneven distances from their hub take 25 s. At worst, each segment is compared with every other, and with every hot square.
- Each edge has its own copy of its segments' labels. 500,000 edges with labels of 2,000 bytes take 1 GB, so keep labels short, and look up anything longer by `index`.
- Crossings of segments that span more than 2^40 units use big integers, which are slower.
