# snapround
This package rounds a drawing or a map onto a coarser grid, without creating a new crossing.

Rounding each point alone can push a corner through a nearby line. So the package marks as *hot* every grid square that holds an endpoint or a crossing, and bends each segment through the centers of the hot squares that it passes. You get short shared edges, each listing the segments that run along it. Closed shapes come back as valid polygons.

## What you can rely on
**For segments, the main promises are proved,** for every input. Every vertex lies on the grid, and edges meet only at their ends. No line strays more than half a square's diagonal from its original, and no segment is lost.

**For shapes, some are proved and some are only tested.** All of the above is proved of their sides. So is which edges each shape's rings use, and that a lean polygon covers the same points as the full one. It's only tested that the polygons are valid, that they cover the right area, and that these calls never panic.

**Speed, memory and the depth of the stack are only tested.** A million segments usually take about ten seconds or less, but a few kinds of drawing take far longer.

[What's proved](#whats-proved), [What's only tested](#whats-only-tested) and [Speed](#speed) have the details.

## Rounding a drawing
Add the package to your project with `stet add PATH/TO/THIS/FOLDER local/snapround`. Then give `round` your segments and the grid's spacing. This program prints the lines below it.

```stet
import local/snapround { Point, Segment }

fn main() {
  drawing = [
    Segment("road", Point(0, -4), Point(100, 6)),
    Segment("cable", Point(52, -1), Point(1, -2)),
    Segment("post", Point(19, 21), Point(22, 23)),
  ]

  rounded = snapround.round(drawing, 10)
  for edge in rounded.edges {
    labels = edge.originals.map(original => original.label).join(" and ")
    Console.print("({edge.from.x}, {edge.from.y}) to ({edge.to.x}, {edge.to.y}): {labels}")
  }

  for dot in rounded.collapsed { Console.print("{dot.label} collapsed") }
}
```
```text
(0, 0) to (20, 0): road and cable
(20, 0) to (50, 0): road and cable
(50, 0) to (100, 10): road
post collapsed
```
demo/main.stet is a longer program to start from.

`round(segments, spacing)` returns these fields, in the same units as the segments:

| Field | What it holds |
|-|-|
| `edges` | Each edge has `from`, `to` and `originals`. `from` is the lesser end, by x and then y. An original has a segment's `index` and `label`, and `is_reversed` if the segment runs from `to` to `from`. |
| `collapsed` | Each is a segment that shrank to a point. It has the segment's `index` and `label`, and that point, `at`. |
| `paths` | Each segment has a path, which is the grid points that it now goes through, from its start to its end. Use these to rebuild a polyline or a polygon. |

Grid points are the multiples of `spacing`, and a coordinate that's exactly halfway rounds up. Any Int will do as a coordinate, and all the arithmetic is exact. The call fails with `:bad_spacing(spacing)` if the spacing is below 1, and with `:out_of_range(index)` if an end of that segment would round to a number that doesn't fit in an Int.

## Rounding a map
`round_shapes(shapes, segments, spacing)` rounds areas together with any loose segments, such as roads. In this example a lot keeps its yard and loses its well, and a thin wall collapses.

```stet
import local/snapround { Point, Segment, Shape }

fn show(ring: [Point]) -> Text { ring.map(point => "({point.x}, {point.y})").join(" ") }

fn main() {
  lot = Shape("lot", [
    [Point(2, 1), Point(-3, 58), Point(61, 62), Point(58, -4)],
    [Point(21, 19), Point(39, 22), Point(38, 41), Point(22, 38)],
    [Point(9, 49), Point(12, 49), Point(11, 52)],
  ])
  wall = Shape("wall", [[Point(70, 1), Point(99, 1), Point(99, 3), Point(70, 3)]])
  path = Segment("path", Point(31, -20), Point(31, 9))

  rounded = snapround.round_shapes([lot, wall], [path], 10)
  for shape in rounded.shapes {
    for polygon in shape.polygons {
      Console.print("{shape.label}: {show(polygon.outer)}")
      for hole in polygon.holes { Console.print("  hole: {show(hole)}") }
    }

    for edge in shape.leftovers { Console.print("{shape.label} left {show([edge.from, edge.to])}") }

    for at in shape.collapsed_rings { Console.print("{shape.label} lost ring {at}") }
  }

  for shape in rounded.collapsed { Console.print("{shape.label} collapsed") }
}
```
```text
lot: (0, 0) (30, 0) (60, 0) (60, 60) (0, 60)
  hole: (20, 20) (20, 40) (40, 40) (40, 20)
lot lost ring 2
wall left (70, 0) (100, 0)
wall lost ring 0
wall collapsed
```

A shape is a label and a list of rings. A ring has a side from each point to the next, and from the last to the first. If it has two or more points and the last repeats the first, that one is dropped. Rings may run either way, come in any order, touch and cross. A point is inside a shape if a ray from it crosses that shape's sides an odd number of times. Shapes may overlap, and are never merged.

The result has these fields:

| Field | What it holds |
|-|-|
| `lines` | This is what `round` gives for the loose segments followed by every side, in order of shape, ring and side. A side has its shape's label. |
| `shapes` | Each shape has its `label` and the three lists below. |
| `collapsed` | Each is a shape that has no polygon, and has its `index` and `label`. |

| A shape's field | What it holds |
|-|-|
| `polygons` | Each has an `outer` ring and its `holes`. The rings use, once each, just the edges that the shape's sides run along an odd number of times. They keep every vertex, even where they run straight on, unless you ask for lean polygons. |
| `leftovers` | These are the edges that its sides run along twice, four times and so on, as where a neck has closed. They're sorted, and `from` is the lesser end and `to` the other. |
| `collapsed_rings` | These are the positions of the rings whose own sides run along no edge an odd number of times. |

The polygons are valid, and those of one shape never overlap:
- A ring has at least three vertices and repeats none, not even to close. Rings touch only at vertices.
- A polygon's inside is all one piece. So pieces that meet only at points are separate polygons, and so is an island in a hole.
- With y upward, outer rings run counterclockwise and holes clockwise. A ring starts at its least vertex, by x and then y. Holes are sorted vertex by vertex, and so are polygons, by their outer rings.

A point more than half a square's diagonal from all of a shape's sides is in its polygons exactly when it was inside the shape. Shapes that didn't overlap still don't, and no gap opens along a border that they shared, so long as they're rounded in the same call.

The call fails with a `ShapeProblem`, which is the first of these that applies: `:bad_spacing(spacing)`, `:segment_out_of_range(index)` for a loose segment, and `:shape_out_of_range(index)` for a shape with a point that would round outside an Int.

## Lean polygons
`round_shapes_lean(shapes, segments, spacing)` is like `round_shapes`, but leaves out the vertices where a ring runs straight on. Its polygons are called *lean*, and those of `round_shapes` are called *full*.

```stet
import local/snapround { Point, Shape }

fn show(ring: [Point]) -> Text { ring.map(point => "({point.x}, {point.y})").join(" ") }

fn main() {
  lot = Shape("lot", [[Point(0, 0), Point(21, 9), Point(39, 22), Point(60, 30), Point(1, 42)]])
  full = snapround.round_shapes([lot], [], 10)
  lean = snapround.round_shapes_lean([lot], [], 10)
  Console.print("full: {show(full.shapes[0].polygons[0].outer)}")
  Console.print("lean: {show(lean.shapes[0].polygons[0].outer)}")
}
```
```text
full: (0, 0) (20, 10) (40, 20) (60, 30) (0, 40)
lean: (0, 0) (60, 30) (0, 40)
```

A lean polygon covers exactly the same points as the full one, and is valid in the same ways.
- Straight means exactly straight on the grid. A bend stays, however slight.
- A vertex goes only if every ring through it, of any shape in the call, runs straight on along the same two edges. Otherwise each of those rings keeps it, as where a neighbor's corner meets a side, or a hole touches its outer ring. A loose segment or a leftover keeps no vertex.
- So neighbors still share their vertices. Any two sides, of one shape or of two, either have the same two ends or meet at most at an end of both, just as those of full polygons do.
- Holes and polygons are sorted by the vertices that remain, so their order may differ from that of the full ones.
- The lines, leftovers, collapsed rings, collapsed shapes and failures are just those of `round_shapes`.

## What's proved
The claims are on the calls in snapround.stet and shapes.stet, and src/terms/ defines their terms. src/proofs/ has the arguments, and planarity.stet there explains why edges can't cross.

### Segments
These are claims of `round`, and hold for every drawing.
- Every vertex lies exactly on the grid.
- Edges meet only at their ends: a point that's on two edges is an end of both. So no two cross, overlap or join the same points. None runs through a vertex, even a collapsed segment's.
- Every point of a path, and not just its vertices, is within half a square's diagonal of its segment. Every point of the segment is that close to the path too.
- A path has the center of each hot square that its segment passes, once, and nothing else. It starts and ends in the squares of the segment's ends.
- A path visits those squares in the order that its segment does.
- A segment is reported as collapsed exactly when both its ends are in one square.
- The edges are just the paths' steps from one vertex to the next. Each lists the segments that take that step and no others, with their labels and directions. An edge's `from` is its lesser end.
- The edges come in the order that the segments first reach them.
- No segment is listed twice on an edge, or twice as collapsed. Both lists are in the order of the segments.
- The call fails exactly when the spacing is below 1 or a segment is out of range. It reports a bad spacing first, and otherwise the first such segment.
- The call ends, and doesn't overflow or panic, given enough memory and stack.

Reordering, reversing, relabeling or repeating the segments doesn't change whether the call succeeds, or any segment's path, except that a reversed segment's path is reversed too. proved.stet proves that.

### Shapes
Less is proved of `round_shapes` and `round_shapes_lean`:
- They aren't proved never to panic, and their claims say nothing of a call that does. That a shape's edges close up into rings, and that each piece has an outer ring, are checked on every call, which panics if they don't.
- Which edges a shape's rings use is proved, but not that the polygons are valid or cover the right area. Which way a ring runs, whether it's an outer ring or a hole, and which polygon it belongs to are only tested.

These are claims of `round_shapes`.
- Its `lines` are exactly what `round` gives for the loose segments and the sides, so the claims of `round` hold for them.
- Each shape comes back in order, with its label. Its rings use, once each, just the edges that its sides run along an odd number of times. Those are edges of `lines`, so rings touch only at vertices, even those of different shapes.
- A ring has at least three vertices, repeats none and starts at its least. Holes and polygons are in order of their rings' first two vertices, which no two share.
- The leftovers, the collapsed rings and the collapsed shapes are just those described above, each once and in order.
- The call fails exactly when the spacing is below 1, or a loose segment or a shape is out of range. It reports the first of those that applies, with the first such index.
- The call ends, and no sum or index overflows.

These are claims of `round_shapes_lean`.
- It fails just when and as `round_shapes` does. Its lines, labels, leftovers, collapsed rings and collapsed shapes are the same, and so is the number of each shape's polygons and of their holes.
- Each ring is the full ring, in order, without the vertices where it runs straight on. Such a vertex stays only if the full rings through it, of all the shapes, don't all take the same two edges, and always does then.
- Each polygon covers exactly the same points as the full one, counting those on its border.
- A ring repeats no vertex and starts at its least. Holes and polygons are in order of their rings' first two vertices.
- The call ends, and no sum or index overflows.

### What the proofs leave out
The proofs stop at these points:
- They assume the claims of Stet's `big`, `random` and std, and that memory and stack don't run out.
- "Every point" means every point that's a fraction of the way along a segment or an edge. That includes each crossing and each end of an overlap. For what a lean polygon covers, it means every point whose coordinates are fractions.
- An edge may still pass very close to a vertex, and rounding a result again may change it.

The depth of the recursion isn't proved, so a program that says `must not panic` can't be released if it calls any of the three functions.

## What's only tested
The tests compare the whole result of each call with a slow model in exact fractions. They also check these things, which aren't proved:
- Outer rings run counterclockwise and holes clockwise, and each hole is in the right polygon. A polygon is one piece, and a shape's polygons don't overlap.
- Points far from a shape's sides stay inside or outside it, and shapes gain no overlaps or gaps.
- Lean polygons are valid too. Their rings keep three vertices or more and run the same way, and no two of a shape's share their first two vertices.
- Any two lean sides on the map have the same ends, or meet at most at an end of both.
- `round_shapes` and `round_shapes_lean` never panic.
- The failures' messages are worded as intended.
- A program that imports the package can be released. slow/release.sh releases the three examples above, and a program for each function, in new projects. It takes two minutes and `stet test` doesn't run it, so run it after changing a claim.
- Large drawings are rounded quickly, within the limits that are listed under [Speed](#speed).
- A few far-off segments add at most half to the bytes that are allocated. Peaks of memory were only measured by hand.
- There's enough stack. The trees recurse, up to 384 levels, and the tests build and search one of 249.

## Speed
For most drawings, the time grows with the number of segments, the pairs that cross and the steps in the paths. speed/large.stet measured these on one core, and each time is the median of three runs:

| Drawing | Segments | Edges | Time |
|-|-:|-:|-:|
| Short strokes, scattered | 1,000,000 | 1,400,000 | 11 s |
| Long parallel diagonals | 1,000,000 | 1,000,000 | 6 s |
| The same, with uneven ends | 1,000,000 | 1,000,000 | 9 s |
| Long lines from one point | 1,000,000 | 1,000,000 | 3.6 s |
| Long lines in a tangle | 3,000 | 1,100,000 | 1.6 s |
| Lines that all cross at one point | 10,000 | 20,000 | 5 s |

The whole run peaks at under 0.5 GB. A few far-off segments add little to a drawing's time or memory.

A few families of parallel lines that don't cross are fast too, and their time grows about in step with the drawing. 80,000 stacked chevrons take about 1 s, and 80,000 nested triangles about 2 s. With uneven ends, such drawings can take up to five times as long. Repeats are cheap: 80,000 copies of two segments take 0.05 s.

Some drawings cost more than their results suggest:
- Every pair of different segments that cross is looked at, as in the last row, however coarse the grid. A tangle of 40,000 lines within one square takes 40 s, though they all collapse.
- Long, crowded lines that aren't parallel can be slow even if none cross. 200,000 spokes that start and end at uneven distances from their hub take 25 s. At worst, each segment is compared with every other, and with every hot square.
- Each edge has its own copy of its segments' labels. 500,000 edges with labels of 2,000 bytes take 1 GB, so keep labels short, and look up anything longer by `index`.
- Crossings of segments that span more than 2^40 units use big integers, which are slower.

Making polygons adds little to that. speed/shapes.stet measured these in the same way:

| Map | `round_shapes` | `round`, on its sides |
|-|-:|-:|
| 250,000 small lots | 6.3 s | 5.9 s |
| One shape with 100,000 holes | 1.8 s | 1.4 s |
| One shape of 100,000 islands, each with a hole | 3.8 s | 2.9 s |

Lean polygons add at most about a seventh to those times. The same goes for 5,000 traced lots, whose 400,000 vertices come down to 20,000.

The checks in speed/ fail if a job goes over its limit. All but the first compare it with an easier job, which is fair on a slow machine.

| Job | Limit |
|-|-|
| All the drawings in the first table | Five minutes |
| Each map in the second table, and six that are hard to make polygons of | 3 times as long as its sides alone |
| Lean polygons on large maps | 1.5 times as long as full ones |
| Lines that lie side by side, at many slopes and lengths | 25 times as long as that many short lines |
| Chevrons, nested outlines and other families of parallel lines | 25 times as long as that many short lines |
| 80,000 copies of a small drawing | 5 times as long as that many short lines |
| A million short lines and a few far-off ones | Twice as long as without those |

## Where a new check goes
| To check | Write |
|-|-|
| An answer, through the public calls | A test in tests/. Put any helper that two files need in a file of helpers there. |
| One private module | A test in the .tests file beside it in src/. |
| How long something takes | A program in speed/ that calls `expect_fast`, and a one-line script in test/ that runs it. Those scripts are all that test/ holds. |
| Something that takes over a minute | A script in slow/, which is run by hand. |

`stet test --scripts` runs all but the last kind, and `stet prove` proves the claims.
