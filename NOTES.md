# Notes

## Open questions about the spec
None.

## Rules that must always hold
1. Every vertex lies exactly on the grid.
2. Edges meet only at their ends: none crosses, overlaps or runs through the end of another.
3. No line strays more than half a square's diagonal from its original, and no part of the original is left farther than that from the line.
4. A segment goes through the center of every hot square that it passes, in order, and through no others. A square is hot if it holds an endpoint or a crossing.
5. No segment is lost. It's either reported once as collapsed, or listed once on each edge that it runs along and on no others.
6. The answer is exact for any coordinates, however large.
7. Rounding shapes gives exactly the lines that `round` gives for the loose segments followed by every side.
8. Every polygon is valid, and a shape's polygons never overlap. A ring has at least three vertices and repeats none, and a polygon's inside is all one piece. That goes for lean polygons too.
9. A shape's rings use, once each, just the edges that its sides run along an odd number of times, though a lean ring joins those of a straight run into one side. Its other edges are its leftovers. A ring with no odd edge of its own, and a shape with no polygon, are reported as collapsed.
10. A point more than half a square's diagonal from all of a shape's sides is in its polygons exactly when it was inside the shape.
11. Shapes that didn't overlap still don't, and no gap opens along a border that they shared.
12. A lean polygon covers exactly the same points as the polygon that it came from.
13. A lean ring only loses vertices. None is added or moved, and the rest keep their order.
14. Rings touch only at vertices, across the whole map. Two sides of polygons, lean or full, of one shape or of two, either have the same two ends or meet at most at an end of both.
15. A program that imports the package can be released, whether it rounds segments, shapes or lean polygons, unless it says `must not panic`.

## Other rules
- Grid points are the multiples of the spacing, and each is the center of a square. A square owns its low x and low y sides, so a coordinate that's exactly halfway rounds up, even when it's negative.
- An edge may pass close to a vertex, so rounding a result again can bend it further. On a grid of 10, (0, 4) to (100, 14) becomes one edge, which passes 2 units from a vertex at (20, 0), and a second rounding bends it through that vertex.
- A collapsed segment's square is still hot, so it bends the lines that pass it. A segment whose ends are equal is accepted, and is collapsed.
- Labels needn't be unique, and repeated segments and shapes are all kept. An index tells them apart.
- Edges come in the order that the segments first reach them. An edge's originals, and the collapsed segments, come in the order of the segments.
- A bad spacing is reported before anything else, then the first segment that's out of range, and then the first shape with a point out of range.
- A ring's last point is dropped if it repeats the first, but only once, and not from a one-point ring. Other repeated points give sides of no length.
- Shapes may overlap, and are never merged. A point is inside one if a ray from it crosses that shape's sides an odd number of times.
- Outer rings run counterclockwise and holes clockwise, with y upward. Each starts at its least vertex, and keeps the vertices where it runs straight on, unless it's lean. Holes, polygons and leftovers are sorted, by the vertices that they have.
- A lean ring loses a vertex only if every ring through it, of any shape in the call, runs exactly straight on along the same two edges. Otherwise each of those rings keeps it. A loose segment or a leftover doesn't keep a vertex.
- Asking for lean polygons changes only the polygons. Leftovers are never joined up.
- Rounding 250,000 small lots, one shape with 100,000 holes, or one shape of 100,000 islands with a hole each, takes at most about three times as long as rounding their sides alone. On large maps, asking for lean polygons takes at most about half as long again as not asking.
- A few families of parallel lines that don't cross, such as 80,000 chevrons or nested outlines, take a few seconds, and the time grows about in step with the drawing.
- Repeats cost about as much as any other short segments: 80,000 copies of a small drawing take a few seconds at most.
- A few far-off segments add at most about half to a large drawing's memory, and at most about double its time.
- The owner accepts README.md's limits on speed, on long labels and on the recursion's unproved depth.
