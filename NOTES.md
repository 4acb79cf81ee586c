# Notes

## Rules that must always hold
1. Every vertex lies exactly on the grid.
2. Edges meet only at their ends: none crosses, overlaps or runs through the end of another.
3. No line strays more than half a square's diagonal from its original, and no part of the original is left farther than that from the line.
4. A segment goes through the center of every hot square that it passes, in order, and through no others. A square is hot if it holds an endpoint or a crossing.
5. No segment is lost. It's either reported once as collapsed, or listed once on each edge that it runs along and on no others.
6. The answer is exact for any coordinates, however large.
7. Rounding shapes gives exactly the lines that `round` gives for the loose segments followed by every side.
8. Every polygon is valid, and a shape's polygons never overlap. A ring has at least three vertices and repeats none, and a polygon's inside is all one piece. That goes for lean polygons too.
9. A shape's rings use, once each, just the edges that its sides run along an odd number of times, though a lean ring joins those of a straight run into one side. Its other edges are its leftovers. A ring with no odd edge of its own, and a shape with no polygon, are reported as collapsed.
10. A point more than half a square's diagonal from all of a shape's sides is in its polygons exactly when it was inside the shape.
11. Shapes that didn't overlap still don't, and no gap opens along a border that they shared.
12. A lean polygon covers exactly the same points as the polygon that it came from, and its rings only lose vertices. None is added or moved, and the rest keep their order.
13. Rings touch only at vertices, across the whole map. Two sides of polygons, lean or full, of one shape or of two, either have the same two ends or meet at most at an end of both.
14. A program that imports the package can be released, whether it rounds segments, shapes or lean polygons, unless it says `must not panic`.

## Other rules
- A square owns its low x and low y sides, and not the other two. That decides which squares a line passes when it only touches them, and it's the same for negative coordinates.
- A segment whose ends are equal is accepted, and is collapsed. A collapsed segment's square is still hot, so it bends the lines that pass it.
- Labels needn't be unique, and repeated segments and shapes are all kept. An index tells them apart.
- Only one closing point is dropped from a ring. Any other repeated point gives a side of no length.
