# Notes

## Open questions about the spec
- **Where is the grid, and who owns a square's border?** SPEC.md doesn't say. Grid points are the multiples of the spacing, and each is the center of a square. A square owns its low x and low y sides, so a coordinate that's exactly halfway rounds up, even when it's negative.
- **May an edge pass close to a vertex?** SPEC.md only says that edges meet at their ends, so it may. Keeping them apart takes iterated snap rounding, which would break the limit on straying. So rounding a result again can bend it further. On a grid of 10, (0, 4) to (100, 14) becomes one edge, which passes 2 units from a vertex at (20, 0), and a second rounding bends it through that vertex.
- **Which large drawings have to be fast?** SPEC.md gives no sizes or times, so the costly kinds in README.md's "Speed" are accepted. Making every drawing fast would take another algorithm, such as a sweep, with new proofs.

## Rules that must always hold
1. Every vertex lies exactly on the grid.
2. Edges meet only at their ends: none crosses, overlaps or runs through the end of another.
3. No line strays more than half a square's diagonal from its original, and no part of the original is left farther than that from the line.
4. A segment goes through the center of every hot square that it passes, in order, and through no others. A square is hot if it holds an endpoint or a crossing.
5. No segment is lost. It's either reported once as collapsed, or listed once on each edge that it runs along and on no others.
6. The answer is exact for any coordinates, however large.

## Other rules
- A collapsed segment's square is still hot, so it bends the lines that pass it. A segment whose ends are equal is accepted, and is collapsed.
- Labels needn't be unique, and repeated segments are all kept. An index tells them apart.
- Edges come in the order that the segments first reach them. An edge's originals, and the collapsed segments, come in the order of the segments.
- A bad spacing is reported before anything else. If several segments are out of range, the first is named.
