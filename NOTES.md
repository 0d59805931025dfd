# Notes

## Open questions about the spec
- **What is the overlap a percentage of?** Neighbouring swaths differ in width. We take the strictest reading: the strip that they share is at least that percentage of each of them.
- **Which cells are inside the polygon, and what lies in a swath?** Every cell that the polygon overlaps at all is inside, and every point of such a cell has to be in a swath. A cell may be shared between two swaths.
- **When can't coverage be reached?** When the cell has no depth, is shallower than the boat's minimum depth, or has a swath so narrow that the overlap leaves no room to move the next line over.
- **Should a line stop at a shoal?** It doesn't, since each line has one turn after it and the next runs the other way. The plan says where a line runs over one.

## Rules that must always hold
1. Deeper water never gives a narrower swath, and no swath is wider than the sonar's limit.
2. No seabed is missed: every cell inside the polygon is either flagged or in a swath.
3. A line is never counted on for a wider swath than its shallowest surveyed cell gives.
4. Where neighbouring swaths meet, they overlap by at least the percentage that I asked for.
5. A plan has one fewer turn than it has lines, and each line runs the opposite way to the one before.
6. None of the headings that I offered needs fewer lines than the one that's chosen.
