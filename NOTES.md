# Notes

## Open questions about the spec
- **Should seabed behind a shoal count as covered?** It does, since a flagged cell never narrows a swath. Take a basin 90 m wide and 30 m deep, with a breakwater down all but the last 10 m of its length. One line covers it, though the sonar can't see the strip behind the breakwater, and there's no warning unless the line is over the breakwater itself. Shallows outside the polygon hide nothing either. We could stop each swath at dry ground, which takes more lines, or list the hidden cells.
- **Should a line stop at a shoal?** It doesn't, since each line has one turn after it and the next runs the other way. The plan says where a line runs over one. The cells beside the shoal still count as covered by that line, and neither the time nor the choice of heading allows for going round. If that breakwater is in the middle, the chosen line is on it for 990 m of its 1,000. We could split lines at shoals, or flag the cells that they can't reach.
- **Do swaths meet across a bar?** We say that they don't, and count each only as far as the bar's middle. That suits land, but a seam of missing depths is a bar too. Across a 1 m seam, two swaths that are really 40 m wide can be printed as 37 m and share 7.5%, when 20% was asked for. A seam can also take two lines where one would do. We could let swaths cross a bar with no depth, but a line might then run along it.
- **Should water outside the polygon narrow a swath?** It does wherever the line runs over it, as the spec spaces lines by the narrowest swath along each one. Ignoring the stretches with nothing to cover abeam would save lines across a shallow bay.
- **What is the overlap a percentage of?** Neighbouring swaths differ in width. We take the strictest reading: the strip that they share is at least that percentage of each of them.
- **Which cells are inside the polygon, and what lies in a swath?** Every cell that the polygon overlaps at all is inside, and every point of such a cell has to be in a swath. A cell may be shared between two swaths.
- **When can't coverage be reached?** When the cell has no depth, is shallower than the boat's minimum depth, or has a swath so narrow that the overlap leaves no room to move the next line over.

## Rules that must always hold
1. Deeper water never gives a narrower swath, and no swath is wider than the sonar's limit.
2. No seabed is missed: every cell inside the polygon is either flagged or in a swath.
3. A line is never counted on for a wider swath than its shallowest surveyed cell gives, or than the water that it crosses outside the polygon.
4. Where neighbouring swaths meet, they overlap by at least the percentage that I asked for.
5. A plan has one fewer turn than it has lines, and each line runs the opposite way to the one before.
6. None of the headings that I offered needs fewer lines than the one that's chosen.
7. A cell is flagged only if it can't be surveyed.
8. No line runs over a cell that's too shallow or has no depth, or leaves the depth model, without a warning. Nor does the run from one line to the next, which only leaves the model if one of those lines does.

## Other rules that a user would notice
- A line's swath is as wide as it can be without taking in an unflagged cell of the polygon whose own swath is narrower. So a shallow cell off to one side narrows it, as well as one under the boat.
- Water outside the polygon narrows a swath where a line would run over it, even with no seabed to cover abeam, unless that water would be flagged. Nearby swaths narrow toward it, so that they still overlap. That's worked out to about a cell and a sixteenth of the swath, on the safe side.
- A line runs from the first unflagged cell in its swath to the last, straight across any bay in the outline. So it may go outside the polygon.
- The first line is on the port side of the area, and runs on the heading. The last is pulled in to the middle of what's left to cover.
- Where a bar of flagged cells runs the whole length of the area, each side has its own lines.
- On a heading that's oblique to the grid, a cell counts as the rectangle around it that's square to the heading. Cells within a sixteenth of a cell of each other across the heading may count as the shallowest of them, and cells further apart never do. Swaths, lengths and warnings err on the safe side by that much.
- A line that runs exactly along the side of a shoal cell is warned of it, and so is a run between lines that only touches one. A line that stops exactly on the edge of the depth model hasn't left it.
- Of plans with equally few lines, the shortest route wins, counting the runs between lines, and then the heading that was listed first.
- The total time is the lines and the straight runs between them at the boat's speed, and the turn time for each turn.
- Depths are rounded toward the surface, and swaths down, to whole centimetres. Corners, the grid's origin and the printed endpoints are rounded to the nearest one.
- A shoal is the cells that are flagged for one reason and touch by sides or corners. It's listed with the rectangle around it. A depth of 0 or less is always too shallow, and one written as NaN is missing.
- A polygon is refused if its outline crosses or touches itself. A grid is refused if its cell size isn't a whole number of centimetres.
- Positions have to be within 100,000 km of 0, depths within 20,000 m, and the width limit and cell size at most 100,000 m. The overlap is a whole percentage up to 99. Other options' numbers take two decimal places.
- A seed is one endless seabed, so areas that overlap agree. `seabed` refuses to make over 100 million cells.
