# Notes

## Open questions about the spec
None.

## Rules that must always hold
1. Deeper water never gives a narrower swath, and no swath is wider than the sonar's limit.
2. No seabed is missed: every cell inside the polygon is either flagged or in a swath.
3. A line is never counted on for a wider swath than its shallowest surveyed cell gives, or than the water that it crosses outside the polygon, or outside its block if it's an infill line. With `--infill`, a main line isn't counted on at all where it's over water shallower than the infill depth, or looks across it.
4. Where neighbouring swaths meet, they overlap by at least the percentage that I asked for. Where they don't, the plan warns of it. With `--infill`, that's within each block and among the main lines, and main swaths may part without a warning unless there's a bar of flagged cells between them.
5. A plan has one fewer turn than it has lines, and each line runs the opposite way to the one before, even into a new block.
6. None of the headings that I offered needs fewer lines than the one that's chosen, counting main and infill lines together, or has as few lines and fewer unseen cells.
7. A cell is flagged only if it can't be surveyed.
8. No line runs over a cell that's too shallow or has no depth, or leaves the depth model, without a warning. Nor does a run-in. Nor does the run from one line to the next, which only leaves the model if one of those lines or the run-in between them does.
9. Every part of a cell that's counted as covered is seen by some line.
10. Each cell of the polygon is counted once, as covered, flagged or unseen, and is unseen only if a cell that's too shallow or has no depth is in the way.
11. With `--infill`, every unflagged cell that the main lines don't cover is wholly within the swaths of its block.
12. Infill reaches into the main coverage by the overlap percentage of its own swath, unless flagged cells or the polygon's edge stop it.
13. With `--run-in`, every line has a run-in of just the length that I asked for, in line with it and ending at its start. That includes the first line and every infill line.
14. A run-in never changes a heading's lines, or the cells that they cover.
15. A polygon that lies within the depth model, as my files write them, is never refused for going beyond it.
16. Outside water narrows no swath unless a line would otherwise cross some with too wide a swath. With `--infill`, that goes for the main lines and each block separately.

## Other rules that a user would notice
- Every cell that the polygon overlaps at all is inside it, and every point of such a cell has to be in a swath, unless the cell is flagged.
- A cell is flagged if it has no depth, is shallower than the boat's minimum depth, or has a swath so narrow that the overlap leaves no room to move the next line over.
- The overlap is a percentage of each of the two swaths, which may differ in width.
- Lines don't stop at shoals, and a flagged cell never narrows a swath. Neither the time nor the choice of heading allows for going round.
- The sonar looks square to its line. A path that only grazes the side or corner of an unsafe cell isn't blocked.
- A line's swath is as wide as it can be without taking in an unflagged cell of the polygon whose own swath is narrower. So a shallow cell off to one side narrows it, as well as one under the boat.
- A heading first gets the lines that it would have if outside water narrowed no swath. It keeps them unless one crosses such water with too wide a swath, even with no seabed to cover abeam. Running along a cell's side isn't crossing it, and water that would be flagged doesn't count.
- If one does cross, swaths narrow wherever a line could run over outside water, and not just there. Nearby swaths narrow toward it, so that they still overlap. That's worked out to about a cell and a sixteenth of the swath, on the safe side.
- A line runs from the first unflagged cell in its swath to the last, straight across any bay in the outline. So it may go outside the polygon.
- The first line is on the port side of the area, and runs on the heading. The last is pulled in to the middle of what's left to cover.
- Where a bar of flagged cells runs the whole length of the area, each side has its own lines, and the warning is given even at an overlap of 0. It comes after any warning about runs or run-ins that cross shoals, and before any about the depth model. A strip that leaves under 2 cm between the cells on its two sides isn't a bar, so the overlap is planned across it. On an oblique heading, that's between the rectangles around them.
- On a heading that's oblique to the grid, a cell counts as the rectangle around it that's square to the heading. Cells within a sixteenth of a cell of each other across the heading may count as the shallowest of them, and cells further apart never do. Swaths, lengths and warnings err on the safe side by that much. Unseen cells are found from each cell's own rectangle.
- A line that runs exactly along the side of a shoal cell is warned of it, and so is a run between lines that only touches one. A line that stops exactly on the edge of the depth model hasn't left it.
- The fewest lines win, whatever they see. A tie goes to the fewest unseen cells, as that heading's own report would count them. Then it goes to the shortest route, counting the runs between lines and any run-ins, and then to the heading that was listed first. That holds with infill too.
- The total time is the lines, the straight runs between them and any run-ins at the boat's speed, and the turn time for each turn.
- Depths are rounded toward the surface, and swaths down, to whole centimetres. Corners, the grid's origin and the printed endpoints are rounded to the nearest one. A corner or an origin that's written halfway between two goes to the east or north, even if it's negative or the grid is placed by its cell's centre. That goes by the digits as they're written, however many there are.
- A cell has no depth if it equals the grid's no-data value, or -9999 if it gives none, once both are rounded to single precision. That may be beyond the range of depths. Numbers that are too large for single precision are equal if they have the same sign.
- A shoal is the cells that are flagged for one reason and touch by sides or corners. It's listed with the rectangle around it. A depth of 0 or less is always too shallow, and one written as NaN is missing.
- A patch is the unseen cells that touch by sides or corners. Patches and shoals are each in the order of their first cells, row by row from the south-west. With no unseen cell, neither their count nor their table is printed.
- With `--infill`, the rules above for placing lines apply to the main lines with the infill depth as the minimum depth, and to each block as if it were the polygon. A block's lines are only counted on for that block's cells.
- A cell that the main lines cover stays covered when a block grows over it, whatever the block's lines see. Main and infill lines never cover a cell between them, each seeing a part.
- The runs to the blocks are compared before they're rounded to centimetres. A block's place in the order of patches goes by its first cell once it has grown.
- A bar is warned of between two main lines even if there are banks or blocks between them too. It isn't if all the main lines are on one side of it.
- A bad `--infill` or `--run-in` is refused before the files are read, so even if every cell would be flagged.
- With `--run-in`, a run goes from a line's end to where the next run-in begins, and that's the run that's measured and warned of. The next block is still the one whose first line starts nearest, wherever its run-in begins.
- Run-ins have two warnings of their own, which list the lines that they lead to. One is for crossing or touching a cell that's too shallow or has no depth, and follows the warning about runs. The other is for having either end off the depth model, and follows the one about lines. A run-in of 0 is never warned of.
- A run-in isn't shortened or moved for a shoal or the edge of the depth model, and its warnings don't affect the choice of heading or the exit code.
- A line of a polygon file is blank if it has only spaces or tabs, and isn't if it has a comment. The first blank line between two corners is the one that's named, unless a bad line comes before the second corner.
- A polygon is refused if its outline crosses or touches itself. A grid is refused if its cell size isn't a whole number of centimetres, give or take a nanometre of noise, which is dropped. If that leaves a corner beyond the cells, though the polygon is within the grid as it's written, the corner is moved onto their edge.
- Positions have to be within 100,000 km of 0, depths within 20,000 m, and the width limit and cell size at most 100,000 m. The overlap is a whole percentage up to 99. Other options' numbers take two decimal places.
- A seed is one endless seabed, so areas that overlap agree. `seabed` refuses to make over 100 million cells.
