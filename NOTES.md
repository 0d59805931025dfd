# Notes

## Rules that must always hold
An unsafe cell is one that's too shallow or has no depth, inside the polygon or outside it. Outside water is the water outside the polygon that could be surveyed, or for an infill line, outside its block.

1. Deeper water never gives a narrower swath, and no swath is wider than the sonar's limit.
2. No seabed is missed: every cell inside the polygon is either flagged or in a swath. With `--infill`, every unflagged cell that the main lines don't cover is wholly within the swaths of its block.
3. Each cell of the polygon is counted once. It's flagged only if it can't be surveyed, covered only if every part of it is seen by some line, and unseen only if an unsafe cell is in the way.
4. A line is never counted on for a wider swath than its shallowest surveyed cell gives. With `--infill`, a main line isn't counted on at all where it's over water shallower than the infill depth, or looks across it.
5. No line crosses outside water with a wider swath than that water gives, even with no seabed to cover abeam. But outside water narrows no swath unless a line would otherwise do so. With `--infill`, that goes for the main lines and each block separately.
6. Where neighbouring swaths meet, they overlap by at least the percentage that I asked for. Where they don't, the plan warns of it. With `--infill`, that's within each block and among the main lines, and main swaths may part without a warning unless there's a bar of flagged cells between them.
7. Infill reaches into the main coverage by the overlap percentage of its own swath, unless flagged cells or the polygon's edge stop it.
8. A plan has one fewer turn than it has lines, and each line runs the opposite way to the one before, even into a new block.
9. Of the headings that I offered, the chosen one has the fewest lines, counting main and infill lines together. A tie goes to the fewest unseen cells, as that heading's own report would count them. Then it goes to the shortest route, counting the runs between lines and any run-ins, and then to the heading that was listed first.
10. No line or run-in goes over an unsafe cell, or leaves the depth model, without a warning. Nor does the run from one line to the next, which only leaves the model if one of those lines or the run-in between them does.
11. With `--run-in`, every line has a run-in of just the length that I asked for, in line with it and ending at its start. That includes the first line and every infill line. A run-in never changes a heading's lines, their order or the cells that they cover.
12. A polygon that lies within the depth model, as my files write them, is never refused for going beyond it.

## Other rules that a user would notice

### Files and options
- Depths are rounded toward the surface, and swaths down, to whole centimetres. Corners, the grid's origin and the printed endpoints are rounded to the nearest one. A corner or an origin that's written halfway between two goes to the east or north, even if it's negative or the grid is placed by its cell's centre. That goes by the digits as they're written, however many there are.
- A cell has no depth if it equals the grid's no-data value, or -9999 if it gives none, once both are rounded to single precision. That value may be beyond the range of depths. Numbers that are too large for single precision are equal if they have the same sign. A depth that's written as NaN is missing.
- A grid is refused if its cell size isn't a whole number of centimetres, give or take a nanometre of noise, which is dropped. If that leaves a corner beyond the cells, though the polygon is within the grid as it's written, the corner is moved onto their edge.
- A polygon is refused if its outline crosses or touches itself.
- A polygon file is refused if a blank line has corners both before and after it, and outlines with no blank line between them are read as one. A line is blank if it has only spaces or tabs, and isn't if it has a comment. The first blank line between two corners is the one that's named, unless a bad line comes before the second corner.
- Positions have to be within 100,000 km of 0, depths within 20,000 m, and the width limit and cell size at most 100,000 m. The overlap is a whole percentage up to 99. Other options' numbers take two decimal places.
- The infill depth can be up to 20,000 m, and is refused if a cell of that depth would be flagged. A run-in is from 0 to 10,000 m. A bad `--infill` or `--run-in` is refused before the files are read, so even if every cell would be flagged.
- A seed is one endless seabed, so areas that overlap agree. `seabed` refuses to make over 100 million cells.

### Cells
- Every cell that the polygon overlaps at all is inside it.
- A depth of 0 or less is always too shallow. A swath is too narrow if the overlap leaves no room to move the next line over.
- The sonar looks square to its line, and isn't counted on along a run-in. Different lines may see different parts of a covered cell. A path that only grazes the side or corner of an unsafe cell isn't blocked.
- A shoal is the cells that are flagged for one reason and touch by sides or corners, and a patch is the unseen cells that touch in that way. Each is listed with the rectangle around it, in the order of their first cells, row by row from the south-west. With no unseen cell, neither their count nor their table is printed.

### Lines
- The overlap is a percentage of each of the two swaths, which may differ in width.
- A line's swath is as wide as it can be without taking in an unflagged cell of the polygon whose own swath is narrower. So a shallow cell off to one side narrows it, as well as one under the boat. A flagged cell never narrows it.
- Running along a cell's side isn't crossing it. Once a line would cross outside water with too wide a swath, swaths narrow wherever a line could run over any, and nearby swaths narrow toward it so that they still overlap. That's worked out to about a cell and a sixteenth of the swath, on the safe side.
- A line runs from the first unflagged cell in its swath to the last, straight across any bay in the outline. So it may go outside the polygon.
- The first line is on the port side of the area, and runs on the heading. The last is pulled in to the middle of what's left to cover.
- Each side of a bar has its own lines, whose swaths are only counted as far as its middle. A strip that leaves under 2 cm between the cells on its two sides isn't a bar, so the overlap is planned across it. On an oblique heading, that's between the rectangles around them.
- On an oblique heading, cells within a sixteenth of a cell of each other across the heading may count as the shallowest of them, and cells further apart never do. Swaths, lengths and warnings err on the safe side by that much. Unseen cells are found from each cell's own rectangle.
- The run from a line goes straight to where the next line's run-in begins, or to its start if it has none, and is one turn. The distance "between them" is those runs alone.
- The total time is the lines, the straight runs between them and any run-ins at the boat's speed, and the turn time for each turn. The choice of heading doesn't allow for going round a shoal.

### Infill
- The main lines are those that the heading would have if `--min-depth` were the infill depth, and there may be none. Flags and warnings go by the real minimum depth.
- The blocks are the unflagged cells that the main lines don't cover, grown in whole cells by the overlap percentage of the swath at the infill depth. Each is planned on the same heading as if it were the whole polygon, with that swath as its width limit.
- A block's lines are only counted on for that block's cells. A cell that the main lines cover stays covered when a block grows over it, whatever the block's lines see. Main and infill lines never cover a cell between them, each seeing a part.
- The main lines are run first. The next block is the one whose first line starts nearest, wherever its run-in begins. The distances are compared before they're rounded to centimetres. A tie, or the start of a plan with no main lines, goes to the block whose first cell comes first once it has grown, row by row from the south-west.

### Warnings
- A run between lines is warned of an unsafe cell even if it only touches it. A line or a run-in that stops exactly on the edge of the depth model hasn't left it.
- A bar is warned of even at an overlap of 0. With infill, it's warned of between two main lines even if there are banks or blocks between them too, and isn't if all the main lines are on one side of it.
- The warnings come in this order: lines, runs and run-ins over unsafe cells, then bars, then lines and run-ins beyond the depth model. A run is listed by the line that it leaves, and a run-in by the line that it leads to.
