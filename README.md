# Seabed survey line planner

`survey` helps a hydrographer plan a sonar survey. You give it a polygon of seabed, a depth model and your sonar's figures. It lays parallel lines close enough that their swaths overlap, even where the bottom rises and the swath narrows, and chooses the heading that needs the fewest lines. It prints the lines, the total time, and the seabed that can't be covered.

## Planning a survey
These commands build the program, make a practice seabed from a seed, and plan a survey of it:

    stet build
    tmp/main seabed examples/approach.txt --seed 9 > tmp/depths.asc
    tmp/main plan examples/approach.txt --depths tmp/depths.asc \
      --angle 130 --max-width 150 --overlap 20 --headings 0,45,75,120 --min-depth 4

The last one prints:

    Heading 075: 12 lines, 11 turns
    Distance: 11239.63 m on lines, 300.74 m between them
    Total time: 1:25:47

    Line  Course    Start E     Start N      End E       End N  Length  Swath
       1     075  411947.11  5612289.43  412818.50  5612522.92  902.13  86.54
       2     255  412859.27  5612464.09  411957.62  5612222.49  933.45  82.86
       3     075  411966.45  5612161.88  412873.09  5612404.82  938.62  71.96
       4     255  412880.97  5612362.73  411973.42  5612119.55  939.57  42.24
       5     075  411980.06  5612094.77  412886.94  5612337.77  938.88  25.98
       6     255  412889.59  5612321.54  411982.71  5612078.54  938.88  17.14
       7     075  411985.01  5612064.96  412893.14  5612308.30  940.17  17.14
       8     255  412896.36  5612294.93  411986.97  5612051.26  941.47  17.28
       9     075  411988.10  5612037.09  412898.40  5612281.01  942.41  17.78
      10     255  412901.99  5612267.58  411991.70  5612023.67  942.41  17.14
      11     075  411992.41  5612009.63  412903.05  5612253.63  942.76  17.28
      12     255  412902.59  5612240.34  411995.71  5611997.34  938.88  17.28

    Warning: these lines run over shoals or unknown depths, this far from their starts
    Line    From      To
       7  377.15  429.33
       8  477.97  607.78
       9  322.73  479.27
      10  462.19  629.69
      11  306.95  484.11
      12  457.36  640.64

    Warning: these lines go beyond the depth model: 1, 10, 11, 12

    Heading  Lines  Turns     Time
        000     31     30  1:33:45
        045     23     22  1:40:37
        075     12     11  1:25:47
        120     27     26  1:42:00

    Cells: 10275 covered, 399 flagged, 70 unseen

    Shoal       Reason  Cells  Least depth       West       South       East       North
        1  too shallow    399        -0.73  412285.00  5612075.00  412460.00  5612175.00

    Warning: shoals or unknown depths keep the sonar from seeing these cells
    Patch  Cells       West       South       East       North
        1     70  412280.00  5612075.00  412465.00  5612185.00

Lengths and positions are in metres on a projected grid such as UTM, and headings are in degrees clockwise from grid north. "Swath" is the width that the line is counted on for. A cell is *flagged* if it has no depth, is too shallow for the boat, or gives too narrow a swath for the overlap. Any other cell is *covered* if the lines see all of it, and *unseen* if they don't.

The polygon is a text file with one corner on each line, as `EASTING NORTHING` or `EASTING,NORTHING`, and a `#` starts a comment. It holds just one outline, so an island belongs in the depth model. The depth model is an Esri ASCII grid that holds the whole polygon, with depths positive downward.

The exit code is 0 for a plan, even one with shoals or unseen cells. It's 1 if every cell is flagged, 2 for a bad option or file, and 3 if the output couldn't be written.

`plan --help` and `seabed --help` list all the options, and NOTES.md has the finer rules. Two options change the kind of plan:
- **`--infill METRES`** spaces the main lines for water of at least that depth, and goes back over the rest with blocks of short lines. That stops one bank from tightening every line that passes it. Adding `--infill 15` takes the plan above from 1:25:47 to 1:17:57.
- **`--run-in METRES`** gives every line a straight run-in of that length, so that the boat is steady on its course when the line starts. Adding `--run-in 50` takes the plan above to 1:32:02.

## Limits to know before you sail
- **Nothing goes round a shoal.** The plan warns where a line, a run-in or the run between two lines goes over water that's too shallow or has no depth. You have to break off there, and the time doesn't allow for that.
- **Lines and run-ins may leave the polygon and the depth model.** The plan warns of those that leave the model, since nothing is known of the water there. Use a model that reaches well past the polygon.
- **No lines are added for unseen cells.** The sonar isn't counted on behind a cell that's too shallow or has no depth, or abeam of a stretch that a line is warned of. Unseen cells only break a tie between headings, so one with more lines may see more.
- **Deeper ridges are taken to hide nothing.** Nor does a cell whose swath is too narrow, or anything beyond the depth model.
- **A missing depth is taken to be land.** If you know that a gap is water, fill it in the grid.
- **On a heading that's oblique to the grid, each cell counts as the rectangle around it.** That errs on the safe side, and makes the cells that border a shoal unseen, as in the plan above.
- **No overlap is planned across a bar,** which is a strip of flagged cells that runs the whole length of the area. The plan warns of it, though with infill only between two main lines.
- **Shallow water outside the polygon can add lines.** If a line would cross it with too wide a swath, that heading's swaths are narrowed, and it may get more lines than it needs.
- **Infill can be slower,** as `--infill 18` is above, at 1:31:52. The heading is chosen by its number of lines, however short they are, so compare the times in the table of headings and try a few depths.
- **A large grid is slow to plan with infill.** On four cores, 4 million cells take 5 to 10 seconds, and 100 million take about 7 minutes and 7 GB or more. That can double if every heading ties.

## What's proved
Stet's prover shows that these rules hold of every plan before it's printed. They're about whole centimetres, with each cell as the rectangle around it that's square to the heading. The proofs don't rule out a crash or running out of memory.

- The survey is planned with the sonar, overlap, minimum depth, headings, infill depth and run-in that you gave, and only for a polygon that's wholly on the depth model.
- A cell of the polygon is flagged only for a reason that's true of it, and every other one lies wholly within the swaths.
- An unflagged cell is unseen exactly when the lines don't see all of it. With infill, either the main lines or its own block's lines have to see all of it.
- The sonar's swath never narrows as the water deepens, and no line's swath exceeds the sonar's limit.
- No line's swath is wider than the sonar gives at any cell that the line is counted on for, or at any cell of the model that it runs through. That leaves out cells that would be flagged. With infill, it also leaves out water under a main line that's shallower than the infill depth, where that line isn't counted on.
- Water outside the polygon, or outside a block of infill, changes no lines unless one would cross some of it with too wide a swath.
- Neighbouring swaths that meet overlap by your percentage. With infill, that holds among the main lines and within each block. Without infill, the bar warning lists exactly the swaths that don't meet.
- A plan has one fewer turn than it has lines, and each line runs the opposite way to the one before.
- Each run-in has the length that you gave, and leads straight into its line. Run-ins don't change a heading's lines or the cells that they cover.
- No heading that was tried has fewer lines than the chosen one. A tie goes to the fewest unseen cells, then to the shortest route, and then to the heading that was listed first.
- A line or a run-in is warned of exactly when it goes over a cell that's too shallow or has no depth, or leaves the depth model. A line that runs along the side of such a cell counts as over it, and so does a run-in that touches one. A run-in of 0 is never warned of.

## What's only tested
The rest is tested by examples, and much of it against slow, separate models on generated seabeds.

- Reading the options and the files is only tested, and so is never refusing a polygon that's within the model as your files write them.
- The geometry that the proofs start from is only tested. That's looking up a cell's depth, taking the tangent of the swath angle, finding the cells inside the polygon, and turning positions to a heading and back.
- Where each run between lines goes, how long it is and whether it touches a shoal are only tested. The warning about runs, and a tie that goes to the shortest route, depend on those.
- The printed report is only tested, with its warnings, times, counts, shoals and patches. So is the practice seabed.
- It's only tested that swaths meet everywhere but at a bar, or with infill at a bank between main lines. The same goes for which cells make a block, how far it overlaps the main lines, the order of the blocks and the bar warning with infill.
- That a heading takes no more lines than it has to is only compared with a full search, on small seabeds with no bars and no water outside the polygon.
- That there's always room for the next line, and that each line has some seabed to cover, are tested and are also checked on every run.
