# Seabed survey line planner

`survey` plans parallel sonar lines over a polygon of seabed. It tries each heading, spaces the lines by the narrowest swath along each one, and chooses the plan with the fewest lines and turns. It prints the lines and the total time, flags the shoals that can't be covered, and lists the seabed that they hide from the sonar.

## Running it
Build it with `stet build`, which writes tmp/main. Then make a practice seabed from a seed, and plan it:

    tmp/main seabed examples/approach.txt --seed 9 > tmp/depths.asc
    tmp/main plan examples/approach.txt --depths tmp/depths.asc \
      --angle 130 --max-width 150 --overlap 20 --headings 0,45,75,120 --min-depth 4

That prints:

    Heading 075: 12 lines, 11 turns
    Distance: 11239.63 m on lines, 300.74 m between them
    Total time: 1:25:47

    Line  Course    Start E     Start N      End E       End N  Length  Swath
       1     075  411947.11  5612289.43  412818.50  5612522.92  902.13  86.54
       2     255  412859.27  5612464.09  411957.62  5612222.49  933.45  82.86
       3     075  411966.45  5612161.88  412873.09  5612404.82  938.62  71.96
       4     255  412880.97  5612362.73  411973.42  5612119.55  939.57  42.24
       5     075  411980.06  5612094.77  412886.94  5612337.77  938.88  25.98
       6     255  412889.59  5612321.54  411982.71  5612078.54  938.88  17.14
       7     075  411985.01  5612064.96  412893.14  5612308.30  940.17  17.14
       8     255  412896.36  5612294.93  411986.97  5612051.26  941.47  17.28
       9     075  411988.10  5612037.09  412898.40  5612281.01  942.41  17.78
      10     255  412901.99  5612267.58  411991.70  5612023.67  942.41  17.14
      11     075  411992.41  5612009.63  412903.05  5612253.63  942.76  17.28
      12     255  412902.59  5612240.34  411995.71  5611997.34  938.88  17.28

    Warning: these lines run over shoals or unknown depths, this far from their starts
    Line    From      To
       7  377.15  429.33
       8  477.97  607.78
       9  322.73  479.27
      10  462.19  629.69
      11  306.95  484.11
      12  457.36  640.64

    Warning: these lines go beyond the depth model: 1, 10, 11, 12

    Heading  Lines  Turns     Time
        000     31     30  1:33:45
        045     23     22  1:40:37
        075     12     11  1:25:47
        120     27     26  1:42:00

    Cells: 10275 covered, 399 flagged, 70 unseen

    Shoal       Reason  Cells  Least depth       West       South       East       North
        1  too shallow    399        -0.73  412285.00  5612075.00  412460.00  5612175.00

    Warning: shoals or unknown depths keep the sonar from seeing these cells
    Patch  Cells       West       South       East       North
        1     70  412280.00  5612075.00  412465.00  5612185.00

Lengths and positions are in metres on a projected grid such as UTM, and headings are in degrees clockwise from grid north. "Swath" is the width that the line is counted on for, which is never more than the narrowest along it, shoals aside. `plan --help` and `seabed --help` list the options and their defaults.

- **The polygon** is a text file with one corner on each line, as `EASTING NORTHING` or `EASTING,NORTHING`. A `#` starts a comment.
- **The depth model** is an Esri ASCII grid that holds the whole polygon, with depths positive downward. `seabed` prints one.
- **The exit code** is 0 for a plan, even with shoals or unseen cells, 1 if every cell is flagged, 2 for a bad option or file, and 3 if the output couldn't be written.

**Lines don't go round shoals.** The plan warns where one runs over a shoal or unknown depths, and the boat has to break off there. It also warns if the straight run from one line to the next crosses or touches them.

**A cell is covered only if the lines see all of it,** though different lines may see different parts. Call a cell unsafe if it's too shallow or has no depth, inside the polygon or outside it. A line sees its swath, except abeam of a stretch that it's warned of, and behind an unsafe cell. An unflagged cell that isn't covered is counted as unseen, and listed in a patch. No lines are added for it, and it doesn't affect the choice of heading or the exit code. There are three limits:
- **Deeper ridges are taken to hide nothing.** Nor does a cell whose swath is too narrow, or anything beyond the depth model.
- **A missing depth is taken to be land.** If you know that a gap is water, fill it in the grid.
- **On a heading that's oblique to the grid,** each cell counts as the rectangle around it. That errs on the safe side, and makes the cells that border an unsafe one unseen, as in the plan above.

**No overlap is planned across a bar,** which is a strip of flagged cells that runs the whole length of the area. The swaths on each side are only counted as far as its middle. The plan warns of each line that has a bar between it and the next.

## What's proved
Your options:
- The survey is planned with the angle, width limit, overlap, minimum depth and headings that you gave. The report is given that survey, and your speed and turn time.

The cells:
- A polygon is planned only if it lies wholly on the depth model.
- Every cell that's found inside the polygon is either flagged or wholly within the swaths.
- An unflagged cell is found to be unseen just when no line of the chosen plan sees some part of it, and no other cell is. Since it's within the swaths, an unsafe cell is then in the way.
- A cell is flagged just when it has no depth, is too shallow, or has a swath too narrow for the overlap, and its reason is true. So water that's at least the minimum depth and gives a swath of 2 m is never flagged.

The plan of every heading that's tried, and not only the chosen one:
- A swath never narrows as the water deepens, and no line's swath exceeds the sonar's limit.
- No line's swath is wider than the sonar gives at any unflagged cell of the polygon that it takes in.
- Nor is it wider than the sonar gives in the water that the line crosses outside the polygon, shoals aside.
- The swaths of consecutive lines either don't meet, or overlap by the required percentage of each. That's of the swaths as they're counted, so at a bar the real ones may meet with less.
- A plan has one fewer turn than it has lines. The lines go from port to starboard, and consecutive ones run in opposite directions.
- Cells are grouped across the heading before the lines are placed. A group takes its swath and its width only from cells within a sixteenth of a cell of its port side.

The choice:
- Every heading is planned in the same way, and none of their plans has fewer lines than the chosen one.
- A tie goes to the shortest route, counting the runs between the lines, and then to the heading that was listed first.

The warnings:
- The stretches that are found for a line are exactly where it's over a cell of the depth model that's too shallow or has no depth, or runs along its side. That includes cells outside the polygon.
- Each run between lines is checked against every such cell. Whether a run touches a cell is only tested.
- Consecutive swaths of the chosen plan overlap by the required percentage, except just where a bar is found. That those are the places with a strip of flagged cells is only tested.
- A line is found to go beyond the depth model just when one of its ends is off it.

Those are proved of the plan in whole centimetres, across and along its heading, before it's printed. A cell counts as the rectangle around it that's square to the heading. The proofs are about runs that finish, and don't rule out a crash or running out of memory.

## What's only tested, or checked as it runs
- **What the proofs start from:** reading the options and the files, looking up a cell's depth, taking the tangent of the swath angle, finding the cells inside the polygon, and rotating them to a heading and the endpoints back. The last three are compared with separate geometry on generated inputs, and so are refusing an outline that meets itself and whether a run touches a cell.
- **That a heading takes no more lines than it has to.** That's compared with a full search, on small seabeds with no bars and no water outside the polygon. The spacing at those is tested by examples.
- **The lengths of the runs between lines, the times, the counts of cells, and all printing.** Printed plans, with their warnings, distances and total times, are checked against the rules on generated seabeds and polygons. On headings that run with the grid, the counts and patches are compared with a model that tries every square centimetre. Each option is followed to the output by examples.
- **Gathering flagged cells into shoals, and unseen ones into patches,** which is compared with a plain model.
- **The made-up seabed,** mostly by examples.
- **That there's always room for the next line, and that each line has some seabed to cover.** Both are tested, and checked on every run.
