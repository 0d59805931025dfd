# Seabed survey line planner

`survey` plans parallel sonar lines over a polygon of seabed. It tries each heading, spaces the lines by the narrowest swath along each one, and chooses the plan with the fewest lines and turns. A tie goes to the fewest unseen cells, then to the shortest route, and then to the heading that was listed first. It can space the main lines for deep water, and go back over the banks with short infill lines, and it can give each line a run-in. It prints the lines and the total time, flags the shoals that can't be covered, and lists the seabed that they hide from the sonar.

## Running it
Build it with `stet build`, which writes tmp/main. Then make a practice seabed from a seed, and plan it:

    tmp/main seabed examples/approach.txt --seed 9 > tmp/depths.asc
    tmp/main plan examples/approach.txt --depths tmp/depths.asc \
      --angle 130 --max-width 150 --overlap 20 --headings 0,45,75,120 --min-depth 4

That prints:

    Heading 075: 12 lines, 11 turns
    Distance: 11239.63 m on lines, 300.74 m between them
    Total time: 1:25:47

    Line  Course    Start E     Start N      End E       End N  Length  Swath
       1     075  411947.11  5612289.43  412818.50  5612522.92  902.13  86.54
       2     255  412859.27  5612464.09  411957.62  5612222.49  933.45  82.86
       3     075  411966.45  5612161.88  412873.09  5612404.82  938.62  71.96
       4     255  412880.97  5612362.73  411973.42  5612119.55  939.57  42.24
       5     075  411980.06  5612094.77  412886.94  5612337.77  938.88  25.98
       6     255  412889.59  5612321.54  411982.71  5612078.54  938.88  17.14
       7     075  411985.01  5612064.96  412893.14  5612308.30  940.17  17.14
       8     255  412896.36  5612294.93  411986.97  5612051.26  941.47  17.28
       9     075  411988.10  5612037.09  412898.40  5612281.01  942.41  17.78
      10     255  412901.99  5612267.58  411991.70  5612023.67  942.41  17.14
      11     075  411992.41  5612009.63  412903.05  5612253.63  942.76  17.28
      12     255  412902.59  5612240.34  411995.71  5611997.34  938.88  17.28

    Warning: these lines run over shoals or unknown depths, this far from their starts
    Line    From      To
       7  377.15  429.33
       8  477.97  607.78
       9  322.73  479.27
      10  462.19  629.69
      11  306.95  484.11
      12  457.36  640.64

    Warning: these lines go beyond the depth model: 1, 10, 11, 12

    Heading  Lines  Turns     Time
        000     31     30  1:33:45
        045     23     22  1:40:37
        075     12     11  1:25:47
        120     27     26  1:42:00

    Cells: 10275 covered, 399 flagged, 70 unseen

    Shoal       Reason  Cells  Least depth       West       South       East       North
        1  too shallow    399        -0.73  412285.00  5612075.00  412460.00  5612175.00

    Warning: shoals or unknown depths keep the sonar from seeing these cells
    Patch  Cells       West       South       East       North
        1     70  412280.00  5612075.00  412465.00  5612185.00

Lengths and positions are in metres on a projected grid such as UTM, and headings are in degrees clockwise from grid north. "Swath" is the width that the line is counted on for, which is never more than the narrowest along it, shoals aside. `plan --help` and `seabed --help` list the options and their defaults.

- **The polygon** is a text file with one corner on each line, as `EASTING NORTHING` or `EASTING,NORTHING`. A `#` starts a comment. A file holds only one outline, so it's refused if a blank line has corners both before and after it. Outlines with no blank line between them are read as one. An island belongs in the depth model.
- **The depth model** is an Esri ASCII grid that holds the whole polygon, with depths positive downward. A cell has no depth if it equals `NODATA_value` once both are rounded to single precision. `seabed` prints one.
- **The exit code** is 0 for a plan, even with shoals or unseen cells, 1 if every cell is flagged, 2 for a bad option or file, and 3 if the output couldn't be written.

**Lines don't go round shoals.** The plan warns where one runs over a shoal or unknown depths, and the boat has to break off there. It also warns if the straight run from one line to the next crosses or touches them.

**A cell is covered only if the lines see all of it,** though different lines may see different parts. Call a cell unsafe if it's too shallow or has no depth, inside the polygon or outside it. A line sees its swath, except abeam of a stretch that it's warned of, and behind an unsafe cell. An unflagged cell that isn't covered is counted as unseen, and listed in a patch. No lines are added for it, and it doesn't affect the exit code. It only affects the choice between headings with equally few lines, so the chosen one may see less than one with more lines. There are three limits:
- **Deeper ridges are taken to hide nothing.** Nor does a cell whose swath is too narrow, or anything beyond the depth model.
- **A missing depth is taken to be land.** If you know that a gap is water, fill it in the grid.
- **On a heading that's oblique to the grid,** each cell counts as the rectangle around it. That errs on the safe side, and makes the cells that border an unsafe one unseen, as in the plan above.

**No overlap is planned across a bar,** which is a strip of flagged cells that runs the whole length of the area. The swaths on each side are only counted as far as its middle. The plan warns of each line that has a bar between it and the next.

**Shallow water outside the polygon only narrows swaths if a line would cross it** with too wide a swath, as one may in a bay of the outline. Running along a cell's side isn't crossing it. If any line would, that heading's swaths narrow for all the outside water that its lines could cross, and the lines may then not be the fewest possible. With infill, that applies to the main lines and to each block separately.

## Infill
One bank tightens every line that passes it, from end to end. With `--infill METRES`, the main lines are spaced for water of at least that depth, and short lines go back over the rest. Adding `--infill 15` to the plan above takes it from 1:25:47 to 1:17:57, which saves 7 minutes 50 seconds:

    Heading 075: 15 lines, 14 turns
    Infill: 9 lines in 1 block
    Distance: 9144.58 m on lines, 724.86 m between them
    Total time: 1:17:57

    Line  Course    Start E     Start N      End E       End N  Length  Swath  Block
       1     075  411947.11  5612289.43  412818.50  5612522.92  902.13  86.54   main
     ...
       6     255  412905.60  5612254.13  411992.46  5612009.45  945.35  64.62   main
       7     075  412197.68  5612187.31  412463.69  5612258.58  275.39  47.46      1
     ...
      15     075  412194.28  5612052.67  412553.01  5612148.79  371.38  17.28      1

- **The main lines** are those that the heading would have if `--min-depth` were the infill depth, and there may be none. They aren't counted on over shallower water, abeam of it or behind it. Flags and warnings still go by your real minimum depth.
- **The blocks** are the unflagged cells that the main lines don't cover, grown by the overlap percentage of the swath at the infill depth, in whole cells. Each is planned on the same heading as if it were the whole polygon, with that swath as its width limit. A cell that the main lines don't cover is unseen unless its own block's lines see all of it.
- **The route** runs the main lines, and then whichever block starts nearest, until all are done. A run to a block is a turn like any other. The bar warning is only given between two main lines, for a bar of flagged cells.
- **The infill depth** can be up to 20,000 m, and is refused if a cell of that depth would be flagged.

It has these limits:
- **Infill can be slower,** as it is where banks run the whole length and are run twice, or where many small ones each add turns. `--infill 18` takes the plan above to 1:31:52. Compare a few depths, and a plan without it.
- **The heading is still chosen by its number of lines,** however short they are. So look at the times in the table of headings.
- **Infill lines may also cross shoals,** and so may the runs to the blocks. They're warned of, and don't go round.
- **Planning takes longer.** On four cores, 4 million cells take 5 to 10 seconds on the default headings, and 100 million take about 7 minutes and 7 GB or more. That can double if every heading ties for the fewest lines.

## Run-ins
The boat has to be steady on its course before a line starts. With `--run-in METRES`, from 0 to 10,000, every line has a straight run-in of that length that leads up to its start. Adding `--run-in 50` to the first plan above prints:

    Heading 075: 12 lines, 11 turns
    Distance: 11239.63 m on lines, 667.65 m between them, 600.00 m on run-ins
    Total time: 1:32:02

    Line  Course   Run-in E    Run-in N    Start E     Start N      End E       End N  Length  Swath
       1     075  411898.81  5612276.49  411947.11  5612289.43  412818.50  5612522.92  902.13  86.54
       2     255  412907.56  5612477.03  412859.27  5612464.09  411957.62  5612222.49  933.45  82.86
     ...
      12     255  412950.89  5612253.28  412902.59  5612240.34  411995.71  5611997.34  938.88  17.28
     ...

    Warning: the run-ins to these lines go beyond the depth model: 1, 2, 3, 4, 5, 6, 7, 8, 9, 10, 11, 12

- **Each heading keeps its lines,** in the same order, with infill or without. The sonar isn't counted on along a run-in.
- **The run from a line** goes straight to where the next run-in begins, at "Run-in E" and "Run-in N", and is still one turn. The distance "between them" is those runs alone.
- **Run-ins go at the boat's speed,** and count in every time. The new runs may settle a tie between headings differently.
- **Run-ins don't go round shoals either.** The plan warns of each one that crosses or touches a shoal or unknown depths, and of each one that goes beyond the depth model. Nothing is known of the water there, so use a model that reaches well past the polygon. One from `seabed` only just holds it.

## What's proved
These rules are proved of the plan before it's printed, in whole centimetres across and along its heading. A cell counts as the rectangle around it that's square to the heading. The proofs don't rule out a crash or running out of memory.

Your options:
- The survey is planned with the angle, width limit, overlap, minimum depth, headings, infill depth and run-in that you gave. The report is given that survey, and your speed and turn time.

The cells:
- A position is rounded to the nearest centimetre, and a half goes east or north. Reading its digits is only tested.
- A polygon is planned only if it lies wholly on the depth model, once its corners are in whole centimetres. It's only tested that one that's within the model as your files write them is never refused.
- Every cell inside the polygon is either flagged or wholly within the swaths. Finding those cells is only tested.
- A cell is flagged exactly when it has no depth, is too shallow, or has a swath too narrow for the overlap, and the reason given is true. So water that's at least the minimum depth and gives a swath of 2 m is never flagged.
- Without infill, an unflagged cell is unseen exactly when some part of it is seen by no line. That only happens where an unsafe cell is in the way.
- With infill, it's unseen exactly when the main lines don't cover it and its own block's lines don't see all of it.

The lines of every heading that's tried:
- The sonar's swath never narrows as the water deepens, and no line's swath exceeds the sonar's limit.
- A plan has one fewer turn than it has lines. The first line runs on the heading, and each of the others runs the opposite way to the one before.

Without infill:
- No line's swath is wider than the sonar gives at any unflagged cell of the polygon that it takes in.
- Nor is it wider than the sonar gives at any cell that the line runs through, even outside the polygon, shoals aside.
- If no line crosses outside water with too wide a swath when that water is ignored, those are the heading's lines.
- The lines go from port to starboard. Neighbouring swaths either don't meet, or overlap by the required percentage of each. That's of the swaths as they're counted, so at a bar the real ones may meet with less.
- Lines are placed by strips of cells that run along the heading. A strip takes its swath and its width only from cells that are in line with each other, to a sixteenth of a cell.

With infill:
- The main lines are those of a plan whose minimum depth is the infill depth, so the rules without infill hold of them for water that deep.
- The main lines only cover a cell if it's at least the infill depth, and they see all of it without being over anything shallower or looking across it. Every other unflagged cell is in just one block, and is wholly within that block's swaths.
- No infill swath is wider than the sonar gives at the infill depth, at any cell of its block that it takes in, or at any cell that its line runs through, shoals aside.
- If none of a block's lines crosses water outside it with too wide a swath when that water is ignored, those are the block's lines.
- Each block's lines go from port to starboard, and neighbouring swaths either don't meet or overlap by the required percentage. That they always meet is only tested.

The run-ins:
- On every heading, every line has a run-in of just the length that you gave, in line with it and ending at its start.
- Run-ins don't change a heading's lines, their order or their blocks, or which cells it covers.

The choice of heading:
- Every heading is planned in the same way, and none of their plans has fewer lines than the chosen one.
- None with as few lines has fewer unseen cells, with infill or without.
- If those are equal too, the shortest route wins, counting the runs between the lines and any run-ins, and then the heading that was listed first.

The warnings, though getting them into the printed report is only tested:
- A line is warned of exactly the stretches where it's over an unsafe cell or runs along its side. That includes cells outside the polygon.
- A run-in that's longer than 0 is warned of exactly when it crosses or touches an unsafe cell.
- Each run between lines is checked against every unsafe cell.
- A line, or a run-in that's longer than 0, is said to go beyond the depth model exactly when one of its ends is off it.
- Without infill, the bar warning lists exactly the neighbouring swaths that don't overlap by the required percentage. That there's a strip of flagged cells between them is only tested.

Several of those rules share two gaps:
- **The runs between lines.** Each should go straight from a line's end to where the next run-in begins. Where it goes, how long it is and whether it touches a cell are only tested. The tie between headings and the warning about runs depend on those.
- **The water that a line runs through** means the cells of the depth model that it goes inside. The rules on a swath's width say nothing of water beyond the model, or of a cell outside the polygon or the block whose side the line runs exactly along.

## What's only tested, or checked as it runs
- **What the proofs start from:** reading the options and the files, looking up a cell's depth, taking the tangent of the swath angle, finding the cells inside the polygon, and rotating them to a heading and the endpoints back. The last three are compared with separate geometry on generated inputs, and so are refusing an outline that meets itself and whether a run touches a cell.
- **That ignoring outside water leaves each swath as wide as the polygon's own cells allow, and that a heading takes no more lines than it has to.** Those are compared with a full search, on small seabeds with no bars and no water outside the polygon. The spacing at those is tested by examples. Where a line would cross outside water, there may be more lines than there have to be.
- **The lengths of the runs between lines, the times, the counts of cells, and all printing.** Printed plans, with their run-ins, warnings, distances and total times, are checked against the rules on generated seabeds and polygons. On headings that run with the grid, the counts and patches are compared with a model that tries every square centimetre. Each option is followed to the output by examples.
- **Gathering flagged cells into shoals, and unseen ones into patches,** which is compared with a plain model.
- **How far infill reaches into the main coverage, which cells make a block, and that a block gets just the lines that it would as a polygon.** Those are compared with a slow model, and printed plans are checked against the rules on generated seabeds.
- **That the nearest block is run next,** which is compared with trying every block, **and the bar warnings with infill,** which are checked on generated harbours.
- **The made-up seabed,** mostly by examples.
- **That there's always room for the next line, and that each line has some seabed to cover.** Both are tested, and checked on every run.
