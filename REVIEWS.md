# Reviews

## 2027-01-07, at 065995e: no bug found

### What I tried
- About 17,000 random small plans against a separate checker: ragged polygons, banks, bars, gaps, cells from 1 cm to 10 m, and overlaps up to 99%, mostly with infill and run-ins. It checked coverage, swaths, overlap, directions, run-ins, times and warnings. On headings that run with the grid, it also checked the blocks, their order and the number of unseen cells.
- The edges of `--run-in`, `--infill`, `--speed` and `--turn-time`, and the corners of the chart.
- Files that were cut short, doubled, empty, piped or had CR LF line ends, odd numbers in a grid, and a full disk.
- Noisy flats, sand waves, a river and a long channel of 4 million cells, which each took under 10 s with infill. 25 million cells with infill and 10 km run-ins took 58 s.

### For the owner to decide
These follow the rules as they're written, but could hurt a user. The worst is first. Unless it says otherwise, each has 10 m cells, a polygon that's the whole grid, and `--angle 90 --max-width 200 --overlap 20 --headings 0`. Rows go from north to south.

1. **Seabed behind a submerged ridge counts as covered, with no warning.** Take ten rows of `40 40 40 40 40 40 10 40 40 40`, with `--angle 160`. The one line is at easting 50, and the plan says "100 covered". The ridge is in the way of every beam to the 30 cells east of it. You settled that ridges hide nothing, but only README.md tells a user so.
2. **A heading that sees little can win by seconds.** Take seven rows of `50 50 50 50 -1 50 50 50 50` and then one that's all 50, with `--headings 0,90`. Each needs one line. Heading 000 wins by 4 s, runs along the breakwater, and covers 9 cells, where 090 covers 64. The unseen cells are listed, but nothing shows that another heading is better, and the exit code is 0.
3. **A run-in can begin on land when another heading's wouldn't.** Take four rows of `20 20 20 20` and then four of `-1 -1 -1 -1`, a polygon round just the water, and `--run-in 30 --headings 0,180`. Heading 000 wins the tie, and its whole run-in is ashore. That's warned of, but the total time is for a route that can't be sailed, as it is when a line crosses a shoal.
4. **A missing depth can be read as deep water.** With `NODATA_value 999.9`, a cell written as `999.900024`, which is the same number in single precision, is taken to be 999.9 m deep and counts as covered. I had no real exporter to try, so I don't know that one writes this.
5. **Two outlines in one file can be read as one.** On a 200 m square of 20 m water, give the corners `0 0`, `200 0`, `200 200`, `0 200`, a blank line, and then an island, `80 120`, `120 120`, `120 80`, `80 80`. The plan counts 296 cells and not 384, with no warning, since it joins the two and leaves out a wedge. If each outline repeats its first corner, the file is refused.
6. **With infill, the heading with the fewest lines is often not the quickest.** On examples/approach.txt with seeds 1 to 8, the default headings and `--angle 130 --max-width 150 --overlap 20 --infill 15`, another heading was quicker for four seeds, by up to 8 minutes. The table of headings shows it.

## 2027-01-07, at 26d4d77: one bug

### What I tried
I looked where the review above didn't.
- About 14,800 random plans of up to 70 by 70 cells, half with infill. Each was compared with itself moved across the chart, with its outline written another way, with one heading at a time, and turned a quarter turn with its grid. Half a million points were checked in true geometry, mostly on oblique headings: each that wasn't flagged or in a patch's rectangle was in some line's sight.
- `seabed`, on 1,500 pairs of overlapping areas, with the extremes of its options and of the chart. They all agreed.
- Grids of 4 million cells of 0.1 m to 1 m under wide swaths: a deep corridor, dropouts, boulders, rings and a beach. Each took under 20 s with infill. With 5 m cells, 180 headings with infill took 121 s and 0.5 GB.
- Pipes that stall for two minutes, circles of up to 100,000 corners, and repeated options.
- Whether a heading takes more lines than it has to when there's water outside the polygon, which README.md says isn't compared with a full search. That found the bug.

### Bug: shallow water that no line would cross adds lines, and can change the heading
**Input.** The polygon is a C that opens to the east. The water is all 50 m deep, but for one cell of 3 m in the bay, at eastings 170 to 180. That cell is 140 m outside the polygon.

    printf '0 0\n400 0\n400 100\n20 100\n20 400\n400 400\n400 500\n0 500\n' > area
    awk 'BEGIN {
      print "ncols 40\nnrows 50\nxllcorner 0\nyllcorner 0\ncellsize 10"
      for (i = 0; i < 2000; i++) print (i == 24 * 40 + 17 ? 3 : 50)
    }' > depths
    tmp/main plan area --depths depths --angle 90 --max-width 200 --overlap 20 --headings 0

**The right answer** is 5 lines, such as the ones that it prints if that cell is 50 m deep too. They're at eastings 50, 130, 210, 290 and 370, have swaths of 100 m, and take 0:22:16. None comes within 30 m of the cell, so they keep every rule on this grid as well. SPEC.md asks for the fewest turns, and README.md says that a heading takes no more lines than it has to. NOTES.md lets nearby swaths narrow toward outside water "where a line would run over it", and none of these does.

**What it did.** It printed 9 lines, which take 0:39:12. It put two of them over the cell, with swaths of 6 m.
- With `--overlap 50` it prints 17 lines where 7 would do. With `--overlap 0` it prints 6 where 4 would do.
- With `--headings 0,90` it chooses 090, with 6 lines, though 000 needs only 5. That breaks rule 6 in NOTES.md.
- It happens on made-up seabeds too, though by less. On an L and a U that were 900 m square, with 10 m cells and seeds 1 to 60, I found a sound plan with one line fewer for 12 of the 120. That wasn't a full search.

No seabed is missed. The cost is boat time.

### For the owner to decide
1. **A line over water that's flagged "swath too narrow" is counted on for its whole swath.** With 10 m cells, take a row that's all 50 and then eight of `50 50 50 50 0.02 50 50 50 50`, a polygon that's the whole grid, and `--angle 90 --max-width 200 --overlap 60 --min-depth 0 --headings 0`. The one line runs over 2 cm of water for 80 m of its 90, with a swath of 100 m, and the plan says "73 covered". The shoal is listed, but the line isn't warned of. You settled that such a cell hides nothing. It takes a tiny minimum depth, or a narrow angle and an overlap near 99%.
2. **An option that's given twice keeps its last value, without a word.** So `--headings 0 --headings 90` tries only 090, as the table of headings shows.
3. **A polygon that's exactly the grid's outline can be refused.** Take 3 by 3 cells of 0.25 m, with `xllcenter` and `yllcenter` 100.25, and the square from 100.125 to 100.875. The origin rounds down and the far corner rounds up, so "the polygon goes beyond the depth model".
