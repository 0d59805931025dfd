# Reviews

## 2027-01-07, at 065995e: no bug found

### What I tried
- About 17,000 random small plans against a separate checker: ragged polygons, banks, bars, gaps, cells from 1 cm to 10 m, and overlaps up to 99%, mostly with infill and run-ins. It checked coverage, swaths, overlap, directions, run-ins, times and warnings. On headings that run with the grid, it also checked the blocks, their order and the number of unseen cells.
- The edges of `--run-in`, `--infill`, `--speed` and `--turn-time`, and the corners of the chart.
- Files that were cut short, doubled, empty, piped or had CR LF line ends, odd numbers in a grid, and a full disk.
- Noisy flats, sand waves, a river and a long channel of 4 million cells, which each took under 10 s with infill. 25 million cells with infill and 10 km run-ins took 58 s.

### For the owner to decide
These follow the rules as they're written, but could hurt a user. The worst is first. Unless it says otherwise, each has 10 m cells, a polygon that's the whole grid, and `--angle 90 --max-width 200 --overlap 20 --headings 0`. Rows go from north to south.

1. **Seabed behind a submerged ridge counts as covered, with no warning.** Take ten rows of `40 40 40 40 40 40 10 40 40 40`, with `--angle 160`. The one line is at easting 50, and the plan says "100 covered". The ridge is in the way of every beam to the 30 cells east of it. You settled that ridges hide nothing, but only README.md tells a user so.
2. **A heading that sees little can win by seconds.** Take seven rows of `50 50 50 50 -1 50 50 50 50` and then one that's all 50, with `--headings 0,90`. Each needs one line. Heading 000 wins by 4 s, runs along the breakwater, and covers 9 cells, where 090 covers 64. The unseen cells are listed, but nothing shows that another heading is better, and the exit code is 0.
3. **A run-in can begin on land when another heading's wouldn't.** Take four rows of `20 20 20 20` and then four of `-1 -1 -1 -1`, a polygon round just the water, and `--run-in 30 --headings 0,180`. Heading 000 wins the tie, and its whole run-in is ashore. That's warned of, but the total time is for a route that can't be sailed, as it is when a line crosses a shoal.
4. **A missing depth can be read as deep water.** With `NODATA_value 999.9`, a cell written as `999.900024`, which is the same number in single precision, is taken to be 999.9 m deep and counts as covered. I had no real exporter to try, so I don't know that one writes this.
5. **Two outlines in one file can be read as one.** On a 200 m square of 20 m water, give the corners `0 0`, `200 0`, `200 200`, `0 200`, a blank line, and then an island, `80 120`, `120 120`, `120 80`, `80 80`. The plan counts 296 cells and not 384, with no warning, since it joins the two and leaves out a wedge. If each outline repeats its first corner, the file is refused.
6. **With infill, the heading with the fewest lines is often not the quickest.** On examples/approach.txt with seeds 1 to 8, the default headings and `--angle 130 --max-width 150 --overlap 20 --infill 15`, another heading was quicker for four seeds, by up to 8 minutes. The table of headings shows it.
