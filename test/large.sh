#!/bin/sh
# Runs $PROGRAM on large inputs of each kind. slow/largest.sh has the largest seabed.
set -e

# Plans an area, and checks that the plan has a row for each line and accounts for every cell.
expect_plan() {
  cells=$1
  shift
  "$PROGRAM" plan "$@" > out
  awk -v cells="$cells" '
    NR == 1 { gsub(",", ""); lines = $3; turns = $5 }
    NF == 8 && $1 == rows + 1 && $2 ~ /^[0-9]/ { rows++ }
    $1 == "Cells:" { counted = $2 + $4 + $6 }
    END { exit !(lines > 0 && rows == lines && turns == lines - 1 && counted == cells) }
  ' out || { echo "a wrong plan for $*:"; head -3 out; grep Cells: out; exit 1; }
}

# Ten kilometres square, in 4 million cells.
printf '0 0\n10000 0\n10000 10000\n0 10000\n' > square
"$PROGRAM" seabed square --seed 1 > depths
expect_plan 4000000 square --depths depths --angle 130 --max-width 150 --overlap 20

# The largest overlap and the shallowest water take the most lines.
expect_plan 4000000 square --depths depths --angle 130 --max-width 150 --overlap 99 \
  --min-depth 0 --headings 30

# Every third row and a tenth of the rest have no depth. One line looks across all of them, on a
# heading that's nearly square to the rows. Then thousands of lines look past them.
awk 'BEGIN {
  print "ncols 2000\nnrows 2000\nxllcorner 0\nyllcorner 0\ncellsize 5"
  for (row = 0; row < 2000; row++) {
    for (column = 0; column < 2000; column++) {
      printf "%d ", (row % 3 == 0 || (row * 7 + column) % 10 == 0) ? -9999 : 900
    }
    print ""
  }
}' > gaps
expect_plan 4000000 square --depths gaps --angle 170 --max-width 20000 --overlap 20 --headings 0.01
expect_plan 4000000 square --depths gaps --angle 130 --max-width 150 --overlap 99 --headings 30

# A saw-toothed outline with 100,000 corners, which runs through 20,000 cells, at every degree.
awk 'BEGIN { for (i = 0; i <= 100000; i++) print 49 - i % 2, i / 10; print 0, 10000; print 0, 0 }' > saw
expect_plan 20000 saw --depths depths --angle 130 --max-width 150 --overlap 20 \
  --headings "$(seq -s , 0 179)"

# The same outline lying east and west takes under a second too. Comparing every pair of its edges
# would take over a minute.
awk '{ print $2, $1 }' saw > level_saw
timeout 20 "$PROGRAM" plan level_saw --depths depths --angle 130 --max-width 150 --overlap 20 > out ||
  { echo "the level outline wasn't planned in 20 s"; exit 1; }
expect_plan 20000 level_saw --depths depths --angle 130 --max-width 150 --overlap 20
