#!/bin/sh
# Runs $PROGRAM with --infill on ten kilometres square, in 4 million cells.
set -e

# Checks that the plan has a row for each line, and accounts for every infill line and every cell.
expect_plan() {
  "$PROGRAM" plan square --angle 130 "$@" > out
  awk '
    NR <= 2 { gsub(",", "") }
    NR == 1 { lines = $3; turns = $5 }
    NR == 2 { infill = $2; blocks = $5 }
    NF == 9 && $1 == rows + 1 { rows++; main += $9 == "main"; last = $9 }
    $1 == "Cells:" { counted = $2 + $4 + $6 }
    END {
      exit !(rows == lines && turns == lines - 1 && main + infill == lines && last == blocks &&
        counted == 4000000)
    }
  ' out || { echo "a wrong plan for $*:"; head -4 out; grep Cells: out; exit 1; }
}

printf '0 0\n10000 0\n10000 10000\n0 10000\n' > square
"$PROGRAM" seabed square --seed 1 > depths

# The main lines cover most of the seabed, and then little of it.
expect_plan --depths depths --max-width 150 --overlap 20 --infill 8
expect_plan --depths depths --max-width 150 --overlap 20 --infill 25

# The longest run-ins add two columns and leave the lines as they were.
"$PROGRAM" plan square --angle 130 --depths depths --max-width 150 --overlap 20 --infill 25 \
  --headings "$(awk 'NR == 1 { print $2 + 0 }' out)" --run-in 10000 > led_in
awk 'NF == 9 && $1 == rows + 1 { rows++; $1 = $1; print }' out > lines
awk 'NF == 11 && $1 == rows + 1 { rows++; print $1, $2, $5, $6, $7, $8, $9, $10, $11 }' led_in |
  cmp - lines || { echo "the run-ins changed the lines"; exit 1; }

# A small bank in every sixth row and column makes over 100,000 blocks to put in order.
awk 'BEGIN {
  print "ncols 2000\nnrows 2000\nxllcorner 0\nyllcorner 0\ncellsize 5"
  for (row = 0; row < 2000; row++) {
    for (column = 0; column < 2000; column++) printf "%d ", (row % 6 || column % 6) ? 20 : 5
    print ""
  }
}' > banks
expect_plan --depths banks --max-width 12 --overlap 0 --headings 0 --infill 10
grep -q 'in 111,556 blocks' out || { echo "each bank isn't a block: $(sed -n 2p out)"; exit 1; }
