#!/bin/sh
# Runs $PROGRAM on 4 million cells where every heading ties with one line, so that each has its
# unseen cells counted. Headings 000 and 180 run along a row of rocks.
set -e

printf '0 0\n10000 0\n10000 10000\n0 10000\n' > square
awk 'BEGIN {
  print "ncols 2000\nnrows 2000\nxllcorner 0\nyllcorner 0\ncellsize 5"
  for (row = 0; row < 2000; row++) {
    for (column = 0; column < 2000; column++) printf "%d ", (row % 2 || column != 1000) ? 5000 : -1
    print ""
  }
}' > rocks

expect_tie() {
  headings=$1
  shift
  "$PROGRAM" plan square --depths rocks --angle 130 --max-width 20000 --overlap 20 "$@" > out
  awk -v headings="$headings" '
    NR == 1 { chosen = $2 }
    NF == 4 && $2 == 1 && $3 == 0 { tied++ }
    $1 == "Cells:" { unseen = $6 }
    END { exit !(tied == headings && chosen == "090:" && unseen == 1000) }
  ' out || { echo "a wrong plan for $*:"; head -3 out; grep Cells: out; exit 1; }
}

expect_tie 12
expect_tie 4 --headings 0,180,90,270 --infill 6000
