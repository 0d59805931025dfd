#!/bin/sh
# Makes and plans the largest seabed, of 100 million cells, with the built program in $PROGRAM.
# It takes about two minutes, 6 GB of memory and 600 MB of disk.
set -e

folder=$(mktemp -d)
trap 'rm -r "$folder"' EXIT
printf '0 0\n10000 0\n10000 10000\n0 10000\n' > "$folder/square"
"$PROGRAM" seabed "$folder/square" --seed 1 --cell 1 > "$folder/depths"
"$PROGRAM" plan "$folder/square" --depths "$folder/depths" \
  --angle 130 --max-width 150 --overlap 20 > "$folder/out"
head -3 "$folder/out"
awk '$1 == "Cells:" { counted = $2 + $4 + $6 } END { exit counted != 100000000 }' "$folder/out"

# Infill takes minutes on the default headings, so this tries one.
"$PROGRAM" plan "$folder/square" --depths "$folder/depths" \
  --angle 130 --max-width 150 --overlap 20 --headings 0 --infill 10 > "$folder/out"
head -4 "$folder/out"
awk '$1 == "Cells:" { counted = $2 + $4 + $6 } END { exit counted != 100000000 }' "$folder/out"

# So does this, with the longest run-ins.
"$PROGRAM" plan "$folder/square" --depths "$folder/depths" \
  --angle 130 --max-width 150 --overlap 20 --headings 0 --infill 10 --run-in 10000 > "$folder/out"
head -4 "$folder/out"
awk '$1 == "Cells:" { counted = $2 + $4 + $6 } END { exit counted != 100000000 }' "$folder/out"
