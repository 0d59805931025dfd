#!/bin/sh
# Tests the output and exit codes of the built program, $PROGRAM. It runs in an empty folder.
set -e

# Runs a command, saves what it prints in the files out and err, and checks its exit code.
expect_exit() {
  expected_code=$1
  shift
  code=0
  "$@" > out 2> err || code=$?
  if [ "$code" != "$expected_code" ]; then
    echo "$*: expected exit code $expected_code, but got $code: $(cat err)"
    exit 1
  fi
}

expect_text() {
  grep -qF -- "$2" "$1" || { echo "expected '$2' in $1, but got: $(cat "$1")"; exit 1; }
}

printf '0 0\n100 0\n100 40\n0 40\n' > area
printf 'ncols 5\nnrows 2\nxllcorner 0\nyllcorner 0\ncellsize 20\n' > depths
printf '10 10 10 10 10\n10 10 10 10 10\n' >> depths
sonar='--angle 90 --max-width 100 --overlap 0'

expect_exit 0 "$PROGRAM" plan area --depths depths $sonar
expect_text out 'Heading 090: 2 lines, 1 turn'

expect_exit 1 "$PROGRAM" plan area --depths depths $sonar --min-depth 11
expect_text out 'too shallow'

expect_exit 2 "$PROGRAM" plan missing --depths depths $sonar
expect_text err 'no such file or folder'

# /dev/full takes no output, like a disk that has filled up.
if [ -c /dev/full ]; then
  to_full_disk() { "$@" > /dev/full; }
  expect_exit 3 to_full_disk "$PROGRAM" plan area --depths depths $sonar
  expect_text err 'the output is incomplete'
  expect_exit 3 to_full_disk "$PROGRAM" seabed area --seed 1
fi

expect_exit 0 "$PROGRAM" --help
expect_text out usage
