#!/bin/sh
# Lays the largest floors that are allowed, which takes a few minutes and about 3 GB.
# Run it as `PROGRAM=tmp/tumble slow/largest.sh`.
set -eu

expect_walnut() {
  summary=$("$PROGRAM" - -o /dev/null 2>&1) || { echo "$summary"; exit 1; }
  echo "$summary" | grep -qx "walnut: $1" || { echo "expected $1 of walnut: $summary"; exit 1; }
}

echo 'room 1000 1000' | expect_walnut 1000000

# No floor that's allowed has a longer edge than this strip.
printf 'start 0,0\nwalk 3000000 ne\nwalk 1 n\nwalk 3000000 sw\nwalk 1 s\n' | expect_walnut 3000000

printf 'side 10\nwalls 0,0 16105,0 16105,16105 0,16105\n' |
  expect_walnut '999750 (997353 whole, 2397 cut)'

# A margin takes the most work if it covers the floor, and has to cut back a hint.
printf 'room 1000 1000\nmargin 1000000000\nhint 1000,700 9999\n' | expect_walnut 1000000
