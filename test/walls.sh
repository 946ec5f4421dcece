#!/bin/sh
# Runs large measured rooms through the built program, $PROGRAM. It runs in an empty folder.
set -eu
. "$(dirname "$0")/expect.sh"

list_cuts() { timeout 60 "$PROGRAM" plan --cuts; }

expect_too_large() {
  expect_exit 2 list_cuts
  expect_text err 'too large: a floor can have at most 3000000 pieces'
  [ ! -s out ]
}

expect_every_piece_listed() {
  expect_exit 0 list_cuts
  for wood in maple cherry walnut; do
    listed=$(awk -v wood=$wood '$2 == wood { count += $1 } END { print count }' out)
    expect_text err "$wood: $listed (0 whole, $listed cut)"
  done
}

# A comb with this side, and this many teeth of this length. Teeth and gaps are 1 mm wide. Its
# handle is a right triangle of the given size.
comb() {
  awk -v side="$1" -v teeth="$2" -v end="$(($3 / 2))" -v handle="$4" 'BEGIN {
    printf "side %d\nwalls %d,%d %d,%d", side, -end, 2 * teeth - 1, -end, -handle
    printf " %d,%d", handle - end, -handle
    for (y = 0; y < 2 * teeth; y += 2) {
      printf " %d,%d %d,%d %d,%d %d,%d", 1 - end, y, end, y, end, y + 1, 1 - end, y + 1
    }
  }' > plan
}

# The last has the area of fewer than 3000000 pieces, but its cut ones count in full.
for length in 1000000 20000 16115; do
  printf 'side 10\nwalls %s\n' "0,0 $length,0 $length,$length 0,$length" > plan
  expect_too_large
done

# About a hundred walls pass through each piece, so following them all would take minutes.
# The second is only too large with the whole pieces in its handle.
comb 100 7500 2000000 1
expect_too_large
comb 100 4000 2000000 170000
expect_too_large

# These 200,000 walls can't be checked in time by trying every pair.
comb 1000 50000 200 1
expect_every_piece_listed

# Only the pieces count, and not the width or the height.
printf 'side 100\nwalls -1000000,-1000000 1000000,999950 1000000,1000000\n' > plan
expect_every_piece_listed
