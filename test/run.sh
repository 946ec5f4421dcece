#!/bin/sh
# Tests the output and exit codes of the built program, $PROGRAM. It runs in an empty folder.
set -eu
. "$(dirname "$0")/expect.sh"

# The ways to give the program a plan. Each takes the plan's file, and then the options.
ways='named redirected writable partly_read piped'
named() { "$PROGRAM" "$@"; }
redirected() { plan=$1; shift; "$PROGRAM" - "$@" < "$plan"; }
writable() { plan=$1; shift; "$PROGRAM" - "$@" <> "$plan"; }
partly_read() { plan=$1; shift; { read -r title; "$PROGRAM" - "$@"; } < "$plan"; }
piped() { plan=$1; shift; cat "$plan" | "$PROGRAM" - "$@"; }

printf '# The hall\nroom 8 6\n' > hall
expect_exit 0 "$PROGRAM" hall -o hall.svg
expect_text err 'walnut: 48'
expect_text hall.svg 'walnut: 48'

# However the plan is given, it's safe from the picture under any name, and an old picture isn't.
ln -s hall link
ln hall twin
cp hall original
for way in $ways; do
  for name in hall ./hall "$PWD/hall" link twin; do
    expect_exit 2 "$way" hall -o "$name"
    expect_text err 'would overwrite the plan'
    cmp "$name" original
  done

  expect_exit 0 "$way" hall -o hall.svg
  expect_text err 'walnut: 48'
  expect_exit 0 "$way" hall
  cmp out hall.svg
  "$way" hall -o /dev/stdout 2> err | cmp - hall.svg
done

# Whatever keeps the picture from being written, a good plan isn't blamed.
ln -s loop loop
for way in $ways; do
  for picture in . nowhere/hall.svg hall/hall.svg loop loop/hall.svg "$(printf '%0300d' 0)"; do
    expect_exit 3 "$way" hall -o "$picture"
    expect_text err "the picture wasn't written"
  done
done

printf 'start 0,0\nwalk 300 n\nwalk 300 se\nwalk 300 sw\n' > wedge
expect_exit 1 "$PROGRAM" --guide -o wedge.svg wedge
expect_text err 'no floor fits'
expect_text wedge.svg 'id="stranded"'

{ echo 'start 0,0'; printf 'walk %s\n' '60 se' '61 ne' '60 n' '61 nw' '60 sw' '61 s'; } > uneven
expect_exit 1 "$PROGRAM" uneven -o uneven.svg
expect_text err '10981 triangles that point right have only 10980 free neighbors'

# These leave hundreds of triangles over, and each one's shortage covers most of a million pieces.
# They take a few seconds, unless the floor is searched once for each.
expect_quick_refusal() {
  { echo 'start 0,0'; printf 'walk %s\n' "$@"; } > lopsided
  expect_exit 1 timeout 40 "$PROGRAM" lopsided -o /dev/null
  expect_text err 'no floor fits'
}
expect_quick_refusal '400 se ne' '1200 n' '400 nw sw' '400 s sw s se'
expect_quick_refusal '400 se ne' '400 n ne n nw' '400 nw sw' '1200 s'
expect_quick_refusal '800 se' '400 ne' '800 n' '400 nw' '800 sw' '400 s'

# This corridor leaves 100,000 over, and each is searched in vain for a shortage of six or fewer.
expect_quick_refusal '1 se ne' '300000 n' '1 nw sw' '100000 s sw s se'

# However large a plan's numbers are, its mistake is soon reported, and no picture is touched.
expect_quick_mistake() {
  for options in '' '-o hall.svg' '-o absent.svg'; do
    expect_exit 2 timeout 10 "$PROGRAM" huge $options
    expect_text err "$1"
    [ ! -s out ]
  done

  cmp hall.svg kept.svg
  [ ! -e absent.svg ]
}
huge_walk() { { echo 'start 0,0'; printf 'walk %s\n' "$@"; } > huge; }
cp hall.svg kept.svg
too_large='too large: a floor can have at most 3000000 pieces'
billion=1000000000

for size in '1000 1001' '1 1000001' '4200 3600' "1 $billion" "$billion 1" "$billion $billion"; do
  echo "room $size" > huge
  expect_quick_mistake "$too_large"
done

for side in 1001 $billion; do
  huge_walk "$side se" "$side ne" "$side n" "$side nw" "$side sw" "$side s"
  expect_quick_mistake "$too_large"
done

for length in 3000001 $billion; do
  huge_walk '1 n' "$length ne" '1 s' "$length sw"
  expect_quick_mistake "$too_large"
done

huge_walk '2450 ne' '2450 nw' '2450 s'
expect_quick_mistake "$too_large"

# These enclose little or nothing, however long they are.
huge_walk "$billion n" "$billion s"
expect_quick_mistake 'touches itself'
huge_walk "$billion n se sw"
expect_quick_mistake 'touches itself at 0,0'

# Only the area counts, and not the width or the height.
huge_walk '20000 ne' '1 n' '20000 sw' '1 s'
expect_exit 0 "$PROGRAM" huge -o strip.svg
expect_text err 'walnut: 20000'

# A ballroom of 120,000 pieces, which takes some hundreds of thousands of flips.
printf 'room 200 200\nhint 130,150 20\nhint 310,100 -12\nfix maple 130,152\n' > ballroom
expect_exit 0 "$PROGRAM" ballroom
for wood in maple cherry walnut; do
  expect_text err "$wood: 40000"
  [ "$(grep -c "^<use href=\"#$wood-" out)" = 40000 ]
done
if grep missed err; then exit 1; fi

expect_exit 2 "$PROGRAM" missing
expect_text err 'no such file or folder'

expect_exit 0 "$PROGRAM" --help
expect_text out usage
