#!/bin/sh
# Tests the output and exit codes of the built program, $PROGRAM. It runs in an empty folder.
set -eu

# Runs a command, saves what it prints in the files out and err, and checks its exit code.
expect_exit() {
  expected_code=$1
  shift
  code=0
  "$@" > out 2> err || code=$?
  if [ "$code" != "$expected_code" ]; then
    echo "$*: expected exit code $expected_code, but got $code: $(cat err)"
    exit 1
  fi
}

expect_text() {
  grep -qF -- "$2" "$1" || { echo "expected '$2' in $1, but got: $(cat "$1")"; exit 1; }
}

# The ways to give the program a plan. Each takes the plan's file, and then the options.
ways='named redirected piped'
named() { "$PROGRAM" "$@"; }
redirected() { plan=$1; shift; "$PROGRAM" - "$@" < "$plan"; }
piped() { plan=$1; shift; cat "$plan" | "$PROGRAM" - "$@"; }

echo 'room 8 6' > hall
expect_exit 0 "$PROGRAM" hall -o hall.svg
expect_text err 'walnut: 48'
expect_text hall.svg 'walnut: 48'

# The plan is safe from the picture under any name, and when it's redirected to standard input.
ln -s hall link
expect_exit 2 "$PROGRAM" hall -o link
expect_exit 2 "$PROGRAM" - -o hall < hall
expect_text err 'would overwrite the plan'
[ "$(cat hall)" = 'room 8 6' ]
expect_exit 0 "$PROGRAM" - -o hall.svg < hall
expect_text err 'walnut: 48'
cat hall | expect_exit 0 "$PROGRAM" -
cmp out hall.svg

# Whatever keeps the picture from being written, a good plan isn't blamed.
ln -s loop loop
for way in $ways; do
  for picture in . nowhere/hall.svg hall/hall.svg loop loop/hall.svg "$(printf '%0300d' 0)"; do
    expect_exit 3 "$way" hall -o "$picture"
    expect_text err "the picture wasn't written"
  done
done

printf 'start 0,0\nwalk 300 n\nwalk 300 se\nwalk 300 sw\n' > wedge
expect_exit 1 "$PROGRAM" --guide -o wedge.svg wedge
expect_text err 'no floor fits'
expect_text wedge.svg 'id="stranded"'

# A ballroom of 120,000 pieces, which takes some hundreds of thousands of flips.
printf 'room 200 200\nhint 130,150 20\nhint 310,100 -12\nfix maple 130,152\n' > ballroom
expect_exit 0 "$PROGRAM" ballroom
for wood in maple cherry walnut; do
  expect_text err "$wood: 40000"
  [ "$(grep -c "^<use href=\"#$wood-" out)" = 40000 ]
done
if grep missed err; then exit 1; fi

expect_exit 2 "$PROGRAM" missing
expect_text err 'no such file or folder'

expect_exit 0 "$PROGRAM" --help
expect_text out usage
