#!/bin/sh
# Runs the built program, $PROGRAM, with --widen on millions of states.
set -eu

# Checks the exit code, and the report's two lines.
expect_widened() {
  expected=$(printf '%s\n' "$1" "$2" "Widened: $3")
  shift 3
  code=0
  "$PROGRAM" check --widen "$@" > out || code=$?
  actual=$(echo "$code"; cat out)
  if [ "$actual" != "$expected" ]; then
    printf '%s: expected\n%s\nbut got\n%s\n' "$*" "$expected" "$actual"
    exit 1
  fi
}

# The three-beer example gets its rooms back, rounded up. Its finish line makes room for the kegs.
sed 's/ room [0-9]*//' "$(dirname "$0")/../examples/three-beers.net" > bare.net
rooms=$(
  for beer in ale stout lager; do
    printf ", $beer.%s room %s" mashing 3 to_kettle 3 boiling 3 to_fermenter 3 fermenting 7 \
      to_bright_tank 3 conditioning 3
  done
)
expect_widened 0 'No deadlock. The search is complete, with 20,170,008 states and 1 proper finish.' \
  "${rooms#, }" bare.net

printf 'place yeast\nstep grow: -> yeast\nfinish yeast = 0\n' > yeast.net
for jams in '' --jams; do
  expect_widened 3 'No verdict. The search stopped at its limit of 1,000,000 states.' \
    'yeast room 1048575' yeast.net --max-states 1000000 $jams
done
