#!/bin/sh
# Runs the built program, $PROGRAM, with --widen on millions of states.
set -eu

seconds=600

# Checks the exit code, and the report's two lines.
expect_widened() {
  expected=$(printf '%s\n' "$1" "$2" "Widened: $3")
  shift 3
  code=0
  timeout "$seconds" "$PROGRAM" check --widen "$@" > out || code=$?
  actual=$(echo "$code"; cat out)
  if [ "$actual" != "$expected" ]; then
    printf '%s: expected within %s s\n%.2000s\nbut got\n%.2000s\n' "$*" "$seconds" "$expected" "$actual"
    exit 1
  fi
}

# The three-beer example gets its rooms back, rounded up. Its finish line makes room for the kegs.
sed 's/ room [0-9]*//' "$(dirname "$0")/../examples/three-beers.net" > bare.net
rooms=$(
  for beer in ale stout lager; do
    printf ", $beer.%s room %s" mashing 3 to_kettle 3 boiling 3 to_fermenter 3 fermenting 7 \
      to_bright_tank 3 conditioning 3
  done
)
expect_widened 0 'No deadlock. The search is complete, with 20,170,008 states and 1 proper finish.' \
  "${rooms#, }" bare.net

# The same, but in at most three times as long as the search of a net that declares the rooms. The
# extra seconds allow for the other scripts, which run at the same time.
expect_widened_soon() {
  declared=$1
  shift
  began=$(date +%s)
  "$PROGRAM" check "$declared" $options > out
  seconds=$((3 * ($(date +%s) - began) + 10))
  expect_widened "$@" $options
  seconds=600
}

# One step fills 10,000 lanes.
many_lanes() {
  echo 'place orders = 2'
  seq 10000 | sed "s/.*/place p& $1/"
  echo "step fill: orders -> $(seq -f 'p%.0f' -s ', ' 10000)"
  echo 'finish orders = 0'
}

many_lanes '' > many.net
many_lanes 'room 3' > many-declared.net
options=
expect_widened_soon many-declared.net 0 \
  'No deadlock. The search is complete, with 3 states and 1 proper finish.' \
  "$(seq -f 'p%.0f room 3' -s ', ' 10000)" many.net

# The kegs are washed once the order is closed, so one lane fills in the last 300 states.
{
  grep -v '^finish' bare.net
  printf 'place %s\n' dirty clean closed
  echo 'step close: 100 ale.kegs, 100 stout.kegs, 100 lager.kegs -> 300 dirty, closed'
  echo 'step wash: dirty -> clean'
  echo 'finish closed = 1, dirty = 0'
} > wash.net
expect_widened 0 'No deadlock. The search is complete, with 20,170,309 states and 1 proper finish.' \
  "${rooms#, }, clean room 511" wash.net

# Likewise with bottling, in a plant that's small enough for --jams to take seconds.
bottling() {
  "$PROGRAM" sample --batches 8 --careful --print | grep -v '^finish'
  printf 'place %s\n' closed beer "bottles $1"
  echo 'step close: 8 kegged -> 1000000 beer, closed'
  echo 'step bottle: beer -> bottles'
  echo 'finish closed = 1, beer = 0'
}

bottling '' > bottling.net
bottling 'room 1000000' > bottling-declared.net
options=--jams
expect_widened_soon bottling-declared.net 0 'No jam. The search is complete, with 3,441,771 states.' \
  'bottles room 1048575' bottling.net

printf 'place yeast\nstep grow: -> yeast\nfinish yeast = 0\n' > yeast.net
for jams in '' --jams; do
  expect_widened 3 'No verdict. The search stopped at its limit of 1,000,000 states.' \
    'yeast room 1048575' yeast.net --max-states 1000000 $jams
done
