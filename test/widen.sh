#!/bin/sh
# Runs the built program, $PROGRAM, with --widen on millions of states.
set -eu
. "$(dirname "$0")/helpers.sh"

# The three-beer example gets its rooms back, rounded up. Its finish line makes room for the kegs.
sed 's/ room [0-9]*//' "$three_beers" > bare.net
rooms=$(
  for beer in ale stout lager; do
    printf ", $beer.%s room %s" mashing 3 to_kettle 3 boiling 3 to_fermenter 3 fermenting 7 \
      to_bright_tank 3 conditioning 3
  done
)
expect_exit 0 timeout 600 "$PROGRAM" check --widen bare.net
expect_lines 'No deadlock. The search is complete, with 20,170,008 states and 1 proper finish.' \
  "Widened: ${rooms#, }"

# One step fills 10,000 lanes, which mustn't take much longer than if the net declared their rooms.
many_lanes() {
  echo 'place orders = 2'
  seq 10000 | sed "s/.*/place p& $1/"
  echo "step fill: orders -> $(seq -f 'p%.0f' -s ', ' 10000)"
  echo 'finish orders = 0'
}

many_lanes '' > many.net
many_lanes 'room 3' > many-declared.net
limit=$(time_limit 10 "$PROGRAM" check many-declared.net)
expect_exit 0 timeout "$limit" "$PROGRAM" check --widen many.net
expect_lines 'No deadlock. The search is complete, with 3 states and 1 proper finish.' \
  "Widened: $(seq -f 'p%.0f room 3' -s ', ' 10000)"

# The kegs are washed once the order is closed, so one lane fills in the last 300 states.
{
  grep -v '^finish' bare.net
  printf 'place %s\n' dirty clean closed
  echo 'step close: 100 ale.kegs, 100 stout.kegs, 100 lager.kegs -> 300 dirty, closed'
  echo 'step wash: dirty -> clean'
  echo 'finish closed = 1, dirty = 0'
} > wash.net
expect_exit 0 timeout 600 "$PROGRAM" check --widen wash.net
expect_lines 'No deadlock. The search is complete, with 20,170,309 states and 1 proper finish.' \
  "Widened: ${rooms#, }, clean room 511"

# Likewise with bottling, in a plant that's small enough for --jams to take seconds.
bottling() {
  "$PROGRAM" sample --batches 8 --careful --print | grep -v '^finish'
  printf 'place %s\n' closed beer "bottles $1"
  echo 'step close: 8 kegged -> 1000000 beer, closed'
  echo 'step bottle: beer -> bottles'
  echo 'finish closed = 1, beer = 0'
}

bottling '' > bottling.net
bottling 'room 1000000' > bottling-declared.net
limit=$(time_limit 10 "$PROGRAM" check --jams bottling-declared.net)
expect_exit 0 timeout "$limit" "$PROGRAM" check --widen --jams bottling.net
expect_lines 'No jam. The search is complete, with 3,441,771 states.' 'Widened: bottles room 1048575'

printf 'place yeast\nstep grow: -> yeast\nfinish yeast = 0\n' > yeast.net
for jams in '' --jams; do
  expect_exit 3 timeout 600 "$PROGRAM" check --widen yeast.net --max-states 1000000 $jams
  expect_lines 'No verdict. The search stopped at its limit of 1,000,000 states.' \
    'Widened: yeast room 1048575'
done
