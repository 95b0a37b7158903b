#!/bin/sh
# Runs the built program, $PROGRAM, on millions of states. Each net but the breweries has a number
# of states that can be worked out by hand.
set -eu
. "$(dirname "$0")/helpers.sh"

# Runs the program, and checks that it finds no deadlock among those states and finishes.
expect_free() {
  found=$1
  shift
  expect_exit 0 "$PROGRAM" "$@"
  expect_lines "No deadlock. The search is complete, with $found."
}

# Six tanks that each drain by themselves have 12^6 states. The only stuck one is the very last.
for i in 1 2 3 4 5 6; do
  echo "place full$i = 11"
  echo "place drained$i room 1000000"
  echo "step drain$i: full$i -> drained$i"
done > tanks.net
expect_exit 1 "$PROGRAM" check tanks.net
expect_ends 'Deadlock after 66 steps:' 'Explored 2,985,984 states.'
echo 'finish drained1 = 11' >> tanks.net
expect_free '2,985,984 states and 1 proper finish' check tanks.net

# The route is as long as the search.
printf 'place beer = 2000000\nstep pour: beer ->\n' > long.net
expect_exit 1 "$PROGRAM" check long.net
expect_ends 'Deadlock after 2,000,000 steps:' 'Explored 2,000,001 states.'

printf 'place kegs room 2000000\nstep fill: -> kegs\n' > endless.net
expect_exit 3 "$PROGRAM" check endless.net
expect_ends 'Overflow after 2,097,151 steps:' \
  'No verdict. The search stopped after 2,097,152 states.'

# Two rings of 500 places, with a token in each, have 500^2 states of 32 words.
for ring in a b; do
  echo "place ${ring}0 = 1"
  for i in $(seq 1 499); do echo "place $ring$i"; done
  for i in $(seq 0 499); do echo "step leave_$ring$i: $ring$i -> $ring$(((i + 1) % 500))"; done
done > rings.net
expect_free '250,000 states and 0 proper finishes' check rings.net

expect_free '2,441,770 states and 1 proper finish' sample --batches 8 --careful

# These are the three searches that the program is tuned on.
expect_free '10,998,314 states and 1 proper finish' sample --batches 9 --careful
expect_exit 1 "$PROGRAM" sample --batches 20
expect_ends 'Deadlock after 12 steps:' 'Explored 9,430,662 states.'
expect_free '20,170,008 states and 1 proper finish' check "$three_beers"

expect_exit 3 "$PROGRAM" sample --batches 1000 --max-states 100
expect_lines 'No verdict. The search stopped at its limit of 100 states.'

# The cores share each level's work, but the whole report is the same on any number of them. These
# checksums are of reports from a search that took one state at a time.
expect_checksum() {
  expected=$1
  shift
  for cores in 1 3 8; do
    actual=$(STET_CORES=$cores "$PROGRAM" "$@" | cksum)
    if [ "$actual" != "$expected" ]; then
      echo "$* on $cores cores: expected checksum $expected, but got $actual"
      exit 1
    fi
  done
}

expect_checksum '703857154 1150' sample --batches 20

# This has too many batches for exact keys.
expect_checksum '3714553964 1137' sample --batches 21 --seed 7

# A step that changes nothing leaves the net without a tally, so every state is archived.
{ "$PROGRAM" sample --batches 16 --print; echo 'step idle: kegged -> kegged'; } > idle.net
expect_checksum '2890983228 1089' check idle.net

# A state in which such a step can fire is no deadlock, and so no finish.
{ "$PROGRAM" sample --batches 8 --careful --print; coolers 200; } > chilled.net
expect_exit 0 "$PROGRAM" check chilled.net
expect_lines 'No deadlock. The search is complete, with 2,441,770 states and 0 proper finishes.' \
  'Some step can always fire, which may hide a jam. Search again with --jams.'

# The lager's kegs outgrow their lane.
sed 's/lager.kegs room 100/lager.kegs/; s/, lager.kegs = 100//' "$three_beers" > tight.net
expect_checksum '278047762 620' check tight.net

expect_jam_free() {
  found=$1
  shift
  expect_exit 0 "$PROGRAM" "$@" --jams
  expect_lines "No jam. The search is complete, with $found states."
}

expect_jam_free 2,441,770 sample --batches 8 --careful

echo 'finish a0 = 1, b0 = 1' >> rings.net
expect_jam_free 250,000 check rings.net

echo 'finish beer = 1' >> long.net
expect_exit 1 "$PROGRAM" check long.net --jams
expect_ends 'Jam after 2,000,000 steps:' 'The search is complete, with 2,000,001 states and 1 jam.'

expect_exit 3 "$PROGRAM" sample --batches 1000 --max-states 2000 --jams
expect_lines 'No verdict. The search stopped at its limit of 2,000 states.'

# Five tanks and a washer have 2 * 12^5 states, whatever 200 idle steps do. The first two tanks have
# to keep 10 and 9, which they do in 2 * 3 of every 12 * 12 states. The others are jams.
{
  for i in 1 2 3 4 5; do printf 'place full%s = 11\nstep drain%s: full%s ->\n' $i $i $i; done
  printf 'place washer = 1\nplace washing\n'
  printf 'step wash: washer -> washing\nstep rinse: washing -> washer\n'
  for i in $(seq 200); do echo "step idle$i: washer -> washer"; done
  echo 'finish full1 = 10, full2 = 9, full5 = 0'
} > washed.net
report=$(cksum <<END
Jam after 2 steps:
  1. drain1
  2. drain1
Tokens left: 9 full1, 11 full2, 11 full3, 11 full4, 11 full5, washer
Safe instead: drain2, drain5
Risky steps: drain1, drain2
The search is complete, with 497,664 states and 476,928 jams.
END
)
expect_checksum "$report" check washed.net --jams
