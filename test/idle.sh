#!/bin/sh
# Runs the built program, $PROGRAM, on millions of states with many steps that change nothing.
set -eu
. "$(dirname "$0")/helpers.sh"

verdict='No deadlock. The search is complete, with 20,170,008 states and 0 proper finishes.'
warning='Some step can always fire, which may hide a jam. Search again with --jams.'

{ cat "$three_beers"; coolers 1; } > one.net
{ cat "$three_beers"; coolers 200; } > all.net

limit=$(time_limit 15 "$PROGRAM" check one.net)
expect_lines "$verdict" "$warning"

expect_exit 0 timeout "$limit" "$PROGRAM" check all.net
expect_lines "$verdict" "$warning"
