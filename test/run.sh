#!/bin/sh
# Tests the output and exit codes of the built program, $PROGRAM. It runs in an empty folder.
set -eu
. "$(dirname "$0")/helpers.sh"

printf 'place beer = 2\nplace kegs room 2\nstep fill: beer -> kegs\n' > net
expect_exit 1 "$PROGRAM" check net
expect_text out 'Deadlock after 2 steps:'

echo 'finish kegs = 2' >> net
expect_exit 0 "$PROGRAM" check - < net
expect_text out 'No deadlock. The search is complete, with 3 states and 1 proper finish.'

echo 'step brew: -> beer' >> net
expect_exit 3 "$PROGRAM" check net
expect_text out 'Overflow after'

expect_exit 2 "$PROGRAM" check missing
expect_text err 'no such file or folder'

expect_exit 0 "$PROGRAM" --help
expect_text out usage

to_full_disk() { "$PROGRAM" "$@" > /dev/full; }
expect_exit 4 to_full_disk --help
