#!/bin/sh
# Runs the built program, $PROGRAM, on millions of states with many steps that change nothing.
set -eu

# Adds 200 coolers to the three-beer example, and a step for that many of them.
chilled_net() {
  cat "$(dirname "$0")/../examples/three-beers.net"
  for i in $(seq 200); do echo "place cooler$i = 1"; done
  for i in $(seq "$1"); do echo "step chill$i: cooler$i -> cooler$i"; done
}

cat > expected <<END
No deadlock. The search is complete, with 20,170,008 states and 0 proper finishes.
Some step can always fire, which may hide a jam. Search again with --jams.
END

chilled_net 1 > one.net
chilled_net 200 > all.net
began=$(date +%s)
"$PROGRAM" check one.net > out
diff expected out

# The extra seconds allow for the other scripts, which run at the same time.
seconds=$((3 * ($(date +%s) - began) + 15))
timeout "$seconds" "$PROGRAM" check all.net > out || { echo "no report within $seconds s"; exit 1; }
diff expected out
