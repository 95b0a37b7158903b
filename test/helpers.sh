# What the scripts in this folder share. It has no #! line, so it isn't run as one of them.

three_beers=$(dirname "$0")/../examples/three-beers.net
last_command=$0  # Messages begin with this.

# Runs a command, saves what it prints in the files out and err, and checks its exit code.
expect_exit() {
  expected_code=$1
  shift
  last_command=$*
  code=0
  "$@" > out 2> err || code=$?
  expect_same "exit code $expected_code" "exit code $code"
}

# Checks all that the last command printed, given as an argument for each line.
expect_lines() { expect_same "$(printf '%s\n' "$@" .)" "$(cat out; echo .)"; }

# Checks the first and last lines that it printed.
expect_ends() { expect_same "$(printf '%s\n' "$1" "$2")" "$(head -n 1 out; tail -n 1 out)"; }

# Checks that the file, which is out or err, has that text in it.
expect_text() { grep -qF -- "$2" "$1" || give_up "'$2' in $1" "$(cat "$1")"; }

expect_same() { [ "$1" = "$2" ] || give_up "$1" "$2"; }

give_up() {
  printf '%s: expected\n%.2000s\nbut got\n%.2000s\n' "$last_command" "$1" "$2" >&2
  cat err >&2
  exit 1
}

# Runs a yardstick, which has to exit with 0, and prints a limit for `timeout`, which exits with 124
# once that's passed. The limit is three times as many seconds, plus the first argument, which allows
# for the other scripts that run at the same time.
time_limit() {
  extra_seconds=$1
  shift
  began=$(date +%s)
  expect_exit 0 "$@"
  echo $((3 * ($(date +%s) - began) + extra_seconds))
}

# Prints 200 coolers, and for that many of them a step that changes nothing.
coolers() {
  for i in $(seq 200); do echo "place cooler$i = 1"; done
  for i in $(seq "$1"); do echo "step chill$i: cooler$i -> cooler$i"; done
}
