#!/bin/sh
# Tests the output and exit codes of the built program, $PROGRAM. It runs in an empty folder.
set -eu

# Runs a command, saves what it prints in the files out and err, and checks its exit code.
expect_exit() {
  expected_code=$1
  shift
  code=0
  "$@" > out 2> err || code=$?
  if [ "$code" != "$expected_code" ]; then
    echo "$*: expected exit code $expected_code, but got $code: $(cat err)"
    exit 1
  fi
}

expect_text() {
  grep -qF -- "$2" "$1" || { echo "expected '$2' in $1, but got: $(cat "$1")"; exit 1; }
}

example=$(dirname "$0")/../example
expect_exit 0 "$PROGRAM" "$example/stops.csv" "$example/arrivals.csv" "$example/taps.csv"
expect_text out '9  journeys'

# The taps can come from a pipe, as when they're being unpacked.
cat "$example/taps.csv" | "$PROGRAM" "$example/stops.csv" "$example/arrivals.csv" /dev/stdin > piped
diff out piped

expect_exit 1 "$PROGRAM" "$example/taps.csv" "$example/arrivals.csv" "$example/stops.csv"
expect_text err 'no column named stop_id'

expect_exit 2 "$PROGRAM" missing "$example/arrivals.csv" "$example/taps.csv"
expect_text err 'no such file or folder'

# A table that was cut short mustn't pass for a whole one.
if [ -c /dev/full ]; then
  to_full_disk() {
    "$PROGRAM" "$example/stops.csv" "$example/arrivals.csv" "$example/taps.csv" "$@" > /dev/full
  }

  for option in --top=20 --csv=districts --csv=transfers --csv=taps; do
    expect_exit 3 to_full_disk "$option"
    expect_text err 'the output is incomplete'
  done
fi

expect_exit 0 "$PROGRAM" --help
expect_text out usage
