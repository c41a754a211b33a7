#!/bin/sh
# Tests the output and exit codes of the built program, $PROGRAM. It runs in an empty folder.
set -eu

# Runs a command, saves what it prints in the files out and err, and checks its exit code.
expect_exit() {
  expected_code=$1
  shift
  code=0
  "$@" > out 2> err || code=$?
  if [ "$code" != "$expected_code" ]; then
    echo "$*: expected exit code $expected_code, but got $code: $(cat err)"
    exit 1
  fi
}

expect_text() {
  grep -qF -- "$2" "$1" || { echo "expected '$2' in $1, but got: $(cat "$1")"; exit 1; }
}

example=$(dirname "$0")/../example

expect_exit 0 "$PROGRAM" "$example/board.json" "$example/wires.csv"
expect_text out '"wire":"can-low","pegs":["A1","B1"]'
expect_text out '"wire":"power","pegs":["A1","A2","B2","B1"]'
expect_text err '3 routed, 0 unrouted'

mv out old.json
expect_exit 0 "$PROGRAM" "$example/board.json" "$example/revised.csv" --keep old.json
expect_text out '"wire":"can-low","pegs":["A1","B1"]'
expect_text out '{"wire":"horn","change":"added"}'
expect_text out '{"wire":"power","change":"removed"}'

{ cat "$example/wires.csv"; echo 'ground,A1,B1,16AWG,'; } > more.csv
expect_exit 1 "$PROGRAM" "$example/board.json" more.csv
expect_text err '3 routed, 1 unrouted'

expect_exit 1 "$PROGRAM" "$example/board.json" "$example/limited.csv"
expect_text out '"reason":"too_long","blocked_by":[{"from":"A1","to":"B1","needed":400,"room":300}]'
expect_text err '2 routed, 1 unrouted'

expect_exit 2 "$PROGRAM" missing more.csv
expect_text err 'no such file or folder'

if [ -w /dev/full ]; then
  expect_exit 3 sh -c '"$PROGRAM" "$1" more.csv > /dev/full' sh "$example/board.json"
fi

expect_exit 0 "$PROGRAM" --help
expect_text out usage
