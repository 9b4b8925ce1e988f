#!/bin/sh
# Tests the output and exit codes of the built program, $PROGRAM. It runs in an empty folder.
set -eu

# Runs a command, saves what it prints in the files out and err, and checks its exit code.
expect_exit() {
  expected_code=$1
  shift
  code=0
  "$@" > out 2> err || code=$?
  if [ "$code" != "$expected_code" ]; then
    echo "$*: expected exit code $expected_code, but got $code: $(cat err)"
    exit 1
  fi
}

expect_text() {
  grep -qF -- "$2" "$1" || { echo "expected '$2' in $1, but got: $(cat "$1")"; exit 1; }
}

printf 'o o\n\no o\n' > square
expect_exit 1 "$PROGRAM" check square
expect_text err '2 strands'

expect_exit 2 "$PROGRAM" check missing
expect_text err 'no such file or folder'

"$PROGRAM" puzzle --size 7x7 --symmetry half-turn | "$PROGRAM" solve > answer
expect_text answer 'The only answer'
expect_exit 0 "$PROGRAM" check answer
expect_exit 0 "$PROGRAM" draw --svg answer
expect_text out '</svg>'

expect_exit 0 "$PROGRAM" --help
expect_text out usage
