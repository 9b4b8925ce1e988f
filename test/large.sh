#!/bin/sh
# Runs panels far larger than a decorator needs through each command of the built program.
set -eu

# Designs a panel, and checks that it's one strand with the given number of walls.
expect_walls() {
  walls=$1
  shift
  "$PROGRAM" design "$@" > design
  verdict=$("$PROGRAM" check design)
  [ "$verdict" = "one strand, with $walls walls" ] || { echo "$*: $verdict"; exit 1; }
}

expect_walls 299 --size 300x300
expect_walls 3 --size 20000x4
expect_walls 8,000 --size 201x201 --symmetry quarter-turn --walls 8000
"$PROGRAM" draw design > sketch
[ "$(wc -l < sketch)" -eq 805 ]
"$PROGRAM" draw --svg design | tail -n 1 | grep -q '</svg>'

"$PROGRAM" puzzle --size 100x100 --missing 10 --decoys 10 | "$PROGRAM" solve > answer
grep -q 'The only answer' answer
[ "$(grep -c 'Place the wall' answer)" -eq 10 ]
"$PROGRAM" check answer
