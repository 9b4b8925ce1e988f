#!/bin/sh
# Runs panels far larger than a decorator needs through each command of the built program.
set -eu

# Designs a panel, and checks that it's one strand with the given number of walls.
expect_walls() {
  walls=$1
  shift
  "$PROGRAM" design "$@" > design
  verdict=$("$PROGRAM" check design)
  [ "$verdict" = "one strand, with $walls walls" ] || { echo "$*: $verdict"; exit 1; }
}

expect_walls 299 --size 300x300
expect_walls 3 --size 20000x4
expect_walls 8,000 --size 201x201 --symmetry quarter-turn --walls 8000
"$PROGRAM" draw design > sketch
[ "$(wc -l < sketch)" -eq 805 ]
"$PROGRAM" draw --svg design | tail -n 1 | grep -q '</svg>'

"$PROGRAM" puzzle --size 100x100 --missing 10 --decoys 10 | "$PROGRAM" solve > answer
grep -q 'The only answer' answer
[ "$(grep -c 'Place the wall' answer)" -eq 10 ]
"$PROGRAM" check answer

# This fixes crossings all along the rows. Their copies in the columns are printed too, and survive
# the next step.
"$PROGRAM" design --size 1001x1001 --symmetry quarter-turn --walls 300000 |
  sed 's/o o/oxo/g' > panel
"$PROGRAM" design panel > design
[ "$(tr -cd x < design | wc -c)" -gt "$(tr -cd x < panel | wc -c)" ]
"$PROGRAM" solve design | sed 1d | cmp - design

# Prints two rows of cells, with an upright wall between the two in each column. That makes a strand
# for each column.
ladder() {
  awk -v width="$1" 'BEGIN {
    for (row = 0; row < 3; row++) {
      for (x = 0; x < width; x++) printf (row == 1 ? "| " : "o ")
      print ""
    }
  }'
}

# The table's fields widen past 256 loops, and again past 65,536.
for case in 256:511 257:513 65536:131,071 65537:131,073; do
  ladder "${case%:*}" > panel
  "$PROGRAM" check panel 2>&1 | grep -q "has ${case%:*} strands"
  expect_walls "${case#*:}" panel
done

# A refusal is checked by filling all that one strand could reach. Here that's all but the last cell.
"$PROGRAM" design --size 1000x999 | sed '$s/o o$/o   o/' > panel
code=0
"$PROGRAM" design panel 2> error || code=$?
[ "$code" -eq 1 ]
grep -q 'keep one part of it from the rest' error

# Each of these takes a few seconds, and is stopped after 40 of the processor's.
ulimit -t 40

# This panel is one long strand from the start, which every wall has to be checked against.
expect_walls 2 --size 1000x999 --walls 2

# Each tassel of a fringe is an island, once the band that it hangs from is woven.
awk 'BEGIN {
  for (y = 0; y < 1001; y++) {
    for (x = 0; x < 1001; x++) printf (y < 3 || x % 4 < 3 ? "o " : "  ")
    print "\n"
  }
}' > panel
expect_walls 2 panel

# Every spot of this row is on its mirror. No wall is ever needed, so there is no puzzle, and each
# wall of each design is tried.
"$PROGRAM" puzzle --size 100001x1 --symmetry top-bottom 2>&1 | grep -q 'found no puzzle'
