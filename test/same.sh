#!/bin/sh
# Checks that large designs, puzzles and pictures are byte for byte what the plain code in src/plain
# makes. It's too slow to run at these sizes, so the checksums come from a build that used it.
set -eu

# Prints a frame with a few fixed walls in its top left quarter.
frame() {
  awk -v width="$1" -v height="$2" 'BEGIN {
    for (y = 0; y < height; y++) {
      line = ""
      for (x = 0; x < width; x++) {
        hole = 4 * x >= width && 4 * x < 3 * width && 4 * y >= height && 4 * y < 3 * height
        fixed = 4 * x < width - 4 && y > 0 && 2 * y < height && (7 * x + 11 * y) % 97 == 0
        line = line (hole ? " " : "o") (fixed ? (x % 2 ? "|" : "-") : " ")
      }
      print line "\n"
    }
  }'
}

# Runs a command, draws what it printed, and compares the checksum of both.
expect_sum() {
  expected=$1
  shift
  "$PROGRAM" "$@" > panel
  actual=$({ cat panel; "$PROGRAM" draw --svg panel; } | cksum | cut -d ' ' -f 1)
  [ "$actual" = "$expected" ] || { echo "$*: expected $expected, but got $actual"; exit 1; }
}

frame 200 152 > frame
expect_sum 566320518 design frame
expect_sum 1064731979 design frame --symmetry top-bottom --seed 7
expect_sum 605042892 design frame --symmetry left-right --walls 7000
expect_sum 799034775 design --size 201x151 --walls 10117
expect_sum 4208795709 design --size 201x151 --symmetry half-turn --walls 10117
expect_sum 2396360759 design --size 101x101 --symmetry both-mirrors --walls 3400
expect_sum 2937989494 design --size 151x151 --symmetry quarter-turn
expect_sum 1356345900 design --size 150x150 --walls 160
expect_sum 3976766561 design --size 260x260
expect_sum 1511401800 design --size 2200x5 --walls 2000
expect_sum 2767179138 design --size 5x2200
expect_sum 1762993735 puzzle --size 20x20 --missing 20 --decoys 35
expect_sum 2480980023 puzzle --size 31x31 --symmetry quarter-turn --missing 40 --decoys 80
