# One Strand Knot Panels

`knot` places a few walls in a grid of cells, so that a diagonal strand that bounces off them and
off the border weaves the whole panel as one closed loop. It draws the weave, and makes puzzles.

    stet build -o knot
    ./knot design --size 4x2 | ./knot draw
    ./knot design --size 9x7 --symmetry both-mirrors --walls 20 --seed 3 | ./knot draw --svg > panel.svg
    ./knot design examples/frame.txt | ./knot check
    ./knot puzzle examples/cross.txt > puzzle.txt
    ./knot draw --svg puzzle.txt > puzzle.svg
    ./knot solve puzzle.txt

| Command | What it does |
|-|-|
| `design` | Adds the fewest walls that make one strand, or about as many as `--walls` says. Another `--seed` gives another design. |
| `puzzle` | Prints a panel with dotted walls, just one set of which makes one strand. `--missing` and `--decoys` say how many are right and wrong. |
| `solve` | Finds that set, and says whether it's the only one. |
| `draw` | Draws the weave as text, or with `--svg` as ribbons. |
| `check` | Says whether a panel is one strand, with its symmetry. |

Each reads a panel from a file or from standard input, and `design` and `puzzle` can start from
`--size` instead. The exit code is 1 if there's no design, puzzle or answer, or the check fails, 2
for bad input, and 3 if the output couldn't be written.

## Panels
Draw each cell as an `o`, with one column or one line between neighbors. The outline can have any
shape, with holes.

    # A comment.
    symmetry: left-right
    o o|o o o
      -
    o o o oxo

| Between two cells | Meaning |
|-|-|
| a space | A crossing, where `design` and `puzzle` may put a wall |
| `\|` or `-` | A fixed wall, upright or flat. Either may go in any gap. |
| `x` | A fixed crossing |
| `:` or `~` | A dotted wall, upright or flat, which may be placed or left out |

The symmetry is `none`, `left-right`, `top-bottom`, `both-mirrors`, `half-turn` or `quarter-turn`,
and `--symmetry` overrides the file's. Some outlines can't be one strand with some symmetries. For
example, a rectangle with two even sides can have one mirror, but not both, and no turn.

## How it works
The panel is folded along its symmetry (src/fold.stet), and swept one spot at a time
(src/sweep.stet). A table holds the ways that the loose ends can pair up, each packed at one, two or
four bytes an end (src/frontier.stet). Rows that close a loop early, or are bound to, are pruned, and
any of the rest can be finished, so 32 rows are enough at any size (src/search.stet). A crossing
changes no row, and rows are only ranked at the few spots where they could part ways (src/beam.stet).
Finished designs take two bits a spot (src/design.stet). A puzzle's dotted walls are chosen as chords
of the strand that don't cross (src/dots.stet).

On one core, designing 100x100 takes a few milliseconds, 400x400 takes 10 ms and 2 MB, and 1000x1000
takes 40 ms and 8 MB, or 0.2 s with a wall to every three cells. An SVG picture takes about 700 bytes
a cell, and is written as it's made. `python3 bench/load.py ./knot` times a studio's batch.

## What's proved, and what isn't
**Proved**, for calls that return:
- Going straight on, a strand changes between over and under at every crossing. It doesn't at a wall,
  and the two strands of a crossing are on different levels.
- A strand that's followed one spot at a time obeys the walls, alternates in that way, and ends where
  it began. The commands use a faster tracer, which jumps from wall to wall. That it finds the same
  strands is only tested.
- Writing one wall choice stores that value and changes no other. Joining two ends in a row of the
  frontier pairs them, and changes no fields but theirs and their old partners'.

**Checked on every call**, with a panic if it fails:
- Each design, traced in full, is one strand, has the symmetry, and keeps the outline and the fixed
  marks. The code of that check is itself only tested.
- The solver finds just one answer to each new puzzle, and that answer places a wall.

**Only tested:**
- The strands that are traced pass along every segment exactly once.
- "No design" is right, no design has fewer walls, and a puzzle has no second answer. These are
  compared with a model that tries every choice, on small random panels with every symmetry.
- The drawings show the right strand on top, and panels are read and printed correctly.
- The shortcuts change no answer. Designs, puzzles and pictures are compared with those of the plain
  versions in src/plain/ on random panels, and by their checksums on large ones.
