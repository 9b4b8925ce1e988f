# One Strand Knot Panels

`knot` designs woven panels and borders, like Celtic knotwork, that are made of a single strand. It
draws them as text or as SVG ribbons, and makes puzzles out of them.

A panel is a grid of cells. A strand runs through it diagonally, goes over and under at each crossing,
and bounces off the edge, until it's back where it began. Most panels take several such loops to fill.
A *wall* between two cells takes the place of the crossing there, and both strands bounce off it. If
they were different loops, that joins them into one. `knot` finds the walls that leave just one loop.

## Design a panel and draw it
A blank panel of four cells by two has two strands. Build the program, and ask it for a design:

    $ stet build -o knot
    $ ./knot design --size 4x2
    # One strand, with 1 wall.
    symmetry: none
    o o o-o

    o o o o

Each `o` is a cell, and the `-` is the wall that joins the two strands. Pass that on to `draw` to see
the weave:

    $ ./knot design --size 4x2 | ./knot draw
      ─   ─   ─   ─
     ╱ ╲ ╱ ╲ ╱ ╲ ╱ ╲
    │   ╱   ╱   ━   │
     ╲ ╱ ╲ ╱ ╲ ╱ ╲ ╱
      ╲   ╲   ╲   ╲
     ╱ ╲ ╱ ╲ ╱ ╲ ╱ ╲
    │   ╱   ╱   ╱   │
     ╲ ╱ ╲ ╱ ╲ ╱ ╲ ╱
      ─   ─   ─   ─

The heavy line is the wall, and each crossing shows the strand that's on top. This makes a larger,
symmetric panel, as a picture that you can open in a browser:

    ./knot design --size 9x7 --symmetry both-mirrors --walls 20 | ./knot draw --svg > panel.svg

| Command | What it does |
|-|-|
| `design` | It adds the fewest walls that make one strand, or about as many as `--walls` says. Another `--seed` gives another design. |
| `draw` | It draws the weave as text, or with `--svg` as ribbons. |
| `check` | It says whether a panel is one strand, with its symmetry and its repeat. |
| `resize` | It makes a repeating border `--width` cells wide, with the same motif. |
| `puzzle` | It prints a panel with dotted walls, just one set of which makes one strand. |
| `solve` | It finds that set, and says whether it's the only one. |

Each command reads a panel from a file or from standard input, and `design` and `puzzle` can start
from `--size` instead. The exit code is 1 if there's no result, if it gave up or if the check fails.
It's 2 for bad input, 3 if the output couldn't be written, and 102 if memory ran out.

## Write your own panel
Draw each cell as an `o`, with one column or one line between neighbors. The outline can have any
shape, with holes. There are some to try in examples/.

    # A comment.
    symmetry: left-right
    o o|o o o
      -
    o o o oxo

| Mark between two cells | Meaning |
|-|-|
| a space | A crossing, where `design` and `puzzle` may put a wall |
| `\|` or `-` | A fixed wall, upright or flat. Either may go in any gap. |
| `x` | A fixed crossing |
| `:` or `~` | A dotted wall, upright or flat, which may be placed or left out |

The symmetry is `none`, `left-right`, `top-bottom`, `both-mirrors`, `half-turn` or `quarter-turn`.
A line such as `repeat: 3` makes a border, in which gaps on the same line are alike if they're a
multiple of three cells apart. The outline needn't repeat, and the last motif may be cut short.
`--symmetry` and `--repeat` override the file's, and `none` turns either off.

You only need to write each mark once, since it's copied by the symmetry and along the repeat.
`--walls` counts every copy. A printed panel can be passed on to another command, and has an `x`
wherever your marks and their copies allow only a crossing. `check` copies no marks, and `draw` only
copies a puzzle's.

## Resize a border

    ./knot design examples/border.txt | ./knot resize --width 41 | ./knot draw

Every row gains or loses the same number of cells at its right end, so pointed ends keep their shape.
Each gap takes the wall or `x` of the old gaps that are a whole number of repeats away, and any other
gap is blank. The panel needs a repeat, no dotted wall and no row that's empty or has a hole, and the
width has to leave a cell in every row.

No wall is ever added, so a motif may work at only some widths. `resize` refuses a width at which the
border would have several strands, its walls would lose their symmetry, or the symmetry would copy an
`x` onto a gap that you left open. Only the first can happen if you go by whole repeats. The refusal
names the nearest widths that work.

If the new border is too short for the whole motif, `resize` prints it with a warning. Keep the
original, since making it longer again won't bring the lost marks back.

## Make a puzzle

    ./knot puzzle examples/cross.txt > puzzle.txt
    ./knot draw --svg puzzle.txt > puzzle.svg
    ./knot solve puzzle.txt

A puzzle asks which of its dotted walls make one strand, with its symmetry and its repeat. No other
wall may be placed. `--missing` and `--decoys` say how many dotted walls are right and wrong, counting
a wall and its copies as one.

Any panel with a dotted wall is a puzzle, so you can write your own. `draw` shows each mark as you
wrote it, the copies in the blank gaps, and the question underneath. It refuses whatever `solve` takes
as bad input.

## Limits
- Some outlines can't be one strand with some symmetries. A rectangle with two even sides can have one
  mirror, but not both, and no turn. A `top-bottom` rectangle with an even number of rows has no design
  if its width is a multiple of twice the repeat.
- A repeat or a `--width` may be from 1 to 1000000. A repeat can't go with `quarter-turn`.
- With a repeat that's shorter than the panel, `design` and `solve` may give up, after a fixed amount
  of work that usually takes a few seconds. The fewest walls can be too hard to settle from six rows
  up, so try `--walls`, which only needs to find one design.
- A blank rectangle is never given up on up to 200x5 with a repeat of up to 6, or with `--walls` up to
  200x8 with a repeat of up to 12. `solve` never gives up on a puzzle that `puzzle` printed.
- `puzzle` tries twelve designs at most, so a cramped panel can be refused for one seed and get a
  puzzle for the next. If it says that it gave up, try `--walls` or a smaller panel.
- `resize` looks up to 24 cells each way for widths that work. It doesn't look if the old or the new
  width times the rows is over 20,000.
- The SVG picture of a panel of up to 90,000 cells opens in librsvg, so long as you don't strip its
  long blank lines. Larger ones may too, unless they have about 250,000 strands or more.
- On a panel of a million cells, some jobs take a minute or more.

## What's proved, and what's only tested
The proofs are about the code that the commands run, from a panel that has been read to the one
that's to be printed. Reading, printing, drawing, and the counts of walls and strands are only tested.
Nothing proves that a run ends, or doesn't crash.

**These are proved for every panel.**
- `check` passes a panel just when it has its symmetry and its repeat, and is one loop that passes
  along every part of the weave exactly once.
- Every strand goes over and under by turns, and one of the two at each crossing is on top. Each SVG
  ribbon is drawn from a route that follows one strand exactly once around. That the drawings show all
  this, with one unbroken ribbon for every strand, is only tested.
- Copying your marks keeps each of them, and rules out no design. A panel that's refused for a
  lopsided outline, or for marks that contradict each other, has no design. With a repeat, every copy
  is made. With none, that's only tested.
- `design`, `puzzle` and `solve` put an `x` wherever your marks and their copies allow only a
  crossing, and nowhere else.
- `design` gives up only on a panel whose repeat is shorter than its width.
- Each gap of a resized border has the wall or `x` of the old gaps that are a whole number of repeats
  away, once your marks are copied, and any other gap is blank. The new outline, and which panels and
  widths are refused, are only tested.
- A shortened border is found to have lost a mark just if it has no place for one of yours, or for a
  symmetric copy of one. That the warning is then printed, and that a longer border loses nothing, are
  only tested.
- Adding the copies to a puzzle for its picture changes no mark that you wrote, and rules out no
  answer. That every copy is shown is only tested.
- `solve` names each dotted wall that its answer places, and never a gap that stays open or already
  has a solid wall. That it also names the copies that you didn't write is only tested.

**These are checked on every run.** The search for walls isn't proved, so its results are checked
before they're printed, and the checks are proved to mean what's said here. If one fails, `resize`
refuses the width, and the other commands crash.
- Each design, and each answer to a puzzle, is one strand, keeps your outline and your fixed marks,
  and has the symmetry and the repeat.
- Each resized border is one strand, and its walls and `x`s have the symmetry.
- If you're told that one part of a panel is kept from the rest, it has no design. With no symmetry
  and no repeat, that's the only reason why `design` finds none.
- Each new puzzle can be made into a design for your panel by adding at least one wall.

**These are only tested,** mostly on random panels. The first three are compared with slow models that
try or count every design, so those panels are small, or leave only a few gaps to choose.
- If you're told that no design has your symmetry or your repeat, there is none.
- No design has fewer walls than the one that you get without `--walls`.
- A puzzle has no second answer, and none of your fixed walls is dotted in it. `solve` places only
  dotted walls, and misses no answer.
- Giving up is never passed off as having no design or puzzle, the fewest walls or the only answer.
- Rectangles with sides of 5 to 15 that have a design get a puzzle. The hardest of the rectangles that
  are never given up on are tried too.
- The widths that a refusal offers work, and no nearer ones do.
- A panel that's passed through several commands as text keeps just the fixed crossings that it had.
- A puzzle's drawings state its symmetry and its repeat, and show every wall of its answer, dotted
  just if `solve` names it.
- The largest pictures open in librsvg. That test is skipped where librsvg isn't installed.
- The shortcuts that make the program fast change no answer, and large panels don't take far longer
  than their size calls for.

## Working on it
NOTES.md has the rules that must always hold. INTERNALS.md says how the search works, where the claims
are, and how long things take.
