# One Strand Knot Panels

`knot` places a few walls in a grid of cells, so that a diagonal strand that bounces off them and
off the border weaves the whole panel as one closed loop. It draws the weave, and makes puzzles.

    stet build -o knot
    ./knot design --size 4x2 | ./knot draw
    ./knot design --size 9x7 --symmetry both-mirrors --walls 20 --seed 3 | ./knot draw --svg > panel.svg
    ./knot design examples/frame.txt | ./knot check
    ./knot design --size 24x3 --repeat 4 --walls 24 | ./knot draw
    ./knot design examples/border.txt | ./knot draw --svg > panel.svg
    ./knot design examples/border.txt | ./knot resize --width 41 | ./knot draw
    ./knot puzzle examples/cross.txt > puzzle.txt
    ./knot draw --svg puzzle.txt > puzzle.svg
    ./knot solve puzzle.txt

| Command | What it does |
|-|-|
| `design` | Adds the fewest walls that make one strand, or about as many as `--walls` says. Another `--seed` gives another design. |
| `puzzle` | Prints a panel with dotted walls, just one set of which makes one strand. `--missing` and `--decoys` say how many are right and wrong. |
| `solve` | Finds that set, and says whether it's the only one. |
| `resize` | Makes a repeating border `--width` cells wide, with the same motif. |
| `draw` | Draws the weave as text, or with `--svg` as ribbons. A puzzle has its question under it. |
| `check` | Says whether a panel is one strand, with its symmetry and its repeat. |

Each reads a panel from a file or from standard input, and `design` and `puzzle` can start from
`--size` instead. The exit code is 1 if there's no design, puzzle or answer, if it gave up, if a
motif doesn't work at the new width, or if the check fails. It's 2 for bad input, 3 if the output
couldn't be written, and 102 if memory ran out.

`puzzle` tries twelve designs at most, so a cramped panel can be refused for one seed and get a
puzzle for the next.

## Panels
Draw each cell as an `o`, with one column or one line between neighbors. The outline can have any
shape, with holes.

    # A comment.
    symmetry: left-right
    o o|o o o
      -
    o o o oxo

| Between two cells | Meaning |
|-|-|
| a space | A crossing, where `design` and `puzzle` may put a wall |
| `\|` or `-` | A fixed wall, upright or flat. Either may go in any gap. |
| `x` | A fixed crossing |
| `:` or `~` | A dotted wall, upright or flat, which may be placed or left out |

The symmetry is `none`, `left-right`, `top-bottom`, `both-mirrors`, `half-turn` or `quarter-turn`,
and `--symmetry` overrides the file's. Some outlines can't be one strand with some symmetries. For
example, a rectangle with two even sides can have one mirror, but not both, and no turn.

`design`, `puzzle` and `solve` copy each mark to its symmetric places. What they print can be passed
on to any of them, and keeps your fixed crossings. It has an `x` at each one that you wrote, at each
of its copies, and where an upright and a flat dotted wall are copied onto the same spot. It has an
`x` nowhere else.

`draw` shows a puzzle, which is a panel with a dotted wall, as `solve` takes it. Each mark is shown as
you wrote it, and each blank gap shows the wall that's copied there, solid or dotted. If `solve` takes
the puzzle as bad input, so does `draw`. Any other panel is drawn just as it's written, and `check`
copies no marks.

## Repeating borders
A line such as `repeat: 3` makes gaps on the same line alike if they're a multiple of three cells
apart. It may be from 1 to 1000000, or `none`, and `--repeat` overrides the file's. The outline
needn't repeat, and the last motif may be cut short. Marks are copied along the repeat as well as by
the symmetry, so mark just one motif:

    repeat: 3
    o o|oxo o o o o o o
      x
    o o o o o o o o o o

`design` makes that into:

    # One strand, with 7 walls.
    symmetry: none
    repeat: 3
    o o|oxo o|oxo o|oxo
    | x   | x   | x   |
    o o o o o o o o o o

Any symmetry but `quarter-turn` can go with a repeat. `--walls` counts every copy, while `--missing`
and `--decoys` count a wall and its copies as one. A `top-bottom` rectangle with an even number of
rows has no design if its width is a multiple of twice the repeat.

**The limit.** With a repeat that's shorter than the panel, `design` and `solve` give up after at most
400 million steps, which take about three seconds, or longer on a huge panel. The clock has no say.
Each set of walls that's tried costs about two steps for each gap that has a choice, or a half or a
quarter of that with a symmetry, and as much again for each hundred cells of the panel's shorter side.
On a blank 200x8 border, that's some 60,000 sets.

- `design` has to rule out every set with fewer walls, which may be too many from six rows up. With
  `--walls`, even `--walls 0`, it only needs to find one design, and prints the nearest that it found.
- A blank rectangle is never given up on up to 200x5 with a repeat of up to 6, or with `--walls` up to
  200x8 with a repeat of up to 12. Those take two seconds at most.
- `puzzle` gives each of its twelve designs 100 million steps, and as many for their dotted walls. It
  leaves out a dotted wall that would take `solve` more than 2 million, so `solve` never gives up on a
  puzzle that it printed. If it finds no puzzle and ran into any of these limits, it says that it gave
  up. Then try `--walls` or a smaller panel: 300x300 with a repeat of 2 works with `--walls 300`.

## Resizing a border
`resize --width 5` makes the design above into:

    # One strand, with 3 walls.
    symmetry: none
    repeat: 3
    o o|oxo o
    | x   | x
    o o o o o

The width may be from 1 to 1000000. Every row gains or loses the same number of cells at its right
end, so pointed ends keep their shape. Your marks are copied as `design` copies them, and then each
gap takes the wall or `x` of the old gaps that are a whole number of repeats away on its line. Any
other gap is blank. The panel needs a repeat, no dotted wall and no row that's empty or has a hole,
and the width has to leave a cell in every row.

No wall is ever added, so a motif may work at only some widths. `resize` refuses the others with exit
code 1, and says which of these would happen:

- The border would have several strands.
- Its walls would lose their symmetry, since the middle has moved.
- The symmetry would copy an `x` onto a gap that you left open.

The last two never happen if the width changes by a whole number of repeats, or with `symmetry: none`.
A refusal ends with the nearest narrower and wider widths that work, up to 24 cells each way, as in
"try a width of 5 or 9". Finding them takes a second or so at most. They aren't looked for if the old
or the new width times the rows is over 20,000.

If the new border has no gap for one of your walls or `x`s, or for a symmetric copy of one, `resize`
still prints it, and warns on standard error that it's too short for the whole motif. Keep the
original, since making the border longer again won't bring them back.

100000x5 takes about 0.3 s, or 1.3 s if it's all one motif. A million columns take 3 to 20 s.

## Large pictures
The SVG picture of any panel of up to 90,000 cells, such as 300x300 or 18000x5, opens in librsvg 2.54
with its default limits. For that, long paths are cut into parts, and a large file has a few very long
blank lines, so don't strip those. Larger panels open too as far as they were tried, at 700x699, unless
they have about 250,000 strands or more, since librsvg loads at most a million elements.

## How it works
The panel is folded along its symmetry (src/fold.stet), and swept one spot at a time
(src/sweep.stet). A table holds the ways that the loose ends can pair up, each packed at one, two or
four bytes an end (src/frontier.stet). Rows that close a loop early, or are bound to, are pruned, and
any of the rest can be finished, so 32 rows are enough at any size (src/search.stet). A crossing
changes no row, and rows are only ranked at the few spots where they could part ways (src/beam.stet).
When few walls are left to place, a survey of the loops says what each would do (src/survey.stet).
Finished designs take two bits a spot (src/design.stet). A puzzle's dotted walls are chosen as chords
of the strand that don't cross (src/dots.stet).

A repeat ties far-apart spots together, so the table can't tell which rows can be finished. There, a
gap and its copies make one family (src/motif.stet), and whole sets of walls are traced. They're gone
through from the fewest walls up (src/hunt.stet), or for `--walls` changed a few at a time
(src/wander.stet). A puzzle is solved again for each dotted wall (src/dots_by_trial.stet).

On one core, designing 100x100 takes a few milliseconds, 400x400 takes 10 ms and 2 MB, and 1000x1000
takes 40 ms and 8 MB, or 0.2 s with a wall to every three cells. The slowest designs have just a few
walls more than the fewest, and can take 1 s at 400x400 and about 10 s at 1000x1000. Each dotted
wall of a puzzle is compared with all the others, so asking for as many as fit takes 14 s at
500x500. An SVG picture takes about 700 bytes a cell, and is written as it's made. Confirming that a
panel of a million cells is cut apart takes about 0.1 s. `python3 bench/load.py ./knot` times a
studio's batch. A short repeat takes 100 to 400 bytes a cell, and at 1000x1000 it's usually given up
on after about 7 s, or 20 s for a puzzle.

The times grow on huge panels. `design --size 100000x5 --repeat 1000` takes 15 s to give up, and
`puzzle --size 1000x999 --walls 2` takes 52 s.

## What's proved, and what isn't
The rules are numbered as in NOTES.md. The proofs are about the code that the commands run, from a
panel that has been read to the one that's to be printed. Reading the panel and the options, printing,
drawing, and the counts of walls and strands in the output are only tested. Nothing proves that a run
ends, or doesn't panic.

**Proved:**
- `check` passes a panel just when it's one strand, and has its symmetry and its repeat (rules 1
  and 4). One strand means a loop that passes along every segment exactly once.
- Every strand goes over and under by turns, and one of the two at each crossing is on top (rule 2).
  That the drawings show this is only tested.
- Each ribbon of an SVG picture is drawn from a route that follows one strand exactly once around.
  That every strand gets one ribbon, and that a long one's parts join up, are only tested.
- Copying your marks by the symmetry and along the repeat keeps each of them, and rules out no
  design. If a panel is refused because its outline lacks the symmetry, or its marks contradict each
  other, it has no design (rule 5). That every copy is made is only tested.
- `design` gives up only on a panel whose repeat is shorter than its width.
- `design`, `puzzle` and `solve` put an `x` wherever your marks and their copies allow only a
  crossing, and nowhere else (rule 7).
- Each gap of a resized border has the wall or `x` of the old gaps that are a whole number of repeats
  away, once your marks are copied. Any other gap is blank (rule 8). The new outline, and which
  panels and widths are refused, are only tested.
- A shortened border is found to have lost a mark just if one of yours, or its symmetric copy, is a
  whole number of repeats from none of the new gaps (rule 8). That the warning is then printed, and
  that a longer border loses nothing, are only tested.
- Adding the copies to a puzzle for its picture changes no mark that you wrote, and rules out no
  answer. That every copy is shown is only tested.
- `solve` names each of the puzzle's dotted walls that its answer places, and never names a gap that
  stays open or already has a solid wall. That it also names the copies that you didn't draw is only
  tested.
- One step inside the search: tying two loose ends together leaves every end with just one partner.
  That the search uses this step rightly isn't proved.

**Checked on every call.** The search isn't proved, so its results are checked before they're printed,
and the checks are proved to mean what's said here. If one fails, `resize` refuses the width, and the
other commands panic.
- Each design, and each answer that `solve` finds, is one strand, keeps your outline and your fixed
  marks, and has the symmetry and the repeat (rules 1, 3 and 4).
- Each resized border is one strand, and its walls and `x`s have the symmetry (rules 1, 4 and 7).
- If `design` or `puzzle` says that one part of a panel is kept from the rest, it has no design
  (rule 5). With no symmetry and no repeat, that's the only reason why `design` finds none, though
  `puzzle` may still find no puzzle.
- Each new puzzle can be made into a design for your panel by adding at least one wall (part of
  rule 6). That the walls to add are all dotted ones, that there's no second answer, and that none of
  your fixed walls is dotted, are only tested.

**Only tested:**
- "Every weave of it that has that symmetry has several strands" is right, no design has fewer walls,
  a puzzle has no second answer, and `solve` places only dotted walls and misses no answer (rules 5
  and 6). With every symmetry, these are compared with models that don't fold the panel:
  - One tries every choice, on panels of up to 5x5.
  - One counts designs exactly, on open strips of up to 20x4, squares of up to 7x7 with a quarter
    turn, and panels and puzzles of up to 15x15 in which about a dozen spots have a choice.
  - One merges loops a wall at a time, on open panels of up to 19x19. The search has to do as well.
- With a repeat, the same things are compared with the first two of those models, on borders of up to
  16x5 in which up to nine families have a choice. So is the refusal that names the repeat.
- Giving up is never passed off as having no design or puzzle, the fewest walls or the only answer
  (rule 5). Small borders are searched with larger and larger limits, and each run gives up or is right.
- The rectangles that are never given up on. The tests run some of the hardest. Every size, repeat and
  symmetry was run by hand, for a few seeds and numbers of walls.
- What `resize` prints and refuses is compared with a model, on borders of up to 12x4 at widths of up to
  20. `check` passes what it prints, and `design` prints that again unchanged.
- The widths that a refusal offers work, and no nearer ones do (rule 9). Random borders are resized to
  every width up to 54.
- `resize` warns just if resizing back wouldn't bring back all of your marks (rule 8).
- Rectangles with sides of 5 to 15 that have a design get a puzzle, as do most such panels with holes
  and marks. A cramped panel may be refused although it has one.
- The printed panel and both drawings of a puzzle state the symmetry and the repeat that make its
  answer the only one (rule 6).
- A panel that's passed through several commands as text keeps just the fixed crossings that it
  began with (rule 7). Both drawings and `check` treat an `x` as any other crossing.
- Both drawings of a puzzle show every wall of its answer, dotted just if `solve` names it (rule 10).
  They're read back for random puzzles that have some of their copies left out.
- Both drawings show the right strand on top (rule 2). Random ones are read back, and each strand is
  followed through them.
- The largest pictures open in librsvg (rule 11), for four shapes of panel with five kinds of weave.
  That's skipped where librsvg isn't installed. Cutting a path changes no curve or line in it.
- The table's fields widen in time, at 256 and at 65,536 loops or ends. For the ends, a small
  panel's slots are renumbered, since a real one would need a billion cells.
- The shortcuts change no answer. Designs, puzzles and pictures are compared with those of the plain
  versions in src/plain/ on random panels, and by their checksums on large ones.
- No job on six kinds of large panel takes far longer than the panel's size calls for.

The rules are written out for the claims as `is_one_strand` and `alternates_from` in
src/design_strands.stet, `is_symmetric` and `is_repeating` in src/design.stet, `is_obeyed_by` and
`has_crossings_of` in src/panel.stet, and `has_motif_of` in src/panel_resize.stet. The longer lemmas
are in src/proofs/.
