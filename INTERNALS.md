# How it works

## Marks and their copies
A gap's *images* are the places that the symmetry takes it to. Its *copies* include those along the
repeat too, and together they make a *family*. Other modules copy marks only through
src/panel_copies.stet, which always heeds both.

## The two searches
src/search.stet picks one of two searches, and checks the design that it returns.

With no repeat, the panel is folded along its symmetry (src/fold.stet), and swept one spot at a time
(src/sweep.stet). A table holds the ways that the loose ends can pair up, each packed at one, two or
four bytes an end (src/frontier.stet). Rows that close a loop early, or are bound to, are pruned, and
any of the rest can be finished, so 32 rows are enough at any size (src/table_search.stet). A crossing
changes no row, and rows are only ranked at the few spots where they could part ways (src/beam.stet).
When few walls are left to place, a survey of the loops says what each would do (src/survey.stet).
Finished designs take two bits a spot (src/design.stet).

A repeat ties far-apart spots together, so the table can't tell which rows can be finished. There
(src/border.stet), each family has one choice (src/motif.stet), and whole sets of walls are traced.
They're gone through from the fewest walls up (src/hunt.stet), or for `--walls` changed a few at a
time (src/wander.stet).

## Puzzles and pictures
src/puzzle.stet makes a draft (src/draft.stet) from each of up to twelve designs, and keeps the best.
With no repeat, the dotted walls are chosen as chords of the strand that don't cross (src/dots.stet).
With one, the puzzle is solved again for each dotted wall (src/dots_by_trial.stet).

src/svg.stet says what a picture shows, src/canvas.stet cuts its paths for librsvg, and src/pen.stet
and src/stencil.stet write the numbers.

## Steps
Work on a repeat is counted in steps (src/budget.stet), so the clock has no say in giving up. Each set
of walls that's tried costs about two steps for each gap that has a choice, or a half or a quarter of
that with a symmetry, and as much again for each hundred cells of the panel's shorter side.

`design` and `solve` get 400 million steps, which is some 60,000 sets on a blank 200x8 border. `puzzle`
gives each design 100 million, and as many for its dotted walls. It leaves out a dotted wall that would
take `solve` more than 2 million.

## Where the claims and the models are
README.md says what's proved. The rules are written out for the claims as `is_one_strand` and
`alternates_from` in src/design_strands.stet, `is_symmetric` and `is_repeating` in src/design.stet,
`is_obeyed_by` in src/panel.stet, `has_crossings_of` in src/panel_copies.stet, and `has_motif_of` in
src/panel_resize.stet. The longer lemmas are in src/proofs/.

The slow models are src/model.tests and src/census.tests, and the plain versions of the tuned code are
in src/plain/. Each command's own tests are in src/command_tests/.

## Times
These are on one core. `python3 bench/load.py ./knot` times a studio's batch.

| Job | Time |
|-|-|
| `design` at 400x400 | 10 ms and 2 MB |
| `design` at 1000x1000 | 40 ms and 8 MB, or 0.2 s with a wall to every three cells |
| `design` with just a few walls more than the fewest | up to 1 s at 400x400, and about 10 s at 1000x1000 |
| `design` on the borders that are never given up on | 2 s at most |
| `design` giving up on a repeat | 3 s, or 7 s at 1000x1000, or 15 s at 100000x5 with a repeat of 1000 |
| `puzzle` giving up on a repeat at 1000x1000 | 20 s |
| `puzzle` with as many dotted walls as fit, at 500x500 | 14 s |
| `puzzle --size 1000x999 --walls 2` | 52 s |
| `resize` to 100000x5 | 0.3 s, or 1.3 s if it's all one motif |
| `resize` to a million columns | 3 to 20 s |
| Finding the widths that a refusal offers | 1 s at most |

A short repeat takes 100 to 400 bytes a cell. An SVG picture takes about 700 bytes a cell, and is
written as it's made.
