# Notes

## Open questions
- `resize` warns if a wall of mine, "once copied", lands in no gap. Does that go for a wall that's
  kept, but whose mirror image is lost? It's taken to, since resizing back wouldn't restore the image.
  So `o-o o o`, with `symmetry: left-right` and `repeat: 4`, gets the warning at a width of 2.

## Rules that must always hold
1. A design that's called single-stranded passes along every segment exactly once before it returns
   to its start.
2. Crossings alternate over and under along every strand, in every drawing.
3. My fixed walls and crossings are kept, and my outline isn't changed.
4. The walls of every design have the symmetry that I asked for.
5. If I'm told that there's no design, there is none. If I name no number of walls, no design has
   fewer than the one that I get.
6. A puzzle has exactly one answer, and at least one wall is missing from it.
7. However many times I pass a printed panel on to `design`, `puzzle` or `solve`, no wall and no
   dotted wall ever lands on a crossing that I fixed, or on a copy of it.
8. A printed panel fixes no crossing that my own marks left open.
9. In every design and every puzzle's answer, gaps that are a whole number of repeats apart are
   alike, and the whole border is one strand.
10. Giving up is never passed off as "there's no design" or "found no puzzle", as the fewest walls, or
    as the only answer.
11. A resized border has my motif exactly: no wall is added to it, moved or left out where its gap is
    there.
12. A puzzle's picture shows every wall of `solve`'s answer: dotted if `solve` tells me to place it,
    and otherwise solid.
13. Every width that a refusal offers by number works, and no nearer one on that side does.
14. `resize` never loses a wall or an `x` of mine without a warning.
15. The SVG picture of any panel of up to 90,000 cells opens in librsvg with its default limits.

## Other rules that a user would notice
- A wall stands at the middle of the side that two cells share, and may face either way: along that
  side or across it.
- Fixed marks are copied to their symmetric places and along the repeat, copies of copies too. Marks
  that then contradict each other are refused.
- A repeat ties the gaps on a line, even across a hole. The outline needn't repeat, and the last motif
  may be cut short. A repeat as wide as the panel ties nothing.
- A repeat is written in digits alone, with no sign or commas, and is printed that way in the question
  and in messages too.
- `design`, `puzzle`, `solve` and `resize` refuse any repeat with `quarter-turn` as bad input, however
  wide. So does `draw`, if the panel has a dotted wall.
- There are no diagonal mirrors.
- The symmetry is about the middle of the smallest box that holds the cells. It holds for the walls,
  and not for which strand is on top, which a mirror or a turn may reverse.
- `--walls` counts the walls that are added, with all their copies, and not the fixed ones. The
  number is met exactly on a blank panel with no symmetry and no repeat, if any design has that many.
  Otherwise it's only approached. The count that's printed includes the fixed walls.
- With a repeat, `--walls 0` is a number like any other, and is only approached. With no repeat, it
  gives the fewest.
- The same input and seed always give the same output. The default seed is 1.
- Walls are spread over the panel. By preference, none goes along the side of a cell that the border
  or fixed walls already close on another side. Added walls may close a cell on three sides between
  them.
- `draw` and `check` take a dotted wall as a crossing. `solve` copies marks as `design` does, and
  places only dotted walls.
- A dotted wall that I wrote is drawn dotted even if its copies make it solid, or rule it out.
- `check` tests the strands, then the symmetry, and then the repeat.
- If a puzzle has no answer, `solve` says so of its dotted walls. The panel may still have a design.
- A puzzle's answer is the only one with its symmetry and its repeat. A set of walls that's lopsided,
  or doesn't repeat, isn't an answer. `--missing` and `--decoys` count each wall once with its copies.
- A puzzle never dots a fixed wall or a fixed crossing. It has fewer dotted walls than were asked
  for if no more fit, or if its repeat makes more too hard to settle.
- `puzzle` tries twelve designs at most. If it has no puzzle then, it suggests another seed, unless it
  ran out of steps anywhere, even in a search that settled for the design that it had. Then it says that
  it gave up, though the panel may have no puzzle at all, as with `--size 100x1 --repeat 20`.
- Where a repeat is too hard to settle, `design` and `solve` give up with exit code 1, after a fixed
  amount of work and whatever the clock says. Of several answers, `solve` prints one with the fewest
  walls, or gives up.
- These are never given up on, and take under ten seconds: `design` on a blank rectangle of up to
  200x5 with a repeat of up to 6, the same with `--walls` up to 200x8 with a repeat of up to 12, and
  `solve` on a puzzle that `puzzle` printed for one of those.
- `resize` adds or takes the same number of cells at the right end of every row. It copies marks as
  `design` does, on the panel that I gave. Each new gap then takes the wall or `x` of the old gaps on
  its line that are a whole number of repeats away, or in its own place. Any other gap is blank.
- `resize` takes as bad input all that `design` does, and also no repeat, a row that's empty or has a
  hole, a width that leaves a row with no cell, and a dotted wall, even one that a copy makes solid.
- The panel that I give `resize` needn't be one strand. Only the new border has to be.
- If only one side has a width that works, a refusal ends "try a width of 9", and if neither has, "no
  width within 24 of it works". Widths are in digits alone. A width at which a mark is lost still works.
- Where the old or the new width times the rows is over 20,000, a refusal only advises another width,
  or going by whole repeats if the symmetry is at fault.
- `resize` takes a second or so for a border of 100000x5.
- `--width` and a side of `--size` are at most 1,000,000. A panel that doesn't fit in memory ends the
  run with 102.
