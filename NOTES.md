# Notes

## Rules that must always hold
1. A design that's called single-stranded passes along every segment of the whole panel exactly once
   before it returns to its start.
2. Crossings alternate over and under along every strand, in every drawing.
3. My fixed walls and crossings are kept, and my outline isn't changed.
4. Every design and every puzzle's answer has the symmetry and the repeat that I asked for. So gaps
   that are a whole number of repeats apart are alike.
5. If I'm told that there's no design, there is none. If I name no number of walls, no design has
   fewer than the one that I get. Giving up is never passed off as either of those, as "found no
   puzzle", or as the only answer.
6. A puzzle has exactly one answer, and at least one wall is missing from it.
7. However many times I pass a printed panel on, it fixes just the crossings that my own marks and
   their copies fixed. No wall and no dotted wall ever lands on one, and no other is fixed.
8. A resized border has my motif exactly: no wall is added to it, moved or left out where its gap is
   there. If there's no gap for a wall or an `x` of mine, or for its mirror image, I'm warned.
9. Every width that a refusal offers by number works, and no nearer one on that side does.
10. A puzzle's picture shows every wall of `solve`'s answer: dotted if `solve` tells me to place it,
    and otherwise solid.
11. The SVG picture of any panel of up to 90,000 cells opens in librsvg with its default limits.

## Other rules that a user would notice
- The symmetry is about the middle of the smallest box that holds the cells. It holds for the walls,
  and not for which strand is on top, which a mirror or a turn may reverse.
- Copies of marks are copied too. Marks that then contradict each other are bad input.
- A repeat ties the gaps on a line even across a hole. One that's as wide as the panel ties nothing,
  but is still bad input with `quarter-turn`, wherever marks are copied.
- A repeat is read and printed in digits alone, with no sign or commas. Widths are printed that way too.
- `--walls` counts the walls that are added, and the count that's printed includes the fixed ones. The
  number is met exactly on a blank panel with no symmetry and no repeat, if any design has that many.
- With a repeat, `--walls 0` is a number like any other, and is only approached. With no repeat, it
  gives the fewest.
- The same input and seed always give the same output. The default seed is 1.
- Walls are spread over the panel. By preference, none goes along the side of a cell that the border
  or fixed walls already close on another side. Added walls may close a cell on three sides between
  them.
- `draw` and `check` take a dotted wall as a crossing.
- `check` tests the strands, then the symmetry, and then the repeat.
- If a puzzle has no answer, `solve` says so of its dotted walls, since the panel may still have a
  design. Of several answers, it prints one with the fewest walls.
- A puzzle never dots a fixed wall or a fixed crossing. It has fewer dotted walls than were asked
  for if no more fit, or if its repeat makes more too hard to settle.
- If `puzzle` finds no puzzle, it says that it gave up even if it only ran out of steps in a search that
  settled for the design that it had. So it may say that of a panel that has no puzzle at all, such as
  `--size 100x1 --repeat 20`.
- On the rectangles that are never given up on, `design` takes under ten seconds, and so does `solve`
  on a puzzle that `puzzle` printed.
- `resize` takes as bad input all that `design` does, and a dotted wall even if a copy makes it solid.
- The panel that I give `resize` needn't be one strand. Only the new border has to be.
- If only one side has a width that works, a refusal ends "try a width of 9", and if neither has, "no
  width within 24 of it works". A width at which a mark is lost still works.
- Where a border is too large to look for those widths, a refusal advises another width, or going by
  whole repeats if the symmetry is at fault.
- `resize` takes a second or so for a border of 100000x5.
- A side of `--size` is at most 1,000,000.
