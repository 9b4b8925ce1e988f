# Notes

## Rules that must always hold
1. A design that's called single-stranded passes along every segment exactly once before it returns
   to its start.
2. Crossings alternate over and under along every strand, in every drawing.
3. My fixed walls and crossings are kept, and my outline isn't changed.
4. The walls of every design have the symmetry that I asked for.
5. If I'm told that there's no design, there is none. If I name no number of walls, no design has
   fewer than the one that I get.
6. A puzzle has exactly one answer, and at least one wall is missing from it.
7. However many times I pass a printed panel on to `design`, `puzzle` or `solve`, no wall and no
   dotted wall ever lands on a crossing that I fixed, or on a copy of it.
8. A printed panel fixes no crossing that my own marks left open.

## Other rules that a user would notice
- A wall stands at the middle of the side that two cells share, and may face either way: along that
  side or across it.
- Fixed marks are copied to their symmetric places. Marks that then contradict each other are
  refused.
- There are no diagonal mirrors.
- The symmetry is about the middle of the smallest box that holds the cells. It holds for the walls,
  and not for which strand is on top, which a mirror or a turn may reverse.
- `--walls` counts the walls that are added, with all their copies, and not the fixed ones. The
  number is met exactly on a blank panel with no symmetry, if any design has that many. Otherwise
  it's only approached. The count that's printed includes the fixed walls.
- The same input and seed always give the same output. The default seed is 1.
- Walls are spread over the panel. By preference, none goes along the side of a cell that the border
  or fixed walls already close on another side. Added walls may close a cell on three sides between
  them.
- `draw` and `check` take a panel as it's written: they copy no marks, and a dotted wall is a
  crossing. `solve` copies marks to their symmetric places, and places only dotted walls.
- If a puzzle has no answer, `solve` says so of its dotted walls. The panel may still have a design.
- A puzzle's answer is the only one with its symmetry. A lopsided set of walls isn't an answer.
- A puzzle never dots a fixed wall or a fixed crossing. It has fewer dotted walls than were asked
  for if no more fit.
- `puzzle` gives up after twelve designs, and then suggests another seed.
- A side of `--size` is at most 1,000,000. A panel that doesn't fit in memory ends the run with 102.
