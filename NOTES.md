# Notes

## Open questions about the spec
- **Which way may a wall face?** The spec says "walls between cells", at two bits each. Here a wall
  stands at the middle of the side that two cells share, and lies either along that side or across
  it, as in Celtic knotwork.
- **How many is "a few"?** Here it's the fewest that make one strand, unless the decorator asks for
  another number.
- **Does a fixed wall have to be drawn in each of its symmetric places?** Here it doesn't: it's
  copied to them. Fixed walls that contradict each other under the symmetry are refused.
- **Which symmetries?** The two mirrors, both together, the half turn and the quarter turn. Diagonal
  mirrors are left out: the strand cuts such a mirror twice in each cell on it, and one loop can
  only do so twice in all.
- **Should a printed design keep my fixed crossings?** Here it shows only walls, so an `x` becomes a
  space. If that design is given to `design` or `puzzle` again, a wall may be put there. Printing the
  `x` would prevent that.
- **Should `draw` and `check` copy marks to their symmetric places?** Here they don't, so a puzzle
  that's written with one of each set of dotted walls is drawn without the others, though `solve`
  places them.
- **How hard should `puzzle` look?** Here it gives up after twelve designs, so a cramped panel that
  has a puzzle can be refused for one seed and not for another. It could go on with more walls.
- **Should added walls keep from closing a cell on three sides between them?** Here they only keep
  from doing so with the border and the fixed walls. Counting each other would change the design
  that a seed gives.

## Rules that must always hold
1. A design that's called single-stranded passes along every segment exactly once before it returns
   to its start.
2. Crossings alternate over and under along every strand, in every drawing.
3. My fixed walls and crossings are kept, and my outline isn't changed.
4. The walls of every design have the symmetry that I asked for.
5. If I'm told that there's no design, there is none. If I name no number of walls, no design has
   fewer than the one that I get.
6. A puzzle has exactly one answer, and at least one wall is missing from it.
7. However many times I pass a printed panel on to `design`, `puzzle` or `solve`, no wall and no
   dotted wall ever lands on a crossing that I fixed, or on a copy of it.
8. A printed panel fixes no crossing that my own marks left open.

## Other rules that a user would notice
- The symmetry is about the middle of the smallest box that holds the cells. It holds for the walls,
  and not for which strand is on top, which a mirror or a turn may reverse.
- `--walls` counts the walls that are added, with all their copies, and not the fixed ones. The
  number is met exactly on a blank panel with no symmetry, if any design has that many. Otherwise
  it's only approached. The count that's printed includes the fixed walls.
- The same input and seed always give the same output. The default seed is 1.
- Walls are spread over the panel. By preference, none goes along the side of a cell that the border
  or fixed walls already close on another side.
- `draw` and `check` take a panel as it's written: they copy no marks, and a dotted wall is a
  crossing. `solve` copies marks to their symmetric places, and places only dotted walls.
- If a puzzle has no answer, `solve` says so of its dotted walls. The panel may still have a design.
- A puzzle's answer is the only one with its symmetry. A lopsided set of walls isn't an answer.
- A puzzle never dots a fixed wall or a fixed crossing. It has fewer dotted walls than were asked
  for if no more fit.
- A side of `--size` is at most 1,000,000. A panel that doesn't fit in memory ends the run with 102.
