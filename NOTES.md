# Notes

## Open questions about the spec
- **Which way may a wall face?** The spec says "walls between cells", at two bits each. Here a wall
  stands at the middle of the side that two cells share, and lies either along that side or across
  it, as in Celtic knotwork.
- **How many is "a few"?** Here it's the fewest that make one strand, unless the decorator asks for
  another number.
- **Does a fixed wall have to be drawn in each of its symmetric places?** Here it doesn't: it's
  copied to them. Fixed walls that contradict each other under the symmetry are refused.
- **Which symmetries?** The two mirrors, both together, the half turn and the quarter turn. Diagonal
  mirrors are left out: the strand cuts such a mirror twice in each cell on it, and one loop can
  only do so twice in all.

## Rules that must always hold
1. A design that's called single-stranded passes along every segment exactly once before it returns
   to its start.
2. Crossings alternate over and under along every strand, in every drawing.
3. My fixed walls and crossings are kept, and my outline isn't changed.
4. The walls of every design have the symmetry that I asked for.
5. If I'm told that there's no design, there is none. If I name no number of walls, no design has
   fewer than the one that I get.
6. A puzzle has exactly one answer, and at least one wall is missing from it.

## Other rules that a user would notice
- The symmetry is about the middle of the smallest box that holds the cells. It holds for the walls,
  and not for which strand is on top, which a mirror or a turn may reverse.
- `--walls` counts the walls that are added, with all their copies, and not the fixed ones. The
  number is met exactly on a blank panel with no symmetry, if any design has that many. Otherwise
  it's only approached. The count that's printed includes the fixed walls.
- The same input and seed always give the same output. The default seed is 1.
- Walls are spread over the panel, and by preference don't close a cell on three sides.
- A printed design shows only walls, so a fixed crossing appears as a space.
- `draw` and `check` take a panel as it's written: they copy no marks, and a dotted wall is a
  crossing. `solve` copies marks to their symmetric places, and places only dotted walls.
- A puzzle's answer is the only one with its symmetry. A lopsided set of walls isn't an answer.
- A puzzle never dots a fixed wall or a fixed crossing. It has fewer dotted walls than were asked
  for if no more fit. "Found no puzzle" means that twelve designs gave none, and not that none exists.
- A side of `--size` is at most 1,000,000. A panel that doesn't fit in memory ends the run with 102.
