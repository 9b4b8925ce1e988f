# Notes

## Open questions about the spec
- **Which way may a wall face?** The spec says "walls between cells", at two bits each. Here a wall
  stands at the middle of the side that two cells share, and lies either along that side or across
  it, as in Celtic knotwork.
- **How many is "a few"?** Here it's the fewest that make one strand, unless the decorator asks for
  another number.
- **Does a fixed wall have to be drawn in each of its symmetric places?** Here it doesn't: it's
  copied to them. Fixed walls that contradict each other under the symmetry are refused.
- **Which symmetries?** The two mirrors, both together, the half turn and the quarter turn. Diagonal
  mirrors are left out: the strand cuts such a mirror twice in each cell on it, and one loop can
  only do so twice in all.

## Rules that must always hold
1. A design that's called single-stranded passes along every segment exactly once before it returns
   to its start.
2. Crossings alternate over and under along every strand, in every drawing.
3. My fixed walls and crossings are kept, and my outline isn't changed.
4. The walls of every design have the symmetry that I asked for.
5. If I'm told that there's no design, there is none. If I name no number of walls, no design has
   fewer than the one that I get.
6. A puzzle has exactly one answer, and at least one wall is missing from it.
