# Notes

## Open questions about the spec
- **What does a part fall off from?** The spec joins blocks only by overlap, so there's no baseplate,
  and the table holds nothing. The largest group of joined blocks, counted in studs, is taken to be
  the sculpture, and every other block would fall off when it's picked up. So a model of one layer
  never holds together, unless it's one block.
- **Does a block have to match the paint's color?** It's taken that it does. There's also a paint for
  "any color", for the inside of a model, or for a family that only cares about the shape.
- **How small is a small model?** It's taken as up to 24 by 16 studs and 16 layers, which shows whole
  on a terminal of 80 by 24.

## Rules that must always hold
1. A block covers only cells that we painted, in its color or in "any color".
2. No two blocks take up the same space.
3. The plan never uses more of a piece than our box holds.
4. Every painted cell that has no block is shown as unfilled.
5. A block is lit up exactly when no chain of overlaps, each from one layer to the next, joins it to
   the sculpture. Blocks that only stand side by side aren't joined.
6. The steps name every block once, and ask for just the pieces that they use.
7. We don't lose our painting or our box, and a file that isn't ours is never written over.
