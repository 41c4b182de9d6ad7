# Notes

## Open questions about the spec
- **What does a part fall off from?** The spec joins blocks only by overlap, so there's no baseplate,
  and the table holds nothing. The largest group of joined blocks, counted in studs, is taken to be
  the sculpture, and every other block would fall off when it's picked up. So a model of one layer
  never holds together, unless it's one block.
- **Does a block have to match the paint's color?** It's taken that it does. There's also a paint for
  "any color", for the inside of a model, or for a family that only cares about the shape.
- **How small is a small model?** It's taken as up to 24 by 16 studs and 16 layers, which shows whole
  on a terminal of 80 by 24.
- **Where should work go if its file can't be written?** It's printed at the end, so it's lost if the
  terminal's window is closed instead. A second file would keep it, but the program may only write
  the one that it's given. REVIEWS.md has this and some smaller questions.

## Rules that must always hold
1. A block covers only cells that we painted, in its color or in "any color".
2. No two blocks take up the same space.
3. The plan never uses more of a piece than our box holds.
4. Every painted cell that has no block is shown as unfilled.
5. A block is lit up exactly when no chain of overlaps, each from one layer to the next, joins it to
   the sculpture. Blocks that only stand side by side aren't joined.
6. The steps name every block once, and ask for just the pieces that they use.
7. We don't lose our painting or our box, and a file that isn't ours is never written over.

## Other rules
- The sizes are 1 by 1, 2, 3, 4, 6, 8 and 10, and 2 by 2, 3, 4, 6, 8 and 10. All are one layer tall,
  and can be turned. There are ten colors, and a count goes up to 9,999.
- The same model and box always give the same plan. A small change to either may rearrange blocks
  far from it, so finish painting before you build.
- The plan is made again after a pause of a quarter of a second, and at once for the steps or for `n`.
- A gap counts as worse than a loose block of the same size, so a part that's painted in midair gets
  blocks, and flashes.
- If two groups tie for the most studs, the sculpture is the one that starts lowest, and then
  farthest back and left.
- There's a step for each painted layer. A block that hangs from a later layer is listed in its own
  layer, with a note to hold it in place. That's a block of the sculpture that has a block directly
  over it and none directly under it, unless it's in the lowest layer that has any blocks.
- The side view is from the left. Both views show a loose block through whatever is in front of it.
  They show an unfilled cell in a faded color, and only if nothing is in front of it.
- Undo covers painting and not the box, and lasts until the program ends.
- Changing the layer lifts the pen. The mirror's line is between rows H and I, and copying a layer
  ignores it.
- Changes are saved each second, and at the end. From its first save on, a run also looks at the file
  at those times. If it's gone, it's saved again. If another program has changed it, it's left alone,
  and the screen says so. A run that has changed nothing never writes, and never complains.
- Work that can't be saved at the end is printed, in place of any steps, and the exit code is 1.
- `--whale` and `--box-from` refuse a file that exists. Each file has its own copy of the box.
  `--steps` never writes a file.
