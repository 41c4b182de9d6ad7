# Notes

## Open questions about the spec
None.

## Rules that must always hold
1. A block covers only cells that we painted, in its color or in "any color".
2. No two blocks take up the same space.
3. The plan never uses more of a piece than our box holds.
4. Every painted cell that has no block is shown as unfilled.
5. A block is lit up exactly when no chain of overlaps, each from one layer to the next, joins it to
   the sculpture. Blocks that only stand side by side aren't joined.
6. The steps name every block once, and ask for just the pieces that they use.
7. We don't lose our painting or our box, and a file that isn't ours is never written over.
8. Within a run, undo can bring back every count that we've changed, exactly as it was. If a mark is
   in the way of an undo or a redo, on either page, it works once the mark is off.
9. Undo in the box never changes our painting, and undo on Paint never changes our box.
10. A step's picture never leaves out part of the step without saying so.
11. A built block never moves, changes or leaves the plan until we take its mark off.
12. Marking a step never changes the plan.
13. Rules 1 to 3 include the built blocks. So the paint of a built layer never changes, and neither
    the plan nor the file ever has a count below the number that are built in.
14. One `u` after `i` or `t` has changed the painting brings it back exactly.
15. Neither `i` nor `t` changes the box, or a layer below the open one.
16. On a color terminal, nothing that a view shows of our model is drawn in the color of what's behind
    it.
17. If the question doesn't warn us, `y` changes no block.
18. Every block that's in midair when its step is done is named in that step, to be held or as one that
    would fall off.

## Other rules
- The space is 24 by 16 studs, and 16 layers.
- There's no baseplate. The largest group of joined blocks, counted in studs, is the sculpture, and
  every other block would fall off. So a model of one layer never holds together, unless it's one
  block.
- The planner may miss a plan that exists, so long as every fault is shown.
- The sizes are 1 by 1, 2, 3, 4, 6, 8 and 10, and 2 by 2, 3, 4, 6, 8 and 10. All are one layer tall,
  and can be turned. There are ten colors, and a count goes up to 9,999.
- The same file always gives the same plan. With nothing built, that depends on just the model and
  the box. A small change to either may rearrange any block that isn't built.
- Whenever the painting, the box and the marks are as they were just after the latest marking, so is
  the whole plan, even in a later run.
- `y` changes no block if some step stays built, the painting and the box are as they were at the
  latest marking, and the plan has no gap and no loose block. That plan then lasts as a marked one
  does. Otherwise `y` plans the freed steps again, and just then the question also says "The steps
  may change", even if they'd come out the same. At 80 by 24, it and the picture both show whole.
- A marking is still the latest after its mark has come off, even by a `y` that planned again. If a
  file has marks but no record of that marking, `y` plans again until we next mark a step.
- A layer is built if it's at or below the last built step, painted or not. So taking a step's mark
  off also frees the empty layers just under it.
- A gap in a built layer stays a gap. Gaps, loose blocks and blocks to hold are worked out over the
  whole model, built or not.
- `b` leaves the same step open. When it has asked about taking a step apart, any key but `y` only
  cancels, even `q` or Ctrl-C.
- Steps first opens at the first unbuilt step, or else the last.
- Every painting tool is refused on a built layer, even if it would change nothing, and the pen
  doesn't go down there. That includes `i` and `t`.
- An undo or a redo on Paint is refused just if it would change the paint of a built layer. So a `t`
  among layers that are alike can be undone even once the layer where we pressed it is built.
- `i` and `t` ignore the brush and the mirror, and leave the cursor where it is. They lift the pen, even
  if they're refused or change nothing. Each is one change, unless it leaves the painting as it was,
  and then it keeps what could be redone. They do nothing on the other pages, and don't end a number.
- The reason for a refusal takes the place of the line of keys, until the next key. So does "Layer 4
  taken out: u brings it back", with the open layer's number, just when `t` has changed the painting.
  The next key still does its job.
- A refused undo or redo doesn't move the cursor or choose a piece.
- While a typed number is below the number that are built in, the count is as it was before that
  number. If it ends there, it isn't a change, and the key that ends it still does its own job.
- The plan is made again after a pause of a quarter of a second, and at once for the steps or for `n`.
- A gap counts as worse than a loose block of the same size, so a part that's painted in midair gets
  blocks, and flashes.
- If two groups tie for the most studs, the sculpture is the one that starts lowest, and then
  farthest back and left.
- There's a step for each painted layer. A block that hangs from a later layer is listed in its own
  layer, with a note to hold it in place. A block that would fall off never gets that note. Two kinds do:
  - One that's in midair when its step is done. No chain of overlaps, through that step and earlier
    ones, joins it to the sculpture's lowest layer.
  - One that has a block directly over it and none directly under it, unless it's in the lowest layer
    that has any blocks.
- "Picture cut off" shows just when some part of a block or an unfilled cell of the open step is out
  of sight, even half a cell. That never happens at 80 by 24. The words lie over the border under the
  picture, and show whole in a window of 40 by 12 or more.
- The side view is from the left. Both views show a loose block through whatever is in front of it.
  They show an unfilled cell only if nothing is in front of it, so a gap inside the model needn't
  show there. It's in a faded color, unless the terminal has just 16.
- With 16 colors, 256 or true color, a block or an unfilled cell never has a color that empty space
  has, at any depth, in the cursor's layer or under the cursor. The slice's dots, `o`, outlines, `B?`
  and `!!` differ from their backgrounds. In the palette and the slice, the ten colors, "any color" and
  the flash all differ.
- The painting and the box each have a history, which lasts until the program ends, whatever pages
  are turned. `u` and `r` act on the open page's, and do nothing on Steps.
- In the box, each `+`, `-`, `x` or Delete is one change. So is a typed number, with all its digits
  and Backspaces. A key or a number that leaves the count as it was isn't a change, so it keeps what
  could be redone.
- A number ends at an arrow, Enter, Tab, Shift-Tab, `+`, `-`, `x`, Delete, `u` or `r`, even one that
  does nothing else. The next digit starts a new one, and a Backspace starts one from the count
  that's there. Opening and closing the `?` list doesn't end it.
- Undo and redo in the box choose the piece whose count they change. A change clears what could be
  redone there.
- Changing the layer lifts the pen. The mirror's line is between rows H and I, and copying a layer
  ignores it.
- Changes are saved each second, and at the end. From its first save on, a run also looks at the file
  at those times. If it's gone, it's saved again. If another program has changed it, it's left alone,
  and the screen says so. A run that has changed nothing never writes, and needn't notice a change to
  its file. So a missing name stays missing until we change the painting or the box, and "Not saved"
  needn't show before then.
- The program writes only the file that it's given. If work can't be saved at the end, the exit code
  is 1.
- `--whale` and `--box-from` refuse a file that exists, and save the new one without waiting for a
  change. Each file has its own copy of the box. `--box-from` takes the whole counts, and no marks.
  `--steps` never writes a file.
- A file with no marks in it has nothing built. One whose built blocks overlap, lie off their paint or
  outnumber the box is refused with the reason, and left alone. So is one whose marks, or whose plan
  from the latest marking, are damaged in some other way. But a marked plan that has only lost an
  unbuilt block may open, with its gap shown.
