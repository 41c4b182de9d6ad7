# Notes

## Open questions about the spec
None.

## Rules that must always hold
1. A block, built or not, covers only cells that we painted, in its color or in "any color". So the paint
   of a built layer never changes.
2. No two blocks take up the same space.
3. The plan, built blocks included, never uses more of a piece than our box holds. So neither the plan nor
   the file ever has a count below the number that are built in.
4. Every painted cell that has no block is shown as unfilled.
5. A block is lit up exactly when no chain of overlaps, each from one layer to the next, joins it to the
   sculpture. Blocks that only stand side by side aren't joined.
6. The steps name every block once, and ask for just the pieces that they use.
7. Every block that's in midair when its step is done is named in that step, to be held or as one that
   would fall off.
8. A step's picture never leaves out part of the step without saying so.
9. With 16 colors, 256 or true color, nothing that a view shows of our model is drawn in the color of what's
   behind it. So a block or an unfilled cell never has a color that empty space has, at any depth or
   wherever the cursor is, and the slice's dots, `o`, outlines, `B?` and `!!` differ from their backgrounds.
10. We don't lose our painting or our box, and a file that isn't ours is never written over.
11. Within a run, undo can bring back every count that we've changed, exactly as it was. One `u` after `i`
    or `t` has changed the painting brings it back exactly. If a mark is in the way of an undo or a redo, on
    either page, it works once the mark is off.
12. Undo in the box never changes our painting, and undo on Paint never changes our box.
13. Neither `i` nor `t` changes the box, or a layer below the open one.
14. A built block never moves, changes or leaves the plan until we take its mark off.
15. Marking a step never changes the plan, and nor does `y` unless the question has warned us.

## Other rules
These are the ones that neither SPEC.md nor README.md gives.

### The plan
- The space is 24 by 16 studs, and 16 layers.
- The sizes are 1 by 1, 2, 3, 4, 6, 8 and 10, and 2 by 2, 3, 4, 6, 8 and 10. All are one layer tall, and can
  be turned. There are ten colors, and a count goes up to 9,999.
- There's no baseplate. The largest group of joined blocks is the sculpture, so a model of one layer never
  holds together, unless it's one block.
- A gap counts as worse than a loose block of the same size, so a part that's painted in midair gets blocks,
  and flashes.
- The same file always gives the same plan. With nothing built, that depends on just the model and the box.
- The plan is made again after a pause of a quarter of a second, and at once for the steps or for `n`.
- A block of the sculpture is held in its own step if no chain of overlaps, through that step and earlier
  ones, joins it to the sculpture's lowest layer. That layer is held too if a loose block lies lower still,
  unless the sculpture is just one block. A block that would fall off is never held.

### Marks
- A layer is built if it's at or below the last built step, painted or not. So taking a step's mark off also
  frees the empty layers just under it.
- Gaps, loose blocks and blocks to hold are worked out over the whole model, built or not.
- Steps first opens at the first unbuilt step, or else the last, and `b` leaves the same step open.
- When `b` has asked about taking a step apart, any key but `y` only cancels, even `q` or Ctrl-C. The
  question warns just when `y` would plan again, even if the steps would come out the same. At 80 by 24, it
  and the picture both show whole.
- A marking's plan comes back even in a later run. It's still the latest marking after its mark has come
  off, even by a `y` that planned again. If a file has marks but no record of that marking, `y` plans again
  until we next mark a step.

### Painting and counting
- Every painting tool, including `i` and `t`, is refused on a built layer, even if it would change nothing.
  The pen doesn't go down there.
- Changing the layer lifts the pen. So do `i` and `t`, even if they're refused or change nothing.
- The mirror's line is between rows H and I. Copying a layer, `i` and `t` ignore it.
- `i` and `t` ignore the brush, and leave the cursor where it is. They do nothing on the other pages.
- A number ends only at an arrow, Enter, Tab, Shift-Tab, `+`, `-`, `x`, Delete, `u` or `r`, even one that
  does nothing else. The next digit starts a new one, and a Backspace starts one from the count that's there.
- While a typed number is below the number that are built in, the count is as it was before that number. If
  it ends there, it isn't a change, and the key that ends it still does its own job.

### Undo
- The painting and the box each have a history, which lasts until the program ends. `u` and `r` act on the
  open page's, and do nothing on Steps. In the box, they choose the piece whose count they change.
- Each `i` or `t` is one change. In the box, so is each `+`, `-`, `x` or Delete, and a typed number with all
  its digits and Backspaces. A change clears what could be redone on its page. Whatever leaves the painting
  or the count as it was isn't a change.
- An undo or a redo is refused just if it would change the paint of a built layer, or take a count below
  what's built in. It then doesn't move the cursor or choose a piece. So a `t` among layers that are alike
  can be undone even once the layer where we pressed it is built.

### The screen
- The reason for a refusal takes the place of the line of keys, until the next key, which still does its
  job. So does "Layer 4 taken out: u brings it back", with the open layer's number, just when `t` has changed
  the painting.
- "Picture cut off" shows just when some part of a block or an unfilled cell of the open step is out of
  sight, even half a cell. The words lie over the border under the picture, and show whole in a window of 40
  by 12 or more.
- The side view is from the left. Both views show an unfilled cell only if nothing is in front of it, so a
  gap inside the model needn't show there.
- In the palette and the slice, the ten colors, "any color" and the flash all differ, even with 16 colors.

### The file
- Changes are saved each second, and at the end. From its first save on, a run also looks at the file at
  those times. If it's gone, it's saved again. If another program has changed it, it's left alone, and the
  screen says so. A run that has changed nothing never writes, so it needn't notice a change to its file or
  say "Not saved".
- The program writes only the file that it's given. If work can't be saved at the end, the exit code is 1.
- `--whale` and `--box-from` refuse a file that exists, and save the new one without waiting for a change.
  `--box-from` makes a copy of the whole counts, and takes no marks.
- A file with no marks in it has nothing built. One whose built blocks overlap, lie off their paint or
  outnumber the box is refused with the reason, and left alone. So is one whose marks, or whose plan from the
  latest marking, are damaged in some other way. But a marked plan that has only lost an unbuilt block may
  open, with its gap shown.
