# Layer by Layer Sculpture

Paint a small model in horizontal slices, with front and side views alongside, and enter the studded
blocks that you own. The program covers each slice with blocks from your box, trying to bridge the
joints below. It marks the cells that it couldn't fill, flashes any part that would fall off, and
prints building steps with the pieces for each.

## Running it
Build it with `stet build`. Use a color terminal of 80 by 24 or more. Without color the front and side
views are wrong. On a smaller screen a step's picture may not fit, and then the Steps page says
"Picture cut off".

    tmp/main whale.json --whale                # start from a sample whale and its toy box
    tmp/main whale.json                        # carry on with a file, or start an empty model
    tmp/main boat.json --box-from whale.json   # start a new model with the same toy box
    tmp/main whale.json --steps > steps.txt    # write out the steps, to print on paper

The model, the box and what you've built are saved in the file as you go. If they can't be, the screen
says "Not saved", and they're printed when you quit, in place of any steps, for you to copy into a
file. Closing the window loses that work, so quit with `q`. An empty model gets its file at your first
change to the painting or the box, so just looking leaves nothing behind.

The whole model shows with 16 colors, 256 or true color, but fewer colors lose some detail:

- **With 256,** the front and side views don't make far blocks darker, and the cursor's layer is lighter
  only where it's empty. Over the model, their cursor is bright green.
- **With 16,** an unfilled cell isn't faded either, so in the front and side views it looks like a block.
  The slice still marks it `B?`. Black is drawn as dark gray, orange as dark yellow, brown as dark red,
  and pink as magenta. The terminal's theme decides how far apart those look.

Tab turns between three pages:

- **Paint.** The arrows move, Space paints, `x` erases, and `+` and `-` change the layer. The digits
  choose a color, and `a` chooses "any color", which suits the inside. `?` lists the other tools: a
  pen, a fill, a mirror, copying a layer, undo, and going to the next problem.
- **Toy box.** Move to a size and a color, and type how many you have. `3/12` means that the plan
  uses 3 of your 12. Undo covers the box too: `u` takes back the last change to a count, and `r`
  redoes it.
- **Steps.** Left and Right go through the layers, with the pieces to take out for each. `b` marks
  the open step, and every step before it, as built. If a step leaves any of its blocks in midair, it
  says to hold them in place.

`q` quits, and `p` quits and prints the steps.

To make a model taller, press `i` on Paint. That puts an empty layer in: the open layer and all above it
move up by one, and `c` can then copy the layer below into the space. `t` takes the open layer out, and
all above it move down. If that changes the painting, the last line says so until the next key. One `u`
takes either back. `i` is refused while layer 16 is painted, since that paint would have nowhere to go.

A block that flashes `!!` would fall off, and `B?` is a blue cell with no block. To hold a loose part
on, paint across its joint in the next layer, in one color. The planner makes a limited number of tries,
so it can leave a gap or a loose block that a patient person could avoid. That's common if the box has
no pieces to spare, and rare if it has plenty.

## Building over several evenings
Any change to the painting or the box can rearrange every block that isn't built. So when you stop for
the night, press `b` on the last step that you've finished. That changes no step, so a printout stays
good, and next time Steps opens where you left off.

After a change, only the layers above the built ones are planned again, from the pieces that are left.
Put the painting and the box back as they were at the marking, and the whole plan comes back too.

- A built layer can't be painted, moved or taken out, even by undo or redo, and a gap in it stays a gap.
  You can still look at it, and copy it to the layer above.
- A count is all that you own, built in or not, so it can't go below the number that are built in.
- The printout still has every step, but "Take these out of the box" leaves out the built ones.

To change a built step, take it apart, and press `b` on it and then `y`. That takes the mark off it
and every later step. An undo or redo that was refused will then work.

Taking back a mistaken `b` that way changes no block, so long as some step stays built, the painting and
the box are as they were at the latest marking, and the plan has no gap and no loose block. That plan
then lasts as a marked one does. Otherwise the freed steps are planned again, and the question warns you
first: "The steps may change".

## How sure it is
**Checked on every plan,** built blocks included, by a check that's proved to refuse every bad plan and
no good one:
- Blocks cover only painted cells, in the paint's color, and no two take up the same space.
- No piece is used more often than the box holds it.

The planner isn't proved to pass that check. If it ever failed, you'd get an error and no plan. The
built blocks in a file get the same check when it's opened.

**Proved.** The proofs are about what the program works out during one run. Which key runs which
command, what's drawn or printed, and what comes back from the file are only tested. The colors, the
sizes and the cells that a block of each size covers are taken as given.

Gaps and loose blocks:
- The cells that are shown as unfilled are exactly the painted ones that have no block. While the plan
  catches up with your painting, only the cells that you've changed stop showing a gap or a loose block.
- Two blocks count as joined exactly when one overlaps the other in the next layer.
- The blocks that aren't loose are one whole group. They can't be parted without breaking a join, and
  no loose block is joined to them.
- No other group has more studs than that one. A tie goes to the group that starts lowest, and then
  farthest back and left.
- The front and side views take each spot's color from the nearest block or painted cell. During a
  flash, a loose block shows through whatever is in front of it.

The steps:
- They go from the bottom up, with one for every painted layer. Each block is in exactly one, and a
  list of pieces counts its blocks correctly.
- A step's lists of loose blocks, blocks to hold in place and unfilled cells are exactly those of its
  layer. The blocks to hold include each block of the sculpture that's still in midair when its step is
  done, with no chain of joins to the sculpture's lowest layer.
- The list of pieces to take out counts just the blocks of the unbuilt steps.

What's built:
- A built block stays in the plan, just as it is, until its step's mark comes off. No other block gets
  into a built layer, and that layer's paint never changes.
- Marking a step changes no block. Planning again with the same painting, box and marks gives the same
  plan.
- Taking a mark off changes no block if some step stays built, the plan has no gap and no loose block,
  and the painting and the box are as the program remembers them from the latest marking. That it
  remembers them rightly, and that it otherwise plans the freed steps again, are only tested.
- Taking a mark off changes no block unless the program has worked out that a warning is due. That the
  question then shows it, and shows it at no other time, is only tested.
- No count in the box is ever below the number that are built in, even while you type. That every
  other count is accepted is only tested.

Putting a layer in, or taking one out:
- The paint moves as described above, and the box and the lower layers never change.
- No paint changes if the open layer is built, or if you put a layer in while layer 16 is painted.
- If the painting has changed, an undo straight afterwards brings back every cell.

Undo:
- Undoing or redoing a count never changes the painting or what you can undo there. Undoing or redoing
  paint never changes the box or what you can undo there.
- Undoing a change to a count puts the whole box back as it was, with the earlier changes still there to
  undo, so long as the old count covers what's built in. The proof leaves out a typed number that drops
  below what's built in along the way. That case, and that each change is recorded as one, are only
  tested.
- An undo or a redo that's refused isn't lost. That it works once the mark is off is only tested, and so
  is what a redo brings back.

Your file:
- Only the code that saves a sculpture can change a file, and `--steps` never runs it.
- That code runs whenever the screen closes, unless the program crashes or is killed. That your work
  then gets into the file is only tested.

**Only tested:**
- That the planner finds good plans, bridges built joints, gives the same plan each time, and leaves
  no piece in the box that would fit a gap in an unbuilt layer.
- The printed text. A test follows it as a builder would, on generated plans, and checks each piece's
  size and color, the pictures, the warnings and the totals against the model and the box.
- The screen. Each cell of the slice and each pixel of the side views is checked on generated plans.
  Examples check that the Paint and Steps pages flash, and that a step shows its pieces and warnings.
- That the model stands out from its background with 16 colors, 256 and true color. Tests read what a
  terminal would show for each paint, at each depth and under the cursor, and for each mark in the slice.
- That "Picture cut off" shows just when part of a step is out of sight. A test counts what's on the
  screen, for generated steps and window sizes.
- The keys, the pen, the cursor, and the other painting tools and their undo, which are compared with a
  plain canvas. The toy box's keys are compared with a plain list of every version of the box. Both
  tests put marks on and take them off, and the first also checks when `t` says that it took a layer out.
- That `b` marks the right steps, and that only `y` takes marks off. Generated runs of painting,
  counting, marking and opening the file again check what happens to the plan.
- That the plan catches up with your painting, and that the steps are never for an older one.
- What a save does: that it happens each second, reads back the same, and leaves somebody else's file
  alone. That includes a power cut, a full disk, two copies of the program on one file, and a file
  that's deleted or replaced while you work.
- That a run that has only looked writes nothing, even on a missing name.
