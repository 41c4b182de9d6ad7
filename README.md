# Layer by Layer Sculpture

This program helps a child and a parent to build a small model from the studded blocks that they already
own. You paint the model in horizontal slices, and enter what's in your toy box. The program covers each
slice with your blocks, and tries to overlap them so that the model holds together. It shows any cell that
it couldn't fill and any part that would fall off, and it prints building steps with the pieces for each.

## A first model
This example makes a bridge of three blocks. In a color terminal of 80 by 24 or more, build the program
and start it on a file that doesn't exist yet:

    stet build
    tmp/main bridge.json

Then press these keys:

| Keys | What they do |
|-|-|
| Space, Right, Space, Right, Space, Right, Space | These paint four blue cells on layer 1. |
| `+`, `1` | These go up to layer 2, and choose red. |
| Left, Space, Left, Space | These paint two red cells across the middle. |
| Tab, Down, `1` | These turn to the toy box, and put in one red 1x2. |
| Right, Right, Right, Right, `2` | These put in two blue 1x2. |
| `p` | This quits, and prints the steps. |

The program saves your work in bridge.json, and prints this:

    BUILDING STEPS
    3 blocks, and it holds together!

    Take these out of the box:
      1 × red 1x2 (R)
      2 × blue 1x2 (B)

    Each picture is seen from above, with the front at the bottom. A letter is a
    block's color, o is a block in the layer below, ? is a cell that's left
    unfilled, and ! marks a block that would fall off.

    STEP 1 OF 2 (layer 1)
        12 13 14 15
      H [B───][B───]
      2 × blue 1x2 (B): H12-H13, H14-H15

    STEP 2 OF 2 (layer 2)
        12 13 14 15
      H  o [R───] o
      1 × red 1x2 (R): H13-H14

These are the other ways to start it:

    tmp/main bridge.json                        # carry on with a file
    tmp/main bridge.json --steps > steps.txt    # write out the steps, to print on paper
    tmp/main boat.json --box-from bridge.json   # start a new model with the same toy box
    tmp/main whale.json --whale                 # start from a sample whale and its toy box

## The three pages
Tab turns to the next page, and `?` lists the keys. `q` quits, and `p` quits and prints the steps.

**Paint** shows one layer from above, with front and side views alongside. The arrows move, Space paints,
`x` erases, and `+` and `-` change the layer. The digits choose a color, and `a` chooses "any color", which
suits the inside. There's also a pen, a fill, a mirror, a copy of the layer below, and undo.

To make a model taller, press `i`. That puts an empty layer in: the open layer and all above it move up by
one, and `c` can then copy the layer below into the space. `i` is refused while layer 16 is painted, since
that paint would have nowhere to go. `t` takes the open layer out, and all above it move down. One `u` takes
either back.

A block that flashes `!!` would fall off, and `B?` is a blue cell with no block. `n` goes to the next of
those. To join a loose part on, paint across its joint in the next layer, in one color.

**Toy box** has a count for each size and color. Move to one, and type how many you have. `3/12` means that
the plan uses 3 of your 12. `u` takes back the last change to a count, and `r` redoes it.

**Steps** has a step for each painted layer, with the pieces to take out for it. Left and Right go through
them. If a step leaves any of its blocks in midair, it says to hold them in place.

## Building over several evenings
Any change to the painting or the box can rearrange every block that isn't built. So when you stop for the
night, press `b` on the last step that you've finished. That marks it, and every step before it, as built.
It changes no step, so a printout stays good, and next time Steps opens where you left off.

After a change, only the layers above the built ones are planned again, from the pieces that are left. If
you put the painting and the box back as they were at the marking, the whole plan comes back too.

- A built layer can't be painted, moved or taken out, even by undo or redo, and a gap in it stays a gap.
  You can still look at it, and copy it to the layer above.
- A count is all that you own, built in or not, so it can't go below the number that are built in.
- The printout still has every step, but "Take these out of the box" leaves out the built ones.

To change a built step, take it apart, and press `b` on it and then `y`. That takes the mark off it and
every later step. An undo or a redo that was refused will then work.

You can take back a mistaken `b` in the same way. That changes no block, so long as some step stays built,
the painting and the box are as they were at the latest marking, and the plan has no gap and no loose block.
That plan then lasts as a marked one does. Otherwise the freed steps are planned again, and the question
first warns you that "The steps may change".

## Saving
The model, the box and the marks are saved in the file as you go. An empty model gets its file at your first
change to the painting or the box, so just looking leaves nothing behind.

If your work can't be saved, the screen says "Not saved". It's then printed when you quit, in place of any
steps, for you to copy into a file. Closing the window loses that work, so quit with `q`.

## Limits
The planner makes a limited number of tries, so it can leave a gap or a loose block that a patient person
could avoid. That's common if the box has no pieces to spare, and rare if it has plenty.

On a screen that's smaller than 80 by 24, a step's picture may not fit. The Steps page then says "Picture
cut off".

Without color, the front and side views are wrong. The whole model shows with 16 colors, 256 or true color,
but fewer colors lose some detail:

- With 256 colors, the front and side views don't make far blocks darker, and the cursor's layer is lighter
  only where it's empty. Over the model, their cursor is bright green.
- With 16 colors, an unfilled cell isn't faded either, so in the front and side views it looks like a block.
  The slice still marks it `B?`. Black is drawn as dark gray, orange as dark yellow, brown as dark red, and
  pink as magenta. The terminal's theme decides how far apart those look.

## How sure it is
`stet prove --thorough` runs the proofs, and `stet test --thorough --scripts` runs the tests.

### Checked on every plan
Every plan, built blocks included, has to pass a check that's proved to refuse every bad plan and no good
one. The built blocks in a file get the same check when it's opened.

- Blocks cover only painted cells, in the paint's color, and no two take up the same space.
- No piece is used more often than the box holds it.

The planner isn't proved to pass that check. If it ever failed, you'd get an error and no plan.

### Proved
Everything in this list is proved. The proofs are about what the program works out during one run, and not
about its keys, its screen, its printing or what comes back from the file. They take as given the colors,
the sizes, and the cells that a block of each size covers.

- **Gaps.** The cells that count as unfilled are exactly the painted ones that have no block. While the plan
  catches up with your painting, only the cells that you've changed stop showing a gap or a loose block.
- **Loose blocks.** Two blocks are joined exactly when one overlaps the other in the next layer. The blocks
  that aren't loose are one whole group, which can't be parted without breaking a join, and no loose block
  is joined to it. No other group has more studs. A tie goes to the group that starts lowest, and then
  farthest back and left.
- **The front and side views.** Each spot takes its color from the nearest block or painted cell. During a
  flash, a loose block shows through whatever is in front of it.
- **The steps.** They go from the bottom up, with one for every painted layer, and each block is in exactly
  one. A step's loose blocks, blocks to hold and unfilled cells are exactly those of its layer. The blocks to
  hold include each block of the sculpture that the step leaves in midair, with no chain of joins to the
  sculpture's lowest layer.
- **The pieces.** A list of pieces counts its blocks correctly, and the list of pieces to take out counts
  just the blocks of the unbuilt steps.
- **What's built.** A built block stays in the plan, just as it is, until its mark comes off. No other block
  gets into a built layer, and that layer's paint never changes. No count is ever below the number that are
  built in, even while you type.
- **Marking a step.** It changes no block, and planning again with the same painting, box and marks gives
  the same plan.
- **Taking a mark off.** It changes no block unless the program has worked out that a warning is due. Nor
  does it change one if some step stays built, the plan has no gap and no loose block, and the painting and
  the box are as the program remembers them from the latest marking.
- **Putting a layer in, or taking one out.** The paint moves as described above, and the box and the lower
  layers never change. No paint changes if the open layer is built, or if you put a layer in while layer 16
  is painted. If the painting has changed, an undo straight afterwards brings back every cell.
- **Undo.** Undo and redo in the box never change the painting or what you can undo there, and the same is
  true the other way round. One that's refused isn't lost. Undoing a change to a count puts the whole box
  back as it was, with the earlier changes still there to undo, so long as the old count covers what's built
  in. That includes a typed number that dropped below what's built in along the way.
- **Your file.** Only the code that saves a sculpture can change a file, and `--steps` never runs it. That
  code runs whenever the screen closes, unless the program crashes or is killed.

### Only tested
Nothing in this list is proved.

- **The planner.** Tests check that it finds good plans, bridges built joints, gives the same plan each
  time, and leaves no piece in the box that would fit a gap in an unbuilt layer. They also check that the
  plan catches up with your painting, and that the steps are never for an older one.
- **The printed text.** A test follows it as a builder would, on generated plans. It checks each piece's
  size and color, the pictures, the warnings and the totals against the model and the box.
- **The screen.** Each cell of the slice and each pixel of the side views is checked on generated plans.
  Examples check that loose blocks flash, and that a step shows its pieces and warnings. For generated steps
  and window sizes, a test checks that "Picture cut off" shows just when part of a step is out of sight.
- **The colors.** With 16 colors, 256 and true color, tests check that the model stands out from its
  background. They try each paint at each depth and under the cursor, and each mark in the slice.
- **The keys.** Which key runs which command is only tested. The pen, the cursor, the other painting tools
  and their undo are compared with a plain canvas, and so is the notice that `t` took a layer out. The toy
  box is compared with a plain list of all its versions. That checks that each change is recorded as one,
  and that a count is accepted if it covers what's built in.
- **Redo, and a refused undo.** The same two tests check what a redo brings back. They also put marks on
  and take them off, to check that a refused undo or redo works once the mark is off.
- **The marks.** Generated runs check that `b` marks the right steps, that only `y` takes marks off, and that
  the latest marking is remembered rightly, even in a later run. They check that the question shows its
  warning just when it's due, and that the freed steps are then planned again.
- **Saving.** Tests check that your work gets into the file each second and at the end, that it reads back
  the same, and that somebody else's file is left alone. They try a power cut, a full disk, two copies of
  the program on one file, and a file that's deleted or replaced while you work. They also check that a run
  that has only looked writes nothing, even on a missing name.
