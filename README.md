# Layer by Layer Sculpture

Paint a small model in horizontal slices, with front and side views alongside, and enter the studded
blocks that you own. The program covers each slice with blocks from your box, trying to bridge the
joints below. It marks the cells that it couldn't fill, flashes any part that would fall off, and
prints building steps with the pieces for each.

## Running it
Build it with `stet build`. It's best on a color terminal of 80 by 24 or more.

    tmp/main whale.json --whale                # start from a sample whale and its toy box
    tmp/main whale.json                        # carry on with a file, or start an empty one
    tmp/main boat.json --box-from whale.json   # start a new model with the same toy box
    tmp/main whale.json --steps > steps.txt    # write out the steps, to print on paper

The model and the box are saved in the file as you go. Tab turns between three pages:

- **Paint.** The arrows move, Space paints, `x` erases, and `+` and `-` change the layer. The digits
  choose a color, and `a` chooses "any color", which suits the inside. `?` lists the other tools: a
  pen, a fill, a mirror, copying a layer, undo, and going to the next problem.
- **Toy box.** Move to a size and a color, and type how many you have. `3/12` means that the plan
  uses 3 of your 12.
- **Steps.** Left and Right go through the layers, with the pieces to take out for each.

`q` quits, and `p` quits and prints the steps.

A block that flashes `!!` would fall off, and `B?` is a blue cell with no block. To hold a loose part
on, paint across its joint in the next layer, in one color. The planner makes a limited number of tries,
so with a tight box it can leave a gap or a loose block that a patient person could avoid.

## How sure it is
**Checked on every plan,** by a check that's proved to let no bad plan through:
- Blocks cover only painted cells, in the paint's color, and no two take up the same space.
- No piece is used more often than the box holds it.

**Proved:**
- The cells that are marked as unfilled are exactly the painted ones that have no block.
- Two blocks count as joined exactly when one overlaps the other in the next layer.
- The blocks that aren't marked as loose are one whole group. They can't be parted without breaking
  a join, and no loose block is joined to them.
- Each block is in exactly one step, and a list of pieces counts its blocks correctly.

**Only tested:**
- That the planner finds good plans, and leaves no piece in the box that would fit a gap.
- That the group that counts as the sculpture is the largest.
- Turning the marks and the steps into the screen and the printed text. One test follows the printed
  words as a builder would, on generated models and boxes.
- The keys, the painting tools, undo, and that the plan catches up with your painting.
- Saving, including a power cut, a full disk and two copies of the program on one file.
