# Reviews

## 2027-01-08, independent review

### Bug found and fixed
**Work was lost without a word.** Paint, wait for the save, delete or replace the file, and quit. The
program ended with 0, and the work was gone. Now a deleted file is saved again. For a replaced one,
the screen says "Not saved" within a second, and the work is printed at the end, with exit code 1.

### Put to the owner
Each of these was tried, and the worst comes first. The owner has since asked for a warning for 4 and
an undo for 6, and settled the rest as they are. NOTES.md and README.md have today's rules.
1. **Work that can't be saved is lost if the window is closed.** Replace the file, paint, and close
   the terminal. The screen said "Not saved", but the printout has nowhere to go. The program could
   write a second file, if it were allowed to write in the whole folder. Also, `p` prints the unsaved
   work and not the steps.
2. **The planner can miss a plan that exists.** Models were grown from known blocks, and given a box
   of just those. With 15 blocks, 2 of 240 were left with a fault, and with 40 blocks, 101 of 240.
   With twice the pieces, none of 480 was. With 999 of every piece, 2 of 1,280 had a loose block. Ten
   2x4s in a fully painted space also came out with 5 loose. A longer search would mean a longer wait
   after each change.
3. **Without color, the front and side views are wrong.** Under `NO_COLOR`, a cube of 3 by 3 by 3
   shows as a bar across the whole view. They'd need a second way of drawing.
4. **On a terminal below 80 by 24, a step's picture can be cut off,** and can't be scrolled. At 60 by
   16, the whale's third step stops at row K. The list beside it still names every block.
5. **A gap inside the model doesn't show in the side views.** The heading counts it, `n` goes to it,
   and the slice and the steps show it. It could show through, as a loose block does.
6. **A digit on the Toy box page replaces a count, with no undo,** though on the Paint page the same
   key only chooses a color.
7. **A window that has changed nothing doesn't notice a change to its file.** It goes on showing the
   steps for the model that it opened. It could reload, or say so.

### Tried, with nothing wrong
- Files that are cut short, have a name twice, a fraction or control characters, or are a folder, a
  link, or in a folder that's missing. Ctrl-Z and then closing the terminal.
- Houses, a table, a pyramid, and solid and hollow eggs that fill the space, each with three boxes.
  The whale with less of its box, with just the pieces that it uses, and with one more of each piece.
- The largest models. Planning took under a second, and a key under a tenth of one.
- 1,200 random keys and pastes at the built program.
- Each guard that `stet review --guards` lists was read, and no input was found that fails one.

### What the claims permit
- The claims about a plan are all met by a plan with no blocks, so its quality rests on tests.
- The claim that a save is run at the end is met by a save that does nothing, which is how the bug
  got through. A test now draws runs of changes to the file, and checks where the work ends up.
- The claims share `Block.covers` with the code, so a slip there would move both. The test that
  follows the printed steps measures each block against its size.
