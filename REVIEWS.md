# Reviews

## 2027-01-08, independent review

### Bug found and fixed
**Work was lost without a word.** Paint, wait for the save, delete or replace the file, and quit. The
program ended with 0, and the work was gone. Now a deleted file is saved again. For a replaced one,
the screen says "Not saved" within a second, and the work is printed at the end, with exit code 1.

### Put to the owner
Each of these was tried, and the worst comes first. The owner has since asked for a warning for 4 and
an undo for 6, and settled the rest as they are. NOTES.md and README.md have today's rules.
1. **Work that can't be saved is lost if the window is closed.** Replace the file, paint, and close
   the terminal. The screen said "Not saved", but the printout has nowhere to go. The program could
   write a second file, if it were allowed to write in the whole folder. Also, `p` prints the unsaved
   work and not the steps.
2. **The planner can miss a plan that exists.** Models were grown from known blocks, and given a box
   of just those. With 15 blocks, 2 of 240 were left with a fault, and with 40 blocks, 101 of 240.
   With twice the pieces, none of 480 was. With 999 of every piece, 2 of 1,280 had a loose block. Ten
   2x4s in a fully painted space also came out with 5 loose. A longer search would mean a longer wait
   after each change.
3. **Without color, the front and side views are wrong.** Under `NO_COLOR`, a cube of 3 by 3 by 3
   shows as a bar across the whole view. They'd need a second way of drawing.
4. **On a terminal below 80 by 24, a step's picture can be cut off,** and can't be scrolled. At 60 by
   16, the whale's third step stops at row K. The list beside it still names every block.
5. **A gap inside the model doesn't show in the side views.** The heading counts it, `n` goes to it,
   and the slice and the steps show it. It could show through, as a loose block does.
6. **A digit on the Toy box page replaces a count, with no undo,** though on the Paint page the same
   key only chooses a color.
7. **A window that has changed nothing doesn't notice a change to its file.** It goes on showing the
   steps for the model that it opened. It could reload, or say so.

### Tried, with nothing wrong
- Files that are cut short, have a name twice, a fraction or control characters, or are a folder, a
  link, or in a folder that's missing. Ctrl-Z and then closing the terminal.
- Houses, a table, a pyramid, and solid and hollow eggs that fill the space, each with three boxes.
  The whale with less of its box, with just the pieces that it uses, and with one more of each piece.
- The largest models. Planning took under a second, and a key under a tenth of one.
- 1,200 random keys and pastes at the built program.
- Each guard that `stet review --guards` lists was read, and no input was found that fails one.

### What the claims permit
- The claims about a plan are all met by a plan with no blocks, so its quality rests on tests.
- The claim that a save is run at the end is met by a save that does nothing, which is how the bug
  got through. A test now draws runs of changes to the file, and checks where the work ends up.
- The claims share `Block.covers` with the code, so a slip there would move both. The test that
  follows the printed steps measures each block against its size.

## 2027-01-08, second independent review, after marks, `i` and `t`

No bug was found.

### Put to the owner
Each of these was tried in the built program, and the worst comes first. The first two follow the
rules as they're written.
1. **Taking back a mistaken `b` can still spoil a printout, and the question doesn't say so.** It reads
   the same whether `y` will keep the plan or make a new one. It could warn that the steps will change.
   - One gap is enough. In the whale, set black 1x1 to 1, and press `b` on step 3. On step 4, press
     `b`, `b` and `y`. 32 blocks move, and one cell is still unfilled.
   - So is a stray change, even if it's undone afterwards. In the whale, press `b` on step 3, and `+` on
     red 1x1. On step 4, press `b`, `b` and `y`, and then `u` in the box. The painting, the box and the
     marks are as they were after the first `b`, but 51 blocks have moved. Without the mistaken `b`,
     none does. That's the rule that a marking stays "the latest" once its mark is off.
2. **A stray `t` loses a layer for good once we quit.** It's next to `r` on the keyboard, shows no
   message, and is saved within a second. In the whale, press `t` on layer 4 and quit. In the next run
   there are 10 steps, and `u` does nothing. It could say "Layer 4 taken out: u brings it back".
3. **A marked plan that has lost a line isn't refused as damaged,** though NOTES.md can be read as saying
   that it is. Mark the whale's step 3, and delete "blue 1x6 E6-E11" from `unbuilt_blocks` by hand. The
   file opens with 6 cells unfilled, and E6 says "no block is left that fits", though that piece is
   free. The gap is shown, and it takes a hand edit, so this isn't counted as a bug.

### Tried, with nothing wrong
- 120 random runs of 90 keys at the built program, on all three pages, against a separate model written
  from the ticket and NOTES.md. They had 148 changes by `i` or `t`, 907 markings and 650 uses of `y`. At
  4,689 points, the file and the printed steps were checked for paint, counts, built blocks, gaps, loose
  blocks and a kept plan, and the file was opened again to give the same steps.
- In the whale: `i` and `c` on each layer, `i` until it's refused, `y` on each step, and one more piece
  after marking each step.
- Closing the window, Ctrl-C and four signals just after a change. Being killed while the help is open,
  or while keys keep coming. Two windows on one file, and opening the work that the second one printed.
- Files that are cut short, are somebody else's JSON, have unknown names, or come through a pipe or a
  symbolic link. Saving parts a file from its hard links.
- Pasted text, keys under the help, and 1,500 keys while the window was resized, from 1 by 1 to 300 by 90.
- Fifteen full layers with five boxes, using `i`, `t`, undo, `b` and `y`. The slowest was Steps with 5,760
  blocks, where 100 keys took 3 s and a marking with its `y` took under 1 s.

### What the claims permit
- The proof that undo brings back a count leaves out a number that drops below what's built in while
  it's typed. A slip there could lose the old count. A test covers it, and so did the random runs.
- No claim says which key runs which command, or that the record of the latest marking is kept.

## 2027-01-09, third independent review: the screen, the terminal and long runs

The bug and both questions below have since been fixed. So have the second review's first two, and the
owner has settled its third as it is. NOTES.md and README.md have today's rules.

### Bug found
**On a terminal with 16 colors, blue blocks can't be seen in the front and side views.**
- Input: `env -u COLORTERM TERM=xterm tmp/main new.json --whale`, at 80 by 24. It's the same with
  `TERM=linux` or `TERM=screen`.
- Right answer: both views show the whale. SPEC.md asks for them, and README.md asks only for "a color
  terminal". The owner settled the case of no color at all, but not this one.
- What it did: the body and the tail are drawn in the background's own color, with no warning. 79 of
  the whale's 116 spots are missing from the front view, and 32 of 76 from the side view. What's left
  is the white belly, the spout, an eye and four blue spots.
- In the front view, a blue block vanishes in rows A to M. Blue is the first brush and the cursor starts
  in row H, so it happens to the first block of a new model too.
- On the same terminals, the slice's grid dots and the `o` over blue paint can't be seen either. Red,
  orange and pink are one color in the palette.
- With `TERM=xterm-256color` or `COLORTERM=truecolor`, no spot of the whale is missing.

### Put to the owner
1. **"Hold in place" is said only for the lowest block of a hanging part.** Paint A1 red on layers 1 to
   4, A4 on layers 2 to 4, and A1 to A4 on layer 5. The box has seven red 1x1 and one red 1x4. Step 2 says
   to hold A4 "until a later step joins them on". Steps 3 and 4 each put a block on it and say nothing,
   though it's in midair until step 5. That follows NOTES.md, but a child could let go too soon.
2. **Opening a name that doesn't exist, and quitting at once, leaves an empty sculpture there.** Forget
   `--whale`, press `q`, and try again with it: it's refused, since the file "already exists". NOTES.md
   says that a run that has changed nothing never writes, but README.md says that this starts an empty
   file. No work is lost, so it isn't counted as a bug.

### Tried, with nothing wrong
- The Steps page against the printout, for 350 steps of 120 random models, in windows from 60 by 16 to
  200 by 60. Each list was scrolled to its end. At 80 by 24 and above, the heading and each cell's outline
  were compared too. Below 80 columns, a long heading ends in an ellipsis.
- Each color in each row of the front view, with 256 colors and with true color.
- 30 files saved by the version before `i` and `t`, with marks put on and taken off. Each gives the same
  steps as it did then.
- One run of 10,000 paintings and 1,000 uses of `i` and `t`, all undone. The whale came back, a key still
  took 2 ms, and the program used 26 MB.
- 900 clicks, drags, turns of the wheel, Alt keys and other odd keys, on every page and under the help.
  A click while the question shows, and `b` and `y` with Caps Lock on.
- 200 models of up to 16 layers, mostly in "any color", with scarce or only large pieces. Each was planned
  in under 0.2 s.
- File names that are 255 bytes long, aren't UTF-8, or have a newline or a leading dash. A link to a
  missing file, a private file's permissions, and built blocks with impossible places.

A file that we may not write to wasn't tried, since the review ran as a user who may write anywhere.

### What the claims permit
- The claim about the side views is about the color that's worked out, and not the one that the terminal
  is sent. It's met by a block that looks just like the background, and no test uses fewer colors.
