// Marks steps on the real screen, and goes on to change the work.
import ./booklet { booklet }
import ./helpers {
  block_at, blue_2x4, box_of, full_box, half_whale, model_of, red_1x1, unbuilt_plan,
}
import ./keyboard {
  box_to_paint, box_to_steps, ctrl_c, ctrl_y, down, enter, escape, left, next_step, paint_to_box,
  paint_to_steps, pasted, right, shift_tab, space_bar, steps_to_box, steps_to_paint, tab,
}
import ./planner { make_plan }
import ./project { Project }
import ./sitting { Sitting }
import ./space { Cell }

// On the whale's Steps page, just after `b` on step 3.
fn after_marking_step_3() -> Sitting {
  var sitting = Sitting.open(Project.whale())
  _ = sitting.press("{paint_to_steps}{next_step}{next_step}b")
  sitting
}

// The next run, on the file that this one would save.
fn Sitting.reopened(self) -> Sitting { Sitting.open(Project.from_json(@app.project().to_json())) }

fn Sitting.first_steps(self) -> List<Block> {
  @app.plan.blocks.filter(block => block.corner.layer < 3)
}

test "b marks a step and those before it, and the next run starts after them" {
  var sitting = after_marking_step_3()
  whale = Project.whale()
  expect sitting.app.project() == half_whale()
    and sitting.app.plan == unbuilt_plan(whale.model, whale.box)
  expect sitting.app.built.blocks.size == 57
  expect sitting.screen().contains("Step 3 of 11 (layer 3), built")
  expect sitting.press(left).contains("Step 2 of 11 (layer 2), built")

  var next_run = sitting.reopened()
  screen = next_run.press(paint_to_steps)
  expect screen.contains("Step 4 of 11 (layer 4)") and not screen.contains(", built")
  expect next_run.app.plan == sitting.app.plan
}

test "with every step built, a run starts at the last" {
  var sitting = after_marking_step_3()
  _ = sitting.press(next_step.repeat(8) + "b")
  var next_run = sitting.reopened()
  expect next_run.press(paint_to_steps).contains("Step 11 of 11 (layer 11), built")
  expect next_run.press(left).contains("Step 10 of 11")
}

test "one more cell on top leaves the built steps alone, and undo brings back the whole plan" {
  var sitting = after_marking_step_3()
  (marked, first_steps) = (copy sitting.app.plan, sitting.first_steps())
  _ = sitting.press(steps_to_paint + "+".repeat(11) + left.repeat(7) + "0{space_bar}")
  expect sitting.app.plan.unfilled == [Cell { column: 4, row: 7, layer: 11 }]
  expect sitting.first_steps() == first_steps

  _ = sitting.press(paint_to_box)
  sitting.choose(Piece { shape: :one_by_one, color: :white })
  expect sitting.press("+").contains("and it holds together!")
    and sitting.first_steps() == first_steps

  _ = sitting.press("u")
  expect sitting.first_steps() == first_steps
  _ = sitting.press("{box_to_paint}u")
  expect sitting.app.plan == marked
}

test "after a lost piece, marking more steps changes no block, in this run or the next" {
  var sitting = after_marking_step_3()
  first_steps = sitting.first_steps()
  _ = sitting.press(steps_to_box)
  sitting.choose(blue_2x4)
  expect sitting.press("-").contains("and it holds together!")
  plan = copy sitting.app.plan
  expect sitting.first_steps() == first_steps and count_of(plan.blocks, blue_2x4) <= 13

  expect sitting.press("{box_to_steps}{next_step.repeat(3)}b")
    .contains("Step 6 of 11 (layer 6), built")
  expect sitting.app.plan == plan and sitting.reopened().app.plan == plan
}

test "the marked plan comes back when a change is put right in a later run" {
  var sitting = after_marking_step_3()
  marked = copy sitting.app.plan
  _ = sitting.press(steps_to_box)
  sitting.choose(blue_2x4)
  _ = sitting.press("-")

  var next_run = sitting.reopened()
  expect next_run.app.plan == sitting.app.plan
  _ = next_run.press(paint_to_box)
  next_run.choose(blue_2x4)
  _ = next_run.press("+")
  expect next_run.app.plan == marked
}

test "a new layer lies across the built one" {
  model = model_of(["BBBB/BBBB/BBBB/BBBB"])
  var sitting = Sitting.open(Project { model, box: box_of([(:blue, :two_by_four, 4)]) })
  expect sitting.screen().contains("2 blocks, 1 would fall off")
  base = copy sitting.app.plan.blocks
  expect sitting.press("{paint_to_steps}b{steps_to_paint}+c")
    .contains("4 blocks, and it holds together!")
  expect sitting.app.plan.blocks[..2] == base
  expect sitting.app.plan.blocks[2..].all(block => block.is_turned != base[0].is_turned)

  _ = sitting.press("{paint_to_steps}{right}b")
  expect booklet(sitting.app.plan, sitting.app.built).contains("nothing, since every step is built")
}

// On Steps, with a gap in the built layer and a piece that would fit it.
fn at_built_gap() -> Sitting {
  var sitting =
    Sitting.open(Project { model: model_of(["BBB"]), box: box_of([(:blue, :one_by_two, 1)]) })
  _ = sitting.press("{paint_to_steps}b{steps_to_box}")
  sitting.choose(Piece { shape: :one_by_one, color: :blue })
  expect sitting.press("+{box_to_steps}").contains("1 block, 1 cell unfilled")
  sitting
}

test "a built gap stays a gap until we say that we've taken the step apart" {
  var sitting = at_built_gap()
  expect sitting.press("{steps_to_paint}n").contains("blue, and built with a gap here")

  // Shift-Tab goes round from Paint to Steps.
  expect sitting.press("{shift_tab}b").contains("Have you taken it apart, from step 1 up?")
  screen = sitting.press(each("y", "Y"))
  expect screen.contains("2 blocks, 1 would fall off") and not screen.contains("apart")
  expect sitting.app.built == Built.nothing()
}

test "no piece is wasted on a built gap, so the steps above it get all that they need" {
  model = model_of(["BBB", ".BB", ".B"])
  box = box_of([(:blue, :one_by_two, 2), (:blue, :one_by_one, 1)])
  base = block_at((0, 0, 0), (2, 1), :blue)
  var sitting = Sitting.open(Project { model, box, built: Built.new(1, [base]) })
  expect sitting.screen().contains("3 blocks, 1 cell unfilled")
  expect sitting.app.plan.blocks
    == [base, block_at((1, 0, 1), (2, 1), :blue), block_at((1, 0, 2), (1, 1), :blue)]

  second = sitting.press(paint_to_steps)
  expect second.contains("Step 2 of 3") and second.contains("1 × blue 1x2")
  third = sitting.press(right)
  expect third.contains("Step 3 of 3") and third.contains("1 × blue 1x1")
}

fn whales_plan() -> Plan {
  whale = Project.whale()
  unbuilt_plan(whale.model, whale.box)
}

test "taking back a mistaken b changes no block, and that plan lasts as a marked one does" {
  var sitting = after_marking_step_3()
  untouched = whales_plan()
  _ = sitting.press("{right}bby")
  expect sitting.app.project() == half_whale() and sitting.app.plan == untouched

  _ = sitting.press(steps_to_box)
  sitting.choose(blue_2x4)
  expect sitting.after("-") == (blue_2x4, 13) and sitting.app.plan != untouched
  expect sitting.after("u") == (blue_2x4, 14) and sitting.app.plan == untouched

  for height in [2, 1] {
    sitting = sitting.reopened()
    expect sitting.app.plan == untouched
    _ = sitting.press("{paint_to_steps}{left}by")
    expect sitting.app.built.height == height and sitting.app.plan == untouched
  }
}

const may_change = "The steps may change"

test "the question warns that y would move blocks, and answering no moves none" {
  var sitting = Sitting.open(Project.whale())
  _ = sitting.press(paint_to_box)
  sitting.choose(Piece { shape: :one_by_one, color: :black })
  _ = sitting.press("1{box_to_steps}{next_step}{next_step}b")
  marked = copy sitting.app.plan
  screen = sitting.press("{right}bb")
  expect screen.contains(may_change) and not screen.contains("Picture cut off")
  expect screen.contains("Have you taken it apart, from step 4 up?  y yes  any other key no")
  expect not sitting.press("n").contains(may_change)
  expect sitting.app.built.height == 4 and sitting.app.plan == marked
}

test "the question has no warning if y keeps the plan, until no step would stay built" {
  var sitting = after_marking_step_3()
  screen = sitting.press("{right}bb")
  expect screen.contains("from step 4 up?") and not screen.contains(may_change)
  _ = sitting.press("y")
  expect sitting.app.built.height == 3 and sitting.app.plan == whales_plan()
  expect sitting.press("{left.repeat(3)}b").contains(may_change)
}

// What the planner makes of the unbuilt layers, with no marked plan to go back to.
fn Sitting.planned_again(self) -> Plan {
  make_plan(@app.model, @app.box, Built.new(@app.built.height, @app.built.blocks))
}

test "y plans again after a change, and once that's undone, the next y changes no block" {
  var sitting = after_marking_step_3()
  (change, undo) = each(
    ("{steps_to_box}+{box_to_steps}", "{steps_to_box}u{box_to_steps}"),
    ("{steps_to_paint}{"+".repeat(10)}t{paint_to_steps}", "{steps_to_paint}u{paint_to_steps}"),
  )
  expect sitting.press("{right}b{change}").contains("and it holds together!")
  changed = copy sitting.app.plan
  _ = sitting.press("by")
  expect sitting.app.plan == sitting.planned_again() and sitting.app.plan != changed

  expect sitting.press(undo).contains("and it holds together!")
  restored = copy sitting.app.plan
  expect restored == sitting.planned_again() and restored != whales_plan()
  if each(false, true) {
    sitting = sitting.reopened()
    _ = sitting.press(paint_to_steps)
  }

  _ = sitting.press("{left}by")
  expect sitting.app.built.height == 2
  expect sitting.app.plan == restored and restored != sitting.planned_again()
}

test "y plans again if the marked plan has a gap" {
  model = model_of(["BB", "BBB", "BB"])
  var sitting = Sitting.open(Project { model, box: box_of([(:blue, :one_by_two, 3)]) })
  _ = sitting.press("{paint_to_steps}{right}b{steps_to_box}")
  sitting.choose(Piece { shape: :one_by_one, color: :blue })
  expect sitting.press("+{box_to_steps}{right}b").contains("3 blocks, 1 cell unfilled")
  expect sitting.press("{left}by").contains("4 blocks, and it holds together!")
  expect sitting.reopened().app.plan == sitting.app.plan
}

test "y plans again if the marked plan has a loose block" {
  model = model_of(["R", "RR", "R"])
  var sitting = Sitting.open(Project { model, box: box_of([(:red, :one_by_one, 4)]) })
  _ = sitting.press("{paint_to_steps}{right}b{steps_to_box}")
  sitting.choose(Piece { shape: :one_by_two, color: :red })
  expect sitting.press("+{box_to_steps}{right}b").contains("4 blocks, 1 would fall off")
  expect sitting.press("{left}by").contains("3 blocks, and it holds together!")
}

test "y plans again if no step stays built" {
  var sitting = after_marking_step_3()
  expect sitting.press("{steps_to_box}+{box_to_steps}{right}b").contains("and it holds together!")
  marked = copy sitting.app.plan
  _ = sitting.press(left.repeat(3) + "by")
  expect sitting.app.built == Built.nothing()
  expect sitting.app.plan == unbuilt_plan(marked.model, marked.box) and sitting.app.plan != marked
}

test "y plans again in an older file that has no record of the latest marking" {
  built = Built.new(3, half_whale().built.blocks)
  var sitting = Sitting.open(Project { ..Project.whale(), built })
  _ = sitting.press("{paint_to_steps}{left}by")
  expect sitting.app.built.height == 2 and sitting.app.plan == sitting.planned_again()
}

test "any key but y only cancels the question, and u and r do nothing on Steps" {
  var sitting = at_built_gap()
  (before, project) = (sitting.screen(), sitting.app.project())
  key = each("n", "b", "q", "p", "?", tab, enter, space_bar, escape, ctrl_c, ctrl_y, pasted("y"))
  expect sitting.press("b{key}") == before and sitting.press("yur") == before
  expect sitting.app.project() == project
  expect not sitting.session.has_quit() and not sitting.app.wants_printout
}

test "an undo that's refused on either page works once the mark is off" {
  var sitting = Sitting.open(Project {})
  _ = sitting.press("1{space_bar}{paint_to_box}2{box_to_steps}b")
  expect sitting.press("{steps_to_paint}u").contains("Layer 1 is built")
    and sitting.app.model.painted_cells().size == 1
  expect sitting.press("{paint_to_box}u").contains("1 built in, so red 1x1 can't go down to 0")
  expect sitting.app.box.count(red_1x1) == 2

  _ = sitting.press("{box_to_steps}by{steps_to_paint}u{paint_to_box}u")
  expect sitting.app.project() == Project {}
}

test "a redo that's refused on either page works once the mark is off" {
  var sitting = Sitting.open(Project {})
  _ = sitting.press("1{space_bar}xu{paint_to_box}2xu{box_to_steps}b")
  marked = sitting.app.project()
  expect sitting.press("{steps_to_paint}fr").contains("Layer 1 is built")
  expect sitting.press("{paint_to_box}xr").contains("can't go down to 0")
    and sitting.app.project() == marked

  _ = sitting.press("{box_to_steps}by{steps_to_paint}r{paint_to_box}r")
  expect sitting.app.project() == Project {}
}

test "an empty layer is built just while a step above it is" {
  var sitting = Sitting.open(Project { model: model_of(["", "R", "", "R", "R"]), box: full_box(3) })
  _ = sitting.press("{paint_to_steps}{next_step}{next_step}b")
  expect sitting.press("{steps_to_paint}++{space_bar}").contains("Layer 3 is built")
  _ = sitting.press("{paint_to_steps}{left}by")
  expect sitting.app.built.height == 2
  _ = sitting.press("{left}by")
  expect sitting.app.built == Built.nothing()
}

test "a pen that was left down can't draw on a layer that's been marked since" {
  var sitting = Sitting.open(Project {})
  expect sitting.press("d{paint_to_steps}b{steps_to_paint}{right}").contains("Layer 1 is built")
  expect sitting.app.model.painted_cells().size == 1
}

test "the Steps page's line of keys shows whole, and it and the help mention b" {
  var sitting = after_marking_step_3()
  keys = sitting.screen().lines()[23]
  expect keys.starts_with("left/right") and keys.contains("b built") and keys.ends_with("q quit")
  help = sitting.press("?")
  expect help.contains("up to this step as built, so")
    and help.contains("take the mark off a built step")
  expect help.contains("esc close")
}

// Each of these starts and ends on the Paint page. The keys for `b` are just the answer, so that
// the question can be read first.
table Move    | keys: Str {
  higher      | "+"
  lower       | "-"
  leftward    | left
  rightward   | right
  paint       | space_bar
  erase       | "x"
  copy_below  | "c"
  put_in      | "i"
  take_out    | "t"
  undo_paint  | "u"
  redo_paint  | "r"
  one_more    | "{paint_to_box}+{box_to_paint}"
  one_less    | "{paint_to_box}-{box_to_paint}"
  type_one    | "{paint_to_box}1{box_to_paint}"
  other_piece | "{paint_to_box}{down}{box_to_paint}"
  undo_count  | "{paint_to_box}u{box_to_paint}"
  redo_count  | "{paint_to_box}r{box_to_paint}"
  next_step   | "{paint_to_steps}{next_step}{steps_to_paint}"
  step_back   | "{paint_to_steps}{left}{steps_to_paint}"
  b_then_no   | "n{steps_to_paint}"
  b_then_yes  | "y{steps_to_paint}"
  next_run    | ""
}

type Moves = List<Move> where it.size <= 24

fn blocks_below(plan: Plan, height: Int) -> List<Block> {
  plan.blocks.filter(block => block.corner.layer < height)
}

fn expect_marks_to_hold(moves: [Move]) {
  row = "///////.........RRRR"
  box = box_of([(:red, :one_by_one, 4), (:red, :one_by_two, 5)])
  var sitting = Sitting.open(Project { model: model_of([row, row, row]), box })

  // The plan at the latest marking, and the one that has to come back with its painting and box.
  var marked: Plan? = none, lasting: Plan? = none
  _ = sitting.press("1")
  for move in moves {
    (before, old_height) = (copy sitting.app.plan, sitting.app.built.height)
    if move is :next_run {
      sitting = sitting.reopened()
      _ = sitting.press("1")
    }

    is_warned =
      move is :b_then_no | :b_then_yes and sitting.press("{paint_to_steps}b").contains(may_change)
    _ = sitting.press(move.keys)
    (plan, height) = (sitting.app.plan, sitting.app.built.height)
    expect sitting.app.is_planned()
    expect height >= old_height or move is :b_then_yes
    expect blocks_below(plan, min(height, old_height))
      == blocks_below(before, min(height, old_height))
    if height > old_height { (marked, lasting) = (before, before) }
    is_as_marked = marked?.model == plan.model and marked?.box == plan.box
    if height < old_height {
      lasting = if height > 0 and is_as_marked and before.is_sound() { before } else { none }

      // The harm: a printout that's spoiled without a warning.
      expect is_warned or plan == before
      expect is_warned == (lasting is none)
    }

    if move is :next_run { expect plan == before and height == old_height }
    if height == 0 { expect plan == unbuilt_plan(plan.model, plan.box) }
    if is_as_marked and lasting is some(kept) {
      expect plan == kept
    } else {
      expect plan == sitting.planned_again()
    }
  }
}

test "built blocks stay, a mark changes no plan, and the file gives the same one, after any moves" (
  moves: Moves,
) {
  set_time_limit(120s)
  expect_marks_to_hold(moves)
}

test "built blocks and marked plans are kept, after any moves from a model that's all built" (
  moves: Moves,
) {
  set_time_limit(120s)
  expect_marks_to_hold([Move.next_step, Move.next_step, Move.b_then_no] + moves)
}
