// The program's state, and what each command does to it. This module knows nothing about the
// screen.
import ./box_history { BoxHistory }
import ./built { Built, Height, Refusal, keeps }
import ./model { Model }
import ./paint { Color, Paint }
import ./plan { Plan }
import ./planner { make_plan }
import ./project { Project }
import ./scene { Scene }
import ./space { Cell, Layer }
import ./steps { steps_of }
import ./tools {
  Dab, History, copy_from_below, flood, is_consistent, is_painted_by, lower_onto, mirrored,
  raise_from,
}
import ./toy_box { Count, Piece, Shape, ToyBox }

pub table Page | title: Str {
  paint        | "Paint"
  box          | "Toy box"
  steps        | "Steps"
}

pub type App {
  pub readonly model: Model,
  pub readonly box: ToyBox,
  pub readonly built: Built,
  // Planning takes too long to do at every key, so this may be for an earlier model or box.
  pub readonly plan: Plan,
  // Goes up at each change to the model or the box.
  pub readonly revision: Int = 0,
  pub readonly page: Page = :paint,
  pub readonly cursor: Cell = Cell { column: 11, row: 7, layer: 0 },
  // With none, the brush erases.
  pub brush: Paint? = Paint.only(:blue),
  // While the pen is down, the cursor paints as it moves.
  pub readonly is_pen_down: Bool = false,
  pub is_mirrored: Bool = false,
  history: History = History.new(),
  pub readonly chosen_piece: Piece = Piece { shape: :one_by_one, color: :red },
  // The number that's being typed for the chosen piece, which may be too low to be its count.
  pub readonly typed: Count? = none,
  box_history: BoxHistory = BoxHistory.new(),
  // The position of the building step that's open. One that's past the end stands for the last.
  pub step: Size,
  // Whether we've been asked if the open step has been taken apart.
  pub is_asking: Bool = false,
  // What there is to say about the last key, such as why it was refused.
  pub notice: Text? = none,
  pub shows_help: Bool = false,
  pub wants_printout: Bool = false,
  // Why the last save failed, if it did.
  pub save_failure: Text? = none,
}
  // Even a plan that's out of date has just the built blocks in the built layers.
  claim keeps(@plan, @built.height, @built.blocks) and @plan.settles_ties()
  // The box never has too low a count, even in the middle of a number.
  claim every piece: Piece {
    @box.count(piece) >= @built.blocks.count(block => block.piece == piece)
  }
  claim @box_history.can_abandon(@built)
  // The harm: a block on the table that the steps no longer have.
  claim every method except [take_apart] {
    @built.height >= old @built.height
      and every block in old @built.blocks { @plan.blocks.has(block) }
  }
  claim every method {
    every cell: Cell {
      if cell.layer < old @built.height { @model.paint_at(cell) == (old @model).paint_at(cell) }
    }
  }

pub fn App.new(
  model: Model = Model.new(),
  box: ToyBox = ToyBox.new(),
  built: Built = Built.nothing(),
) -> App {
  plan = make_plan(model, box, built)
  App { model, box, built, plan, step: steps_of(plan).count(step => built.has(step.layer)) }
}

pub fn App.project(self) -> Project { Project { model: @model, box: @box, built: @built } }

pub fn App.is_planned(self) -> Bool { @plan.is_for(@model, @box) }

pub fn App.update_plan(edit self) {
  claim @plan.model == @model and @plan.box == @box

  if not @is_planned() { @plan = make_plan(@model, @box, @built) }
}

pub fn App.scene(self) -> Scene { Scene.with_changes(@plan, @model) }

fn App.refuse(edit self, take refusal: Refusal) { @notice = refusal.message }

pub fn App.turn_page(edit self, pages: Int) {
  @page = Page.all[(Int(@page) + pages).floor_mod(Page.all.size)]
  @end_number()

  // Nobody should build from steps that are out of date.
  if @page is :steps { @update_plan() }
}

// Marks the step for this layer, and every step before it.
pub fn App.mark_built(edit self, layer: Layer) {
  require @is_planned() and not @built.has(layer)
  claim @plan == old @plan and @built.height == layer + 1

  // Planning the same painting and box again gives this plan back.
  claim make_plan(@model, @box, @built) == old @plan

  @end_number()
  @built = Built.up_to(@plan, layer)
}

// How many layers stay built if the step for this layer is taken apart. Any empty layers under it
// were only built because it was.
fn App.height_below(self, layer: Layer) -> Height {
  if steps_of(@plan).last_where(step => step.layer < layer) is some(below) {
    below.layer + 1
  } else {
    0
  }
}

// Whether `take_apart` would plan the freed steps again. It does, unless the plan is still a sound
// one for the latest marking, and some step stays built.
pub fn App.would_plan_again(self, layer: Layer) -> Bool {
  marked = @built.marked_plan else return true
  not (marked.is_for(@model, @box) and @plan.is_sound() and @height_below(layer) > 0)
}

// Takes the marks off the step for this layer and every later one.
pub fn App.take_apart(edit self, layer: Layer) {
  require @is_planned() and @built.has(layer)
  claim @built.height <= layer
  claim every block in old @built.blocks {
    if block.corner.layer < layer { @built.blocks.has(block) and @plan.blocks.has(block) }
  }

  // The harm: a slip of the finger that spoils a good printout.
  claim if @built.height > 0
      and (old @plan).is_sound()
      and old @built.marked_plan is some(marked)
      and marked.model == @model
      and marked.box == @box {
    @plan == old @plan and make_plan(@model, @box, @built) == old @plan
  }

  // Or that spoils one without a warning.
  claim (old self).would_plan_again(layer) or @plan == old @plan

  is_kept = not @would_plan_again(layer)
  height = @height_below(layer)
  @end_number()
  lowered = @built.lowered_to(height)
  @built = if height > 0 and @built.marked_plan is some(marked) {
    // A new plan is for the marking's painting and box, since the next `y` compares with those too.
    plan = if is_kept { @plan } else { make_plan(marked.model, marked.box, lowered) }
    Built.up_to(plan, height - 1)
  } else {
    lowered
  }

  @plan = make_plan(@model, @box, @built)
}

// The cursor stops at the edges.
pub fn App.move_cursor(edit self, columns: Int = 0, rows: Int = 0) {
  @cursor = @cursor.moved(columns, rows) else return
  if @is_pen_down { @paint() }
}

pub fn App.change_layer(edit self, layers: Int) {
  @jump_to(@cursor.moved(layers: layers) else return)
}

// The pen is lifted, so that looking around doesn't paint.
fn App.jump_to(edit self, cell: Cell) { (@cursor, @is_pen_down) = (cell, false) }

// Moves to the next unfilled cell or loose block, going up the layers and then round again.
pub fn App.go_to_problem(edit self) {
  @update_plan()
  problems = (@plan.unfilled + @plan.loose_blocks().map(block => block.corner)).sorted_by(
    cell => cell.order()
  )
  next =
    problems.first_where(cell => cell.order() > @cursor.order()) else problems.first() else return
  @jump_to(next)
}

pub fn App.toggle_pen(edit self) {
  if not @is_pen_down { @paint() }
  @is_pen_down = not @is_pen_down and not @built.has(@cursor.layer)
}

pub fn App.paint(edit self) { @apply([Dab { cell: @cursor, paint: @brush }]) }

pub fn App.erase(edit self) { @apply([Dab { cell: @cursor, paint: none }]) }

pub fn App.fill(edit self) { @apply(flood(@model, @cursor, @brush)) }

pub fn App.copy_layer_below(edit self) { @record(copy_from_below(@model, @cursor)) }

pub fn App.insert_layer(edit self) {
  claim @box == old @box and is_same_below(@model, old @model, @cursor.layer)
  claim if @built.has(@cursor.layer) or reaches_top(old @model) {
    is_same(@model, old @model)
  } else {
    has_extra_layer(@model, old @model, @cursor.layer) and every cell: Cell {
      if cell.layer == @cursor.layer { @model.paint_at(cell) is none }
    }
  }

  @is_pen_down = false

  // Making room wouldn't help on a built layer, so that reason comes first.
  @built.check_layer(@cursor.layer) catch e { return @refuse(e) }
  dabs = raise_from(@model, @cursor.layer) catch e { return @refuse(e) }
  @record(dabs)
  prove every cell: Cell {
    if cell.layer > @cursor.layer {
      @model.paint_at(cell) == (old @model).paint_at(Cell { ..cell, layer: cell.layer - 1 })
    }
  }
}

pub fn App.remove_layer(edit self) {
  claim @box == old @box and is_same_below(@model, old @model, @cursor.layer)
  claim if @built.has(@cursor.layer) {
    is_same(@model, old @model)
  } else {
    has_extra_layer(old @model, @model, @cursor.layer)
  }

  @is_pen_down = false
  before = copy @model
  @record(lower_onto(@model, @cursor.layer))

  // The layer that comes down may look much the same.
  if @model != before {
    @notice = "Layer {@cursor.layer + 1} taken out: u brings it back"
  }
}

spec fn is_same(a: Model, b: Model) -> Bool {
  every cell: Cell { a.paint_at(cell) == b.paint_at(cell) }
}

spec fn is_same_below(a: Model, b: Model, layer: Int) -> Bool {
  every cell: Cell {
    if cell.layer < layer { a.paint_at(cell) == b.paint_at(cell) }
  }
}

spec fn reaches_top(model: Model) -> Bool {
  any cell: Cell { cell.layer == 15 and model.paint_at(cell) is not none }
}

// From this layer up, all of the shorter model's paint is one layer higher in the taller one.
spec fn has_extra_layer(taller: Model, shorter: Model, layer: Int) -> Bool {
  not reaches_top(shorter) and every cell: Cell {
    every over: Cell {
      if cell.layer >= layer
          and (over.column, over.row, over.layer - 1) == (cell.column, cell.row, cell.layer) {
        shorter.paint_at(cell) == taller.paint_at(over)
      }
    }
  }
}

// The harm: a painting that one key has lost for good.
pub fn undo_takes_back_a_layer_change(before: App, is_insert: Bool) -> ProofOnly<Bool> {
  claim result

  var app = copy before
  if is_insert { app.insert_layer() } else { app.remove_layer() }
  changed = copy app.model
  app.undo_painting()
  proof_only(is_same(changed, before.model) or is_same(app.model, before.model))
}

fn App.apply(edit self, dabs: [Dab]) {
  if @is_mirrored { @record(mirrored(dabs)) } else { @record(dabs) }
}

fn App.record(edit self, dabs: [Dab]) {
  claim if @built.has(@cursor.layer) or dabs.any(dab => @built.has(dab.cell.layer)) {
    is_same(@model, old @model)
  } else {
    is_painted_by(@model, old @model, dabs)
  }

  claim if is_consistent(dabs) and not is_same(@model, old @model) {
    @history.leads_back(@model, old @model, @built)
  }

  @history.apply(edit @model, @built, dabs, @cursor) catch e { return @refuse(e) }
  @revision += 1
}

pub fn App.undo_painting(edit self) {
  claim @box == old @box and identical(@box_history, old @box_history)
  claim every before: Model {
    if (old @history).leads_back(old @model, before, @built) { is_same(@model, before) }
  }

  place = @history.undo(edit @model, @built) catch e { return @refuse(e) }
  @jump_to(place else return)
  @revision += 1
}

pub fn App.redo_painting(edit self) {
  claim @box == old @box and identical(@box_history, old @box_history)

  place = @history.redo(edit @model, @built) catch e { return @refuse(e) }
  @jump_to(place else return)
  @revision += 1
}

pub fn App.choose_piece(edit self, shapes: Int = 0, colors: Int = 0) {
  @end_number()
  shape = Shape.all.get(Int(@chosen_piece.shape) + shapes) else return
  color = Color.all.get(Int(@chosen_piece.color) + colors) else return
  @chosen_piece = Piece { shape, color }
}

// The first digit that's typed replaces the chosen piece's count, and the rest add to it.
pub fn App.type_digit(edit self, digit: Int) { @type_number((@typed else 0) * 10 + digit) }

pub fn App.delete_digit(edit self) { @type_number((@typed else @chosen_count()) / 10) }

pub fn App.add_to_count(edit self, change: Int) { @replace_count(@chosen_count() + change) }

pub fn App.clear_count(edit self) { @replace_count(0) }

fn App.chosen_count(self) -> Int { @box.count(@chosen_piece) }

// A key that would take the number out of its range does nothing. While the number is too low, the
// box has the count from before it, since the box may be planned or saved at any moment.
fn App.type_number(edit self, number: Int) {
  count = Count.of(number) else return
  @typed = count
  if count < @built.count(@chosen_piece) {
    @box_history.abandon_change(edit @box)
  } else {
    @box_history.apply(edit @box, @chosen_piece, count)
  }

  @revision += 1
}

fn App.end_number(edit self) {
  @box_history.finish_change(@box)
  @built.check_count(@chosen_piece, @typed.take() else return) catch e { @refuse(e) }
}

// This is a change of its own, apart from any number that's typed before or after it.
fn App.replace_count(edit self, number: Int) {
  @end_number()
  count = Count.of(number) else return
  @built.check_count(@chosen_piece, count) catch e { return @refuse(e) }
  @box_history.apply(edit @box, @chosen_piece, count)
  @box_history.finish_change(@box)
  @revision += 1
}

pub fn App.undo_count(edit self) {
  claim @model == old @model and identical(@history, old @history)

  @end_number()
  piece = @box_history.undo(edit @box, @built) catch e { return @refuse(e) }
  @chosen_piece = piece else return
  @revision += 1
}

pub fn App.redo_count(edit self) {
  claim @model == old @model and identical(@history, old @history)

  @end_number()
  piece = @box_history.redo(edit @box, @built) catch e { return @refuse(e) }
  @chosen_piece = piece else return
  @revision += 1
}
