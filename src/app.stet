// The program's state. What each command does to it is in the parts that are listed below. This
// module knows nothing about the screen.
import ./box_history { BoxHistory }
import ./built { Built, Height, Refusal, keeps }
import ./model { Model }
import ./paint { Color, Paint }
import ./paint_history { PaintHistory, is_painted_by }
import ./plan { Plan }
import ./planner { make_plan }
import ./project { Project }
import ./scene { Scene }
import ./space { Cell, Layer }
import ./steps { steps_of }
import ./tools { Dab, copy_from_below, flood, is_consistent, lower_onto, mirrored, raise_from }
import ./toy_box { Count, Piece, Shape, ToyBox }

part app_painting, app_layers, app_counts, app_marks

pub table Page | title: Str {
  paint        | "Paint"
  box          | "Toy box"
  steps        | "Steps"
}

pub type App {
  pub readonly model: Model,
  pub readonly box: ToyBox,
  pub readonly built: Built,
  // Planning takes too long to do at every key, so this may be for an earlier model or box.
  pub readonly plan: Plan,
  // Its only use is to restart the view's timer, so that planning waits for a pause in the editing.
  // `edit_painting` and `set_count` raise it, even for an edit that leaves everything as it was.
  pub readonly edit_count: Int = 0,
  pub readonly page: Page = :paint,
  pub readonly cursor: Cell = Cell { column: 11, row: 7, layer: 0 },
  // With none, the brush erases.
  pub brush: Paint? = Paint.only(:blue),
  // While the pen is down, the cursor paints as it moves.
  pub readonly is_pen_down: Bool = false,
  pub is_mirrored: Bool = false,
  paint_history: PaintHistory = PaintHistory.new(),
  pub readonly chosen_piece: Piece = Piece { shape: :one_by_one, color: :red },
  pub readonly typed: TypedNumber? = none,
  box_history: BoxHistory = BoxHistory.new(),
  // The position of the building step that's open. One that's past the end stands for the last.
  pub step: Size,
  // Whether we've been asked if the open step has been taken apart.
  pub is_asking: Bool = false,
  // What there is to say about the last key, such as why it was refused.
  pub notice: Text? = none,
  pub shows_help: Bool = false,
  pub wants_printout: Bool = false,
  // Why the last save failed, if it did.
  pub save_failure: Text? = none,
}
  // Even a plan that's out of date has just the built blocks in the built layers.
  claim keeps(@plan, @built.height, @built.blocks) and @plan.settles_ties()
  // The box never has too low a count, even in the middle of a number.
  claim every piece: Piece {
    @box.count(piece) >= @built.blocks.count(block => block.piece == piece)
  }
  claim if @typed is some(typed) { typed.count_before >= @built.count(@chosen_piece) }
  // No command can change the painting or the box, and forget to restart the timer.
  claim every method {
    @edit_count > old @edit_count
      or (@edit_count == old @edit_count and is_same(@model, old @model) and @box == old @box)
  }
  // The harm: a block on the table that the steps no longer have.
  claim every method except [take_apart] {
    @built.height >= old @built.height
      and every block in old @built.blocks { @plan.blocks.has(block) }
  }
  claim every method {
    every cell: Cell {
      if cell.layer < old @built.height { @model.paint_at(cell) == (old @model).paint_at(cell) }
    }
  }

pub fn App.new(project: Project) -> App {
  Project { model, box, built } = project
  plan = make_plan(model, box, built)
  App { model, box, built, plan, step: steps_of(plan).count(step => built.has(step.layer)) }
}

pub fn App.project(self) -> Project { Project { model: @model, box: @box, built: @built } }

pub fn App.is_planned(self) -> Bool { @plan.is_for(@model, @box) }

pub fn App.update_plan(edit self) {
  claim @plan.model == @model and @plan.box == @box

  if not @is_planned() { @plan = make_plan(@model, @box, @built) }
}

pub fn App.scene(self) -> Scene { Scene.with_changes(@plan, @model) }

fn App.refuse(edit self, take refusal: Refusal) { @notice = refusal.message }

pub fn App.turn_page(edit self, pages: Int) {
  @page = Page.all[(Int(@page) + pages).floor_mod(Page.all.size)]
  @end_number()

  // Nobody should build from steps that are out of date.
  if @page is :steps { @update_plan() }
}
