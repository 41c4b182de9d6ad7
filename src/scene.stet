// What there is to show in each cell. Every picture, on the screen or on paper, is drawn from this.
import ./block { Block }
import ./model { Model }
import ./paint { Paint }
import ./plan { Plan }
import ./space { Cell, all_cells, column_count, layer_count, row_count }

pub type Spot =
  | empty
  // Painted since the plan was made.
  | fresh(Paint)
  | unfilled(Paint)
  | held(Block)
  | loose(Block)

// The color to draw it in.
pub fn Spot.paint(self) -> Paint? {
  match self {
    :empty => none
    :fresh(paint) | :unfilled(paint) => paint
    :held(block) | :loose(block) => Paint.only(block.piece.color)
  }
}

pub type Scene { spots: [[[Spot; column_count]; row_count]; layer_count] }

pub fn Scene.at(self, cell: Cell) -> Spot { @spots[cell.layer][cell.row][cell.column] }

fn Scene.set(edit self, cell: Cell, spot: Spot) { @spots[cell.layer][cell.row][cell.column] = spot }

pub fn Scene.of(plan: Plan) -> Scene {
  var scene = Scene { spots: [[[:empty; column_count]; row_count]; layer_count] }
  for cell in plan.unfilled {
    scene.set(cell, :unfilled(plan.model.paint_at(cell) else panic("an unfilled cell is painted")))
  }

  for index, block in plan.blocks {
    spot: Spot = if plan.is_loose(index) { :loose(block) } else { :held(block) }
    for cell in block.cells() { scene.set(cell, spot) }
  }

  scene
}

// Shows the painting that has been done since the plan was made.
pub fn Scene.with_changes(plan: Plan, model: Model) -> Scene {
  var scene = Scene.of(plan)
  for cell in all_cells() {
    now = model.paint_at(cell)
    if now != plan.model.paint_at(cell) {
      scene.set(cell, if now is some(paint) { :fresh(paint) } else { :empty })
    }
  }

  scene
}
