// What there is to show in each cell. Every picture, on the screen or on paper, is drawn from this.
import ./block { Block }
import ./model { Model }
import ./paint { Paint }
import ./plan { Plan }
import ./space { Cell, all_cells, column_count, layer_count, row_count }

pub type Spot =
  | empty
  // Painted since the plan was made.
  | fresh(Paint)
  | unfilled(Paint)
  // Part of the sculpture.
  | attached(Block)
  // Would fall off.
  | loose(Block)

// The color to draw it in.
pub fn Spot.paint(self) -> Paint? {
  match self {
    :empty => none
    :fresh(paint) | :unfilled(paint) => paint
    :attached(block) | :loose(block) => Paint.only(block.piece.color)
  }
}

pub type Scene { spots: [[[Spot; column_count]; row_count]; layer_count] }

pub fn Scene.at(self, cell: Cell) -> Spot { @spots[cell.layer][cell.row][cell.column] }

fn Scene.set(edit self, cell: Cell, spot: Spot) { @spots[cell.layer][cell.row][cell.column] = spot }

pub fn Scene.of(plan: Plan) -> Scene {
  // A cell is shown as unfilled just when it's painted and has no block.
  claim every cell: Cell { (result.at(cell) is :unfilled(_)) == plan.unfilled.has(cell) }
  claim every index in 0..plan.blocks.size { shows_block(result, plan, index) }
  claim every cell: Cell { shows_paint(result, plan, cell) }

  var scene = Scene { spots: [[[:empty; column_count]; row_count]; layer_count] }
  for gap in plan.unfilled {
    scene.set(gap, :unfilled(plan.model.paint_at(gap) else panic("an unfilled cell is painted")))
  }

  for index, block in plan.blocks {
    scene.cover(block, if plan.is_loose(index) { :loose(block) } else { :attached(block) })
  }

  scene
}

// Each of the block's cells shows it, and as loose just when it's outside the sculpture.
spec fn shows_block(scene: Scene, plan: Plan, index: Int) -> Bool {
  plan.blocks.get(index) is some(block) and every cell: Cell {
    if block.covers(cell) {
      if plan.is_attached(index) {
        scene.at(cell) == :attached(block)
      } else {
        scene.at(cell) == :loose(block)
      }
    }
  }
}

// A cell that isn't painted shows nothing, and a gap shows the paint that it asks for.
spec fn shows_paint(scene: Scene, plan: Plan, cell: Cell) -> Bool {
  match scene.at(cell) {
    :empty => true
    :unfilled(paint) => plan.model.paint_at(cell) == paint
    else => plan.model.paint_at(cell) is not none
  }
}

fn Scene.cover(edit self, block: Block, spot: Spot) {
  claim every cell: Cell {
    @at(cell) == if block.covers(cell) { spot } else { (old self).at(cell) }
  }

  cells = block.cells()
  for at, covered in cells {
    invariant every cell: Cell {
      @at(cell) == if cells[..at].has(cell) { spot } else { (old self).at(cell) }
    }

    @set(covered, spot)
  }
}

// Shows the painting that has been done since the plan was made.
pub fn Scene.with_changes(plan: Plan, model: Model) -> Scene {
  claim every cell: Cell {
    result.at(cell) == spot_now(Scene.of(plan), plan, model, cell)
  }

  var scene = Scene.of(plan)
  spec planned = scene
  cells = all_cells()
  for at, cell in cells {
    invariant every other: Cell {
      scene.at(other)
        == if cells[..at].has(other) {
          spot_now(planned, plan, model, other)
        } else {
          planned.at(other)
        }
    }

    now = model.paint_at(cell)
    if now != plan.model.paint_at(cell) {
      scene.set(cell, if now is some(paint) { :fresh(paint) } else { :empty })
    }
  }

  scene
}

// A cell keeps its block or its mark, unless its own paint has changed.
spec fn spot_now(planned: Scene, plan: Plan, model: Model, cell: Cell) -> Spot {
  if model.paint_at(cell) == plan.model.paint_at(cell) { return planned.at(cell) }
  if model.paint_at(cell) is some(paint) { :fresh(paint) } else { :empty }
}
