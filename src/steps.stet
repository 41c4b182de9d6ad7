// Splits a plan into building steps, one for each layer.
import ./block { Block }
import ./built { Built }
import ./midair { is_in_midair, left_in_midair }
import ./plan { Plan, count_of }
import ./space { Cell, Layer, layer_count }
import ./toy_box { Piece }

pub data Step {
  layer: Layer,
  blocks: List<Block>,
  // The blocks that would fall off the finished model.
  loose: List<Block>,
  // The blocks to hold in place, since only a later layer joins them on.
  to_hold: List<Block>,
  unfilled: List<Cell>,
}

pub fn Step.first_cell(self) -> Cell {
  @blocks.first()?.corner else @unfilled.first() else panic("a step has a block or a gap")
}

// The cells that the step's picture has to show.
pub fn Step.cells(self) -> List<Cell> { @blocks.flat_map(block => block.cells()) + @unfilled }

// The steps go from the bottom up, and skip the layers that aren't painted.
pub fn steps_of(plan: Plan) -> List<Step> {
  // Each block is in one step.
  claim every block in plan.blocks { result.count(step => step.blocks.has(block)) == 1 }
  claim every step in result {
    step.blocks == plan.blocks.filter(block => block.corner.layer == step.layer)
  }

  claim every step in result { has_right_warnings(step, plan) }
  claim every i in 0..result.size {
    every j in 0..i { result[j].layer < result[i].layer }
  }

  // So every gap is in a step, even in a layer that has no blocks.
  claim every cell: Cell {
    if plan.model.paint_at(cell) is not none { result.any(step => step.layer == cell.layer) }
  }

  claim every step in result { not (step.blocks.is_empty() and step.unfilled.is_empty()) }

  var steps = List<Step>()
  loose = plan.loose_blocks()
  to_hold = blocks_to_hold(plan)
  for layer in 0..layer_count {
    invariant every block in plan.blocks {
      steps.count(step => step.blocks.has(block)) == if block.corner.layer < layer { 1 } else { 0 }
    }

    invariant every step in steps { step.layer < layer and has_right_warnings(step, plan) }
    invariant every cell: Cell {
      if cell.layer < layer and plan.model.paint_at(cell) is not none {
        steps.any(step => step.layer == cell.layer)
      }
    }

    blocks = plan.blocks.filter(block => block.corner.layer == layer)
    unfilled = plan.unfilled.filter(cell => cell.layer == layer)
    if blocks.is_empty() and unfilled.is_empty() { continue }
    steps.push(Step {
      layer,
      blocks,
      loose: loose.filter(block => block.corner.layer == layer),
      to_hold: to_hold.filter(block => block.corner.layer == layer),
      unfilled,
    })
  }

  steps
}

// The step warns of just what's wrong in its own layer.
spec fn has_right_warnings(step: Step, plan: Plan) -> Bool {
  (every block: Block {
    step.loose.has(block) == (step.blocks.has(block) and plan.drops(block))
  })
    and (every block: Block {
      step.to_hold.has(block) == (step.blocks.has(block) and needs_holding(block, plan))
    })
    and every cell: Cell {
      step.unfilled.has(cell) == (cell.layer == step.layer and plan.unfilled.has(cell))
    }
}

// A block of the sculpture has to be held if it's in midair when its step is done, or if it's in a
// raised base. The first is about the layers above the sculpture's lowest, and the second about
// that layer itself.
spec fn needs_holding(block: Block, plan: Plan) -> Bool {
  plan.blocks.has(block)
    and not plan.drops(block)
    and (is_in_midair(block, plan.attached_blocks())
      or is_in_raised_base(block, plan.attached_blocks(), plan.blocks))
}

// The block is in the sculpture's lowest layer, a loose block lies lower still, and a later step
// puts a block on it.
spec fn is_in_raised_base(block: Block, sculpture: [Block], all_blocks: [Block]) -> Bool {
  sculpture.has(block)
    and (every other in sculpture { other.corner.layer >= block.corner.layer })
    and (any other in all_blocks { other.corner.layer < block.corner.layer })
    and any other in all_blocks {
      other.corner.layer == block.corner.layer + 1 and other.is_joined_to(block)
    }
}

fn blocks_to_hold(plan: Plan) -> List<Block> {
  claim every block: Block { result.has(block) == needs_holding(block, plan) }

  sculpture = plan.attached_blocks()
  raised_base(sculpture, plan.blocks) + left_in_midair(sculpture)
}

// The sculpture's lowest layer normally stands on the table, and then this is empty. It's only off
// the table if a loose block lies lower than the whole sculpture. Even then, a sculpture of one
// block isn't held, since no later step would join it on.
fn raised_base(sculpture: [Block], all_blocks: [Block]) -> List<Block> {
  claim every block: Block {
    result.has(block) == is_in_raised_base(block, sculpture, all_blocks)
  }

  lowest = sculpture.map(block => block.corner.layer).min() else return []
  if all_blocks.all(block => block.corner.layer >= lowest) { return [] }

  above = all_blocks.filter(block => block.corner.layer == lowest + 1)
  sculpture.filter(
    block => block.corner.layer == lowest and above.any(other => other.is_joined_to(block))
  )
}

pub data Need { piece: Piece, count: Size }

// The pieces to take out of the box for these blocks.
pub fn pieces_for(blocks: [Block]) -> List<Need> {
  claim every need in result {
    need.count == blocks.count(block => block.piece == need.piece) and need.count > 0
  }

  claim every block in blocks { result.count(need => need.piece == block.piece) == 1 }

  var needs = List<Need>()
  for at, block in blocks {
    invariant every piece: Piece {
      needs.count(need => need.piece == piece)
        == if blocks[..at].any(each => each.piece == piece) { 1 } else { 0 }
    }

    if not needs.any(need => need.piece == block.piece) {
      needs.push(Need { piece: block.piece, count: count_of(blocks, block.piece) })
    }
  }

  needs.sorted_by(need => (Int(need.piece.color), Int(need.piece.shape)))
}

// The pieces to take out of the box for the steps that aren't built.
pub fn pieces_left(plan: Plan, built: Built) -> List<Need> {
  claim every need in result {
    need.count == plan.blocks.count(
      block => block.piece == need.piece and block.corner.layer >= built.height
    )
  }

  claim every block in plan.blocks {
    if block.corner.layer >= built.height { result.count(need => need.piece == block.piece) == 1 }
  }

  pieces_for(plan.blocks.filter(block => not built.has(block.corner.layer)))
}
