// Blocks that have been laid over a model. Whatever chose them, there's no way to make a Plan that
// breaks the rules below.
import ./block { Block }
import ./model { Model }
import ./space { Cell }
import ./toy_box { Piece, ToyBox }

pub type Plan {
  pub readonly model: Model,
  pub readonly box: ToyBox,
  pub readonly blocks: List<Block>,
  pub readonly unfilled: List<Cell>,
}
  claim covers_only_paint(@blocks, @model)
  claim shares_no_cell(@blocks)
  claim stays_within(@blocks, @box)
  // The unfilled cells are just those that are painted and have no block.
  claim every cell: Cell {
    @unfilled.has(cell)
      == (@model.paint_at(cell) is not none and not @blocks.any(block => block.covers(cell)))
  }

// A block covers only cells that are painted in its color, or in "any color".
spec fn covers_only_paint(blocks: [Block], model: Model) -> Bool {
  every block in blocks {
    every cell: Cell {
      if block.covers(cell) {
        model.paint_at(cell) == :only(block.piece.color) or model.paint_at(cell) == :any_color
      }
    }
  }
}

// No two blocks take up the same space.
spec fn shares_no_cell(blocks: [Block]) -> Bool {
  every i in 0..blocks.size {
    every j in 0..i {
      every cell: Cell { not (blocks[i].covers(cell) and blocks[j].covers(cell)) }
    }
  }
}

// No piece is used more often than the box holds it.
spec fn stays_within(blocks: [Block], box: ToyBox) -> Bool {
  every piece: Piece {
    blocks.count(block => block.piece == piece) <= box.count(piece)
  }
}

pub type BrokenRule = off_the_paint | collision | out_of_pieces

// Fails if the proposed blocks break a rule.
pub fn Plan.new(model: Model, box: ToyBox, proposed: [Block]) -> Plan {
  claim if succeeds {
    result.model == model and result.box == box and result.blocks == proposed
  }

  var blocks = List<Block>()
  for at, block in proposed {
    invariant blocks == proposed[..at]
    invariant covers_only_paint(blocks, model)
      and shares_no_cell(blocks)
      and stays_within(blocks, box)

    if not is_on_paint(block, model) { fail BrokenRule.off_the_paint }
    if blocks.any(other => block.collides_with(other)) { fail BrokenRule.collision }
    if count_of(blocks, block.piece) >= box.count(block.piece) { fail BrokenRule.out_of_pieces }
    blocks.push(block)
  }

  unfilled = model.painted_cells().filter(cell => not blocks.any(block => block.covers(cell)))
  Plan { model, box, blocks, unfilled }
}

pub fn is_on_paint(block: Block, model: Model) -> Bool {
  block.cells()
    .all(cell => model.paint_at(cell) is some(paint) and paint.accepts(block.piece.color))
}

pub fn count_of(blocks: [Block], piece: Piece) -> Size {
  blocks.count(block => block.piece == piece)
}
