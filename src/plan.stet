// Blocks that have been laid over a model. Whatever chose them, there's no way to make a Plan that
// breaks the rules below.
import ./block { Block }
import ./joins {
  Group, breaks_no_join, is_group_of, is_largest, largest_group, moves_with_start, studs_in,
}
import ./model { Model }
import ./space { Cell }
import ./toy_box { Piece, ToyBox }

pub type Plan {
  pub readonly model: Model,
  pub readonly box: ToyBox,
  pub readonly blocks: List<Block>,
  pub readonly unfilled: List<Cell>,
  // The blocks that are the sculpture. The others would fall off.
  sculpture: Group?,
}
  claim covers_only_paint(@blocks, @model)
  claim shares_no_cell(@blocks)
  claim stays_within(@blocks, @box)
  claim if @sculpture is some(group) { is_group_of(group, @blocks) } else { @blocks.is_empty() }
  claim if @sculpture is some(group) { is_largest(group, @blocks) }
  // The unfilled cells are just those that are painted and have no block.
  claim every cell: Cell {
    @unfilled.has(cell)
      == (@model.paint_at(cell) is not none and not @blocks.any(block => block.covers(cell)))
  }

// A block covers only cells that are painted in its color, or in "any color".
spec fn covers_only_paint(blocks: [Block], model: Model) -> Bool {
  every block in blocks {
    every cell: Cell {
      if block.covers(cell) {
        model.paint_at(cell) == :only(block.piece.color) or model.paint_at(cell) == :any_color
      }
    }
  }
}

// No two blocks take up the same space.
spec fn shares_no_cell(blocks: [Block]) -> Bool {
  every i in 0..blocks.size {
    every j in 0..i {
      every cell: Cell { not (blocks[i].covers(cell) and blocks[j].covers(cell)) }
    }
  }
}

// No piece is used more often than the box holds it.
spec fn stays_within(blocks: [Block], box: ToyBox) -> Bool {
  every piece: Piece {
    blocks.count(block => block.piece == piece) <= box.count(piece)
  }
}

// `fault` is what the blocks do wrong.
pub table BrokenRule | fault: Str {
  off_the_paint      | "lie off their paint"
  collision          | "overlap"
  out_of_pieces      | "outnumber the box"
}

// Fails if the proposed blocks break a rule.
pub fn Plan.new(model: Model, box: ToyBox, proposed: [Block]) -> Plan {
  claim if succeeds {
    result.model == model and result.box == box and result.blocks == proposed
  }

  // It refuses nothing else.
  claim if fails {
    not (covers_only_paint(proposed, model)
      and shares_no_cell(proposed)
      and stays_within(proposed, box))
  }

  var blocks = List<Block>()
  for at, block in proposed {
    invariant blocks == proposed[..at]
    invariant covers_only_paint(blocks, model)
      and shares_no_cell(blocks)
      and stays_within(blocks, box)

    if not is_on_paint(block, model) { fail BrokenRule.off_the_paint }
    if blocks.any(other => block.collides_with(other)) { fail BrokenRule.collision }
    if count_of(blocks, block.piece) >= box.count(block.piece) { fail BrokenRule.out_of_pieces }
    blocks.push(block)
  }

  unfilled = model.painted_cells().filter(cell => not blocks.any(block => block.covers(cell)))
  Plan { model, box, blocks, unfilled, sculpture: largest_group(blocks) }
}

// Checks the blocks as `Plan.new` does, in the order that settles a tie between groups.
pub fn Plan.in_order(model: Model, box: ToyBox, proposed: [Block]) -> Plan {
  claim if succeeds {
    result.model == model and result.box == box and result.settles_ties()
  }

  claim if succeeds { is_permutation(result.blocks, proposed) }

  Plan.new(model, box, proposed.sorted_by(block => block.corner.order()))
}

pub fn Plan.is_for(self, model: Model, box: ToyBox) -> Bool { @model == model and @box == box }

// A chain of joins leads to this block from the rest of the sculpture.
pub spec fn Plan.is_attached(self, index: Int) -> Bool {
  @sculpture is some(group) and group.distances.get(index) is some(some(_))
}

// The sculpture has more studs than this group. Or it has as many, and it has a block that's no
// higher than the group's start, and then no farther forward, and then no farther right.
pub spec fn Plan.outranks(self, rival: Group) -> Bool {
  @sculpture is some(group)
    and @blocks.get(group.start) is some(ours)
    and @blocks.get(rival.start) is some(theirs)
    and (studs_in(group, @blocks) > studs_in(rival, @blocks)
      or (studs_in(group, @blocks) == studs_in(rival, @blocks)
        and (ours.corner.layer, ours.corner.row, ours.corner.column)
          <= (theirs.corner.layer, theirs.corner.row, theirs.corner.column)))
}

// A tie for the most studs goes to the group that starts lowest, and then farthest back and left.
pub spec fn Plan.settles_ties(self) -> Bool {
  every rival: Group {
    if is_group_of(rival, @blocks) { @outranks(rival) }
  }
}

// Whether the block at this position in `blocks` would fall off.
pub fn Plan.is_loose(self, index: Size) -> Bool {
  require index < @blocks.size
  claim result == not @is_attached(index)

  group = @sculpture else panic("a plan that has blocks has a sculpture")
  not group.has(index)
}

// The block is one of the plan's, and is outside the sculpture.
pub spec fn Plan.drops(self, block: Block) -> Bool {
  any index in 0..@blocks.size { @blocks[index] == block and not @is_attached(index) }
}

pub fn Plan.loose_blocks(self) -> List<Block> {
  claim result.is_empty() == every index in 0..@blocks.size { @is_attached(index) }
  claim result == @blocks.filter(block => @drops(block))

  var loose = List<Block>()
  for index, block in @blocks {
    // No two blocks share a cell, so this block is at no other position.
    prove @drops(block) == not @is_attached(index)
    if @is_loose(index) { loose.push(block) }
  }

  loose
}

// The blocks that are the sculpture.
pub fn Plan.attached_blocks(self) -> List<Block> {
  claim result == @blocks.filter(block => not @drops(block))

  var attached = List<Block>()
  for index, block in @blocks {
    if not @is_loose(index) { attached.push(block) }
  }

  attached
}

// Whether the whole model gets built, in one piece.
pub fn Plan.is_sound(self) -> Bool {
  claim result == (@unfilled.is_empty() and every index in 0..@blocks.size { @is_attached(index) })

  @unfilled.is_empty() and @loose_blocks().is_empty()
}

pub fn Plan.summary(self) -> Text {
  var summary = @blocks.size.with_noun("block")
  loose = @loose_blocks().size
  if @is_sound() { summary.add(", and it holds together!") }
  if loose > 0 { summary.add(", {loose.with_commas()} would fall off") }
  if not @unfilled.is_empty() { summary.add(", {@unfilled.size.with_noun("cell")} unfilled") }
  summary
}

// The harm: a part that falls off without a warning. If any set of blocks could be lifted away from
// the rest without breaking a join, then the blocks that aren't lit up are all on one side.
pub proof fn unlit_blocks_cannot_be_parted(plan: Plan, is_lifted: [Bool], a: Size, b: Size) {
  require is_lifted.size == plan.blocks.size and a < plan.blocks.size and b < plan.blocks.size
  require breaks_no_join(plan.blocks, is_lifted)
  claim plan.is_loose(a) or plan.is_loose(b) or is_lifted[a] == is_lifted[b]

  if plan.sculpture is some(group) {
    if group.distances[a] is some(distance) {
      moves_with_start(group, plan.blocks, is_lifted, a, distance)
    }

    if group.distances[b] is some(distance) {
      moves_with_start(group, plan.blocks, is_lifted, b, distance)
    }
  }
}

pub fn is_on_paint(block: Block, model: Model) -> Bool {
  block.cells()
    .all(cell => model.paint_at(cell) is some(paint) and paint.accepts(block.piece.color))
}

pub fn count_of(blocks: [Block], piece: Piece) -> Size {
  blocks.count(block => block.piece == piece)
}
