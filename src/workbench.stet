// Where the planner tries blocks out. It keeps track of what's free and what's left in the box, so
// that a block is quick to put down and to take away.
import graph { UnionFind }
import ./block { Block }
import ./built { Built }
import ./model { Model }
import ./space { Cell, all_cells, column_count, layer_count, row_count }
import ./toy_box { ToyBox }

pub type Workbench {
  // The cells that can have a block. That leaves out the gaps in built layers.
  pub readonly model: Model,
  // The pieces that aren't in use.
  pub readonly stock: ToyBox,
  pub readonly blocks: List<Block>,
  // The built blocks come first in `blocks`, and this is how many there are.
  built_count: Size,
  // For each cell, the position in `blocks` of the block that covers it.
  owners: [[[u16?; column_count]; row_count]; layer_count],
}

pub fn Workbench.new(model: Model, box: ToyBox, built: Built) -> Workbench {
  var bench = Workbench {
    model,
    stock: box,
    blocks: [],
    built_count: built.blocks.size,
    owners: [[[none; column_count]; row_count]; layer_count],
  }

  for block in built.blocks { bench.place(block) }
  for cell in all_cells() {
    if built.has(cell.layer) and bench.is_open(cell) { bench.model.set(cell, none) }
  }

  bench
}

pub fn Workbench.owner(self, cell: Cell) -> u16? { @owners[cell.layer][cell.row][cell.column] }

// The owner of the cell that's this many layers higher.
pub fn Workbench.owner_over(self, cell: Cell, layers: Int) -> u16? {
  @owner(try cell.moved(layers: layers))
}

pub fn Workbench.unbuilt_blocks(self) -> [Block] { @blocks[@built_count..] }

pub fn Workbench.is_built(self, cell: Cell) -> Bool {
  @owner(cell) is some(index) and index < @built_count
}

// Whether the cell is painted, and still waits for a block.
pub fn Workbench.is_open(self, cell: Cell) -> Bool {
  @owner(cell) is none and @model.paint_at(cell) is not none
}

pub fn Workbench.place(edit self, block: Block) {
  @stock.set(block.piece, @stock.count(block.piece) - 1)
  @mark(block, u16(@blocks.size))
  @blocks.push(block)
}

// Takes the block away, and moves the last one into its position.
pub fn Workbench.remove(edit self, index: Size) -> Block {
  require index >= @built_count

  block = @blocks.swap_remove(index)
  @stock.set(block.piece, @stock.count(block.piece) + 1)
  @mark(block, none)
  if @blocks.get(index) is some(moved) { @mark(moved, u16(index)) }
  block
}

fn Workbench.mark(edit self, block: Block, owner: u16?) {
  block.each_cell(cell => @owners[cell.layer][cell.row][cell.column] = owner)
}

// Calls `visit` with the position of each block that's joined to this one, once for each stud.
pub fn Workbench.each_join(self, block: Block, visit: fn(Size)) {
  block.each_cell(cell => {
    if @owner_over(cell, -1) is some(other) { visit(other) }
    if @owner_over(cell, 1) is some(other) { visit(other) }
  })
}

// Sorts the blocks, by their positions, into groups that hold together.
pub fn Workbench.groups(self) -> UnionFind {
  var groups = UnionFind.new()
  for index, block in @blocks { @join(edit groups, index, block) }
  groups
}

pub fn Workbench.join(self, edit groups: UnionFind, index: Size, block: Block) {
  @each_join(block, other => { _ = groups.union(index, other) })
}
