// Fills open cells one block at a time, each time with the block that looks best there.
import graph { UnionFind }
import random { Rng }
import ./block { Block, columns_of, fits_in_space, rows_of }
import ./model { Model }
import ./paint { Color, Paint }
import ./space { Cell }
import ./toy_box { Piece, Shape }
import ./workbench { Workbench }

// What makes a block look good.
pub data Taste {
  // For each separate group that the block would tie together.
  group: Int = 12,
  // For each block that it would overlap, since two of those mean a joint that's bridged.
  join: Int = 3,
  stud: Int = 2,
  // Taken off for each stud's length of the block's edge that would line up with a joint.
  crack: Int = 6,
  // The most that luck can add.
  luck: Size = 0,
}

// A block with no paint above or below it can never be joined to anything.
const stranded_penalty = 1000

// Lays a block on each of these cells that's open, in order, if the stock has one that fits.
pub fn fill(edit bench: Workbench, cells: [Cell], taste: Taste, edit rng: Rng) {
  var groups = bench.groups()
  for cell in cells {
    if not bench.is_open(cell) { continue }
    if best_block(bench, edit groups, cell, taste, edit rng) is some(block) {
      bench.join(edit groups, bench.blocks.size, block)
      bench.place(block)
    }
  }
}

// Puts the cells that have the fewest choices first: those that need one color before those that
// take any, and those that stick out before those that have paint above or below.
pub fn hardest_first(model: Model, cells: [Cell]) -> List<Cell> {
  cells.sorted_by(cell => (model.paint_at(cell) == :any_color, can_be_joined(model, cell)))
}

fn can_be_joined(model: Model, cell: Cell) -> Bool {
  [-1, 1].any(
    layers => cell.moved(layers: layers) is some(next) and model.paint_at(next) is not none
  )
}

fn best_block(
  bench: Workbench,
  edit groups: UnionFind,
  cell: Cell,
  taste: Taste,
  edit rng: Rng,
) -> Block? {
  var best: Block? = none, best_score = Int.min_value()
  each_block_over(bench, cell, block => {
    score = score_of(bench, edit groups, block, taste) + rng.below(taste.luck + 1)
    if score > best_score { (best, best_score) = (block, score) }
  })

  best
}

// Visits every way to cover the cell with a piece from the stock.
fn each_block_over(bench: Workbench, cell: Cell, visit: fn(Block)) {
  paint = bench.model.paint_at(cell) else return
  for shape in Shape.all {
    if stocked_color(bench, shape, paint) is none { continue }
    for is_turned in [false, true] {
      if is_turned and shape.width == shape.length { continue }
      for rows in 0..rows_of(shape, is_turned) {
        for columns in 0..columns_of(shape, is_turned) {
          corner = cell.moved(-columns, -rows) else continue
          if block_for(bench, shape, corner, is_turned) is some(block) { visit(block) }
        }
      }
    }
  }
}

// Returns a block that fits in this place, if the cells are open and the stock has their color.
fn block_for(bench: Workbench, shape: Shape, corner: Cell, is_turned: Bool) -> Block? {
  if not fits_in_space(shape, corner, is_turned) { return none }
  var wanted = Paint.any_color
  for row in corner.row..corner.row + rows_of(shape, is_turned) {
    for column in corner.column..corner.column + columns_of(shape, is_turned) {
      cell = Cell { column, row, layer: corner.layer }
      if bench.owner(cell) is not none { return none }
      if (try bench.model.paint_at(cell)) is :only(color) {
        if not wanted.accepts(color) { return none }
        wanted = :only(color)
      }
    }
  }

  Block {
    piece: Piece { shape, color: try stocked_color(bench, shape, wanted) },
    corner,
    is_turned,
  }
}

// Where any color will do, this is the one that has the most of this shape to spare.
fn stocked_color(bench: Workbench, shape: Shape, paint: Paint) -> Color? {
  color = match paint {
    :only(wanted) => wanted
    :any_color => try Color.all.max_by(each => bench.stock.count(Piece { shape, color: each }))
  }

  if bench.stock.count(Piece { shape, color }) > 0 { color } else { none }
}

fn score_of(bench: Workbench, edit groups: UnionFind, block: Block, taste: Taste) -> Int {
  var joined = List<Size>(), tied = List<Size>()
  bench.each_join(block, other => { _ = joined.push_unique(other) })
  for other in joined { _ = tied.push_unique(groups.find(other)) }
  var is_stranded = joined.is_empty()
  block.each_cell(cell => is_stranded = is_stranded and not can_be_joined(bench.model, cell))
  score = tied.size * taste.group
    + joined.size * taste.join
    + block.piece.shape.area() * taste.stud
    - crack_length(bench, block) * taste.crack
  if is_stranded { score - stranded_penalty } else { score }
}

// How much of the block's edge would lie along a joint in the layer above or below.
fn crack_length(bench: Workbench, block: Block) -> Int {
  var length = 0
  block.each_cell(cell => cell.each_neighbor(outside => {
    if block.spans(outside) or bench.model.paint_at(outside) is none { return }
    for layers in [-1, 1] {
      if bench.owner_over(cell, layers) is some(one)
          and bench.owner_over(outside, layers) is some(other)
          and one != other {
        length += 1
      }
    }
  }))

  length
}
