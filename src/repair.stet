// Improves a layout by trial: it pulls out the blocks around a fault, lays them again in another
// way, and keeps the result unless it's worse.
import random { Rng }
import ./block { Block }
import ./laying { Taste, fill, hardest_first }
import ./paint { Paint }
import ./space { Cell }
import ./toy_box { all_pieces }
import ./workbench { Workbench }

// What each kind of flaw costs. A joint or a block costs 1, which only decides between layouts that
// are otherwise as good.
const unfilled_cell_cost = 80
const loose_stud_cost = 20
const group_cost = 40

// The effort is counted in cells looked at and not in time, so that every machine finds the same
// plan. A trial looks at each painted cell, and laying its blocks takes about `laying_effort` more.
const total_effort = 6_000_000
const laying_effort = 1000

// How many trials in a row may bring no gain, while there's a fault to mend and once there's none.
const patience_with_faults = 1500
const patience_without = 100

// `cells` are the bench's painted cells. Built ones count toward the cost, so that their joints get
// bridged, but no trial touches them.
pub fn repair(edit bench: Workbench, cells: [Cell], edit rng: Rng) {
  if bench.blocks.is_empty() { return }
  unbuilt = cells.filter(cell => not bench.is_built(cell))
  var cost = cost_of(bench, cells), faults = find_faults(bench, unbuilt), trials_without_gain = 0
  for _ in 0..total_effort / (cells.size + laying_effort) {
    if trials_without_gain
        >= if faults.is_empty() { patience_without } else { patience_with_faults } {
      return
    }

    trials_without_gain += 1

    focus = rng.choice(faults) else rng.choice(unbuilt) else return
    trial = lay_again(edit bench, focus, edit rng)
    new_cost = cost_of(bench, cells)
    if new_cost > cost {
      trial.take_back(edit bench)
      continue
    }

    if new_cost < cost { trials_without_gain = 0 }
    (cost, faults) = (new_cost, find_faults(bench, unbuilt))
  }
}

// The blocks that a trial pulled out. Those that it laid come after the first `kept`.
type Trial { removed: List<Block>, kept: Size }

fn Trial.take_back(self, edit bench: Workbench) {
  while bench.blocks.size > @kept { _ = bench.remove(bench.blocks.size - 1) }
  for block in @removed { bench.place(block) }
}

fn lay_again(edit bench: Workbench, focus: Cell, edit rng: Rng) -> Trial {
  var cells = patch_around(focus, edit rng)

  // The piece that's needed here may be in use somewhere else.
  if rng.below(3) == 0 and bench.model.paint_at(focus) is some(paint) {
    donors = bench.unbuilt_blocks().filter(block => paint.accepts(block.piece.color))
    if rng.choice(donors) is some(donor) { cells.append(patch_around(donor.corner, edit rng)) }
  }

  cells.retain(cell => not bench.is_built(cell))
  var removed = List<Block>()
  for cell in cells {
    if bench.owner(cell) is some(index) { removed.push(bench.remove(index)) }
  }

  for block in removed { block.each_cell(cell => cells.push(cell)) }
  trial = Trial { removed, kept: bench.blocks.size }
  var order = hardest_first(bench.model, in_random_sweep(cells, edit rng))
  if rng.below(2) == 0 { order.insert(0, focus) }
  taste = Taste { stud: rng.between(0, 4), crack: rng.between(0, 6), luck: rng.between(1, 16) }
  fill(edit bench, order, taste, edit rng)
  trial
}

// A small box of cells, of a random size, that has `middle` in it.
fn patch_around(middle: Cell, edit rng: Rng) -> List<Cell> {
  (left, right, back, front) = (rng.below(3), rng.below(3), rng.below(3), rng.below(3))
  (below, above) = (if rng.below(3) == 0 { 1 } else { 0 }, if rng.below(3) == 0 { 1 } else { 0 })
  var cells = List<Cell>()
  for layers in -below..=above {
    for rows in -back..=front {
      for columns in -left..=right {
        if middle.moved(columns, rows, layers) is some(cell) { cells.push(cell) }
      }
    }
  }

  cells
}

// Sweeping from a corner leaves fewer odd holes than a shuffle would.
fn in_random_sweep(cells: [Cell], edit rng: Rng) -> List<Cell> {
  (across, along, up) = (random_sign(edit rng), random_sign(edit rng), random_sign(edit rng))
  cells.sorted_by(cell => (up * cell.layer, along * cell.row, across * cell.column))
}

fn random_sign(edit rng: Rng) -> Int {
  if rng.below(2) == 0 { -1 } else { 1 }
}

fn cost_of(bench: Workbench, cells: [Cell]) -> Int {
  var groups = bench.groups(), studs = List.filled(bench.blocks.size, 0)
  for index, block in bench.blocks { studs[groups.find(index)] += block.piece.shape.area() }
  filled = studs.sum()
  loose = filled - (studs.max() else 0)

  (cells.size - filled) * unfilled_cell_cost
    + loose * loose_stud_cost
    + studs.count(size => size > 0) * group_cost
    + unbridged_joints(bench, cells)
    + bench.blocks.size
}

// Counts where two blocks meet side by side, with no block across the joint above or below.
fn unbridged_joints(bench: Workbench, cells: [Cell]) -> Int {
  var count = 0
  for cell in cells {
    if cell.moved(columns: 1) is some(next) and is_unbridged(bench, cell, next) { count += 1 }
    if cell.moved(rows: 1) is some(next) and is_unbridged(bench, cell, next) { count += 1 }
  }

  count
}

fn is_unbridged(bench: Workbench, cell: Cell, next: Cell) -> Bool {
  bench.owner(cell) is some(one)
    and bench.owner(next) is some(other)
    and one != other
    and not [-1, 1].any(layers => {
      bench.owner_over(cell, layers) is some(bridge) and bench.owner_over(next, layers) == bridge
    })
}

// The cells where a trial might help: gaps in a color that the family owns, and places where two
// groups touch. Nothing can be done for a part that's painted in midair.
fn find_faults(bench: Workbench, cells: [Cell]) -> List<Cell> {
  groups = bench.groups().labels(bench.blocks.size)
  var owned = List<Paint>()
  for piece in all_pieces() {
    if bench.stock.count(piece) > 0 { _ = owned.push_unique(:only(piece.color)) }
  }

  for block in bench.unbuilt_blocks() { _ = owned.push_unique(:only(block.piece.color)) }
  owned.push(:any_color)

  cells.filter(cell => {
    index =
      bench.owner(cell) else return bench.model.paint_at(cell) is some(paint) and owned.has(paint)
    var touches_another = false
    cell.each_neighbor(neighbor => {
      if bench.owner(neighbor) is some(other) and groups[other] != groups[index] {
        touches_another = true
      }
    })

    touches_another
  })
}
