// What each painting tool would change.
import ./built { Refusal }
import ./model { Model }
import ./paint { Paint }
import ./space { Cell, Layer, all_cells, cells_in, layer_count, row_count }

// With none, the cell is erased.
pub data Dab { cell: Cell, paint: Paint? }

// Paints the patch around `start` that's all one paint, or all empty.
pub fn flood(model: Model, start: Cell, paint: Paint?) -> List<Dab> {
  var reached = Set.of([start]), to_visit: List<Cell> = [start]
  while to_visit.pop() is some(cell) {
    cell.each_neighbor(next => {
      if model.paint_at(next) == model.paint_at(start) and reached.add(next) { to_visit.push(next) }
    })
  }

  reached.map(cell => Dab { cell, paint })
}

// Paints the layer wherever the one below it is painted, and leaves the rest as it is.
pub fn copy_from_below(model: Model, cursor: Cell) -> List<Dab> {
  cells_in(cursor.layer)
    .filter_map(cell => Dab { cell, paint: try model.paint_at(try cell.moved(layers: -1)) })
}

// Empties this layer, and moves its paint and all that's above it up by one. Fails if that would
// push paint out of the space.
pub fn raise_from(model: Model, layer: Layer) -> List<Dab> {
  claim if succeeds { is_consistent(result) and covers_from(result, layer) }

  if cells_in(layer_count - 1).any(cell => model.paint_at(cell) is not none) {
    fail Refusal { message: "Layer {layer_count} is painted, so there's no room for another layer" }
  }

  cells_from(layer).map(cell => Dab {
    cell,
    paint: if cell.layer == layer { none } else { paint_over(model, cell, -1) },
  })
}

// Moves all that's above this layer down by one, which leaves the top layer empty.
pub fn lower_onto(model: Model, layer: Layer) -> List<Dab> {
  claim is_consistent(result) and covers_from(result, layer)

  cells_from(layer).map(cell => Dab { cell, paint: paint_over(model, cell, 1) })
}

fn cells_from(layer: Layer) -> List<Cell> { all_cells().filter(cell => cell.layer >= layer) }

// The paint that's this many layers higher. There's none outside the space.
fn paint_over(model: Model, cell: Cell, layers: Int) -> Paint? {
  model.paint_at(try cell.moved(layers: layers))
}

// Adds the same dabs on the other side of the middle, from back to front.
pub fn mirrored(dabs: [Dab]) -> List<Dab> {
  dabs
    + dabs.map(dab => Dab { ..dab, cell: Cell { ..dab.cell, row: row_count - 1 - dab.cell.row } })
}

// No cell is given two different paints.
pub spec fn is_consistent(dabs: [Dab]) -> Bool {
  every a in dabs {
    every b in dabs {
      if a.cell == b.cell { a.paint == b.paint }
    }
  }
}

// The dabs are for just the cells of this layer and those above it.
spec fn covers_from(dabs: [Dab], layer: Int) -> Bool {
  every cell: Cell { dabs.any(dab => dab.cell == cell) == (cell.layer >= layer) }
}
