// What each painting tool would change, and the history that lets a change be undone.
import ./built { Built, Refusal }
import ./model { Model }
import ./paint { Paint }
import ./space { Cell, Layer, all_cells, cells_in, layer_count, row_count }

// With none, the cell is erased.
pub data Dab { cell: Cell, paint: Paint? }

// Paints the patch around `start` that's all one paint, or all empty.
pub fn flood(model: Model, start: Cell, paint: Paint?) -> List<Dab> {
  var reached = Set.of([start]), to_visit: List<Cell> = [start]
  while to_visit.pop() is some(cell) {
    cell.each_neighbor(next => {
      if model.paint_at(next) == model.paint_at(start) and reached.add(next) { to_visit.push(next) }
    })
  }

  reached.map(cell => Dab { cell, paint })
}

// Paints the layer wherever the one below it is painted, and leaves the rest as it is.
pub fn copy_from_below(model: Model, cursor: Cell) -> List<Dab> {
  cells_in(cursor.layer)
    .filter_map(cell => Dab { cell, paint: try model.paint_at(try cell.moved(layers: -1)) })
}

// Empties this layer, and moves its paint and all that's above it up by one. Fails if that would
// push paint out of the space.
pub fn raise_from(model: Model, layer: Layer) -> List<Dab> {
  if cells_in(layer_count - 1).any(cell => model.paint_at(cell) is not none) {
    fail Refusal { message: "Layer {layer_count} is painted, so there's no room for another layer" }
  }

  cells_from(layer).map(cell => Dab {
    cell,
    paint: if cell.layer == layer { none } else { paint_over(model, cell, -1) },
  })
}

// Moves all that's above this layer down by one, which leaves the top layer empty.
pub fn lower_onto(model: Model, layer: Layer) -> List<Dab> {
  cells_from(layer).map(cell => Dab { cell, paint: paint_over(model, cell, 1) })
}

fn cells_from(layer: Layer) -> List<Cell> { all_cells().filter(cell => cell.layer >= layer) }

// The paint that's this many layers higher. There's none outside the space.
fn paint_over(model: Model, cell: Cell, layers: Int) -> Paint? {
  model.paint_at(try cell.moved(layers: layers))
}

// Adds the same dabs on the other side of the middle, from back to front.
pub fn mirrored(dabs: [Dab]) -> List<Dab> {
  dabs
    + dabs.map(dab => Dab { ..dab, cell: Cell { ..dab.cell, row: row_count - 1 - dab.cell.row } })
}

// The dabs that would take a change back, and where the cursor was when it was made.
type Reversal { dabs: Frozen<List<Dab>>, cursor: Cell }

pub type History { past: List<Reversal> = [], future: List<Reversal> = [] }

pub fn History.new() -> History { History {} }

// This, `undo` and `redo` fail, and change nothing, if a built layer is in the way.
pub fn History.apply(edit self, edit model: Model, built: Built, dabs: [Dab], cursor: Cell) {
  // A tool says that its layer is built even if it has nothing to paint there.
  built.check_layer(cursor.layer)
  reversal = apply_dabs(edit model, built, dabs, cursor)
  if reversal.dabs.is_empty() { return }
  @past.push(reversal)
  @future.clear()
}

// Returns where the change was made, or none if there's nothing to undo.
pub fn History.undo(edit self, edit model: Model, built: Built) -> Cell? {
  claim if fails { identical(self, old self) }

  last = try @past.last()
  @future.push(apply_dabs(edit model, built, last.dabs, last.cursor))
  _ = @past.pop()
  last.cursor
}

pub fn History.redo(edit self, edit model: Model, built: Built) -> Cell? {
  claim if fails { identical(self, old self) }

  next = try @future.last()
  @past.push(apply_dabs(edit model, built, next.dabs, next.cursor))
  _ = @future.pop()
  next.cursor
}

fn apply_dabs(edit model: Model, built: Built, dabs: [Dab], cursor: Cell) -> Reversal {
  claim every cell: Cell {
    if fails or built.has(cell.layer) { model.paint_at(cell) == (old model).paint_at(cell) }
  }

  for dab in dabs { built.check_layer(dab.cell.layer) }

  var replaced = List<Dab>()
  for dab in dabs {
    invariant every cell: Cell {
      if built.has(cell.layer) { model.paint_at(cell) == (old model).paint_at(cell) }
    }

    before = model.paint_at(dab.cell)
    if before == dab.paint { continue }
    replaced.push(Dab { cell: dab.cell, paint: before })
    model.set(dab.cell, dab.paint)
  }

  // A cell may have been painted twice.
  replaced.reverse()
  Reversal { dabs: Frozen.of(replaced), cursor }
}
