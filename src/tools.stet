// What each painting tool would change, and the history that lets a change be undone.
import ./built { Built, Refusal }
import ./model { Model }
import ./paint { Paint }
import ./space { Cell, Layer, all_cells, cells_in, layer_count, row_count }

// With none, the cell is erased.
pub data Dab { cell: Cell, paint: Paint? }

// Paints the patch around `start` that's all one paint, or all empty.
pub fn flood(model: Model, start: Cell, paint: Paint?) -> List<Dab> {
  var reached = Set.of([start]), to_visit: List<Cell> = [start]
  while to_visit.pop() is some(cell) {
    cell.each_neighbor(next => {
      if model.paint_at(next) == model.paint_at(start) and reached.add(next) { to_visit.push(next) }
    })
  }

  reached.map(cell => Dab { cell, paint })
}

// Paints the layer wherever the one below it is painted, and leaves the rest as it is.
pub fn copy_from_below(model: Model, cursor: Cell) -> List<Dab> {
  cells_in(cursor.layer)
    .filter_map(cell => Dab { cell, paint: try model.paint_at(try cell.moved(layers: -1)) })
}

// Empties this layer, and moves its paint and all that's above it up by one. Fails if that would
// push paint out of the space.
pub fn raise_from(model: Model, layer: Layer) -> List<Dab> {
  claim if succeeds { is_consistent(result) and covers_from(result, layer) }

  if cells_in(layer_count - 1).any(cell => model.paint_at(cell) is not none) {
    fail Refusal { message: "Layer {layer_count} is painted, so there's no room for another layer" }
  }

  cells_from(layer).map(cell => Dab {
    cell,
    paint: if cell.layer == layer { none } else { paint_over(model, cell, -1) },
  })
}

// Moves all that's above this layer down by one, which leaves the top layer empty.
pub fn lower_onto(model: Model, layer: Layer) -> List<Dab> {
  claim is_consistent(result) and covers_from(result, layer)

  cells_from(layer).map(cell => Dab { cell, paint: paint_over(model, cell, 1) })
}

fn cells_from(layer: Layer) -> List<Cell> { all_cells().filter(cell => cell.layer >= layer) }

// The paint that's this many layers higher. There's none outside the space.
fn paint_over(model: Model, cell: Cell, layers: Int) -> Paint? {
  model.paint_at(try cell.moved(layers: layers))
}

// Adds the same dabs on the other side of the middle, from back to front.
pub fn mirrored(dabs: [Dab]) -> List<Dab> {
  dabs
    + dabs.map(dab => Dab { ..dab, cell: Cell { ..dab.cell, row: row_count - 1 - dab.cell.row } })
}

// The dabs that would take a change back, and where the cursor was when it was made.
type Reversal { dabs: Frozen<List<Dab>>, cursor: Cell }

pub type History { past: List<Reversal> = [], future: List<Reversal> = [] }

pub fn History.new() -> History { History {} }

// The next undo wouldn't be refused, and would turn `model` into `before`.
pub spec fn History.leads_back(self, model: Model, before: Model, built: Built) -> Bool {
  @past.last() is some(last)
    and takes_back(last.dabs, model, before)
    and every dab in last.dabs { not built.has(dab.cell.layer) }
}

// This, `undo` and `redo` fail, and change nothing, if a built layer is in the way.
pub fn History.apply(edit self, edit model: Model, built: Built, dabs: [Dab], cursor: Cell) {
  // A tool says that its layer is built even if it has nothing to paint there.
  built.check_layer(cursor.layer)
  reversal = apply_dabs(edit model, built, dabs, cursor)
  if reversal.dabs.is_empty() { return }
  @past.push(reversal)
  @future.clear()
}

// Returns where the change was made, or none if there's nothing to undo.
pub fn History.undo(edit self, edit model: Model, built: Built) -> Cell? {
  claim if fails { identical(self, old self) }

  last = try @past.last()
  @future.push(apply_dabs(edit model, built, last.dabs, last.cursor))
  _ = @past.pop()
  last.cursor
}

pub fn History.redo(edit self, edit model: Model, built: Built) -> Cell? {
  claim if fails { identical(self, old self) }

  next = try @future.last()
  @past.push(apply_dabs(edit model, built, next.dabs, next.cursor))
  _ = @future.pop()
  next.cursor
}

fn apply_dabs(edit model: Model, built: Built, dabs: [Dab], cursor: Cell) -> Reversal {
  claim every cell: Cell {
    if fails or built.has(cell.layer) { model.paint_at(cell) == (old model).paint_at(cell) }
  }

  claim fails == dabs.any(dab => built.has(dab.cell.layer))
  claim if succeeds { is_painted_by(model, old model, dabs) }
  claim if succeeds and is_consistent(dabs) { takes_back(result.dabs, model, old model) }

  for dab in dabs { built.check_layer(dab.cell.layer) }

  var replaced = List<Dab>()
  for at, dab in dabs {
    invariant is_painted_by(model, old model, dabs[..at])
    invariant if is_consistent(dabs) { takes_back(replaced, model, old model) }

    before = model.paint_at(dab.cell)
    if before == dab.paint { continue }
    replaced.push(Dab { cell: dab.cell, paint: before })
    model.set(dab.cell, dab.paint)
  }

  // A cell may have been painted twice.
  replaced.reverse()
  Reversal { dabs: Frozen.of(replaced), cursor }
}

// A cell that has dabs got its paint from one of them, and every other is as it was.
pub spec fn is_painted_by(model: Model, before: Model, dabs: [Dab]) -> Bool {
  every cell: Cell {
    if dabs.any(dab => dab.cell == cell) {
      dabs.has(Dab { cell, paint: model.paint_at(cell) })
    } else {
      model.paint_at(cell) == before.paint_at(cell)
    }
  }
}

// No cell is given two different paints.
pub spec fn is_consistent(dabs: [Dab]) -> Bool {
  every a in dabs {
    every b in dabs {
      if a.cell == b.cell { a.paint == b.paint }
    }
  }
}

// The dabs are for just the cells that have changed, and have their earlier paint.
spec fn takes_back(dabs: [Dab], model: Model, before: Model) -> Bool {
  (every dab in dabs {
    dab.paint == before.paint_at(dab.cell) and dab.paint != model.paint_at(dab.cell)
  })
    and every cell: Cell {
      model.paint_at(cell) == before.paint_at(cell)
        or dabs.has(Dab { cell, paint: before.paint_at(cell) })
    }
}

// The dabs are for just the cells of this layer and those above it.
spec fn covers_from(dabs: [Dab], layer: Int) -> Bool {
  every cell: Cell { dabs.any(dab => dab.cell == cell) == (cell.layer >= layer) }
}
