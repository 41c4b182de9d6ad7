// The history that lets a change to the painting be undone.
import ./built { Built }
import ./model { Model }
import ./space { Cell }
import ./tools { Dab, is_consistent }

// The dabs that would take a change back, and where the cursor was when it was made.
type Reversal { dabs: Frozen<List<Dab>>, cursor: Cell }

pub type PaintHistory { past: List<Reversal> = [], future: List<Reversal> = [] }

pub fn PaintHistory.new() -> PaintHistory { PaintHistory {} }

// The next undo wouldn't be refused, and would turn `model` into `before`.
pub spec fn PaintHistory.leads_back(self, model: Model, before: Model, built: Built) -> Bool {
  @past.last() is some(last)
    and takes_back(last.dabs, model, before)
    and every dab in last.dabs { not built.has(dab.cell.layer) }
}

// Returns whether any cell changed. This, `undo` and `redo` fail, and change nothing, if a built
// layer is in the way.
pub fn PaintHistory.apply(
  edit self,
  edit model: Model,
  built: Built,
  dabs: [Dab],
  cursor: Cell,
) -> Bool {
  // A tool says that its layer is built even if it has nothing to paint there.
  built.check_layer(cursor.layer)
  reversal = apply_dabs(edit model, built, dabs, cursor)
  if reversal.dabs.is_empty() { return false }
  @past.push(reversal)
  @future.clear()
  true
}

// Returns where the change was made, or none if there's nothing to undo.
pub fn PaintHistory.undo(edit self, edit model: Model, built: Built) -> Cell? {
  claim if fails { identical(self, old self) }

  last = try @past.last()
  @future.push(apply_dabs(edit model, built, last.dabs, last.cursor))
  _ = @past.pop()
  last.cursor
}

pub fn PaintHistory.redo(edit self, edit model: Model, built: Built) -> Cell? {
  claim if fails { identical(self, old self) }

  next = try @future.last()
  @past.push(apply_dabs(edit model, built, next.dabs, next.cursor))
  _ = @future.pop()
  next.cursor
}

fn apply_dabs(edit model: Model, built: Built, dabs: [Dab], cursor: Cell) -> Reversal {
  claim every cell: Cell {
    if fails or built.has(cell.layer) { model.paint_at(cell) == (old model).paint_at(cell) }
  }

  claim fails == dabs.any(dab => built.has(dab.cell.layer))
  claim if succeeds { is_painted_by(model, old model, dabs) }
  claim if succeeds and is_consistent(dabs) { takes_back(result.dabs, model, old model) }

  for dab in dabs { built.check_layer(dab.cell.layer) }

  var replaced = List<Dab>()
  for at, dab in dabs {
    invariant is_painted_by(model, old model, dabs[..at])

    // What has been replaced so far would take back what has been painted so far.
    invariant if is_consistent(dabs) { takes_back(replaced, model, old model) }

    before = model.paint_at(dab.cell)
    if before == dab.paint { continue }
    replaced.push(Dab { cell: dab.cell, paint: before })
    model.set(dab.cell, dab.paint)
  }

  // A cell may have been painted twice.
  replaced.reverse()
  Reversal { dabs: Frozen.of(replaced), cursor }
}

// A cell that has dabs got its paint from one of them, and every other is as it was.
pub spec fn is_painted_by(model: Model, before: Model, dabs: [Dab]) -> Bool {
  every cell: Cell {
    if dabs.any(dab => dab.cell == cell) {
      dabs.has(Dab { cell, paint: model.paint_at(cell) })
    } else {
      model.paint_at(cell) == before.paint_at(cell)
    }
  }
}

// The dabs are for just the cells that have changed, and have their earlier paint.
spec fn takes_back(dabs: [Dab], model: Model, before: Model) -> Bool {
  (every dab in dabs {
    dab.paint == before.paint_at(dab.cell) and dab.paint != model.paint_at(dab.cell)
  })
    and every cell: Cell {
      model.paint_at(cell) == before.paint_at(cell)
        or dabs.has(Dab { cell, paint: before.paint_at(cell) })
    }
}
