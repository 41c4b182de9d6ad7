// The commands that put a layer in and take one out, which are `i` and `t`.
part of app

pub fn App.insert_layer(edit self) {
  claim @box == old @box and is_same_below(@model, old @model, @cursor.layer)
  claim if @built.has(@cursor.layer) or reaches_top(old @model) {
    is_same(@model, old @model)
  } else {
    has_extra_layer(@model, old @model, @cursor.layer) and every cell: Cell {
      if cell.layer == @cursor.layer { @model.paint_at(cell) is none }
    }
  }

  @is_pen_down = false

  // Making room wouldn't help on a built layer, so that reason comes first.
  @built.check_layer(@cursor.layer) catch e { return @refuse(e) }
  dabs = raise_from(@model, @cursor.layer) catch e { return @refuse(e) }
  _ = @record(dabs)
  prove every cell: Cell {
    if cell.layer > @cursor.layer {
      @model.paint_at(cell) == (old @model).paint_at(Cell { ..cell, layer: cell.layer - 1 })
    }
  }
}

pub fn App.remove_layer(edit self) {
  claim @box == old @box and is_same_below(@model, old @model, @cursor.layer)
  claim if @built.has(@cursor.layer) {
    is_same(@model, old @model)
  } else {
    has_extra_layer(old @model, @model, @cursor.layer)
  }

  @is_pen_down = false
  is_changed = @record(lower_onto(@model, @cursor.layer))

  // The layer that comes down may look much the same.
  if is_changed {
    @notice = "Layer {@cursor.layer + 1} taken out: u brings it back"
  }
}

spec fn is_same_below(a: Model, b: Model, layer: Int) -> Bool {
  every cell: Cell {
    if cell.layer < layer { a.paint_at(cell) == b.paint_at(cell) }
  }
}

spec fn reaches_top(model: Model) -> Bool {
  any cell: Cell { cell.layer == 15 and model.paint_at(cell) is not none }
}

// From this layer up, all of the shorter model's paint is one layer higher in the taller one.
spec fn has_extra_layer(taller: Model, shorter: Model, layer: Int) -> Bool {
  not reaches_top(shorter) and every cell: Cell {
    every over: Cell {
      if cell.layer >= layer
          and (over.column, over.row, over.layer - 1) == (cell.column, cell.row, cell.layer) {
        shorter.paint_at(cell) == taller.paint_at(over)
      }
    }
  }
}

// The harm: a painting that one key has lost for good.
pub fn undo_takes_back_a_layer_change(before: App, is_insert: Bool) -> ProofOnly<Bool> {
  claim result

  var app = copy before
  if is_insert { app.insert_layer() } else { app.remove_layer() }
  changed = copy app.model
  app.undo_painting()
  proof_only(is_same(changed, before.model) or is_same(app.model, before.model))
}
