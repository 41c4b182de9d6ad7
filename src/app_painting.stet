// The commands that move the cursor and paint, and their undo.
part of app

// The cursor stops at the edges.
pub fn App.move_cursor(edit self, columns: Int = 0, rows: Int = 0) {
  @cursor = @cursor.moved(columns, rows) else return
  if @is_pen_down { @paint() }
}

pub fn App.change_layer(edit self, layers: Int) {
  @jump_to(@cursor.moved(layers: layers) else return)
}

// The pen is lifted, so that looking around doesn't paint.
fn App.jump_to(edit self, cell: Cell) { (@cursor, @is_pen_down) = (cell, false) }

// Moves to the next unfilled cell or loose block, going up the layers and then round again.
pub fn App.go_to_problem(edit self) {
  @update_plan()
  problems = (@plan.unfilled + @plan.loose_blocks().map(block => block.corner)).sorted_by(
    cell => cell.order()
  )
  next =
    problems.first_where(cell => cell.order() > @cursor.order()) else problems.first() else return
  @jump_to(next)
}

pub fn App.toggle_pen(edit self) {
  if not @is_pen_down { @paint() }
  @is_pen_down = not @is_pen_down and not @built.has(@cursor.layer)
}

pub fn App.paint(edit self) { @record_with_mirror([Dab { cell: @cursor, paint: @brush }]) }

pub fn App.erase(edit self) { @record_with_mirror([Dab { cell: @cursor, paint: none }]) }

pub fn App.fill(edit self) { @record_with_mirror(flood(@model, @cursor, @brush)) }

fn App.record_with_mirror(edit self, dabs: [Dab]) {
  _ = if @is_mirrored { @record(mirrored(dabs)) } else { @record(dabs) }
}

pub fn App.copy_layer_below(edit self) { _ = @record(copy_from_below(@model, @cursor)) }

// Makes the dabs as one change, which can be undone. Returns whether any cell changed.
fn App.record(edit self, dabs: [Dab]) -> Bool {
  claim if @built.has(@cursor.layer) or dabs.any(dab => @built.has(dab.cell.layer)) {
    is_same(@model, old @model)
  } else {
    is_painted_by(@model, old @model, dabs)
  }

  claim if is_consistent(dabs) and not is_same(@model, old @model) {
    @paint_history.leads_back(@model, old @model, @built)
  }

  @edit_painting(:dabs(dabs))
}

pub fn App.undo_painting(edit self) {
  claim @box == old @box and identical(@box_history, old @box_history)
  claim every before: Model {
    if (old @paint_history).leads_back(old @model, before, @built) { is_same(@model, before) }
  }

  _ = @edit_painting(:undo)
}

pub fn App.redo_painting(edit self) {
  claim @box == old @box and identical(@box_history, old @box_history)

  _ = @edit_painting(:redo)
}

type PaintEdit = dabs([Dab]) | undo | redo

// Every edit of the painting comes through here. Returns whether any cell changed.
fn App.edit_painting(edit self, change: PaintEdit) -> Bool {
  var is_changed = true
  {
    match change {
      :dabs(dabs) => is_changed = @paint_history.apply(edit @model, @built, dabs, @cursor)
      :undo => @jump_to(@paint_history.undo(edit @model, @built) else return false)
      :redo => @jump_to(@paint_history.redo(edit @model, @built) else return false)
    }
  } catch e {
    @refuse(e)
    return false
  }

  @edit_count += 1
  is_changed
}

spec fn is_same(a: Model, b: Model) -> Bool {
  every cell: Cell { a.paint_at(cell) == b.paint_at(cell) }
}
