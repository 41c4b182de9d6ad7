// The commands that move the cursor and paint, and their undo.
part of app

// The cursor stops at the edges.
pub fn App.move_cursor(edit self, columns: Int = 0, rows: Int = 0) {
  @cursor = @cursor.moved(columns, rows) else return
  if @is_pen_down { @paint() }
}

pub fn App.change_layer(edit self, layers: Int) {
  @jump_to(@cursor.moved(layers: layers) else return)
}

// The pen is lifted, so that looking around doesn't paint.
fn App.jump_to(edit self, cell: Cell) { (@cursor, @is_pen_down) = (cell, false) }

// Moves to the next unfilled cell or loose block, going up the layers and then round again.
pub fn App.go_to_problem(edit self) {
  @update_plan()
  problems = (@plan.unfilled + @plan.loose_blocks().map(block => block.corner)).sorted_by(
    cell => cell.order()
  )
  next =
    problems.first_where(cell => cell.order() > @cursor.order()) else problems.first() else return
  @jump_to(next)
}

pub fn App.toggle_pen(edit self) {
  if not @is_pen_down { @paint() }
  @is_pen_down = not @is_pen_down and not @built.has(@cursor.layer)
}

pub fn App.paint(edit self) { @apply([Dab { cell: @cursor, paint: @brush }]) }

pub fn App.erase(edit self) { @apply([Dab { cell: @cursor, paint: none }]) }

pub fn App.fill(edit self) { @apply(flood(@model, @cursor, @brush)) }

pub fn App.copy_layer_below(edit self) { @record(copy_from_below(@model, @cursor)) }

fn App.apply(edit self, dabs: [Dab]) {
  if @is_mirrored { @record(mirrored(dabs)) } else { @record(dabs) }
}

fn App.record(edit self, dabs: [Dab]) {
  claim if @built.has(@cursor.layer) or dabs.any(dab => @built.has(dab.cell.layer)) {
    is_same(@model, old @model)
  } else {
    is_painted_by(@model, old @model, dabs)
  }

  claim if is_consistent(dabs) and not is_same(@model, old @model) {
    @paint_history.leads_back(@model, old @model, @built)
  }

  @paint_history.apply(edit @model, @built, dabs, @cursor) catch e { return @refuse(e) }
  @revision += 1
}

pub fn App.undo_painting(edit self) {
  claim @box == old @box and identical(@box_history, old @box_history)
  claim every before: Model {
    if (old @paint_history).leads_back(old @model, before, @built) { is_same(@model, before) }
  }

  place = @paint_history.undo(edit @model, @built) catch e { return @refuse(e) }
  @jump_to(place else return)
  @revision += 1
}

pub fn App.redo_painting(edit self) {
  claim @box == old @box and identical(@box_history, old @box_history)

  place = @paint_history.redo(edit @model, @built) catch e { return @refuse(e) }
  @jump_to(place else return)
  @revision += 1
}
