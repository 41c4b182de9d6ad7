// The program's state, and what each command does to it. This module knows nothing about the
// screen.
import ./model { Model }
import ./paint { Paint }
import ./space { Cell }

pub type App {
  pub readonly model: Model,
  pub readonly cursor: Cell = Cell { column: 11, row: 7, layer: 0 },
  // With none, the brush erases.
  pub brush: Paint? = Paint.only(:blue),
}

pub fn App.new() -> App { App { model: Model.new() } }

// The cursor stops at the edges.
pub fn App.move_cursor(edit self, columns: Int = 0, rows: Int = 0, layers: Int = 0) {
  @cursor = @cursor.moved(columns, rows, layers) else return
}

pub fn App.paint(edit self) { @model.set(@cursor, @brush) }

pub fn App.erase(edit self) { @model.set(@cursor, none) }
