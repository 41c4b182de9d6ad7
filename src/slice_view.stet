// Draws one layer from above, with rulers. A cell is two characters wide, which makes it about
// square.
import extra/tui { Frame, Style }
import ./app { App }
import ./look
import ./space { Cell, cells_in, column_count, row_count, row_letter }

const cell_width = 2
const ruler_width = 2

pub const width = ruler_width + cell_width * column_count

// How one cell is drawn.
data Tile { text: Text, style: Style }

// The first column and row that are in sight.
type Window { first_column: Int, first_row: Int }

pub fn draw(edit frame: Frame, app: App) {
  window = Window {
    first_column: first_in_sight(
      app.cursor.column,
      column_count,
      (frame.columns - ruler_width) / cell_width,
    ),
    first_row: first_in_sight(app.cursor.row, row_count, frame.rows - 1),
  }

  for cell in cells_in(app.cursor.layer) { window.put(edit frame, cell, paint_tile(app, cell)) }
  window.put(edit frame, app.cursor, cursor_tile(app))
  window.draw_rulers(edit frame, app.cursor)
}

// On a small terminal, a view scrolls to keep the cursor near its middle.
pub fn first_in_sight(cursor: Int, count: Int, room: Int) -> Int {
  max(0, min(cursor - room / 2, count - room))
}

fn Window.x(self, column: Int) -> Int { ruler_width + cell_width * (column - @first_column) }

fn Window.y(self, row: Int) -> Int { 1 + row - @first_row }

fn Window.put(self, edit frame: Frame, cell: Cell, tile: Tile) {
  if cell.column >= @first_column and cell.row >= @first_row {
    frame.put(@x(cell.column), @y(cell.row), tile.text, tile.style)
  }
}

// There's only room to number every other column, so the cursor chooses which.
fn Window.draw_rulers(self, edit frame: Frame, cursor: Cell) {
  for column in @first_column..column_count {
    if column % 2 != cursor.column % 2 { continue }
    frame.put(@x(column), 0, "{column + 1}", ruler_style(column == cursor.column))
  }

  for row in @first_row..row_count {
    frame.put(0, @y(row), "{row_letter(row)}", ruler_style(row == cursor.row))
  }
}

fn ruler_style(is_at_cursor: Bool) -> Style {
  if is_at_cursor { look.selected } else { look.muted }
}

fn paint_tile(app: App, cell: Cell) -> Tile {
  if app.model.paint_at(cell) is some(paint) {
    return Tile { text: "{paint.letter()} ", style: look.of_paint(paint).swatch() }
  }

  // The layer below shows through, as a guide to paint over.
  if cell.moved(layers: -1) is some(below) and app.model.paint_at(below) is some(paint) {
    color = look.of_paint(paint)
    return Tile { text: "o ", style: color.on(look.backdrop.toward(color, 20)) }
  }

  Tile { text: "· ", style: look.grid_dot.on(look.backdrop) }
}

fn cursor_tile(app: App) -> Tile {
  color = if app.model.paint_at(app.cursor) is some(paint) {
    look.of_paint(paint)
  } else {
    look.backdrop
  }

  Tile { text: "><", style: Style { ..color.swatch(), bold: true, reverse: true } }
}
