// Draws one layer from above, with rulers. A cell is two characters wide, which makes it about
// square.
import colors { ColorSupport }
import extra/tui { Frame, Style }
import ./block { Block }
import ./look
import ./outline { edges_at }
import ./scene { Scene }
import ./scrolling { first_in_sight }
import ./space { Cell, cells_in, column_count, row_count, row_letter }

const cell_width = 2
const ruler_width = 2

// The width of a panel around the slice. On a narrow terminal it leaves a third for what's beside
// it.
pub fn panel_width(screen_columns: Size) -> Size {
  min(ruler_width + cell_width * column_count + 2, screen_columns * 2 / 3)
}

// How one cell is drawn.
data Tile { text: Text, style: Style }

// The first column and row that are in sight.
type Window { first_column: Int, first_row: Int }

// Loose blocks flash, and `is_lit` says which half of the flash this is.
pub fn draw(
  edit frame: Frame,
  scene: Scene,
  cursor: Cell,
  is_lit: Bool,
  palette: ColorSupport,
  shows_cursor: Bool = true,
) {
  window = Window.around(cursor, frame)
  for cell in cells_in(cursor.layer) {
    window.put(edit frame, cell, tile_at(scene, cell, is_lit, palette))
  }

  if shows_cursor {
    window.put(edit frame, cursor, cursor_tile(scene, cursor, palette))
  }

  window.draw_rulers(edit frame, cursor)
}

// Whether `draw` has room for the whole of each of these cells. A frame can end halfway through
// one.
pub fn shows_all(frame: Frame, cursor: Cell, cells: [Cell]) -> Bool {
  window = Window.around(cursor, frame)
  cells.all(
    cell => window.is_clear_of_rulers(cell)
      and window.x(cell.column) + cell_width <= frame.columns
      and window.y(cell.row) < frame.rows
  )
}

fn Window.around(cursor: Cell, frame: Frame) -> Window {
  Window {
    first_column: first_in_sight(
      cursor.column,
      column_count,
      (frame.columns - ruler_width) / cell_width,
    ),
    first_row: first_in_sight(cursor.row, row_count, frame.rows - 1),
  }
}

fn Window.x(self, column: Int) -> Int { ruler_width + cell_width * (column - @first_column) }

fn Window.y(self, row: Int) -> Int { 1 + row - @first_row }

fn Window.is_clear_of_rulers(self, cell: Cell) -> Bool {
  cell.column >= @first_column and cell.row >= @first_row
}

fn Window.put(self, edit frame: Frame, cell: Cell, tile: Tile) {
  if @is_clear_of_rulers(cell) {
    frame.put(@x(cell.column), @y(cell.row), tile.text, tile.style)
  }
}

// There's only room to number every other column, so the cursor chooses which.
fn Window.draw_rulers(self, edit frame: Frame, cursor: Cell) {
  for column in @first_column..column_count {
    if column % 2 != cursor.column % 2 { continue }
    frame.put(@x(column), 0, "{column + 1}", ruler_style(column == cursor.column))
  }

  for row in @first_row..row_count {
    frame.put(0, @y(row), "{row_letter(row)}", ruler_style(row == cursor.row))
  }
}

fn ruler_style(is_at_cursor: Bool) -> Style {
  if is_at_cursor { look.selected } else { look.muted }
}

fn tile_at(scene: Scene, cell: Cell, is_lit: Bool, palette: ColorSupport) -> Tile {
  match scene.at(cell) {
    :empty => empty_tile(scene, cell, palette)
    :fresh(paint) => Tile { text: "  ", style: look.of_paint(paint).swatch(palette) }
    :unfilled(paint) => Tile {
      text: "{paint.letter()}?",
      style: look.of_gap(paint).swatch(palette),
    }
    :loose(_) if is_lit => Tile {
      text: "!!",
      style: Style { ..look.white.on(look.alarm, palette), bold: true },
    }
    :loose(block) => block_tile(block, cell, is_loose: true, palette: palette)
    :attached(block) => block_tile(block, cell, is_loose: false, palette: palette)
  }
}

fn block_tile(block: Block, cell: Cell, is_loose: Bool, palette: ColorSupport) -> Tile {
  edges = edges_at(block, cell)
  color = look.of_paint(:only(block.piece.color))
  line_color = if is_loose { look.alarm } else { look.outline_on(color) }
  Tile { text: "{edges.left}{edges.right}", style: line_color.on(color, palette) }
}

// The layer below shows through, as a guide to paint over.
fn empty_tile(scene: Scene, cell: Cell, palette: ColorSupport) -> Tile {
  if cell.moved(layers: -1) is some(below) and scene.at(below).paint() is some(paint) {
    return Tile { text: "o ", style: look.of_ring(paint).on(look.backdrop, palette) }
  }

  Tile { text: "· ", style: look.grid_dot.on(look.backdrop, palette) }
}

fn cursor_tile(scene: Scene, cursor: Cell, palette: ColorSupport) -> Tile {
  color = if scene.at(cursor).paint() is some(paint) { look.of_paint(paint) } else { look.backdrop }
  Tile { text: "><", style: Style { ..color.swatch(palette), bold: true, reverse: true } }
}
