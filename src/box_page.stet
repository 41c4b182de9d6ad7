// The page on which the supply of blocks is entered: a row for each size, and a column for each
// color.
import colors { ColorSupport }
import extra/term_ui as ui
import extra/tui { Frame }
import ./app { App }
import ./keys { is_plus, is_typed, line_of_keys }
import ./look
import ./paint { Color, all_paints }
import ./plan { count_of }
import ./scrolling { first_in_sight }
import ./toy_box { Piece, Shape }

const heading_width = 5
const column_width = 7

pub fn show(edit app: App, palette: ColorSupport) {
  ui.panel("Toy box: {app.box.total().with_noun("block")}", height: :fill, () => {
    ui.canvas((edit frame) => draw_table(edit frame, app, palette))
    piece = app.chosen_piece
    used = if app.is_planned() {
      ", and the plan uses {count_of(app.plan.blocks, piece)}"
    } else {
      ""
    }

    built_in = app.built.count(piece)
    built = if built_in > 0 { ", {built_in} built in" } else { "" }
    ui.label("{piece.label()}: {app.box.count(piece)} in the box{built}{used}")
    if app.typed?.value is some(typed) and typed < built_in {
      ui.label("{typed} is too few so far, with {built_in} built in", style: look.warning)
    }

    ui.text(shortage(app), style: look.warning)
  })

  line_of_keys(app, "arrows choose  0-9 how many  +/- more or less  u undo  tab next page  q quit")
  commands(edit app)
}

fn commands(edit app: App) {
  if ui.is_pressed(:left) { app.choose_piece(colors: -1) }
  if ui.is_pressed(:right) { app.choose_piece(colors: 1) }
  if ui.is_pressed(:up) { app.choose_piece(shapes: -1) }
  if ui.is_pressed(:down) or ui.is_pressed(:enter) { app.choose_piece(shapes: 1) }
  if is_plus() { app.add_to_count(1) }
  if is_typed('-') { app.add_to_count(-1) }
  if ui.is_pressed(:backspace) { app.delete_digit() }
  if is_typed('x') or ui.is_pressed(:delete) { app.clear_count() }
  if is_typed('u') { app.undo_count() }
  if is_typed('r') { app.redo_count() }
  for digit in 0..10 {
    if ui.is_pressed(:char(Char(u8('0') + u8(digit)))) { app.type_digit(digit) }
  }
}

fn draw_table(edit frame: Frame, app: App, palette: ColorSupport) {
  column_room = (frame.columns - heading_width) / column_width
  first_color = first_in_sight(Int(app.chosen_piece.color), Color.all.size, column_room)
  first_shape = first_in_sight(Int(app.chosen_piece.shape), Shape.all.size, frame.rows - 1)
  shapes = Shape.all.last_items(Shape.all.size - first_shape)
  for row, shape in shapes { frame.put(0, 1 + row, shape.label(), look.plain) }
  for column, color in Color.all.last_items(Color.all.size - first_color) {
    x = heading_width + column * column_width
    frame.put(x, 0, color.name.pad_start(column_width), look.of_paint(:only(color)).swatch(palette))
    for row, shape in shapes {
      piece = Piece { shape, color }
      style = if piece == app.chosen_piece { look.selected } else { look.plain }
      frame.put(x, 1 + row, count_text(app, piece).pad_start(column_width), style)
    }
  }
}

// Shows how many are used as well as how many there are, as in "3/12", where there's room.
fn count_text(app: App, piece: Piece) -> Text {
  count = app.box.count(piece)
  if piece == app.chosen_piece and app.typed?.value is some(typed) and typed != count {
    return "{typed}"
  }

  if count == 0 { return "·" }
  used = count_of(app.plan.blocks, piece)
  both = "{used}/{count}"
  if 0 < used <= count and both.size < column_width { both } else { "{count}" }
}

// Says which colors to look for under the sofa.
fn shortage(app: App) -> Text {
  gaps = all_paints().filter_map(paint => {
    count = app.plan.unfilled.count(cell => app.plan.model.paint_at(cell) == paint)
    if count > 0 { "{count} {paint.name()}" } else { none }
  })

  if gaps.is_empty() { "" } else { "Unfilled cells: {gaps.join(", ")}" }
}
