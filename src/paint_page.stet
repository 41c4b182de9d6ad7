// The page on which the model is painted.
import colors { ColorSupport }
import extra/term_ui as ui
import extra/tui { Run }
import ./app { App }
import ./keys { is_plus, is_typed, line_of_keys }
import ./look
import ./paint { all_paints }
import ./scene { Spot }
import ./side_view { Side }
import ./slice_view
import ./space { layer_count }

// The keys that choose each of `all_paints`, in order.
const paint_keys: [Char; 11] = ['1', '2', '3', '4', '5', '6', '7', '8', '9', '0', 'a']

pub fn show(edit app: App, is_lit: Bool, palette: ColorSupport) {
  scene = app.scene()
  ui.with_size((columns, _) => ui.row(height: :fill, () => {
    title = "Layer {app.cursor.layer + 1} of {layer_count}{app.built.tag(app.cursor.layer)}"
    ui.panel(title, width: :fixed(slice_view.panel_width(columns)), () => {
      ui.canvas((edit frame) => slice_view.draw(edit frame, scene, app.cursor, is_lit, palette))
      ui.label("{app.cursor.name()}: {describe(app, scene.at(app.cursor))}")
    })

    ui.column(width: :fill, () => {
      for side in Side.all {
        ui.panel(side.title, () => {
          ui.canvas(
            (edit frame) => side_view.draw(edit frame, side, scene, app.cursor, is_lit, palette)
          )
        })
      }
    })
  }))

  brushes(edit app, palette)
  line_of_keys(app, "arrows move  space paint  x erase  +/- layer  tab next page  ? more  q quit")
  commands(edit app)
}

fn describe(app: App, spot: Spot) -> Text {
  note = if app.model.paint_at(app.cursor) == :any_color { " (any color)" } else { "" }
  match spot {
    :empty => "not painted"
    :fresh(paint) => paint.name()
    :unfilled(paint) if app.built.has(app.cursor.layer) =>
      "{paint.name()}, and built with a gap here"
    :unfilled(paint) => "{paint.name()}, and no block is left that fits"
    :attached(block) => "{block.piece.label()}{note}"
    :loose(block) => "{block.piece.label()}{note}, which would fall off"
  }
}

fn commands(edit app: App) {
  if ui.is_pressed(:left) { app.move_cursor(columns: -1) }
  if ui.is_pressed(:right) { app.move_cursor(columns: 1) }
  if ui.is_pressed(:up) { app.move_cursor(rows: -1) }
  if ui.is_pressed(:down) { app.move_cursor(rows: 1) }
  if is_plus() or ui.is_pressed(:page_up) { app.change_layer(1) }
  if is_typed('-') or ui.is_pressed(:page_down) { app.change_layer(-1) }
  if is_typed(' ') { app.paint() }
  if is_typed('x') or ui.is_pressed(:backspace) or ui.is_pressed(:delete) { app.erase() }
  if is_typed('d') { app.toggle_pen() }
  if is_typed('f') { app.fill() }
  if is_typed('c') { app.copy_layer_below() }
  if is_typed('i') { app.insert_layer() }
  if is_typed('t') { app.remove_layer() }
  if is_typed('m') { app.is_mirrored = not app.is_mirrored }
  if is_typed('u') { app.undo_painting() }
  if is_typed('r') { app.redo_painting() }
  if is_typed('n') { app.go_to_problem() }
}

fn brushes(edit app: App, palette: ColorSupport) {
  var runs = List<Run>()
  for index, paint in all_paints() {
    key = paint_keys[index]
    if is_typed(key) { app.brush = paint }
    text = if app.brush == paint { "[{key} {paint.name()}]" } else { " {key} " }
    runs.push(Run { text, style: look.of_paint(paint).swatch(palette) })
  }

  if is_typed('e') { app.brush = none }
  runs.push(Run {
    text: if app.brush is none { "[e eraser]" } else { " e " },
    style: look.backdrop.swatch(palette),
  })

  if app.is_pen_down { runs.push(Run { text: "  pen down", style: look.warning }) }
  if app.is_mirrored { runs.push(Run { text: "  mirror on", style: look.warning }) }
  ui.styled_text(runs, wraps: false)
}
