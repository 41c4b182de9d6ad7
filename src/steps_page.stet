// The page that shows the building steps one at a time, to build along with.
import colors { ColorSupport }
import extra/term_ui as ui
import extra/tui { Run }
import ./app { App }
import ./booklet { places, warnings }
import ./keys { is_typed, line_of_keys }
import ./look
import ./slice_view
import ./steps { Step, pieces_for, steps_of }

pub fn show(edit app: App, is_lit: Bool, palette: ColorSupport) {
  steps = steps_of(app.plan)
  if steps.is_empty() {
    return ui.text("Paint something, and its building steps will appear here.")
  }

  // The plan may have got shorter since this page was last open.
  index = min(app.step, steps.size - 1)
  step = steps[index]
  var is_whole = false
  ui.with_size((columns, _) => ui.row(height: :fill, () => {
    title = "Step {index + 1} of {steps.size} (layer {step.layer + 1}){app.built.tag(step.layer)}"
    ui.panel(title, width: :fixed(slice_view.panel_width(columns)), () => {
      ui.canvas((edit frame) => {
        slice_view.draw(
          edit frame,
          app.scene(),
          step.first_cell(),
          is_lit,
          palette,
          shows_cursor: false,
        )
        is_whole = slice_view.shows_all(frame, step.first_cell(), step.cells())
      })
    })

    ui.panel(
      "You need",
      width: :fill,
      () => ui.scroll("step {index}", takes_focus: false, () => instructions(step, palette)),
    )
  }))

  if app.is_asking {
    ask_if_taken_apart(edit app, index, step)
  } else {
    line_of_keys(
      app,
      "left/right step  up/down scroll  b built  p print & quit  tab next page  q quit",
    )
  }

  // There's no room below the keys, so this lands above them, on the panels' border. A row of its
  // own would cut off more of the picture.
  if not is_whole {
    ui.overlay(
      :below,
      () => ui.label("Picture cut off: make the window bigger", style: look.warning),
    )
  }

  if is_typed('b') {
    if app.built.has(step.layer) { app.is_asking = true } else { app.mark_built(step.layer) }
  }

  if ui.is_pressed(:up) { ui.scroll_by("step {index}", -1) }
  if ui.is_pressed(:down) { ui.scroll_by("step {index}", 1) }
  if ui.is_pressed(:left) and index > 0 { app.step = index - 1 }
  if (ui.is_pressed(:right) or ui.is_pressed(:enter) or is_typed(' ')) and index + 1 < steps.size {
    app.step = index + 1
  }
}

// The question takes the next key, whatever that is.
fn ask_if_taken_apart(edit app: App, index: Size, step: Step) {
  // It's all one text, since "Picture cut off" goes above whatever was drawn last.
  caution = if app.would_plan_again(step.layer) { "The steps may change.\n" } else { "" }
  ui.text(
    "{caution}Have you taken it apart, from step {index + 1} up?  y yes  any other key no",
    style: look.warning,
  )
  ui.intercept_keys(event => {
    app.is_asking = false
    if event is :key(:char('y' | 'Y'), :plain) { app.take_apart(step.layer) }
    true
  })
}

fn instructions(step: Step, palette: ColorSupport) {
  for need in pieces_for(step.blocks) {
    swatch = Run { text: "  ", style: look.of_paint(:only(need.piece.color)).swatch(palette) }
    ui.styled_text([swatch, Run { text: " {need.count} × {need.piece.label()}" }])
    ui.text(places(step.blocks.filter(block => block.piece == need.piece)), style: look.muted)
  }

  for warning in warnings(step) { ui.text("\n{warning}", style: look.warning) }
}
