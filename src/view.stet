// The parts of the screen, and the keys, that every page has.
import colors { ColorSupport }
import extra/term_ui as ui
import ./app { App, Page }
import ./box_page
import ./help
import ./keys { is_typed }
import ./look
import ./paint_page
import ./steps_page

const pause_before_planning = 250ms
const flash_time = 600ms

// This runs again after every key or timer, so change the state only inside a handler, such as
// `if ui.is_pressed(…)` or `if ui.every(…)`.
pub fn show(edit app: App, palette: ColorSupport) {
  // The count is in the timer's name, so the timer starts again at each edit.
  if not app.is_planned() and ui.after("plan {app.edit_count}", pause_before_planning) {
    app.update_plan()
  }

  // A notice shows until the next key. Intercepting all the time would slow down every key.
  if app.notice is not none {
    ui.intercept_keys(_ => {
      app.notice = none
      false
    })
  }

  header(app)
  if app.save_failure is some(reason) { ui.label("Not saved: {reason}", style: look.warning) }
  match app.page {
    :paint => paint_page.show(edit app, is_lit(app), palette)
    :box => box_page.show(edit app, palette)
    :steps => steps_page.show(edit app, is_lit(app), palette)
  }

  if ui.is_pressed(:tab) { app.turn_page(1) }
  if ui.is_pressed(:tab, mods: :shift) { app.turn_page(-1) }
  if is_typed('q') { ui.quit() }
  if is_typed('p') {
    app.wants_printout = true
    ui.quit()
  }

  if is_typed('?') { app.shows_help = true }
  if app.shows_help { help.show(edit app) }
}

fn is_lit(app: App) -> Bool {
  if app.plan.loose_blocks().is_empty() { return false }

  // The timer's only job is to make the view run again.
  _ = ui.every("flash", flash_time / 4)
  ui.elapsed().ms() / flash_time.ms() % 2 == 0
}

fn header(app: App) {
  ui.row(() => {
    for page in Page.all {
      ui.label(" {page.title} ", style: if page == app.page { look.selected } else { look.muted })
    }

    ui.spacer()
    verdict(app)
  })
}

fn verdict(app: App) {
  if not app.is_planned() { return ui.label("Planning…", style: look.muted) }
  plan = app.plan
  if plan.blocks.is_empty() and plan.unfilled.is_empty() { return ui.label("Press Space to paint") }
  if app.box.total() == 0 {
    return ui.label("The toy box is empty. Press Tab to fill it.", style: look.warning)
  }

  ui.label(plan.summary(), style: if plan.is_sound() { look.good } else { look.warning })
}
