// The parts of the screen, and the keys, that every page has.
import extra/term_ui as ui
import ./app { App, Page }
import ./box_page
import ./keys { is_typed }
import ./look
import ./paint_page

// This runs again after every key or timer, so change the state only inside a handler, such as
// `if ui.is_pressed(…)` or `if ui.every(…)`.
pub fn show(edit app: App) {
  header(app)
  match app.page {
    :paint => paint_page.show(edit app)
    :box => box_page.show(edit app)
  }

  if ui.is_pressed(:tab) { app.turn_page(1) }
  if ui.is_pressed(:tab, mods: :shift) { app.turn_page(-1) }
  if is_typed('q') { ui.quit() }
}

fn header(app: App) {
  ui.row(() => {
    for page in Page.all {
      ui.label(" {page.title} ", style: if page == app.page { look.selected } else { look.muted })
    }
  })
}
