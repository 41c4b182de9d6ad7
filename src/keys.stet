// Handlers for keys that several pages share, and the line that lists a page's keys.
import extra/term_ui as ui
import ./app { App }
import ./look

// A child may well have Caps Lock on.
pub fn is_typed(key: Char) -> Bool {
  ui.is_pressed(:char(key)) or ui.is_pressed(:char(key.upper_ascii()))
}

// Plus shares its key with the equals sign, so it works without Shift.
pub fn is_plus() -> Bool { is_typed('+') or is_typed('=') }

// A notice takes the line's place, so that nothing else on the page has to move.
pub fn line_of_keys(app: App, keys: Str) {
  if app.notice is some(notice) { return ui.label(notice, style: look.warning) }
  ui.label(keys, style: look.muted)
}
