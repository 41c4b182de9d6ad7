// Handlers for keys that several pages share.
import extra/term_ui as ui

// A child may well have Caps Lock on.
pub fn is_typed(key: Char) -> Bool {
  ui.is_pressed(:char(key)) or ui.is_pressed(:char(key.upper_ascii()))
}

// Plus shares its key with the equals sign, so it works without Shift.
pub fn is_plus() -> Bool { is_typed('+') or is_typed('=') }
