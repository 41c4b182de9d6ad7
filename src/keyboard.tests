// What a terminal sends for each key. A test writes any other key as its own character.

pub const up = "\x1b[A"
pub const down = "\x1b[B"
pub const right = "\x1b[C"
pub const left = "\x1b[D"
pub const page_up = "\x1b[5~"
pub const page_down = "\x1b[6~"
pub const space_bar = " "
pub const enter = "\r"
pub const escape = "\x1b"
pub const backspace = "\x7f"
pub const delete = "\x1b[3~"
pub const tab = "\t"
pub const shift_tab = "\x1b[Z"
pub const ctrl_c = "\x03"
pub const ctrl_y = "\x19"

// These turn the pages, and show a reader which page the keys after them are for.
pub const paint_to_box = tab
pub const paint_to_steps = "{tab}{tab}"
pub const box_to_paint = shift_tab
pub const box_to_steps = tab
pub const steps_to_paint = tab
pub const steps_to_box = shift_tab

// On the Steps page.
pub const next_step = space_bar

pub fn pasted(text: Str) -> Text { "\x1b[200~{text}\x1b[201~" }
