// The list of keys that ? opens.
import extra/term_ui as ui
import ./app { App }
import ./keys { is_typed }
import ./look

const entries = [
  ("arrows", "move"),
  ("+  -", "go up or down a layer (or Page Up, Page Down)"),
  ("1-9  0", "choose a color"),
  ("a  e", "choose \"any color\", or the eraser"),
  ("space  x", "paint or erase a cell"),
  ("d", "put the pen down to draw as you move, or lift it"),
  ("f", "fill the patch that the cursor is in"),
  ("c", "copy the layer below"),
  ("i", "put an empty layer in: this one and all above go up"),
  ("t", "take this layer out: all above it come down"),
  ("m", "mirror what you paint, from back to front"),
  ("u  r", "undo or redo painting, or a count in the toy box"),
  ("n", "go to the next gap or loose block"),
  ("tab", "turn to the toy box and the steps"),
  ("b", "on Steps, mark all up to this step as built, so"),
  ("", "it stays put, or take the mark off a built step"),
  ("p  q", "print the steps and quit, or just quit"),
  ("", ""),
  ("!!", "flashes on a block that would fall off"),
  ("B?", "is a painted cell with no block (B is for blue)"),
  ("o", "is the layer below"),
]

pub fn show(edit app: App) {
  ui.dialog("help", "Keys", width: :fixed(66), () => {
    for (keys, meaning) in entries { ui.label(" {keys.pad_end(10)}{meaning}") }
    ui.label("esc close", style: look.muted, align: :right)
    if ui.is_pressed(:escape)
        or ui.is_pressed(:enter)
        or is_typed(' ')
        or is_typed('?')
        or is_typed('q') {
      app.shows_help = false
    }
  })
}
