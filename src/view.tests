// A Session runs the view with no terminal.
import ./space { Cell }

const up = "\x1b[A"
const down = "\x1b[B"
const right = "\x1b[C"
const left = "\x1b[D"

// Types the keys, and returns the text on the screen.
fn press(edit app: App, keys: Str, size: (Int, Int) = (80, 24)) -> Text {
  var session = ui.Session.new(size)
  session.send_keys(keys)
  session.render((edit provider) => with ui.View = edit provider { show(edit app) }).text()
}

fn screen_after(keys: Str, size: (Int, Int) = (80, 24)) -> Text {
  var app = App.new()
  press(edit app, keys, size)
}

test "space paints with the chosen color, and x erases" {
  var app = App.new()
  screen = press(edit app, " {right}1 {right} x{right}A {down}")
  expect app.model.paint_at(Cell { column: 11, row: 7, layer: 0 }) == :only(:blue)
  expect screen.contains("· B R · * ·") and screen.contains("[a any color]")
}

test "the eraser is a brush too" {
  var app = App.new()
  _ = press(edit app, " e ")
  expect app.model == App.new().model
}

test "the layer below shows through" {
  screen = screen_after(" +{right}")
  expect screen.contains("Layer 2 of 16") and screen.contains("· o ><·")
}

test "the cursor stops at the edges" {
  var app = App.new()
  _ = press(edit app, "{left}{up}-".repeat(30))
  expect app.cursor == Cell { column: 0, row: 0, layer: 0 }
  _ = press(edit app, "{right}{down}+".repeat(30))
  expect app.cursor == Cell { column: 23, row: 15, layer: 15 }
}

test "a small terminal scrolls to keep the cursor in sight" {
  expect screen_after(each("{left}{up}", "{right}{down}").repeat(30), (30, 12)).contains("><")
}
