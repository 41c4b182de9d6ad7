import ./project { Project }
import ./view

const up = "\x1b[A"
const down = "\x1b[B"
const right = "\x1b[C"
const left = "\x1b[D"
const backspace = "\x7f"

const blue_2x4 = Piece { shape: :two_by_four, color: :blue }
const red_2x2 = Piece { shape: :two_by_two, color: :red }
const red_1x1 = Piece { shape: :one_by_one, color: :red }

// The program, on a standard terminal.
type Sitting { app: App, session: ui.Session = ui.Session.new((80, 24)) }

fn Sitting.screen(edit self) -> Text {
  @session.render((edit provider) => with ui.View = edit provider { view.show(edit @app) }).text()
}

// Types the keys, waits for the plan, and returns the text on the screen.
fn Sitting.press(edit self, keys: Str) -> Text {
  @session.send_keys(keys)
  _ = @screen()
  @session.advance(1s)
  @screen()
}

fn Sitting.choose(edit self, piece: Piece) {
  corner = up.repeat(Shape.all.size) + left.repeat(Color.all.size)
  _ = @press(corner + down.repeat(Int(piece.shape)) + right.repeat(Int(piece.color)))
}

// The piece that's chosen after these keys, and its count.
fn Sitting.after(edit self, keys: Str) -> (Piece, Int) {
  _ = @press(keys)
  (@app.chosen_piece, @app.box.count(@app.chosen_piece))
}

fn at_whales_blue_2x4() -> Sitting {
  whale = Project.whale()
  var sitting = Sitting { app: App.new(whale.model, whale.box) }
  _ = sitting.press("\t")
  sitting.choose(blue_2x4)
  sitting
}

test "a typed number is one change, and the plan follows its undo" {
  var sitting = at_whales_blue_2x4()
  sound = "141 blocks, and it holds together!"
  expect not sitting.press("5").contains(sound)
  expect sitting.after("1{backspace}0") == (blue_2x4, 50)
  expect sitting.after("u") == (blue_2x4, 14) and sitting.screen().contains(sound)
  expect sitting.after("r") == (blue_2x4, 50) and sitting.app.is_planned()
}

test "each + and x is a change, and undo stops at the start" {
  var sitting = at_whales_blue_2x4()
  expect sitting.after("++x") == (blue_2x4, 0)
  for count in [16, 15, 14, 14] { expect sitting.after("u") == (blue_2x4, count) }
  expect sitting.app.project() == Project.whale()
}

test "undo chooses the piece that it changes, and a new number clears redo" {
  var sitting = at_whales_blue_2x4()
  _ = sitting.press("x")
  sitting.choose(red_2x2)
  expect sitting.after("9") == (red_2x2, 9)
  expect sitting.after("u") == (red_2x2, 6)
  expect sitting.after("u") == (blue_2x4, 14)
  expect sitting.after("7") == (blue_2x4, 7)
  expect sitting.after("r") == (blue_2x4, 7) and sitting.app.box.total() == 169
}

test "a key or a number that changes nothing isn't undone" {
  var sitting = at_whales_blue_2x4()
  _ = sitting.press("+")
  sitting.choose(Piece { shape: :one_by_one, color: :green })
  _ = sitting.press("-x")
  sitting.choose(Piece { shape: :two_by_four, color: :red })
  _ = sitting.press("10")
  expect sitting.after("u") == (blue_2x4, 14) and sitting.screen().contains("Toy box: 176 blocks")
}

test "typing the same count again keeps what could be redone" {
  var sitting = at_whales_blue_2x4()
  expect sitting.after("xu14r") == (blue_2x4, 0)
}

fn Sitting.painted(self) -> List<Text> { @app.model.painted_cells().map(cell => cell.name()) }

test "the box and the painting have separate histories" {
  var sitting = Sitting { app: App.new() }
  expect sitting.after(" \t3\t\t{right} \tu") == (red_1x1, 0)
  expect sitting.painted() == ["H12", "H13"]
  expect sitting.after("r") == (red_1x1, 3)
  expect sitting.after("\tu") == (red_1x1, 3) and sitting.painted() == ["H12", "H13"]
  expect sitting.after("\tu") == (red_1x1, 3) and sitting.painted() == ["H12"]
}

test "the line of keys shows whole, and it and the help mention undo" {
  var sitting = Sitting { app: App.new() }
  keys = sitting.press("\t").lines()[23]
  expect keys.starts_with("arrows") and keys.contains("u undo") and keys.ends_with("q quit")
  expect sitting.press("?").contains("undo or redo painting, or a count in the toy box")
}
