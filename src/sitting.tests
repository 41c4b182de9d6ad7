// Sits a test at the program's screen.
import extra/term_ui as ui
import ./app { App }
import ./paint { Color }
import ./project { Project }
import ./toy_box { Piece, Shape }
import ./view

pub const up = "\x1b[A"
pub const down = "\x1b[B"
pub const right = "\x1b[C"
pub const left = "\x1b[D"

// The program, on a standard terminal.
pub data Sitting { app: App, session: ui.Session = ui.Session.new((80, 24)) }

pub fn Sitting.screen(edit self) -> Text {
  @session.render((edit provider) => with ui.View = edit provider { view.show(edit @app) }).text()
}

// Types the keys, waits for the plan, and returns the text on the screen.
pub fn Sitting.press(edit self, keys: Str) -> Text {
  @session.send_keys(keys)
  _ = @screen()
  @session.advance(1s)
  @screen()
}

pub fn Sitting.choose(edit self, piece: Piece) {
  corner = up.repeat(Shape.all.size) + left.repeat(Color.all.size)
  _ = @press(corner + down.repeat(Int(piece.shape)) + right.repeat(Int(piece.color)))
}

// The piece that's chosen after these keys, and its count.
pub fn Sitting.after(edit self, keys: Str) -> (Piece, Int) {
  _ = @press(keys)
  (@app.chosen_piece, @app.box.count(@app.chosen_piece))
}

pub fn Sitting.open(project: Project) -> Sitting {
  Sitting { app: App.new(project.model, project.box, project.built) }
}
