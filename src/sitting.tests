// Sits a test at the program's screen. Every test of a page drives it through here.
import extra/term_ui as ui
import extra/tui { Frame }
import ./app { App }
import ./keyboard { down, left, right, up }
import ./paint { Color }
import ./project { Project }
import ./toy_box { Piece, Shape }
import ./view

// How long the plan may take to catch up. It's not the view's own constant, which is under test.
pub const pause = 250ms

// The program, on a terminal with true color. Time only passes in `wait` and `press`.
pub data Sitting { app: App, session: ui.Session }

pub fn Sitting.open(project: Project, size: (Int, Int) = (80, 24)) -> Sitting {
  Sitting { app: App.new(project), session: ui.Session.new(size) }
}

pub fn Sitting.frame(edit self) -> Frame {
  @session.render((edit provider) => with ui.View = edit provider {
    view.show(edit @app, :true_color)
  })
}

pub fn Sitting.screen(edit self) -> Text { @frame().text() }

// Types the keys, and returns the text on the screen before the plan has caught up.
pub fn Sitting.tap(edit self, keys: Str) -> Text {
  @session.send_keys(keys)
  @screen()
}

// Returns the text on the screen after this long.
pub fn Sitting.wait(edit self, time: Duration) -> Text {
  @session.advance(time)
  @screen()
}

// Types the keys, waits for the plan, and returns the text on the screen.
pub fn Sitting.press(edit self, keys: Str) -> Text {
  _ = @tap(keys)
  @wait(pause)
}

// The text on the screen after these keys, in a new file.
pub fn screen_after(keys: Str, size: (Int, Int) = (80, 24)) -> Text {
  var sitting = Sitting.open(Project {}, size)
  sitting.press(keys)
}

// The names of the painted cells, from the bottom layer up.
pub fn Sitting.painted(self) -> List<Text> { @app.model.painted_cells().map(cell => cell.name()) }

// Moves to this piece on the Toy box page.
pub fn Sitting.choose(edit self, piece: Piece) {
  corner = up.repeat(Shape.all.size) + left.repeat(Color.all.size)
  _ = @press(corner + down.repeat(Int(piece.shape)) + right.repeat(Int(piece.color)))
}

// The piece that's chosen after these keys, and its count.
pub fn Sitting.after(edit self, keys: Str) -> (Piece, Int) {
  _ = @press(keys)
  (@app.chosen_piece, @app.box.count(@app.chosen_piece))
}
