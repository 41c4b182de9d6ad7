import extra/tui { Frame }
import ./helpers { Small, box_of, glyphs_of, model_of, solid }
import ./model { Model }
import ./paint { Color }
import ./project { Project }
import ./space { Cell }
import ./toy_box { Count, Shape }
import ./view

const cut_off = "Picture cut off"

fn frame_of(edit session: ui.Session, edit app: App) -> Frame {
  session.render((edit provider) => with ui.View = edit provider { view.show(edit app) })
}

test "the whale's third step says that it's cut off, until the window is big enough" {
  whale = Project.whale()
  var app = App.new(whale.model, whale.box), session = ui.Session.new((60, 16))
  session.send_keys("\t\t  ")
  small = frame_of(edit session, edit app).text()
  expect small.contains("Step 3 of") and small.contains("{cut_off}: make the window bigger")

  session.resize((80, 24))
  expect not frame_of(edit session, edit app).text().contains(cut_off)
  session.resize((60, 16))
  expect frame_of(edit session, edit app).text() == small
}

test "an unfilled cell that's out of sight counts, and an empty one doesn't" {
  far_corners = "B" + "/".repeat(15) + ".".repeat(23) + "B"
  (layer, size, is_cut_off): (Str, (Int, Int), Bool) = each(
    (far_corners, (60, 16), true),
    (far_corners, (80, 24), false),
    ("B", (60, 16), false),
    ("B", (80, 24), false),
  )
  var app = App.new(model_of([layer]), box_of([(:blue, :one_by_one, 1)]))
  var session = ui.Session.new(size)
  session.send_keys("\t\t")
  expect frame_of(edit session, edit app).text().contains(cut_off) == is_cut_off
}

// Counts the characters in the picture that have the color of a block or a gap.
fn colored_in_picture(frame: Frame) -> Size {
  glyphs = glyphs_of(frame)
  edge = glyphs.filter_map(row => row.find_where(glyph => glyph.char == '╮')).first()
    else panic("the picture has no border")
  backdrop = look.backdrop.swatch(:true_color).background
  glyphs.sum(
    row => row[..edge].count(
      glyph => glyph.style.background is :rgb(_, _, _) and glyph.style.background != backdrop
    )
  )
}

// Every painted cell has a block or a gap, and is two characters wide.
fn expect_whole_or_warned(edit session: ui.Session, edit app: App, layer: Int, size: (Int, Int)) {
  session.resize(size)
  frame = frame_of(edit session, edit app)
  painted = app.model.painted_cells().count(cell => cell.layer == layer)
  is_whole = colored_in_picture(frame) == 2 * painted
  expect frame.text().contains(cut_off) == not is_whole
  expect is_whole or size.0 < 80 or size.1 < 24
}

type Patch { corner: Cell, columns: Small, rows: Small, has_blocks: Bool }
type Patches = List<Patch> where 1 <= it.size <= 5
type Columns = Int where 40 <= it <= 90
type Rows = Int where 12 <= it <= 26
type Sizes = List<(Columns, Rows)> where 1 <= it.size <= 6

test "a step's picture is whole, or else it says that it isn't" (
  patches: Patches,
  sizes: Sizes,
  is_unsaved: Bool,
) {
  var model = Model.new()
  for patch in patches {
    corner = Cell { ..patch.corner, layer: patch.corner.layer % 2 }
    for columns in 0..=patch.columns {
      for rows in 0..=patch.rows {
        cell = corner.moved(columns, rows) else continue
        model.set(cell, :only(if patch.has_blocks { :blue } else { :red }))
      }
    }
  }

  var app = App.new(model, box_of(Shape.all.map(shape => (Color.blue, shape, Count(99)))))
  if is_unsaved { app.save_failure = "the disk is full" }
  var session = ui.Session.new((80, 24))
  session.send_keys("\t\t")
  for layer in Set.of(model.painted_cells().map(cell => cell.layer)) {
    for size in sizes { expect_whole_or_warned(edit session, edit app, layer, size) }
    session.send_keys(" ")
  }
}

// At some widths, the picture ends halfway through a cell.
test "the warning comes and goes with the last character of a step, as the window is resized" {
  layer = each(
    "B" + ".".repeat(14) + "B",
    "B" + "/".repeat(10) + "R",
    "R" + "/".repeat(10) + "B",
    "R" + ".".repeat(7) + "B",
  )
  var app = App.new(model_of([layer]), box_of([(:blue, :one_by_one, 2)]))
  var session = ui.Session.new((80, 24))
  session.send_keys("\t\t")
  widths = List.filled_by(20, at => 40 + at)
  for columns in widths + widths.reversed() {
    for rows in [12, 15, 16, 17, 16, 15] {
      expect_whole_or_warned(edit session, edit app, 0, (columns, rows))
    }
  }
}

test "the question and its warning leave room for the largest picture, or else it says so" {
  var app = App.new(solid(24, 16, 1)), session = ui.Session.new((80, 24))
  if each(false, true) { app.save_failure = "the disk is full" }
  session.send_keys("\t\tbb")
  for size in [(80, 24), (80, 22), (80, 21), (60, 16), (40, 12)] {
    expect_whole_or_warned(edit session, edit app, 0, size)
    words = frame_of(edit session, edit app).text().replace("\n", " ").words().list().join(" ")
    expect words.ends_with(
      "The steps may change. Have you taken it apart, from step 1 up? y yes any other key no"
    )
  }
}
