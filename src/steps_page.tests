import extra/tui { Frame }
import ./helpers { Small, box_of, full_box, glyphs_of, model_of, solid, unbuilt_booklet }
import ./keyboard {
  down, enter, left, next_step, paint_to_steps, right, space_bar, steps_to_paint, up,
}
import ./model { Model }
import ./paint { Color }
import ./project { Project }
import ./sitting { Sitting, screen_after }
import ./space { Cell }
import ./toy_box { Count, Shape, ToyBox }

test "the steps are turned one at a time, and stop at the ends" {
  box = box_of([(:red, :one_by_four, 1), (:blue, :one_by_one, 2)])
  var sitting = Sitting.open(Project { model: model_of(["RRRR", "BB"]), box })
  first = sitting.press("{paint_to_steps}{left}")
  expect first.contains("Step 1 of 2") and first.contains("1 × red 1x4") and first.contains("A1-A4")
  last = sitting.press("{right}{space_bar}{space_bar}")
  expect last.contains("Step 2 of 2")
    and last.contains("2 × blue 1x1")
    and last.contains("A [][]o o ·")
}

test "the steps follow the latest painting, with no wait" {
  var sitting = Sitting.open(Project { box: full_box(1) })
  _ = sitting.tap("{space_bar}+{space_bar}{paint_to_steps}{right}")
  expect sitting.tap("{steps_to_paint}x{paint_to_steps}").contains("Step 1 of 1")
}

test "a long list of pieces scrolls" {
  var sitting = Sitting.open(Project { model: model_of(["R.O.Y.G.B.P.N.K.E.W"]), box: full_box(1) })
  expect not sitting.press(paint_to_steps).contains("Would fall off")
  expect sitting.press(down.repeat(9)).contains("Would fall off")
}

test "Up scrolls the list of pieces back to where it was before Down" {
  var sitting = Sitting.open(Project.whale())
  top = sitting.press(paint_to_steps + right.repeat(3))
  expect top.contains("Step 4 of 11")
  expect instructions_in(sitting.press("{down}{down}")) != instructions_in(top)
  expect sitting.press("{up}{up}") == top
}

expect screen_after(paint_to_steps).contains("Paint something")

// The words in the panel that's beside the slice.
fn instructions_in(screen: Str) -> Text {
  screen.lines().flat_map(line => (line.split_text("│").get(3) else "").words().list()).join(" ")
}

test "each step on the screen has its own pieces, places and warnings" {
  box = box_of([
    (:red, :one_by_two, 1),
    (:blue, :one_by_one, 3),
    (:yellow, :one_by_one, 1),
    (:green, :one_by_four, 1),
  ])

  var sitting = Sitting.open(Project { model: model_of(["RR", "BB.Y.B.K", "GGGG"]), box })
  second = "1 × yellow 1x1 A4 3 × blue 1x1 A1, A2, A6 "
    + "Hold in place until a later step joins them on: A4 Would fall off: A6 Left unfilled: A8"
  expect instructions_in(sitting.press(paint_to_steps)) == "1 × red 1x2 A1-A2"
  expect instructions_in(sitting.press(right)) == second
  expect instructions_in(sitting.press(enter)) == "1 × green 1x4 A1-A4"
  expect instructions_in(sitting.press(left)) == second
}

// For each step, the places that it says to hold, which are the same on the screen and on paper.
fn places_to_hold(model: Model, box: ToyBox, summary: Str) -> List<Text> {
  var sitting = Sitting.open(Project { model, box })
  expect sitting.press(paint_to_steps).contains(summary)
  note = "Hold in place until a later step joins them on: "
  unbuilt_booklet(sitting.app.plan).split_text("\nSTEP ").list()[1..].map(printed => {
    places = printed.cut_text(note).1?.trim() else ""
    expect (instructions_in(sitting.press("")).cut_text(note).1 else "") == places
    _ = sitting.press(right)
    "{places}"
  })
}

test "a hanging part is held at each step, until one joins it on" {
  model = model_of(["R", "R..R", "R..R", "R..R", "RRRR", "...R"])
  box = box_of([(:red, :one_by_one, 8), (:red, :one_by_four, 1)])
  expect places_to_hold(model, box, "9 blocks, and it holds together!")
    == ["", "A4", "A4", "A4", "", ""]
}

test "a block needn't be held if its own step joins on the one that it stands on" {
  model = model_of(["R", "R.BB", "RRRG"])
  box = box_of([
    (:red, :one_by_one, 2),
    (:red, :one_by_three, 1),
    (:blue, :one_by_two, 1),
    (:green, :one_by_one, 1),
  ])
  expect places_to_hold(model, box, "5 blocks, and it holds together!") == ["", "A3-A4", ""]
}

test "the sculpture's lowest layer is held only if a loose block lies lower still" {
  box = box_of([(:red, :one_by_two, 2), (:blue, :one_by_one, 1)])
  expect places_to_hold(model_of(["", "RR", "RR"]), box, "2 blocks, and it holds together!")
    == ["", ""]
  expect places_to_hold(model_of(["...B", "RR", "RR"]), box, "3 blocks, 1 would fall off")
    == ["", "A1-A2", ""]
}

const cut_off = "Picture cut off"

test "the whale's third step says that it's cut off, until the window is big enough" {
  var sitting = Sitting.open(Project.whale(), (60, 16))
  small = sitting.tap("{paint_to_steps}{next_step}{next_step}")
  expect small.contains("Step 3 of") and small.contains("{cut_off}: make the window bigger")

  sitting.session.resize((80, 24))
  expect not sitting.screen().contains(cut_off)
  sitting.session.resize((60, 16))
  expect sitting.screen() == small
}

test "a picture is cut off if an unfilled cell is out of sight, but not for an empty one" {
  far_corners = "B" + "/".repeat(15) + ".".repeat(23) + "B"
  (layer, size, is_cut_off): (Str, (Int, Int), Bool) = each(
    (far_corners, (60, 16), true),
    (far_corners, (80, 24), false),
    ("B", (60, 16), false),
    ("B", (80, 24), false),
  )
  box = box_of([(:blue, :one_by_one, 1)])
  var sitting = Sitting.open(Project { model: model_of([layer]), box }, size)
  expect sitting.tap(paint_to_steps).contains(cut_off) == is_cut_off
}

// Counts the characters in the picture that have the color of a block or a gap.
fn colored_in_picture(frame: Frame) -> Size {
  glyphs = glyphs_of(frame)
  edge = glyphs.filter_map(row => row.find_where(glyph => glyph.char == '╮')).first()
    else panic("the picture has no border")
  backdrop = look.backdrop.swatch(:true_color).background
  glyphs.sum(
    row => row[..edge].count(
      glyph => glyph.style.background is :rgb(_, _, _) and glyph.style.background != backdrop
    )
  )
}

// Every painted cell has a block or a gap, and is two characters wide.
fn Sitting.expect_whole_or_warned(edit self, layer: Int, size: (Int, Int)) {
  @session.resize(size)
  frame = @frame()
  painted = @app.model.painted_cells().count(cell => cell.layer == layer)
  is_whole = colored_in_picture(frame) == 2 * painted
  expect frame.text().contains(cut_off) == not is_whole
  expect is_whole or size.0 < 80 or size.1 < 24
}

type Patch { corner: Cell, columns: Small, rows: Small, has_blocks: Bool }
type Patches = List<Patch> where 1 <= it.size <= 5
type Columns = Int where 40 <= it <= 90
type Rows = Int where 12 <= it <= 26
type Sizes = List<(Columns, Rows)> where 1 <= it.size <= 6

test "a step's picture is whole, or else it says that it isn't" (
  patches: Patches,
  sizes: Sizes,
  is_unsaved: Bool,
) {
  var model = Model.new()
  for patch in patches {
    corner = Cell { ..patch.corner, layer: patch.corner.layer % 2 }
    for columns in 0..=patch.columns {
      for rows in 0..=patch.rows {
        cell = corner.moved(columns, rows) else continue
        model.set(cell, :only(if patch.has_blocks { :blue } else { :red }))
      }
    }
  }

  box = box_of(Shape.all.map(shape => (Color.blue, shape, Count(99))))
  var sitting = Sitting.open(Project { model, box })
  if is_unsaved { sitting.app.save_failure = "the disk is full" }
  _ = sitting.tap(paint_to_steps)
  for layer in Set.of(model.painted_cells().map(cell => cell.layer)) {
    for size in sizes { sitting.expect_whole_or_warned(layer, size) }
    _ = sitting.tap(next_step)
  }
}

// At some widths, the picture ends halfway through a cell.
test "'Picture cut off' comes and goes with a step's last character, as the window is resized" {
  layer = each(
    "B" + ".".repeat(14) + "B",
    "B" + "/".repeat(10) + "R",
    "R" + "/".repeat(10) + "B",
    "R" + ".".repeat(7) + "B",
  )
  box = box_of([(:blue, :one_by_one, 2)])
  var sitting = Sitting.open(Project { model: model_of([layer]), box })
  _ = sitting.tap(paint_to_steps)
  widths = List.filled_by(20, at => 40 + at)
  for columns in widths + widths.reversed() {
    for rows in [12, 15, 16, 17, 16, 15] { sitting.expect_whole_or_warned(0, (columns, rows)) }
  }
}

test "the question and its warning leave room for the largest picture, or else it says so" {
  var sitting = Sitting.open(Project { model: solid(24, 16, 1) })
  if each(false, true) { sitting.app.save_failure = "the disk is full" }
  _ = sitting.tap("{paint_to_steps}bb")
  for size in [(80, 24), (80, 22), (80, 21), (60, 16), (40, 12)] {
    sitting.expect_whole_or_warned(0, size)
    words = sitting.screen().replace("\n", " ").words().list().join(" ")
    expect words.ends_with(
      "The steps may change. Have you taken it apart, from step 1 up? y yes any other key no"
    )
  }
}
