import extra/tui { Frame }
import ./booklet { booklet }
import ./helpers { Glyph, box_of, full_box, glyphs_of, model_of }
import ./model { Model }
import ./paint { Color }
import ./project { Project }
import ./sitting { Sitting, down, left, pause, right, screen_after, up }
import ./space { Cell }
import ./toy_box { Count, Piece, Shape, ToyBox }

test "space paints with the chosen color, and x erases" {
  var sitting = Sitting.open(Project {})
  screen = sitting.press(" {right}1 {right} x{right}A {down}")
  expect sitting.app.model.paint_at(Cell { column: 11, row: 7, layer: 0 }) == :only(:blue)
  expect screen.contains("· B?R?· *?·") and screen.contains("[a any color]")
}

test "the eraser is a brush too" {
  var sitting = Sitting.open(Project {})
  _ = sitting.press(" e ")
  expect sitting.app.model == Model.new()
}

test "the layer below shows through" {
  screen = screen_after(" +{right}")
  expect screen.contains("Layer 2 of 16") and screen.contains("· o ><·")
}

test "the cursor stops at the edges" {
  var sitting = Sitting.open(Project {})
  _ = sitting.press("{left}{up}-".repeat(30))
  expect sitting.app.cursor == Cell { column: 0, row: 0, layer: 0 }
  _ = sitting.press("{right}{down}+".repeat(30))
  expect sitting.app.cursor == Cell { column: 23, row: 15, layer: 15 }
}

test "a small terminal scrolls to keep the cursor in sight" {
  expect screen_after(each("{left}{up}", "{right}{down}").repeat(30), (30, 12)).contains("><")
}

test "the box is filled in by size and color" {
  var sitting = Sitting.open(Project {})
  screen = sitting.press("\t12\r7{right}30{up}+++-")
  expect sitting.app.box.count(Piece { shape: :one_by_one, color: :red }) == 12
  expect sitting.app.box.count(Piece { shape: :one_by_two, color: :red }) == 7
  expect sitting.app.box.count(Piece { shape: :one_by_two, color: :orange }) == 30
  expect screen.contains("orange 1x1: 2 in the box") and screen.contains("Toy box: 51 blocks")
}

test "a count can be corrected, and stays in its range" {
  (keys, count) = each(
    ("12{down}{up}5", 5),
    ("12\t\t\t5", 5),
    ("123\x7f4", 124),
    ("12x", 0),
    ("-", 0),
    ("99999+", 9999),
  )
  expect screen_after("\t{keys}").contains("red 1x1: {count} in the box")
}

test "Tab and Shift-Tab turn the pages" {
  expect screen_after("\t\x1b[Z").contains("Layer 1 of 16")
}

test "the box scrolls on a small terminal" {
  screen = screen_after("\t" + "{right}{down}".repeat(20) + "777", (30, 10))
  expect screen.contains("white")
    and screen.lines().any(line => line.starts_with("│2x10") and line.contains("777"))
}

test "blocks are outlined, and a cell that's left over is marked" {
  box = box_of([(:red, :two_by_three, 1), (:blue, :one_by_two, 1), (:green, :one_by_two, 1)])
  var sitting = Sitting.open(Project { model: model_of(["RRRBBY/RRRG/...G"]), box })
  screen = sitting.wait(flash_time)  // Loose blocks show their outlines between flashes.
  expect screen.contains("A ┌────┐[──]Y?·")
  expect screen.contains("B └────┘┌┐·")
  expect screen.contains("C · · · └┘·")
  expect screen.contains("3 blocks, 2 would fall off, 1 cell unfilled")
}

test "a loose part is lit up until it's bridged" {
  box = box_of([(:red, :one_by_four, 1), (:blue, :one_by_two, 2)])
  var sitting = Sitting.open(Project { model: model_of(["RRRRBB"]), box })
  screen = sitting.press(up.repeat(7) + left.repeat(7))
  expect screen.contains("A [──────]><!!·")
    and screen.contains("A5: blue 1x2, which would fall off")

  bridged = sitting.press("+ {left} -{down}")
  expect bridged.contains("A [──────][──]·")
    and bridged.contains("3 blocks, and it holds together!")
}

test "the plan waits for a pause in the painting" {
  var sitting = Sitting.open(Project { box: full_box(1) })
  for _ in 0..4 {
    _ = sitting.tap(" {right}")
    expect sitting.wait(200ms).contains("Planning…")
  }

  expect sitting.wait(50ms).contains("1 block, and it holds together!")
}

test "the box shows what's used, and what's short" {
  box = box_of([(:red, :one_by_two, 12)])
  var sitting = Sitting.open(Project { model: model_of(["RR", "BB", "BY"]), box })
  screen = sitting.press("\t{down}")
  expect screen.contains("1/12") and screen.contains("red 1x2: 12 in the box, and the plan uses 1")
  expect screen.contains("Unfilled cells: 1 yellow, 3 blue")
}

test "the slice and both side views fit on a standard terminal" {
  screen = screen_after(" ")
  expect screen.contains("Front")
    and screen.contains("Side")
    and screen.contains("P " + "· ".repeat(24))
}

test "each page can be drawn at any size" (columns: u8, rows: u8) {
  project = Project { model: model_of(["RRB", "R"]), box: full_box(1) }
  var sitting = Sitting.open(project, (columns, rows / 4))
  for _ in Page.all { _ = sitting.press("\t") }
}

test "the steps are turned one at a time, and stop at the ends" {
  box = box_of([(:red, :one_by_four, 1), (:blue, :one_by_one, 2)])
  var sitting = Sitting.open(Project { model: model_of(["RRRR", "BB"]), box })
  first = sitting.press("\t\t{left}")
  expect first.contains("Step 1 of 2") and first.contains("1 × red 1x4") and first.contains("A1-A4")
  last = sitting.press("{right}  ")
  expect last.contains("Step 2 of 2")
    and last.contains("2 × blue 1x1")
    and last.contains("A [][]o o ·")
}

test "the steps follow the latest painting, with no wait" {
  var sitting = Sitting.open(Project { box: full_box(1) })
  expect sitting.tap(" + \t\t{right}\tx\t\t").contains("Step 1 of 1")
}

test "a long list of pieces scrolls" {
  var sitting = Sitting.open(Project { model: model_of(["R.O.Y.G.B.P.N.K.E.W"]), box: full_box(1) })
  expect not sitting.press("\t\t").contains("Would fall off")
  expect sitting.press(down.repeat(9)).contains("Would fall off")
}

expect screen_after("\t\t").contains("Paint something")

test "the pen draws as it moves, until it's lifted or the layer changes" {
  var sitting = Sitting.open(Project {})
  _ = sitting.press("d{right}{right}d{down}d+{left}")
  expect sitting.painted() == ["H12", "H13", "H14", "I14"]
}

test "the mirror paints both sides, and one undo takes both back" {
  var sitting = Sitting.open(Project {})
  expect sitting.press("m{up} ").contains("mirror on")
  expect sitting.painted() == ["G12", "J12"]
  expect sitting.press("+u").contains("Layer 1 of") and sitting.app.model == Model.new()
}

test "a fill and a copy can be undone and redone, until something else is painted" {
  var sitting = Sitting.open(Project {})
  for (keys, painted) in [("f", 384), ("+c", 768), ("uu", 0), ("r", 384), ("xr", 383)] {
    _ = sitting.press(keys)
    expect sitting.app.model.painted_cells().size == painted
  }
}

test "n visits each problem in turn" {
  box = box_of([(:red, :one_by_four, 1), (:blue, :one_by_one, 1)])
  var sitting = Sitting.open(Project { model: model_of(["RRRR", "Y", "..B"]), box })
  gap = "A1: yellow, and no block is left that fits"
  for status in [gap, "A3: blue 1x1, which would fall off", gap] {
    expect sitting.press("n").contains(status)
  }
}

test "nothing is painted while the help is open" {
  var sitting = Sitting.open(Project {})
  expect sitting.press("?f").contains("copy the layer below")
  expect not sitting.press(" ").contains("copy the layer below")
    and sitting.app.model == Model.new()
}

test "no run of keys breaks the screen, and the plan always catches up" (choices: List<u8>) {
  var sitting =
    Sitting.open(Project { box: box_of([(:blue, :two_by_four, 3), (:blue, :one_by_two, 3)]) })
  _ = sitting.frame()
  for choice in choices.first_items(40) {
    events = sitting.session.active_events()
    sitting.session.send_event(events[choice % events.size])
    _ = sitting.frame()
    expect sitting.app.page != :steps or sitting.app.is_planned()
    if sitting.session.has_quit() { return }
  }

  _ = sitting.wait(pause)
  expect sitting.app.is_planned()
}

test "a shortage of every color is listed in full" {
  var sitting = Sitting.open(Project { model: model_of(["ROYGBPNKEW*"]) })
  expect sitting.press("\t").contains("1 any color")
}

fn is_drawn_in(glyph: Glyph, color: look.Tone) -> Bool {
  [glyph.style.color, glyph.style.background].has(:rgb(color.red, color.green, color.blue))
}

// The titles of the panels beside the slice that have this color in them.
fn side_views_with(frame: Frame, color: look.Tone) -> List<Text> {
  var titles = List<Text>(), title = ""
  glyphs = glyphs_of(frame)
  for y, line in frame.text().lines() {
    for name in ["Front", "Side"] {
      if line.contains(name) { title = name }
    }

    if glyphs[y][52..].any(glyph => is_drawn_in(glyph, color)) { _ = titles.push_unique(title) }
  }

  titles
}

test "a loose block keeps flashing on the Paint and Steps pages, with no key pressed" {
  (keys, side_views): (Str, List<Text>) = each(("+", ["Front", "Side"]), ("\t\t{right}", []))
  var sitting =
    Sitting.open(Project { model: model_of(["RRRR/RRRR", "/.....B", "/.....B"]), box: full_box(2) })
  _ = sitting.tap(keys)
  var flashes = List<Bool>(), waited = 0s
  while waited < flash_time * 4 {
    frame = sitting.frame()
    is_flashing = frame.text().contains("B o o o o · !!·")
    expect is_flashing or frame.text().contains("B o o o o · []·")
    expect side_views_with(frame, look.alarm) == if is_flashing { side_views } else { [] }
    flashes.push(is_flashing)

    delay = sitting.session.next_timeout() else panic("nothing will draw the screen again")
    _ = sitting.wait(delay)
    waited += delay
  }

  flashes.dedup()
  expect flashes == [true, false, true, false]
}

test "a gap shows in the slice and in both side views" {
  box = box_of([(:red, :one_by_one, 1)])
  var sitting = Sitting.open(Project { model: model_of(["", "/".repeat(15) + "Y"]), box })
  frame = sitting.frame()
  expect side_views_with(frame, look.of_gap(:only(:yellow))) == ["Front", "Side"]
  expect sitting.press("+").contains("P Y?·") and sitting.press("\t\t").contains("P Y?·")
}

// The words in the panel that's beside the slice.
fn instructions_in(screen: Str) -> Text {
  screen.lines().flat_map(line => (line.split_text("│").get(3) else "").words().list()).join(" ")
}

test "each step on the screen has its own pieces, places and warnings" {
  box = box_of([
    (:red, :one_by_two, 1),
    (:blue, :one_by_one, 3),
    (:yellow, :one_by_one, 1),
    (:green, :one_by_four, 1),
  ])

  var sitting = Sitting.open(Project { model: model_of(["RR", "BB.Y.B.K", "GGGG"]), box })
  second = "1 × yellow 1x1 A4 3 × blue 1x1 A1, A2, A6 "
    + "Hold in place until a later step joins them on: A4 Would fall off: A6 Left unfilled: A8"
  expect instructions_in(sitting.press("\t\t")) == "1 × red 1x2 A1-A2"
  expect instructions_in(sitting.press(right)) == second
  expect instructions_in(sitting.press("\r")) == "1 × green 1x4 A1-A4"
  expect instructions_in(sitting.press(left)) == second
}

// For each step, the places that it says to hold, which are the same on the screen and on paper.
fn places_to_hold(model: Model, box: ToyBox, summary: Str) -> List<Text> {
  var sitting = Sitting.open(Project { model, box })
  expect sitting.press("\t\t").contains(summary)
  note = "Hold in place until a later step joins them on: "
  booklet(sitting.app.plan).split_text("\nSTEP ").list()[1..].map(printed => {
    places = printed.cut_text(note).1?.trim() else ""
    expect (instructions_in(sitting.press("")).cut_text(note).1 else "") == places
    _ = sitting.press(right)
    "{places}"
  })
}

test "a hanging part is held at each step, until one joins it on" {
  model = model_of(["R", "R..R", "R..R", "R..R", "RRRR", "...R"])
  box = box_of([(:red, :one_by_one, 8), (:red, :one_by_four, 1)])
  expect places_to_hold(model, box, "9 blocks, and it holds together!")
    == ["", "A4", "A4", "A4", "", ""]
}

test "a block needn't be held if its own step joins on the one that it stands on" {
  model = model_of(["R", "R.BB", "RRRG"])
  box = box_of([
    (:red, :one_by_one, 2),
    (:red, :one_by_three, 1),
    (:blue, :one_by_two, 1),
    (:green, :one_by_one, 1),
  ])
  expect places_to_hold(model, box, "5 blocks, and it holds together!") == ["", "A3-A4", ""]
}

test "the box's table has each count under its color, and beside its size" (
  counts: [(Piece, Count)],
) {
  var box = ToyBox.new()
  for (piece, count) in counts { box.set(piece, count) }
  var sitting = Sitting.open(Project { box })
  rows = sitting.press("\t")
    .replace("│", " ")
    .lines()[2..]
    .map(line => line.words().map(word => "{word}"))
  expect rows[0] == Color.all.map(color => "{color.name}")
  for at, shape in Shape.all {
    numbers = Color.all.map(color => box.count(Piece { shape, color }))
    expect rows[1 + at]
      == [shape.label()] + numbers.map(count => if count == 0 { "·" } else { "{count}" })
  }
}
