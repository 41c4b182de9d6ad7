// A Session runs the view with no terminal.
import extra/tui { Frame }
import ./booklet { booklet }
import ./helpers { Glyph, box_of, full_box, glyphs_of, model_of }
import ./model { Model }
import ./paint { Color }
import ./space { Cell }
import ./toy_box { Count, Piece, Shape, ToyBox }

const up = "\x1b[A"
const down = "\x1b[B"
const right = "\x1b[C"
const left = "\x1b[D"

fn render(edit session: ui.Session, edit app: App) -> Frame {
  session.render((edit provider) => with ui.View = edit provider { show(edit app) })
}

// Types the keys, waits for the plan, and returns the text on the screen.
fn press(edit app: App, keys: Str, size: (Int, Int) = (80, 24)) -> Text {
  var session = ui.Session.new(size)
  session.send_keys(keys)
  _ = render(edit session, edit app)
  session.advance(pause_before_planning)
  render(edit session, edit app).text()
}

fn screen_after(keys: Str, size: (Int, Int) = (80, 24)) -> Text {
  var app = App.new()
  press(edit app, keys, size)
}

test "space paints with the chosen color, and x erases" {
  var app = App.new()
  screen = press(edit app, " {right}1 {right} x{right}A {down}")
  expect app.model.paint_at(Cell { column: 11, row: 7, layer: 0 }) == :only(:blue)
  expect screen.contains("· B?R?· *?·") and screen.contains("[a any color]")
}

test "the eraser is a brush too" {
  var app = App.new()
  _ = press(edit app, " e ")
  expect app.model == App.new().model
}

test "the layer below shows through" {
  screen = screen_after(" +{right}")
  expect screen.contains("Layer 2 of 16") and screen.contains("· o ><·")
}

test "the cursor stops at the edges" {
  var app = App.new()
  _ = press(edit app, "{left}{up}-".repeat(30))
  expect app.cursor == Cell { column: 0, row: 0, layer: 0 }
  _ = press(edit app, "{right}{down}+".repeat(30))
  expect app.cursor == Cell { column: 23, row: 15, layer: 15 }
}

test "a small terminal scrolls to keep the cursor in sight" {
  expect screen_after(each("{left}{up}", "{right}{down}").repeat(30), (30, 12)).contains("><")
}

test "the box is filled in by size and color" {
  var app = App.new()
  screen = press(edit app, "\t12\r7{right}30{up}+++-")
  expect app.box.count(Piece { shape: :one_by_one, color: :red }) == 12
  expect app.box.count(Piece { shape: :one_by_two, color: :red }) == 7
  expect app.box.count(Piece { shape: :one_by_two, color: :orange }) == 30
  expect screen.contains("orange 1x1: 2 in the box") and screen.contains("Toy box: 51 blocks")
}

test "a count can be corrected, and stays in its range" {
  (keys, count) = each(
    ("12{down}{up}5", 5),
    ("12\t\t\t5", 5),
    ("123\x7f4", 124),
    ("12x", 0),
    ("-", 0),
    ("99999+", 9999),
  )
  expect screen_after("\t{keys}").contains("red 1x1: {count} in the box")
}

test "Tab and Shift-Tab turn the pages" {
  expect screen_after("\t\x1b[Z").contains("Layer 1 of 16")
}

test "the box scrolls on a small terminal" {
  screen = screen_after("\t" + "{right}{down}".repeat(20) + "777", (30, 10))
  expect screen.contains("white")
    and screen.lines().any(line => line.starts_with("│2x10") and line.contains("777"))
}

test "blocks are outlined, and a cell that's left over is marked" {
  box = box_of([(:red, :two_by_three, 1), (:blue, :one_by_two, 1), (:green, :one_by_two, 1)])
  var app = App.new(model_of(["RRRBBY/RRRG/...G"]), box), session = ui.Session.new((80, 24))
  session.advance(flash_time)  // Loose blocks show their outlines between flashes.
  screen = render(edit session, edit app).text()
  expect screen.contains("A ┌────┐[──]Y?·")
  expect screen.contains("B └────┘┌┐·")
  expect screen.contains("C · · · └┘·")
  expect screen.contains("3 blocks, 2 would fall off, 1 cell unfilled")
}

test "a loose part is lit up until it's bridged" {
  var app =
    App.new(model_of(["RRRRBB"]), box_of([(:red, :one_by_four, 1), (:blue, :one_by_two, 2)]))
  screen = press(edit app, up.repeat(7) + left.repeat(7))
  expect screen.contains("A [──────]><!!·")
    and screen.contains("A5: blue 1x2, which would fall off")

  bridged = press(edit app, "+ {left} -{down}")
  expect bridged.contains("A [──────][──]·")
    and bridged.contains("3 blocks, and it holds together!")
}

test "the plan waits for a pause in the painting" {
  var app = App.new(box: full_box(1)), session = ui.Session.new((80, 24))
  for _ in 0..4 {
    session.send_keys(" {right}")
    session.advance(200ms)
    expect render(edit session, edit app).text().contains("Planning…")
  }

  session.advance(250ms)
  expect render(edit session, edit app).text().contains("1 block, and it holds together!")
}

test "the box shows what's used, and what's short" {
  var app = App.new(model_of(["RR", "BB", "BY"]), box_of([(:red, :one_by_two, 12)]))
  screen = press(edit app, "\t{down}")
  expect screen.contains("1/12") and screen.contains("red 1x2: 12 in the box, and the plan uses 1")
  expect screen.contains("Unfilled cells: 1 yellow, 3 blue")
}

test "the slice and both side views fit on a standard terminal" {
  screen = screen_after(" ")
  expect screen.contains("Front")
    and screen.contains("Side")
    and screen.contains("P " + "· ".repeat(24))
}

test "each page can be drawn at any size" (columns: u8, rows: u8) {
  var app = App.new(model_of(["RRB", "R"]), full_box(1))
  for _ in Page.all { _ = press(edit app, "\t", (columns, rows / 4)) }
}

test "the steps are turned one at a time, and stop at the ends" {
  var app =
    App.new(model_of(["RRRR", "BB"]), box_of([(:red, :one_by_four, 1), (:blue, :one_by_one, 2)]))
  first = press(edit app, "\t\t{left}")
  expect first.contains("Step 1 of 2") and first.contains("1 × red 1x4") and first.contains("A1-A4")
  last = press(edit app, "{right}  ")
  expect last.contains("Step 2 of 2")
    and last.contains("2 × blue 1x1")
    and last.contains("A [][]o o ·")
}

test "the steps follow the latest painting, with no wait" {
  var app = App.new(box: full_box(1)), session = ui.Session.new((80, 24))
  session.send_keys(" + \t\t{right}\tx\t\t")
  expect render(edit session, edit app).text().contains("Step 1 of 1")
}

test "a long list of pieces scrolls" {
  var app = App.new(model_of(["R.O.Y.G.B.P.N.K.E.W"]), full_box(1))
  expect not press(edit app, "\t\t").contains("Would fall off")
  expect press(edit app, down.repeat(9)).contains("Would fall off")
}

expect screen_after("\t\t").contains("Paint something")

test "the pen draws as it moves, until it's lifted or the layer changes" {
  var app = App.new()
  _ = press(edit app, "d{right}{right}d{down}d+{left}")
  expect app.model.painted_cells().map(cell => cell.name()) == ["H12", "H13", "H14", "I14"]
}

test "the mirror paints both sides, and one undo takes both back" {
  var app = App.new()
  expect press(edit app, "m{up} ").contains("mirror on")
  expect app.model.painted_cells().map(cell => cell.name()) == ["G12", "J12"]
  expect press(edit app, "+u").contains("Layer 1 of") and app.model == Model.new()
}

test "a fill and a copy can be undone and redone, until something else is painted" {
  var app = App.new()
  for (keys, painted) in [("f", 384), ("+c", 768), ("uu", 0), ("r", 384), ("xr", 383)] {
    _ = press(edit app, keys)
    expect app.model.painted_cells().size == painted
  }
}

test "n visits each problem in turn" {
  var app = App.new(
    model_of(["RRRR", "Y", "..B"]),
    box_of([(:red, :one_by_four, 1), (:blue, :one_by_one, 1)]),
  )
  gap = "A1: yellow, and no block is left that fits"
  for status in [gap, "A3: blue 1x1, which would fall off", gap] {
    expect press(edit app, "n").contains(status)
  }
}

test "nothing is painted while the help is open" {
  var app = App.new()
  expect press(edit app, "?f").contains("copy the layer below")
  expect not press(edit app, " ").contains("copy the layer below") and app.model == Model.new()
}

test "no run of keys breaks the screen, and the plan always catches up" (choices: List<u8>) {
  var app = App.new(box: box_of([(:blue, :two_by_four, 3), (:blue, :one_by_two, 3)]))
  var session = ui.Session.new((80, 24))
  _ = render(edit session, edit app)
  for choice in choices.first_items(40) {
    events = session.active_events()
    session.send_event(events[choice % events.size])
    _ = render(edit session, edit app)
    expect app.page != :steps or app.is_planned()
    if session.has_quit() { return }
  }

  session.advance(pause_before_planning)
  _ = render(edit session, edit app)
  expect app.is_planned()
}

test "a shortage of every color is listed in full" {
  var app = App.new(model_of(["ROYGBPNKEW*"]))
  expect press(edit app, "\t").contains("1 any color")
}

fn is_drawn_in(glyph: Glyph, color: look.Tone) -> Bool {
  [glyph.style.color, glyph.style.background].has(:rgb(color.red, color.green, color.blue))
}

// The titles of the panels beside the slice that have this color in them.
fn side_views_with(frame: Frame, color: look.Tone) -> List<Text> {
  var titles = List<Text>(), title = ""
  glyphs = glyphs_of(frame)
  for y, line in frame.text().lines() {
    for name in ["Front", "Side"] {
      if line.contains(name) { title = name }
    }

    if glyphs[y][52..].any(glyph => is_drawn_in(glyph, color)) { _ = titles.push_unique(title) }
  }

  titles
}

test "a loose block keeps flashing on the Paint and Steps pages, with no key pressed" {
  (keys, side_views): (Str, List<Text>) = each(("+", ["Front", "Side"]), ("\t\t{right}", []))
  var app = App.new(model_of(["RRRR/RRRR", "/.....B", "/.....B"]), full_box(2))
  var session = ui.Session.new((80, 24)), flashes = List<Bool>()
  session.send_keys(keys)
  _ = render(edit session, edit app)
  var waited = 0s
  while waited < flash_time * 4 {
    frame = render(edit session, edit app)
    is_flashing = frame.text().contains("B o o o o · !!·")
    expect is_flashing or frame.text().contains("B o o o o · []·")
    expect side_views_with(frame, look.alarm) == if is_flashing { side_views } else { [] }
    flashes.push(is_flashing)

    pause = session.next_timeout() else panic("nothing will draw the screen again")
    session.advance(pause)
    waited += pause
  }

  flashes.dedup()
  expect flashes == [true, false, true, false]
}

test "a gap shows in the slice and in both side views" {
  var app = App.new(model_of(["", "/".repeat(15) + "Y"]), box_of([(:red, :one_by_one, 1)]))
  var session = ui.Session.new((80, 24))
  frame = render(edit session, edit app)
  expect side_views_with(frame, look.of_gap(:only(:yellow))) == ["Front", "Side"]
  expect press(edit app, "+").contains("P Y?·") and press(edit app, "\t\t").contains("P Y?·")
}

// The words in the panel that's beside the slice.
fn instructions_in(screen: Str) -> Text {
  screen.lines().flat_map(line => (line.split_text("│").get(3) else "").words().list()).join(" ")
}

test "each step on the screen has its own pieces, places and warnings" {
  box = box_of([
    (:red, :one_by_two, 1),
    (:blue, :one_by_one, 3),
    (:yellow, :one_by_one, 1),
    (:green, :one_by_four, 1),
  ])

  var app = App.new(model_of(["RR", "BB.Y.B.K", "GGGG"]), box)
  second = "1 × yellow 1x1 A4 3 × blue 1x1 A1, A2, A6 "
    + "Hold in place until a later step joins them on: A4 Would fall off: A6 Left unfilled: A8"
  expect instructions_in(press(edit app, "\t\t")) == "1 × red 1x2 A1-A2"
  expect instructions_in(press(edit app, right)) == second
  expect instructions_in(press(edit app, "\r")) == "1 × green 1x4 A1-A4"
  expect instructions_in(press(edit app, left)) == second
}

// For each step, the places that it says to hold, which are the same on the screen and on paper.
fn places_to_hold(model: Model, box: ToyBox, summary: Str) -> List<Text> {
  var app = App.new(model, box)
  expect press(edit app, "\t\t").contains(summary)
  note = "Hold in place until a later step joins them on: "
  booklet(app.plan).split_text("\nSTEP ").list()[1..].map(printed => {
    places = printed.cut_text(note).1?.trim() else ""
    expect (instructions_in(press(edit app, "")).cut_text(note).1 else "") == places
    _ = press(edit app, right)
    "{places}"
  })
}

test "a hanging part is held at each step, until one joins it on" {
  model = model_of(["R", "R..R", "R..R", "R..R", "RRRR", "...R"])
  box = box_of([(:red, :one_by_one, 8), (:red, :one_by_four, 1)])
  expect places_to_hold(model, box, "9 blocks, and it holds together!")
    == ["", "A4", "A4", "A4", "", ""]
}

test "a block needn't be held if its own step joins on the one that it stands on" {
  model = model_of(["R", "R.BB", "RRRG"])
  box = box_of([
    (:red, :one_by_one, 2),
    (:red, :one_by_three, 1),
    (:blue, :one_by_two, 1),
    (:green, :one_by_one, 1),
  ])
  expect places_to_hold(model, box, "5 blocks, and it holds together!") == ["", "A3-A4", ""]
}

test "the box's table has each count under its color, and beside its size" (
  counts: [(Piece, Count)],
) {
  var box = ToyBox.new()
  for (piece, count) in counts { box.set(piece, count) }
  var app = App.new(box: box)
  rows = press(edit app, "\t")
    .replace("│", " ")
    .lines()[2..]
    .map(line => line.words().map(word => "{word}"))
  expect rows[0] == Color.all.map(color => "{color.name}")
  for at, shape in Shape.all {
    numbers = Color.all.map(color => box.count(Piece { shape, color }))
    expect rows[1 + at]
      == [shape.label()] + numbers.map(count => if count == 0 { "·" } else { "{count}" })
  }
}
