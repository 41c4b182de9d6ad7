// Tests what the pages share. Each page has a file for its own tests.
import extra/tui { Frame }
import ./helpers { Glyph, box_of, full_box, glyphs_of, model_of }
import ./keyboard {
  box_to_paint, enter, escape, paint_to_box, paint_to_steps, right, shift_tab, space_bar,
  steps_to_paint, tab,
}
import ./model { Model }
import ./project { Project }
import ./sitting { Sitting, pause, screen_after }

test "Tab and Shift-Tab turn the pages" {
  expect screen_after("{tab}{shift_tab}").contains("Layer 1 of 16")
}

test "the plan waits for a pause in the painting" {
  var sitting = Sitting.open(Project { box: full_box(1) })
  for _ in 0..4 {
    _ = sitting.tap("{space_bar}{right}")
    expect sitting.wait(200ms).contains("Planning…")
  }

  expect sitting.wait(50ms).contains("1 block, and it holds together!")
}

// Presses the key four times, 0.2 s apart. The plan has to wait for a pause after the last.
fn Sitting.expect_plan_to_wait(edit self, key: Str) {
  expect not @screen().contains("Planning…")
  for _ in 0..4 {
    expect @tap(key).contains("Planning…")
    expect @wait(200ms).contains("Planning…")
  }

  expect @wait(49ms).contains("Planning…")
  expect not @wait(1ms).contains("Planning…")
}

test "the plan waits for a pause in undoing, in redoing and in counting" {
  var sitting = Sitting.open(Project {})
  _ = sitting.press("{space_bar}{right}".repeat(4))
  for (key, painted) in [("u", 0), ("r", 4)] {
    sitting.expect_plan_to_wait(key)
    expect sitting.painted().size == painted
  }

  _ = sitting.press(paint_to_box)
  for key in ["+", "u", "r", "1"] { sitting.expect_plan_to_wait(key) }
}

test "an edit that changes nothing still puts off the plan, but one that's refused doesn't" {
  (keys, is_put_off) = each(
    (space_bar, true),
    ("{paint_to_box}{right}x", true),
    ("{paint_to_box}0", true),
    ("r", false),
    ("-{space_bar}", false),
    ("{paint_to_box}u", false),
    ("{paint_to_box}x", false),
    ("{paint_to_box}{right}-", false),
  )

  box = box_of([(:red, :one_by_one, 1)])
  var sitting = Sitting.open(Project { model: model_of(["R"]), box })
  _ = sitting.tap("{paint_to_steps}b{steps_to_paint}+{space_bar}")
  _ = sitting.wait(200ms)
  _ = sitting.tap(keys)
  expect sitting.wait(50ms).contains("Planning…") == is_put_off
}

test "the heading says what to do next, from a new file to its first block" {
  var sitting = Sitting.open(Project {})
  expect sitting.screen().lines()[0].ends_with("Press Space to paint")
  expect sitting.press("a{space_bar}")
    .lines()[0]
    .ends_with("The toy box is empty. Press Tab to fill it.")

  screen = sitting.press("{paint_to_box}1{box_to_paint}")
  expect screen.lines()[0].ends_with("1 block, and it holds together!")
  expect screen.contains("H12: red 1x1 (any color)")
}

test "each page can be drawn at any size" (columns: u8, rows: u8) {
  project = Project { model: model_of(["RRB", "R"]), box: full_box(1) }
  var sitting = Sitting.open(project, (columns, rows / 4))
  for _ in Page.all { _ = sitting.press(tab) }
}

test "nothing is painted while the help is open" {
  var sitting = Sitting.open(Project {})
  expect sitting.press("?f").contains("copy the layer below")
  expect not sitting.press(space_bar).contains("copy the layer below")
    and sitting.app.model == Model.new()
}

test "Esc, Enter, Space, ? and q each close the help, and do nothing else" {
  var sitting = Sitting.open(Project {})
  before = sitting.screen()
  expect sitting.press("?").contains("esc close")
  expect sitting.press(each(escape, enter, space_bar, "?", "q")) == before
  expect sitting.app.project() == Project {} and not sitting.session.has_quit()
}

test "no run of keys breaks the screen, and the plan always catches up" (choices: List<u8>) {
  var sitting =
    Sitting.open(Project { box: box_of([(:blue, :two_by_four, 3), (:blue, :one_by_two, 3)]) })
  _ = sitting.frame()
  for choice in choices.first_items(40) {
    events = sitting.session.active_events()
    sitting.session.send_event(events[choice % events.size])
    _ = sitting.frame()
    expect sitting.app.page != :steps or sitting.app.is_planned()
    if sitting.session.has_quit() { return }
  }

  _ = sitting.wait(pause)
  expect sitting.app.is_planned()
}

fn is_drawn_in(glyph: Glyph, color: look.Tone) -> Bool {
  [glyph.style.color, glyph.style.background].has(:rgb(color.red, color.green, color.blue))
}

// The titles of the panels beside the slice that have this color in them.
fn side_views_with(frame: Frame, color: look.Tone) -> List<Text> {
  var titles = List<Text>(), title = ""
  glyphs = glyphs_of(frame)
  for y, line in frame.text().lines() {
    for name in ["Front", "Side"] {
      if line.contains(name) { title = name }
    }

    if glyphs[y][52..].any(glyph => is_drawn_in(glyph, color)) { _ = titles.push_unique(title) }
  }

  titles
}

test "a loose block keeps flashing on the Paint and Steps pages, with no key pressed" {
  (keys, side_views): (Str, List<Text>) =
    each(("+", ["Front", "Side"]), ("{paint_to_steps}{right}", []))
  var sitting =
    Sitting.open(Project { model: model_of(["RRRR/RRRR", "/.....B", "/.....B"]), box: full_box(2) })
  _ = sitting.tap(keys)
  var flashes = List<Bool>(), waited = 0s
  while waited < flash_time * 4 {
    frame = sitting.frame()
    is_flashing = frame.text().contains("B o o o o · !!·")
    expect is_flashing or frame.text().contains("B o o o o · []·")
    expect side_views_with(frame, look.alarm) == if is_flashing { side_views } else { [] }
    flashes.push(is_flashing)

    delay = sitting.session.next_timeout() else panic("nothing will draw the screen again")
    _ = sitting.wait(delay)
    waited += delay
  }

  flashes.dedup()
  expect flashes == [true, false, true, false]
}

test "a gap shows in the slice and in both side views" {
  box = box_of([(:red, :one_by_one, 1)])
  var sitting = Sitting.open(Project { model: model_of(["", "/".repeat(15) + "Y"]), box })
  frame = sitting.frame()
  expect side_views_with(frame, look.of_gap(:only(:yellow))) == ["Front", "Side"]
  expect sitting.press("+").contains("P Y?·") and sitting.press(paint_to_steps).contains("P Y?·")
}
