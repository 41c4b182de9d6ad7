// Tests what the pages share. Each page has a file for its own tests.
import extra/tui { Frame }
import ./helpers { Glyph, box_of, full_box, glyphs_of, model_of }
import ./keyboard { paint_to_steps, right, shift_tab, space_bar, tab }
import ./model { Model }
import ./project { Project }
import ./sitting { Sitting, pause, screen_after }

test "Tab and Shift-Tab turn the pages" {
  expect screen_after("{tab}{shift_tab}").contains("Layer 1 of 16")
}

test "the plan waits for a pause in the painting" {
  var sitting = Sitting.open(Project { box: full_box(1) })
  for _ in 0..4 {
    _ = sitting.tap("{space_bar}{right}")
    expect sitting.wait(200ms).contains("Planning…")
  }

  expect sitting.wait(50ms).contains("1 block, and it holds together!")
}

test "each page can be drawn at any size" (columns: u8, rows: u8) {
  project = Project { model: model_of(["RRB", "R"]), box: full_box(1) }
  var sitting = Sitting.open(project, (columns, rows / 4))
  for _ in Page.all { _ = sitting.press(tab) }
}

test "nothing is painted while the help is open" {
  var sitting = Sitting.open(Project {})
  expect sitting.press("?f").contains("copy the layer below")
  expect not sitting.press(space_bar).contains("copy the layer below")
    and sitting.app.model == Model.new()
}

test "no run of keys breaks the screen, and the plan always catches up" (choices: List<u8>) {
  var sitting =
    Sitting.open(Project { box: box_of([(:blue, :two_by_four, 3), (:blue, :one_by_two, 3)]) })
  _ = sitting.frame()
  for choice in choices.first_items(40) {
    events = sitting.session.active_events()
    sitting.session.send_event(events[choice % events.size])
    _ = sitting.frame()
    expect sitting.app.page != :steps or sitting.app.is_planned()
    if sitting.session.has_quit() { return }
  }

  _ = sitting.wait(pause)
  expect sitting.app.is_planned()
}

fn is_drawn_in(glyph: Glyph, color: look.Tone) -> Bool {
  [glyph.style.color, glyph.style.background].has(:rgb(color.red, color.green, color.blue))
}

// The titles of the panels beside the slice that have this color in them.
fn side_views_with(frame: Frame, color: look.Tone) -> List<Text> {
  var titles = List<Text>(), title = ""
  glyphs = glyphs_of(frame)
  for y, line in frame.text().lines() {
    for name in ["Front", "Side"] {
      if line.contains(name) { title = name }
    }

    if glyphs[y][52..].any(glyph => is_drawn_in(glyph, color)) { _ = titles.push_unique(title) }
  }

  titles
}

test "a loose block keeps flashing on the Paint and Steps pages, with no key pressed" {
  (keys, side_views): (Str, List<Text>) =
    each(("+", ["Front", "Side"]), ("{paint_to_steps}{right}", []))
  var sitting =
    Sitting.open(Project { model: model_of(["RRRR/RRRR", "/.....B", "/.....B"]), box: full_box(2) })
  _ = sitting.tap(keys)
  var flashes = List<Bool>(), waited = 0s
  while waited < flash_time * 4 {
    frame = sitting.frame()
    is_flashing = frame.text().contains("B o o o o · !!·")
    expect is_flashing or frame.text().contains("B o o o o · []·")
    expect side_views_with(frame, look.alarm) == if is_flashing { side_views } else { [] }
    flashes.push(is_flashing)

    delay = sitting.session.next_timeout() else panic("nothing will draw the screen again")
    _ = sitting.wait(delay)
    waited += delay
  }

  flashes.dedup()
  expect flashes == [true, false, true, false]
}

test "a gap shows in the slice and in both side views" {
  box = box_of([(:red, :one_by_one, 1)])
  var sitting = Sitting.open(Project { model: model_of(["", "/".repeat(15) + "Y"]), box })
  frame = sitting.frame()
  expect side_views_with(frame, look.of_gap(:only(:yellow))) == ["Front", "Side"]
  expect sitting.press("+").contains("P Y?·") and sitting.press(paint_to_steps).contains("P Y?·")
}
