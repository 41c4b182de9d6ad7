import ./helpers { Drop, Flip, block_at, box_of, model_of, plan_from, red_1x1 }
import ./paint { Paint }

test "what's saved reads back the same" (cells: [(Cell, Paint)], counts: [(Piece, Count)]) {
  var project = Project {}
  for (cell, paint) in cells { project.model.set(cell, paint) }
  for (piece, count) in counts { project.box.set(piece, count) }
  expect Project.from_json(project.to_json()) == project
}

test "a file can be written by hand" {
  project = Project.from_json(`{"box": {"blue 2x4": 3}, "layers": [[], ["", ".B*.."]]}`)
  expect project
    == Project { model: model_of(["", "/.B*"]), box: box_of([(:blue, :two_by_four, 3)]) }
}

test "a file that can't be kept whole is refused" {
  (text, reason) = each(
    (`{"box": {}, "layers": [["Bx"]]}`, "layer 1, row 1, column 2 isn't a paint's letter"),
    (`{"box": {}, "layers": [["........................B"]]}`, "column 25 is outside the space"),
    (`{"box": {"blue 3x3": 1}, "layers": []}`, "there's no piece called blue 3x3"),
    (`{"box": {"blue 1x1": -1}, "layers": []}`, "isn't from 0 to 9999"),
    (`{"box": {}, "layers": [], "name": "Moby"}`, "isn't known to this version"),
  )

  expect_refused(text, reason)
}

fn expect_refused(text: Str, reason: Str) {
  _ = Project.from_json(text) catch e {
    expect e.reason.contains(reason)
    return
  }

  panic("it was accepted")
}

test "marks read back the same, and so does the plan that was marked" (
  drops: [Drop],
  flip: Flip,
  choice: u8,
  has_no_marked_plan: Bool,
) {
  // A square block looks the same either way round, and the planner never turns one.
  plan = plan_from(
    drops.map(drop => Drop {
      ..drop,
      is_turned: drop.is_turned and drop.piece.shape.width != drop.piece.shape.length,
    }),
    flip,
  )
  cells = plan.model.painted_cells()
  if cells.is_empty() { return }
  built = Built.up_to(plan, cells[choice * cells.size / 256].layer)
  var project = Project { model: plan.model, box: plan.box, built }
  if has_no_marked_plan { project.built = Built.new(built.height, built.blocks) }

  // The work has moved on since the marking.
  project.box.set(red_1x1, 5000)
  if not built.has(15) {
    project.model.set(Cell { column: 0, row: 0, layer: 15 }, :any_color)
  }

  expect Project.from_json(project.to_json()) == project
}

test "a file from before there were marks has nothing built, and is written as it was" {
  expect Project.whale().built == Built.nothing()
  expect Project.whale().to_json().trim() == whale_json.trim()
}

fn file_with(built: Str) -> Text {
  `{"box": {"blue 1x2": 2, "red 1x2": 1}, "layers": [["BBBB", "BB"], [], ["R"]], "built": `
    + "{built}}"
}

test "built layers can be empty, or have nothing but gaps" {
  project = Project.from_json(file_with(`{"blocks": [["blue 1x2 A2-B2"], [], []]}`))
  expect project.built == Built.new(3, [block_at((1, 0, 0), (1, 2), :blue)])
}

test "a file whose built blocks break a rule is refused, with the reason" {
  (blocks, reason) = each(
    (`[["blue 1x2 A1-A2", "blue 1x2 A2-B2"]]`, "the built blocks overlap"),
    (`[["blue 1x2 A4-A5"]]`, "the built blocks lie off their paint"),
    (`[["red 1x2 A1-A2"]]`, "the built blocks lie off their paint"),
    (`[["blue 1x2 A1-A2", "blue 1x2 A3-A4", "blue 1x2 B1-B2"]]`, "blocks outnumber the box"),
    (`[[], []]`, "layer 2 is the last that's built, but isn't painted"),
    (`[]`, "its marks have no layers"),
    ("[{"[], ".repeat(16)}[]]", "more than 16 layers"),
  )
  expect_refused(file_with(`{"blocks": ` + "{blocks}}"), reason)
}

test "a block that's written wrongly is refused" {
  place = each("", "A1-A3", "A1", "A0-A1", "A24-A25", "Q1-Q2", "é1", "A9223372036854775807")
  text = "{each("blue 1x2 ", "blue 3x3 ", "")}{place}"
  expect_refused(file_with(`{"blocks": [["` + text + `"]]}`), "can't have a block called {text}")
}

test "a file whose marked plan breaks a rule is refused" {
  plan = `{"box": {"blue 1x2": 1}, "layers": [["BB"]], "unbuilt_blocks": [["blue 1x2 A1-A2"]]}`
  expect_refused(
    file_with(`{"blocks": [[]], "marked_plan": ` + "{plan}}"),
    "the marked plan's blocks lie off their paint",
  )
}
