import ./helpers { box_of, model_of }
import ./paint { Paint }
import ./toy_box { Piece }

test "what's saved reads back the same" (cells: [(Cell, Paint)], counts: [(Piece, Count)]) {
  var project = Project {}
  for (cell, paint) in cells { project.model.set(cell, paint) }
  for (piece, count) in counts { project.box.set(piece, count) }
  expect Project.from_json(project.to_json()) == project
}

test "a file can be written by hand" {
  project = Project.from_json(`{"box": {"blue 2x4": 3}, "layers": [[], ["", ".B*.."]]}`)
  expect project
    == Project { model: model_of(["", "/.B*"]), box: box_of([(:blue, :two_by_four, 3)]) }
}

test "a file that can't be kept whole is refused" {
  (text, reason) = each(
    (`{"box": {}, "layers": [["Bx"]]}`, "layer 1, row 1, column 2 isn't a paint's letter"),
    (`{"box": {}, "layers": [["........................B"]]}`, "column 25 is outside the space"),
    (`{"box": {"blue 3x3": 1}, "layers": []}`, "there's no piece called blue 3x3"),
    (`{"box": {"blue 1x1": -1}, "layers": []}`, "isn't from 0 to 9999"),
    (`{"box": {}, "layers": [], "name": "Moby"}`, "isn't known to this version"),
  )

  _ = Project.from_json(text) catch e {
    expect e.reason.contains(reason)
    return
  }

  panic("it was accepted")
}
