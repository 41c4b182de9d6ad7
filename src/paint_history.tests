import ./built { Refusal }
import ./helpers { model_of }
import ./tools { mirrored }

const origin = Cell { column: 0, row: 0, layer: 0 }
const nothing_built = Built.nothing()

test "undo goes back through each change, and redo returns" (changes: [List<Dab>]) {
  var model = Model.new(), history = PaintHistory.new(), versions = List<Model>()
  for dabs in changes {
    before = copy model
    is_changed = history.apply(edit model, nothing_built, dabs + mirrored(dabs), origin)
    expect is_changed == (history.past.size > versions.size)
    if is_changed { versions.push(before) } else { expect model == before }
  }

  latest = copy model
  for version in versions.reversed() {
    expect history.undo(edit model, nothing_built) is not none and model == version
  }

  expect history.undo(edit model, nothing_built) is none
  while history.redo(edit model, nothing_built) is not none {}
  expect model == latest
}

test "an undo or a redo that's refused is still there when the mark is off" {
  built = Built.new(1, [])
  var model = Model.new(), history = PaintHistory.new()
  expect history.apply(
    edit model,
    nothing_built,
    [Dab { cell: origin, paint: :only(:red) }],
    origin,
  )
  expect history.undo(edit model, built) fails Refusal { message: "Layer 1 is built" }
  expect history.undo(edit model, nothing_built) == origin and model == Model.new()
  expect history.redo(edit model, built) fails Refusal { message: "Layer 1 is built" }
  expect history.redo(edit model, nothing_built) == origin and model == model_of(["R"])
}
