import ./built { Refusal }
import ./helpers { model_of }

const origin = Cell { column: 0, row: 0, layer: 0 }
const nothing_built = Built.nothing()

fn after(model: Model, dabs: [Dab]) -> Model {
  var changed = model
  _ = apply_dabs(edit changed, nothing_built, dabs, origin)
  changed
}

test "a fill stops at other paint, and doesn't leak through corners or into other layers" {
  ring = model_of([".R./R.R/.R.", "RRR"])
  dabs = flood(ring, Cell { column: 1, row: 1, layer: 0 }, :only(:blue))
  expect after(ring, dabs) == model_of([".R./RBR/.R.", "RRR"])
}

test "a fill with the eraser removes one patch" {
  model = model_of(["RRBR"])
  expect after(model, flood(model, origin, none)) == model_of(["..BR"])
}

test "copying the layer below keeps what's outside it" {
  model = model_of(["RB", ".GG"])
  expect after(model, copy_from_below(model, Cell { ..origin, layer: 1 }))
    == model_of(["RB", "RBG"])
  expect copy_from_below(model, origin).is_empty()
}

expect mirrored([Dab { cell: origin, paint: none }]).map(dab => dab.cell.name()) == ["A1", "P1"]

test "undo goes back through each change, and redo returns" (changes: [List<Dab>]) {
  var model = Model.new(), history = History.new(), versions = List<Model>()
  for dabs in changes {
    before = copy model
    history.apply(edit model, nothing_built, dabs + mirrored(dabs), origin)
    if history.past.size > versions.size { versions.push(before) } else { expect model == before }
  }

  latest = copy model
  for version in versions.reversed() {
    expect history.undo(edit model, nothing_built) is not none and model == version
  }

  expect history.undo(edit model, nothing_built) is none
  while history.redo(edit model, nothing_built) is not none {}
  expect model == latest
}

test "an undo or a redo that's refused is still there when the mark is off" {
  built = Built.new(1, [])
  var model = Model.new(), history = History.new()
  history.apply(edit model, nothing_built, [Dab { cell: origin, paint: :only(:red) }], origin)
  expect history.undo(edit model, built) fails Refusal { message: "Layer 1 is built" }
  expect history.undo(edit model, nothing_built) == origin and model == Model.new()
  expect history.redo(edit model, built) fails Refusal { message: "Layer 1 is built" }
  expect history.redo(edit model, nothing_built) == origin and model == model_of(["R"])
}
