import ./built { Built }
import ./helpers { model_of }
import ./paint_history { PaintHistory }

const origin = Cell { column: 0, row: 0, layer: 0 }

fn after(model: Model, dabs: [Dab]) -> Model {
  var changed = model, history = PaintHistory.new()
  _ = history.apply(edit changed, Built.nothing(), dabs, origin)
  changed
}

test "a fill stops at other paint, and doesn't leak through corners or into other layers" {
  ring = model_of([".R./R.R/.R.", "RRR"])
  dabs = flood(ring, Cell { column: 1, row: 1, layer: 0 }, :only(:blue))
  expect after(ring, dabs) == model_of([".R./RBR/.R.", "RRR"])
}

test "a fill with the eraser removes one patch" {
  model = model_of(["RRBR"])
  expect after(model, flood(model, origin, none)) == model_of(["..BR"])
}

test "copying the layer below keeps what's outside it" {
  model = model_of(["RB", ".GG"])
  expect after(model, copy_from_below(model, Cell { ..origin, layer: 1 }))
    == model_of(["RB", "RBG"])
  expect copy_from_below(model, origin).is_empty()
}

expect mirrored([Dab { cell: origin, paint: none }]).map(dab => dab.cell.name()) == ["A1", "P1"]
