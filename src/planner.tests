import ./block { Block, fits_in_space }
import ./helpers {
  Drop, Few, Flip, Handful, Stroke, block_at, blue_2x4, box_from, box_of, full_box, model_from,
  model_of, plan_from, solid, unbuilt_plan,
}
import ./plan { count_of }
import ./project { Project }
import ./space { Cell, all_cells }
import ./toy_box { all_pieces }

test "a wall's joints are bridged" {
  box = box_of([(:red, :one_by_four, 20), (:red, :one_by_two, 10)])
  expect unbuilt_plan(solid(12, 1, 4), box).is_sound()
}

test "a ledge is held by blocks that reach over the body" {
  expect unbuilt_plan(model_of(["..RR../..RR..", "RRRRRR/RRRRRR"]), full_box(9)).is_sound()
}

test "a box with no piece to spare is enough" {
  (model, box) = each(
    (solid(8, 8, 4), box_of([(:red, :two_by_four, 32)])),
    (solid(6, 6, 2), box_of([(:red, :one_by_two, 36)])),
    (solid(12, 1, 4), box_of([(:red, :one_by_four, 10), (:red, :one_by_two, 4)])),
  )
  expect unbuilt_plan(model, box).is_sound()
}

test "the only long piece is saved for the ledge that needs it" {
  box = box_of([(:red, :one_by_four, 1), (:red, :one_by_two, 4)])
  expect unbuilt_plan(model_of(["RRRR", ".RRRR", "....RRRR"]), box).is_sound()
}

test "a hollow ball holds together" {
  var ball = Model.new()
  for cell in all_cells() {
    distance = [cell.column, cell.row, cell.layer].sum(at => (2 * at - 11).pow(2))
    if 70 < distance < 144 { ball.set(cell, :only(:red)) }
  }

  box = box_of([
    (:red, :one_by_one, 99),
    (:red, :one_by_two, 200),
    (:red, :two_by_two, 99),
    (:red, :two_by_four, 99),
  ])
  expect unbuilt_plan(ball, box).is_sound()
}

test "the whale holds together, and its plan is the same each time" {
  whale = Project.whale()
  plan = unbuilt_plan(whale.model, whale.box)
  expect plan.is_sound() and plan.blocks == unbuilt_plan(whale.model, whale.box).blocks
}

test "an empty box leaves every cell unfilled" {
  plan = unbuilt_plan(solid(3, 2, 2), ToyBox.new())
  expect plan.blocks.is_empty() and plan.unfilled.size == 12
}

test "an empty model needs nothing" {
  expect unbuilt_plan(Model.new(), full_box(1)).blocks.is_empty()
}

test "a part in midair is filled, and loose" {
  plan = unbuilt_plan(model_of(["RRRR", "", "BB"]), full_box(1))
  expect plan.unfilled.is_empty()
    and plan.loose_blocks().map(block => block.piece.label()) == ["blue 1x2"]
}

test "'any color' doesn't take the piece that a colored cell needs" {
  box = box_of([(:red, :one_by_two, 1), (:blue, :one_by_two, 1)])
  expect unbuilt_plan(model_of(["**", each("RR", "BB")]), box).is_sound()
}

test "no piece is left in the box if it would fit in a gap" (
  strokes: [Stroke],
  handfuls: [Handful],
) {
  plan = unbuilt_plan(model_from(strokes), box_from(handfuls))
  expect_no_piece_fits(plan, Set.of(plan.unfilled))
}

fn expect_no_piece_fits(plan: Plan, gaps: Set<Cell>) {
  for piece in all_pieces().filter(piece => count_of(plan.blocks, piece) < plan.box.count(piece)) {
    for corner in plan.unfilled {
      for is_turned in [false, true] {
        if not fits_in_space(piece.shape, corner, is_turned) { continue }
        expect not Block { piece, corner, is_turned }.cells().all(cell => {
          gaps.has(cell) and plan.model.paint_at(cell) is some(paint) and paint.accepts(piece.color)
        })
      }
    }
  }
}

type FewDrops = List<Drop> where it.size <= 8

// `make_plan` panics if the planner breaks a rule, and then the file couldn't be opened again.
test "the planner keeps to the rules with every color, and at the edges of the space" (
  drops: FewDrops,
  flip: Flip,
) {
  known = plan_from(drops, flip)
  var box = ToyBox.new()
  for block in known.blocks { box.set(block.piece, box.count(block.piece) + 1) }
  expect unbuilt_plan(known.model, box).blocks.is_empty() == known.blocks.is_empty()
}

test "a tie goes to the group that starts lowest, and then farthest back and left" {
  // The blue group always wins. In the last case it also ends higher than the red one.
  layers: List<Str> =
    each(["/..BB", "RR"], ["...BB/RR"], ["BB.RR"], ["", "...B/RR.B"], ["...B", "RRRB", "...B"])
  loose = unbuilt_plan(model_of(layers), full_box(9)).loose_blocks()
  expect loose.map(block => block.piece.color) == [:red]
}

test "new blocks lie across the built joints, whichever way those run" {
  box = box_of([(:red, :two_by_four, 4)])
  (size, second) = each(((4, 2), (0, 2, 0)), ((2, 4), (2, 0, 0)))
  base = [block_at((0, 0, 0), size), block_at(second, size)]
  plan = make_plan(solid(4, 4, 2), box, Built.up_to(Plan.new(solid(4, 4, 1), box, base), 0))
  expect plan.blocks[..2] == base and plan.is_sound()
}

test "a gap in a built layer stays a gap, and the piece that turns up goes higher" {
  built = Built.up_to(unbuilt_plan(model_of(["RRR"]), box_of([(:red, :one_by_two, 1)])), 0)
  box = box_of([(:red, :one_by_two, 1), (:red, :one_by_one, 9)])
  plan = make_plan(model_of(["RRR", ".R"]), box, built)
  expect plan.unfilled.map(cell => cell.layer) == [0] and plan.blocks.size == 2
}

test "the whale's plan is kept at a marking, and holds together with a piece less" {
  whale = Project.whale()
  first = unbuilt_plan(whale.model, whale.box)
  built = Built.up_to(first, each(0, 2, 4))
  expect make_plan(whale.model, whale.box, built) == first

  var box = copy whale.box
  box.set(blue_2x4, 13)
  plan = make_plan(whale.model, box, built)
  expect plan.blocks[..built.blocks.size] == built.blocks and plan.is_sound()
}

test "whatever changes above them, built layers are kept, and the rest gets any piece that fits" (
  strokes: [Stroke],
  handfuls: [Handful],
  last_built: Few,
  later_strokes: [Stroke],
  spares: [Handful],
) {
  first = unbuilt_plan(model_from(strokes), box_from(handfuls))
  built = Built.up_to(first, last_built)
  var model = model_from(later_strokes), box = box_from(spares)
  for cell in all_cells().filter(cell => cell.layer <= last_built) {
    model.set(cell, first.model.paint_at(cell))
  }

  for block in built.blocks { box.set(block.piece, box.count(block.piece) + 1) }
  plan = make_plan(model, box, built)
  expect plan.blocks.filter(block => block.corner.layer <= last_built)
    == first.blocks.filter(block => block.corner.layer <= last_built)
  expect_no_piece_fits(plan, Set.of(plan.unfilled.filter(cell => cell.layer > last_built)))
}

test "taking every mark off gives the plan that there'd be without them" {
  (model, box) = (solid(4, 4, 2), box_of([(:red, :two_by_four, 4)]))
  built = Built.up_to(Plan.new(model, box, [block_at((0, 1, 0), (4, 2))]), 0)
  expect make_plan(model, box, Built.new(0, built.blocks)) == unbuilt_plan(model, box)
}
