import ./helpers { block_at, box_of, model_of }

fn plan_with(blocks: [Block]) -> Plan {
  box = box_of([(:red, :one_by_two, 2), (:blue, :one_by_two, 1)])
  Plan.new(model_of(["RRR*/RRB*"]), box, blocks)
}

test "good blocks are accepted, and what they leave is unfilled" {
  plan = plan_with([
    block_at((0, 0, 0), (1, 2)),
    block_at((2, 0, 0), (2, 1)),
    block_at((2, 1, 0), (2, 1), :blue),
  ])
  expect plan.unfilled.map(cell => cell.name()) == ["A2", "B2"]
}

test "a block can't stick out of the paint, or have the wrong color" {
  block =
    each(block_at((3, 0, 0), (2, 1)), block_at((0, 0, 1), (2, 1)), block_at((1, 1, 0), (2, 1)))
  expect plan_with([block]) fails :off_the_paint
}

test "blocks can't cross" {
  expect plan_with([block_at((0, 1, 0), (2, 1)), block_at((1, 0, 0), (1, 2))]) fails :collision
}

test "a turned piece comes from the same supply" {
  blocks = [block_at((0, 0, 0), (1, 2)), block_at((1, 0, 0), (1, 2)), block_at((2, 0, 0), (2, 1))]
  expect plan_with(blocks) fails :out_of_pieces
}
