import ./helpers { block_at }

// Returns the positions of the blocks that are outside the largest group.
fn loose(blocks: [Block]) -> List<Int> {
  group = largest_group(blocks) else return []
  var outside = List<Int>()
  for index in 0..blocks.size {
    if not group.has(index) { outside.push(index) }
  }

  outside
}

test "neighbors in one layer aren't joined until a block bridges them" {
  pair = [block_at((0, 0, 0), (2, 2)), block_at((2, 0, 0), (4, 2))]
  expect loose(pair) == [0]
  expect loose(pair + [block_at((2, 0, 1), (4, 2))]) == [0]
  expect loose(pair + [block_at((1, 0, 1), (2, 1))]).is_empty()
}

test "a block can hang from the one above it" {
  expect loose([
    block_at((0, 0, 0), (1, 1)),
    block_at((0, 0, 1), (1, 1)),
    block_at((0, 0, 2), (4, 1)),
    block_at((3, 0, 1), (1, 1)),
  ]).is_empty()
}

test "the sculpture is the group with the most studs, and not the most blocks" {
  tower = [block_at((0, 0, 0), (1, 1)), block_at((0, 0, 1), (1, 1)), block_at((0, 0, 2), (1, 1))]
  expect loose(tower + [block_at((5, 0, 3), (2, 2))]) == [0, 1, 2]
}

test "a tie goes to the first group" {
  expect loose([block_at((0, 0, 0), (2, 1)), block_at((4, 0, 0), (2, 1))]) == [1]
}

expect largest_group([]) is none
