import ./helpers { block_at }

test "a block covers as many cells as it has studs" {
  piece = Piece { shape: each(Shape.all), color: :red }
  block = Block {
    piece,
    corner: Cell { column: 3, row: 2, layer: 1 },
    is_turned: each(false, true),
  }

  expect block.cells().size == piece.shape.area()
}

test "blocks are joined only by an overlap in the next layer" {
  block = block_at((2, 2, 1), (4, 2))
  expect block.is_joined_to(block_at((5, 3, each(0, 2)), (2, 2)))
  expect not block.is_joined_to(block_at((6, 2, 1), (2, 2)))  // side by side
  expect not block.is_joined_to(block_at((6, 2, 2), (2, 2)))  // edge to edge
  expect not block.is_joined_to(block_at((2, 2, 3), (4, 2)))  // with a layer between
}
