// A piece that has been given a place.
import ./space { Cell, column_count, row_count }
import ./toy_box { Piece, Shape, Studs }

// `corner` is the block's back left cell. Its length runs from left to right, unless it's turned.
pub data Block { piece: Piece, corner: Cell, is_turned: Bool }
  where fits_in_space(piece.shape, corner, is_turned)

pub fn columns_of(shape: Shape, is_turned: Bool) -> Studs {
  if is_turned { shape.width } else { shape.length }
}

pub fn rows_of(shape: Shape, is_turned: Bool) -> Studs {
  if is_turned { shape.length } else { shape.width }
}

pub fn fits_in_space(shape: Shape, corner: Cell, is_turned: Bool) -> Bool {
  corner.column + columns_of(shape, is_turned) <= column_count
    and corner.row + rows_of(shape, is_turned) <= row_count
}

// The column just to the right of the block.
pub fn Block.end_column(self) -> Int { @corner.column + columns_of(@piece.shape, @is_turned) }

// The row just in front of the block.
pub fn Block.end_row(self) -> Int { @corner.row + rows_of(@piece.shape, @is_turned) }

// Whether the block is at this column and row, in whatever layer.
pub fn Block.spans(self, cell: Cell) -> Bool {
  @corner.column <= cell.column < @end_column() and @corner.row <= cell.row < @end_row()
}

pub fn Block.covers(self, cell: Cell) -> Bool { cell.layer == @corner.layer and @spans(cell) }

// Names the block's opposite corners, as in "C3-D6", or its one cell.
pub fn Block.place(self) -> Text {
  last = Cell { ..@corner, column: @end_column() - 1, row: @end_row() - 1 }
  if last == @corner { last.name() } else { "{@corner.name()}-{last.name()}" }
}

pub fn Block.cells(self) -> List<Cell> {
  claim every cell: Cell { result.has(cell) == @covers(cell) }

  var cells = List<Cell>()
  for row in @corner.row..@end_row() {
    for column in @corner.column..@end_column() {
      invariant every cell: Cell {
        cells.has(cell)
          == (@covers(cell) and (cell.row < row or (cell.row == row and cell.column < column)))
      }

      cells.push(Cell { column, row, layer: @corner.layer })
    }
  }

  cells
}

// Visits the same cells as `cells` lists, for the planner's inner loops, where a list is too slow.
pub fn Block.each_cell(self, visit: fn(Cell)) {
  for row in @corner.row..@end_row() {
    for column in @corner.column..@end_column() {
      visit(Cell { column, row, layer: @corner.layer })
    }
  }
}

// Whether the two blocks overlap when they're seen from above.
fn Block.overlaps(self, other: Block) -> Bool {
  claim result == any cell: Cell { @covers(cell) and other.spans(cell) }

  first = Cell {
    column: max(@corner.column, other.corner.column),
    row: max(@corner.row, other.corner.row),
    layer: @corner.layer,
  }

  @covers(first) and other.spans(first)
}

pub fn Block.collides_with(self, other: Block) -> Bool {
  claim result == any cell: Cell { @covers(cell) and other.covers(cell) }

  @corner.layer == other.corner.layer and @overlaps(other)
}

pub fn Block.is_joined_to(self, other: Block) -> Bool {
  // Blocks count as joined only when one overlaps another in the next layer.
  claim result == any cell: Cell {
    @covers(cell) and other.spans(cell) and (other.corner.layer - cell.layer).abs() == 1
  }

  (@corner.layer - other.corner.layer).abs() == 1 and @overlaps(other)
}
