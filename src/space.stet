// The space that a model is painted in. Columns run from left to right, rows from back to front,
// and layers from the bottom up.

pub const column_count = 24
pub const row_count = 16
pub const layer_count = 16

pub type Column = Int where 0 <= it < column_count
pub type Row = Int where 0 <= it < row_count
pub type Layer = Int where 0 <= it < layer_count

// The room that one stud of a block takes up.
pub data Cell { column: Column, row: Row, layer: Layer }

// Returns none if that's outside the space.
pub fn Cell.at(column: Int, row: Int, layer: Int) -> Cell? {
  Cell { column: try Column.of(column), row: try Row.of(row), layer: try Layer.of(layer) }
}

pub fn Cell.moved(self, columns: Int = 0, rows: Int = 0, layers: Int = 0) -> Cell? {
  Cell.at(@column + columns, @row + rows, @layer + layers)
}

// Visits the cells that share a side with this one, in its own layer.
pub fn Cell.each_neighbor(self, visit: fn(Cell)) {
  for (columns, rows) in [(-1, 0), (1, 0), (0, -1), (0, 1)] {
    if @moved(columns, rows) is some(neighbor) { visit(neighbor) }
  }
}

// Sorts cells from the bottom layer up, and in reading order within a layer.
pub fn Cell.order(self) -> (Int, Int, Int) { (@layer, @row, @column) }

// The cell's place in its layer, such as "C7".
pub fn Cell.name(self) -> Text { "{row_letter(@row)}{@column + 1}" }

pub fn Cell.from_name(name: Str, layer: Layer) -> Cell? {
  letter = try name.get(0)
  number = try name.bytes[1..].parse_digits(10)
  Cell.at(number - 1, Int(letter) - Int('A'), layer)
}

pub fn row_letter(row: Row) -> Char { Char(u8('A') + u8(row)) }

// Lists a layer's cells in reading order.
pub fn cells_in(layer: Layer) -> List<Cell> {
  claim every cell: Cell { result.has(cell) == (cell.layer == layer) }

  var cells = List<Cell>()
  for row in 0..row_count {
    for column in 0..column_count {
      invariant every cell: Cell {
        cells.has(cell)
          == (cell.layer == layer
            and (cell.row < row or (cell.row == row and cell.column < column)))
      }

      cells.push(Cell { column, row, layer })
    }
  }

  cells
}

// Lists every cell, from the bottom layer up.
pub fn all_cells() -> List<Cell> {
  claim every cell: Cell { result.has(cell) }

  var cells = List<Cell>()
  for layer in 0..layer_count {
    invariant every cell: Cell { cell.layer >= layer or cells.has(cell) }

    cells.append(cells_in(layer))
  }

  cells
}

expect Cell { column: 6, row: 2, layer: 0 }.name() == "C7"
expect Cell { column: 23, row: 15, layer: 0 }.name() == "P24"
expect Cell { column: 0, row: 0, layer: 0 }.moved(layers: -1) is none
