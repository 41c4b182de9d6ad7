// The shape that has been painted.
import ./paint { Paint }
import ./space { Cell, all_cells, column_count, layer_count, row_count }

pub type Model { layers: [[[Paint?; column_count]; row_count]; layer_count] }

pub Model is Equal

pub fn Model.new() -> Model {
  Model { layers: [[[none; column_count]; row_count]; layer_count] }
}

pub fn Model.paint_at(self, cell: Cell) -> Paint? { @layers[cell.layer][cell.row][cell.column] }

// Paints the cell, or erases it if `paint` is none.
pub fn Model.set(edit self, cell: Cell, paint: Paint?) {
  claim @paint_at(cell) == paint
  claim every other: Cell {
    other == cell or @paint_at(other) == (old self).paint_at(other)
  }

  @layers[cell.layer][cell.row][cell.column] = paint
}

// Lists the painted cells, from the bottom layer up.
pub fn Model.painted_cells(self) -> List<Cell> {
  claim every cell: Cell { result.has(cell) == (@paint_at(cell) is not none) }

  all_cells().filter(cell => @paint_at(cell) is not none)
}
