// Draws a block's outline inside its own cells, so that the joints between blocks can be seen.
//
//     ┌──────┐  [──────]  ┌┐  []
//     └──────┘            └┘
import ./block { Block }
import ./space { Cell }

// One cell's share of the outline. `middle` is for a picture that has three characters to a cell.
pub data Edges { left: Char, middle: Char, right: Char }

pub fn edges_at(block: Block, cell: Cell) -> Edges {
  line = line_for(cell.row == block.corner.row, cell.row == block.end_row() - 1)
  Edges {
    left: if cell.column == block.corner.column { line.left } else { line.middle },
    middle: line.middle,
    right: if cell.column == block.end_column() - 1 { line.right } else { line.middle },
  }
}

table line_for(is_first_row: Bool, is_last_row: Bool) -> Edges {
  true  | true  => Edges { left: '[', middle: '─', right: ']' }
  true  | false => Edges { left: '┌', middle: '─', right: '┐' }
  false | true  => Edges { left: '└', middle: '─', right: '┘' }
  false | false => Edges { left: '│', middle: ' ', right: '│' }
}
