// Short ways to write models, boxes and blocks in tests.
import ./block { Block, columns_of, rows_of }
import ./model { Model }
import ./paint { Color, all_paints }
import ./space { Cell }
import ./toy_box { Count, Piece, Shape, ToyBox }

// Each layer is its rows of paint letters, with a slash between rows.
pub fn model_of(layers: [Str]) -> Model {
  var model = Model.new()
  for layer, picture in layers {
    for row, letters in picture.split('/').list() {
      for column, letter in letters.char_list() {
        model.set(
          Cell { column, row, layer },
          all_paints().first_where(paint => paint.letter() == letter),
        )
      }
    }
  }

  model
}

pub fn box_of(counts: [(Color, Shape, Count)]) -> ToyBox {
  var box = ToyBox.new()
  for (color, shape, count) in counts { box.set(Piece { shape, color }, count) }
  box
}

// `corner` is a column, a row and a layer, and `size` is columns and rows.
pub fn block_at(corner: (Int, Int, Int), size: (Int, Int), color: Color = :red) -> Block {
  is_turned = size.1 > size.0
  shape = Shape.all.first_where(
    shape => (columns_of(shape, is_turned), rows_of(shape, is_turned)) == size
  )
  Block {
    piece: Piece { shape: shape else panic("there's no such shape"), color },
    corner: Cell { column: corner.0, row: corner.1, layer: corner.2 },
    is_turned,
  }
}
