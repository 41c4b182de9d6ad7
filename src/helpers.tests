// Short ways to write models, boxes and blocks in tests.
import ./block { Block, columns_of, rows_of }
import ./model { Model }
import ./paint { Color, Paint, all_paints }
import ./space { Cell }
import ./toy_box { Count, Piece, Shape, ToyBox, all_pieces }

// Each layer is its rows of paint letters, with a slash between rows.
pub fn model_of(layers: [Str]) -> Model {
  var model = Model.new()
  for layer, picture in layers {
    for row, letters in picture.split('/').list() {
      for column, letter in letters.char_list() {
        model.set(
          Cell { column, row, layer },
          all_paints().first_where(paint => paint.letter() == letter),
        )
      }
    }
  }

  model
}

pub fn box_of(counts: [(Color, Shape, Count)]) -> ToyBox {
  var box = ToyBox.new()
  for (color, shape, count) in counts { box.set(Piece { shape, color }, count) }
  box
}

// `corner` is a column, a row and a layer, and `size` is columns and rows.
pub fn block_at(corner: (Int, Int, Int), size: (Int, Int), color: Color = :red) -> Block {
  is_turned = size.1 > size.0
  shape = Shape.all.first_where(
    shape => (columns_of(shape, is_turned), rows_of(shape, is_turned)) == size
  )
  Block {
    piece: Piece { shape: shape else panic("there's no such shape"), color },
    corner: Cell { column: corner.0, row: corner.1, layer: corner.2 },
    is_turned,
  }
}

// A box with this many of every piece.
pub fn full_box(count: Count) -> ToyBox {
  var box = ToyBox.new()
  for piece in all_pieces() { box.set(piece, count) }
  box
}

pub fn solid(columns: Size, rows: Size, layers: Size, letter: Str = "R") -> Model {
  picture = List.filled(rows, letter.repeat(columns)).join("/")
  model_of(List.filled(layers, picture[..]))
}

// A stroke of paint, and some pieces, for generated tests. They're drawn from a small corner of the
// space and from few colors, so that they meet.
pub data Stroke {
  column: Small,
  row: Small,
  layer: Few,
  columns: Small,
  rows: Few,
  layers: Few,
  ink: Ink,
}

pub data Handful { shape: Shape, is_red: Bool, count: Small }
pub type Small = Int where 0 <= it <= 6
pub type Few = Int where 0 <= it <= 2
pub type Ink = red | blue | any_color | eraser

table paint_of(ink: Ink) -> Paint? {
  :red       => Paint.only(:red)
  :blue      => Paint.only(:blue)
  :any_color => Paint.any_color
  :eraser    => none
}

pub fn model_from(strokes: [Stroke]) -> Model {
  var model = Model.new()
  for stroke in strokes {
    for layer in stroke.layer..=stroke.layer + stroke.layers {
      for row in stroke.row..=stroke.row + stroke.rows {
        for column in stroke.column..=stroke.column + stroke.columns {
          model.set(Cell { column, row, layer }, paint_of(stroke.ink))
        }
      }
    }
  }

  model
}

pub fn box_from(handfuls: [Handful]) -> ToyBox {
  box_of(
    handfuls.map(each => (if each.is_red { Color.red } else { Color.blue }, each.shape, each.count))
  )
}
