// A model and a toy box together, and the JSON that they're saved as.
import json { Json }
import ./model { Model }
import ./paint { all_paints }
import ./space { Cell, cells_in, column_count, layer_count }
import ./toy_box { Count, ToyBox, all_pieces, max_count }

pub data Project { model: Model = Model.new(), box: ToyBox = ToyBox.new() }

// `box` has a count for each piece's label. A layer is a list of rows, and a row has a paint's
// letter, or a dot, for each cell. Whatever is empty at the end of any of those is left out.
data Saved { box: Map<Text, Int>, layers: List<List<Text>> }

Saved is Json { is_saved = true }

const unpainted = '.'

pub data Invalid { reason: Text }

pub fn Project.to_json(self) -> Text {
  owned = all_pieces().filter(piece => @box.count(piece) > 0)
  var saved = Saved {
    box: Map.of(owned, piece => (piece.label(), Int(@box.count(piece)))),
    layers: [],
  }

  for layer in 0..layer_count {
    var rows = cells_in(layer).chunks(column_count).map(cells => row_text(@model, cells))
    while rows.last() is some(last) and last.is_empty() { _ = rows.pop() }
    saved.layers.push(rows)
  }

  while saved.layers.last() is some(last) and last.is_empty() { _ = saved.layers.pop() }
  "{json.pretty(json.encode(saved))}\n"
}

fn row_text(model: Model, cells: [Cell]) -> Text {
  painted_width = (cells.find_last_where(cell => model.paint_at(cell) is not none) else -1) + 1
  var text = ""
  for cell in cells[..painted_width] {
    text.push_char(if model.paint_at(cell) is some(paint) { paint.letter() } else { unpainted })
  }

  text
}

pub fn Project.from_json(bytes: [u8]) -> Project {
  saved = json.decode_saved<Saved>(bytes) catch e { fail Invalid { reason: "{e}" } }
  Project { model: read_model(saved.layers), box: read_box(saved.box) }
}

const whale_json: [u8] = embed "whale.json"

// A sample, with a box that's enough to build it.
pub fn Project.whale() -> Project {
  Project.from_json(whale_json) catch e { panic("the whale is damaged: {e.reason}") }
}

fn read_model(layers: [List<Text>]) -> Model {
  var model = Model.new()
  paints = all_paints()
  for layer, rows in layers {
    for row, letters in rows {
      for column, letter in letters.char_list() {
        if letter == unpainted { continue }
        place = "layer {layer + 1}, row {row + 1}, column {column + 1}"
        cell = Cell.at(column, row, layer)
          else fail Invalid { reason: "{place} is outside the space" }
        paint = paints.first_where(each => each.letter() == letter)
          else fail Invalid { reason: "{place} isn't a paint's letter" }
        model.set(cell, paint)
      }
    }
  }

  model
}

fn read_box(counts: Map<Text, Int>) -> ToyBox {
  var box = ToyBox.new()
  pieces = all_pieces()
  for label, number in counts {
    piece = pieces.first_where(each => each.label() == label)
      else fail Invalid { reason: "there's no piece called {label}" }
    count = Count.of(number)
      else fail Invalid { reason: "the count of {label} isn't from 0 to {max_count}" }
    box.set(piece, count)
  }

  box
}
