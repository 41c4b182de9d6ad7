// A model, a toy box and what's built so far, and the JSON that they're saved as.
import json { Json }
import ./block { Block, fits_in_space }
import ./built { Built, Height }
import ./model { Model }
import ./paint { all_paints }
import ./plan { Plan }
import ./space { Cell, Layer, cells_in, column_count, layer_count }
import ./toy_box { Count, Piece, ToyBox, all_pieces, max_count }

pub data Project {
  model: Model = Model.new(),
  box: ToyBox = ToyBox.new(),
  built: Built = Built.nothing(),
}

// `box` has a count for each piece's label. A layer is a list of rows, and a row has a paint's
// letter, or a dot, for each cell. Whatever is empty at the end of any of those is left out.
data Saved { box: Map<Text, Int>, layers: List<List<Text>>, built: SavedBuilt? = none }

// `blocks` has a list for each built layer, even an empty one. A block is written like
// "blue 2x4 C3-D6".
data SavedBuilt { blocks: List<List<Text>>, marked_plan: SavedPlan? = none }

// `unbuilt_blocks` carries on from the layer above the built ones.
data SavedPlan { box: Map<Text, Int>, layers: List<List<Text>>, unbuilt_blocks: List<List<Text>> }

Saved is Json { is_saved = true }

const unpainted = '.'

pub data Invalid { reason: Text }

pub fn Project.to_json(self) -> Text {
  saved = Saved { box: write_box(@box), layers: write_model(@model), built: write_built(@built) }
  "{json.pretty(json.encode(saved))}\n"
}

fn write_box(box: ToyBox) -> Map<Text, Int> {
  owned = all_pieces().filter(piece => box.count(piece) > 0)
  Map.of(owned, piece => (piece.label(), Int(box.count(piece))))
}

fn write_model(model: Model) -> List<List<Text>> {
  var layers = List<List<Text>>()
  for layer in 0..layer_count {
    var rows = cells_in(layer).chunks(column_count).map(cells => row_text(model, cells))
    while rows.last() is some(last) and last.is_empty() { _ = rows.pop() }
    layers.push(rows)
  }

  while layers.last() is some(last) and last.is_empty() { _ = layers.pop() }
  layers
}

fn row_text(model: Model, cells: [Cell]) -> Text {
  painted_width = (cells.find_last_where(cell => model.paint_at(cell) is not none) else -1) + 1
  var text = ""
  for cell in cells[..painted_width] {
    text.push_char(if model.paint_at(cell) is some(paint) { paint.letter() } else { unpainted })
  }

  text
}

fn write_built(built: Built) -> SavedBuilt? {
  if built.height == 0 { return none }
  SavedBuilt {
    blocks: write_blocks(built.blocks, 0, built.height),
    marked_plan: built.marked_plan.map(plan => SavedPlan {
      box: write_box(plan.box),
      layers: write_model(plan.model),
      unbuilt_blocks: write_blocks(plan.blocks, built.height, layer_count),
    }),
  }
}

fn write_blocks(blocks: [Block], first_layer: Height, end_layer: Height) -> List<List<Text>> {
  List.filled_by(end_layer - first_layer, at => {
    blocks.filter(block => block.corner.layer == first_layer + at).map(block => block_text(block))
  })
}

fn block_text(block: Block) -> Text { "{block.piece.label()} {block.place()}" }

pub fn Project.from_json(bytes: [u8]) -> Project {
  saved = json.decode_saved<Saved>(bytes) catch e { fail Invalid { reason: "{e}" } }
  var project = Project { model: read_model(saved.layers), box: read_box(saved.box) }
  if saved.built is some(built) {
    project.built = read_built(built, project.model, project.box)
  }

  project
}

const whale_json: [u8] = embed "whale.json"

// A sample, with a box that's enough to build it.
pub fn Project.whale() -> Project {
  Project.from_json(whale_json) catch e { panic("the whale is damaged: {e.reason}") }
}

fn read_model(layers: [List<Text>]) -> Model {
  var model = Model.new()
  paints = all_paints()
  for layer, rows in layers {
    for row, letters in rows {
      for column, letter in letters.char_list() {
        if letter == unpainted { continue }
        place = "layer {layer + 1}, row {row + 1}, column {column + 1}"
        cell = Cell.at(column, row, layer)
          else fail Invalid { reason: "{place} is outside the space" }
        paint = paints.first_where(each => each.letter() == letter)
          else fail Invalid { reason: "{place} isn't a paint's letter" }
        model.set(cell, paint)
      }
    }
  }

  model
}

fn read_box(counts: Map<Text, Int>) -> ToyBox {
  var box = ToyBox.new()
  pieces = all_pieces()
  for label, number in counts {
    piece = pieces.first_where(each => each.label() == label)
      else fail Invalid { reason: "there's no piece called {label}" }
    count = Count.of(number)
      else fail Invalid { reason: "the count of {label} isn't from 0 to {max_count}" }
    box.set(piece, count)
  }

  box
}

fn read_built(saved: SavedBuilt, model: Model, box: ToyBox) -> Built {
  blocks = read_blocks(saved.blocks, 0)
  _ = checked_plan(model, box, blocks, "the built blocks")

  // A mark belongs to a step. With no step, there'd be no way to take it off.
  top = Layer.of(saved.blocks.size - 1) else fail Invalid { reason: "its marks have no layers" }
  if cells_in(top).all(cell => model.paint_at(cell) is none) {
    fail Invalid { reason: "layer {top + 1} is the last that's built, but isn't painted" }
  }

  marked = saved.marked_plan else return Built.new(top + 1, blocks)
  plan = checked_plan(
    read_model(marked.layers),
    read_box(marked.box),
    blocks + read_blocks(marked.unbuilt_blocks, top + 1),
    "the marked plan's blocks",
  )
  Built.up_to(plan, top)
}

fn checked_plan(model: Model, box: ToyBox, blocks: [Block], subject: Str) -> Plan {
  Plan.in_order(model, box, blocks) catch e { fail Invalid { reason: "{subject} {e.fault}" } }
}

fn read_blocks(layers: [List<Text>], first_layer: Height) -> List<Block> {
  var blocks = List<Block>()
  pieces = Map.of(all_pieces(), piece => (piece.label(), piece))
  for at, texts in layers {
    layer = Layer.of(first_layer + at)
      else fail Invalid { reason: "it has blocks for more than {layer_count} layers" }
    for text in texts {
      block = read_block(text, layer, pieces)
        else fail Invalid { reason: "layer {layer + 1} can't have a block called {text}" }
      blocks.push(block)
    }
  }

  blocks
}

fn read_block(text: Str, layer: Layer, pieces: Map<Text, Piece>) -> Block? {
  (label, some(place)) = text.cut_last(' ') else return none
  piece = try pieces.get(label)
  corner = try Cell.from_name(place.cut('-').0, layer)
  for is_turned in [false, true] {
    if not fits_in_space(piece.shape, corner, is_turned) { continue }
    block = Block { piece, corner, is_turned }
    if block.place() == place { return block }
  }

  none
}
