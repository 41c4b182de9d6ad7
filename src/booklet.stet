// The building steps as plain text, to print on paper.
import ./block { Block }
import ./built { Built }
import ./outline { edges_at }
import ./plan { Plan }
import ./scene { Scene }
import ./space { Cell, Layer, row_letter }
import ./steps { Need, Step, pieces_for, pieces_left, steps_of }

const page_width = 78

const legend = """
  Each picture is seen from above, with the front at the bottom. A letter is a
  block's color, o is a block in the layer below, ? is a cell that's left
  unfilled, and ! marks a block that would fall off.
  """

pub fn booklet(plan: Plan, built: Built) -> Text {
  bounds = Bounds.around(plan.model.painted_cells()) else return "Nothing has been painted yet.\n"
  var text = "BUILDING STEPS\n{plan.summary()}\n\nTake these out of the box:\n"
  steps = steps_of(plan)
  needs = pieces_left(plan, built)
  for need in needs { text.add("  {need_label(need)}\n") }
  if steps.all(step => built.has(step.layer)) {
    text.add("  nothing, since every step is built\n")
  } else if needs.is_empty() {
    text.add("  nothing, since no block in it fits\n")
  }

  text.add("\n{legend}\n")

  scene = Scene.of(plan)
  for index, step in steps {
    text.add("\nSTEP {index + 1} OF {steps.size} (layer {step.layer + 1}){built.tag(step.layer)}\n")
    text.add(picture(scene, step.layer, bounds))
    for need in pieces_for(step.blocks) {
      text.add(
        paragraph(
          "{need_label(need)}: {places(step.blocks.filter(block => block.piece == need.piece))}"
        )
      )
    }

    for warning in warnings(step) { text.add(paragraph(warning)) }
  }

  text
}

fn need_label(need: Need) -> Text {
  "{need.count} × {need.piece.label()} ({need.piece.color.letter})"
}

pub fn places(blocks: [Block]) -> Text { blocks.map(block => block.place()).join(", ") }

pub fn warnings(step: Step) -> List<Text> {
  var lines = List<Text>()
  if not step.to_hold.is_empty() {
    lines.push("Hold in place until a later step joins them on: {places(step.to_hold)}")
  }

  if not step.loose.is_empty() { lines.push("Would fall off: {places(step.loose)}") }
  if not step.unfilled.is_empty() {
    lines.push("Left unfilled: {step.unfilled.map(cell => cell.name()).join(", ")}")
  }

  lines
}

// Indents the text, and wraps it with a deeper indent.
fn paragraph(text: Str) -> Text {
  var lines = "", line = " "
  for word in text.words() {
    if line.char_count() + 1 + word.char_count() > page_width {
      lines.add("{line}\n")
      line = "     "
    }

    line.add(" {word}")
  }

  "{lines}{line}\n"
}

// The columns and rows that the model takes up. Every picture shows the same ones, so they line up.
type Bounds { first_column: Int, last_column: Int, first_row: Int, last_row: Int }

fn Bounds.around(cells: [Cell]) -> Bounds? {
  columns = cells.map(cell => cell.column)
  rows = cells.map(cell => cell.row)
  Bounds {
    first_column: try columns.min(),
    last_column: try columns.max(),
    first_row: try rows.min(),
    last_row: try rows.max(),
  }
}

fn picture(scene: Scene, layer: Layer, bounds: Bounds) -> Text {
  var text = "   "
  for column in bounds.first_column..=bounds.last_column { text.add("{column + 1}".pad_start(3)) }
  for row in bounds.first_row..=bounds.last_row {
    var line = "  {row_letter(row)} "
    for column in bounds.first_column..=bounds.last_column {
      line.add(cell_text(scene, Cell { column, row, layer }))
    }

    text.add("\n{line.trim_end()}")
  }

  "{text}\n"
}

fn cell_text(scene: Scene, cell: Cell) -> Text {
  match scene.at(cell) {
    :empty => if cell.moved(layers: -1) is some(below)
        and scene.at(below) is :attached(_) | :loose(_) {
      " o "
    } else {
      " · "
    }
    :fresh(_) | :unfilled(_) => " ? "
    :attached(block) => block_text(block, cell, is_loose: false)
    :loose(block) => block_text(block, cell, is_loose: true)
  }
}

fn block_text(block: Block, cell: Cell, is_loose: Bool) -> Text {
  edges = edges_at(block, cell)
  if cell != block.corner { return "{edges.left}{edges.middle}{edges.right}" }
  "{if is_loose { '!' } else { edges.left }}{block.piece.color.letter}{edges.right}"
}
