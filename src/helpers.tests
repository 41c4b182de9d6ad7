// Short ways to write models, boxes and blocks in tests.
import colors { ColorSupport }
import extra/tui { Frame, Style }
import ./block { Block, columns_of, fits_in_space, rows_of }
import ./booklet { booklet }
import ./built { Built }
import ./model { Model }
import ./paint { Color, Paint, all_paints }
import ./plan { Plan }
import ./planner { make_plan }
import ./project { Project }
import ./space { Cell, column_count, layer_count, row_count }
import ./toy_box { Count, Piece, Shape, ToyBox, all_pieces }

pub const red_1x1 = Piece { shape: :one_by_one, color: :red }
pub const blue_2x4 = Piece { shape: :two_by_four, color: :blue }

// Each layer is its rows of paint letters, with a slash between rows.
pub fn model_of(layers: [Str]) -> Model {
  var model = Model.new()
  for layer, picture in layers {
    for row, letters in picture.split('/').list() {
      for column, letter in letters.char_list() {
        model.set(
          Cell { column, row, layer },
          all_paints().first_where(paint => paint.letter() == letter),
        )
      }
    }
  }

  model
}

pub fn box_of(counts: [(Color, Shape, Count)]) -> ToyBox {
  var box = ToyBox.new()
  for (color, shape, count) in counts { box.set(Piece { shape, color }, count) }
  box
}

// `corner` is a column, a row and a layer, and `size` is columns and rows.
pub fn block_at(corner: (Int, Int, Int), size: (Int, Int), color: Color = :red) -> Block {
  is_turned = size.1 > size.0
  shape = Shape.all.first_where(
    shape => (columns_of(shape, is_turned), rows_of(shape, is_turned)) == size
  )
  Block {
    piece: Piece { shape: shape else panic("there's no such shape"), color },
    corner: Cell { column: corner.0, row: corner.1, layer: corner.2 },
    is_turned,
  }
}

// A box with this many of every piece.
pub fn full_box(count: Count) -> ToyBox {
  var box = ToyBox.new()
  for piece in all_pieces() { box.set(piece, count) }
  box
}

pub fn solid(columns: Size, rows: Size, layers: Size, letter: Str = "R") -> Model {
  picture = List.filled(rows, letter.repeat(columns)).join("/")
  model_of(List.filled(layers, picture[..]))
}

// The plan, and the printed steps, with nothing built.
pub fn unbuilt_plan(model: Model, box: ToyBox) -> Plan { make_plan(model, box, Built.nothing()) }

pub fn unbuilt_booklet(plan: Plan) -> Text { booklet(plan, Built.nothing()) }

// The whale, with its first three steps built.
pub fn half_whale() -> Project {
  whale = Project.whale()
  Project { ..whale, built: Built.up_to(unbuilt_plan(whale.model, whale.box), 2) }
}

// A stroke of paint, and some pieces, for generated tests. They're drawn from a small corner of the
// space and from few colors, so that they meet.
pub data Stroke {
  column: Small,
  row: Small,
  layer: Few,
  columns: Small,
  rows: Few,
  layers: Few,
  ink: Ink,
}

pub data Handful { shape: Shape, is_red: Bool, count: Small }
pub type Small = Int where 0 <= it <= 6
pub type Few = Int where 0 <= it <= 2
pub type Ink = red | blue | any_color | eraser

table paint_of(ink: Ink) -> Paint? {
  :red       => Paint.only(:red)
  :blue      => Paint.only(:blue)
  :any_color => Paint.any_color
  :eraser    => none
}

pub fn model_from(strokes: [Stroke]) -> Model {
  var model = Model.new()
  for stroke in strokes {
    for layer in stroke.layer..=stroke.layer + stroke.layers {
      for row in stroke.row..=stroke.row + stroke.rows {
        for column in stroke.column..=stroke.column + stroke.columns {
          model.set(Cell { column, row, layer }, paint_of(stroke.ink))
        }
      }
    }
  }

  model
}

pub fn box_from(handfuls: [Handful]) -> ToyBox {
  box_of(
    handfuls.map(each => (if each.is_red { Color.red } else { Color.blue }, each.shape, each.count))
  )
}

// A block that's dropped near the others, or just the paint for one. These make plans with every
// color and every kind of problem, much faster than the planner does.
pub data Drop {
  piece: Piece,
  column: Small,
  row: Small,
  layer: Few,
  is_turned: Bool,
  kind: DropKind,
}

pub type DropKind = block | block_on_any_color | higher_block | gap | gap_of_any_color

// Which way round the drops go on each axis, so that they reach every corner of the space.
pub data Flip { columns: Bool, rows: Bool, layers: Bool }

// A drop is skipped if it would leave the space, or land on another.
pub fn plan_from(drops: [Drop], flip: Flip) -> Plan {
  var model = Model.new(), blocks = List<Block>()
  for drop in drops {
    (piece, is_turned) = (drop.piece, drop.is_turned)
    layer = drop.layer + if drop.kind is :higher_block { 2 } else { 0 }
    corner = Cell.at(
      if flip.columns {
        column_count - drop.column - columns_of(piece.shape, is_turned)
      } else {
        drop.column
      },
      if flip.rows { row_count - drop.row - rows_of(piece.shape, is_turned) } else { drop.row },
      if flip.layers { layer_count - 1 - layer } else { layer },
    ) else continue
    if not fits_in_space(piece.shape, corner, is_turned) { continue }
    block = Block { piece, corner, is_turned }
    if block.cells().any(cell => model.paint_at(cell) is not none) { continue }

    takes_any = drop.kind is :block_on_any_color | :gap_of_any_color
    for cell in block.cells() {
      model.set(cell, if takes_any { Paint.any_color } else { Paint.only(piece.color) })
    }

    if not (drop.kind is :gap | :gap_of_any_color) { blocks.push(block) }
  }

  Plan.new(model, full_box(999), blocks.sorted_by(block => block.corner.order()))
}

// The left, middle and right of a cell's share of the outline around these cells.
pub fn outline_at(cells: [Cell], cell: Cell) -> (Char, Char, Char) {
  [ends_left, ends_right, ends_back, ends_front] = [(-1, 0), (1, 0), (0, -1), (0, 1)].map(
    ((columns, rows)) => not (cell.moved(columns, rows) is some(next) and cells.has(next))
  ) else panic("a cell has four sides")
  (left, line, right) = match (ends_back, ends_front) {
    (true, true) => ('[', '─', ']')
    (true, false) => ('┌', '─', '┐')
    (false, true) => ('└', '─', '┘')
    (false, false) => ('│', ' ', '│')
  }

  (if ends_left { left } else { line }, line, if ends_right { right } else { line })
}

pub data Glyph { char: Char, style: Style }

// What's on the screen, by row and then by column.
pub fn glyphs_of(frame: Frame) -> List<List<Glyph>> {
  frame.runs().map(runs => {
    var row =
      runs.flat_map(run => run.text.char_list().map(char => Glyph { char, style: run.style }))
    row.grow_to(frame.columns, Glyph { char: ' ', style: Style {} })
    row
  })
}

pub const color_palettes: [ColorSupport; 3] = [:ansi16, :ansi256, :true_color]

// What a terminal with this palette shows, once it has been sent the frame.
pub fn glyphs_shown(frame: Frame, palette: ColorSupport) -> List<List<Glyph>> {
  var display = tui.Display.new(tui.Modes { palette })
  var terminal = tui.Pane.new(frame.columns, frame.rows, 0)
  _ = terminal.push(display.draw(frame))
  glyphs_of(terminal.frame(0))
}

pub fn Glyph.is_visible(self) -> Bool { @style.color != @style.background }

// The colors of a side view, from the top down. A character is two pixels, one above the other.
pub fn pixels_of(rows: [List<Glyph>], first_column: Size, width: Size) -> List<List<tui.Color>> {
  var pixels = List<List<tui.Color>>()
  for row in rows {
    for is_upper in [true, false] {
      pixels.push(row[first_column..first_column + width].map(glyph => {
        is_ink = if is_upper { glyph.char is '▀' | '█' } else { glyph.char is '▄' | '█' }
        if is_ink { glyph.style.color } else { glyph.style.background }
      }))
    }
  }

  pixels
}
