// Draws the model from the front or from the left. Each character is two square pixels, one above
// the other.
import colors { ColorSupport }
import extra/tui { Frame, Style }
import ./look { Tone }
import ./scene { Scene, Spot }
import ./scrolling { first_in_sight }
import ./space { Cell, Layer, column_count, layer_count, row_count }

// `width` is how many cells there are across the picture, and `depth` how many lie behind each
// pixel.
pub table Side | title: Str | width: Size  | depth: Size {
  front        | "Front"    | column_count | row_count
  left         | "Side"     | row_count    | column_count
}

// Room for the mark that points at the cursor's layer.
const gutter = 1

fn Side.cell(self, across: Int, depth: Int, layer: Layer) -> Cell {
  match self {
    :front => Cell { column: across, row: row_count - 1 - depth, layer }
    :left => Cell { column: depth, row: across, layer }
  }
}

fn Side.across(self, cell: Cell) -> Int {
  match self {
    :front => cell.column
    :left => cell.row
  }
}

// `is_solid` is false where the backdrop shows.
type Pixel { color: tui.Color, is_solid: Bool }

pub fn draw(
  edit frame: Frame,
  side: Side,
  scene: Scene,
  cursor: Cell,
  is_lit: Bool,
  palette: ColorSupport,
) {
  scale = if frame.columns >= gutter + 2 * column_count and frame.rows >= layer_count {
    2
  } else {
    1
  }

  first_across = first_in_sight(side.across(cursor), side.width, (frame.columns - gutter) / scale)
  layers_in_sight = min(layer_count, 2 * frame.rows / scale)
  top_layer = first_in_sight(cursor.layer, layer_count, layers_in_sight) + layers_in_sight - 1
  for y in 0..layers_in_sight * scale / 2 {
    (upper, lower) = (top_layer - 2 * y / scale, top_layer - (2 * y + 1) / scale)
    if cursor.layer == upper or cursor.layer == lower { frame.put(0, y, ">", look.plain) }
    for x in 0..(side.width - first_across) * scale {
      across = first_across + x / scale
      top = pixel_at(side, scene, across, upper, cursor, is_lit, palette)
      bottom = pixel_at(side, scene, across, lower, cursor, is_lit, palette)
      put_pair(edit frame, gutter + x, y, top, bottom)
    }
  }
}

// A solid pixel is drawn in the foreground where it can be. Two pixels of different colors need the
// background too, so a terminal with no colors doesn't show the true shape.
fn put_pair(edit frame: Frame, x: Int, y: Int, top: Pixel, bottom: Pixel) {
  if bottom.is_solid and not top.is_solid {
    return frame.put(x, y, "▄", Style { color: bottom.color, background: top.color })
  }

  text = if top.color != bottom.color { "▀" } else if top.is_solid { "█" } else { " " }
  frame.put(x, y, text, Style { color: top.color, background: bottom.color })
}

fn pixel_at(
  side: Side,
  scene: Scene,
  across: Int,
  layer: Layer,
  cursor: Cell,
  is_lit: Bool,
  palette: ColorSupport,
) -> Pixel {
  seen = color_seen(side, scene, across, layer, is_lit)
  if layer == cursor.layer and across == side.across(cursor) {
    return Pixel { color: look.at_cursor(seen).shown(palette), is_solid: true }
  }

  tone = if layer == cursor.layer { look.in_cursor_layer(seen) } else { seen else look.backdrop }
  Pixel { color: tone.shown(palette), is_solid: seen is not none }
}

// The nearest thing along this line of sight, which is darker if it's farther away. A loose block
// flashes through whatever is in front of it.
fn color_seen(side: Side, scene: Scene, across: Int, layer: Layer, is_lit: Bool) -> Tone? {
  claim if is_lit and has_loose(side, scene, across, layer, side.depth) {
    result == look.alarm
  } else {
    shows_nearest(result, side, scene, across, layer, side.depth)
  }

  var nearest: Tone? = none
  for depth in 0..side.depth {
    invariant not (is_lit and has_loose(side, scene, across, layer, depth))
    invariant shows_nearest(nearest, side, scene, across, layer, depth)

    spot = scene.at(side.cell(across, depth, layer))
    if is_lit and spot is :loose(_) { return look.alarm }
    if nearest is none and spot.paint() is some(paint) {
      color = if spot is :unfilled(_) { look.of_gap(paint) } else { look.of_paint(paint) }
      nearest = look.at_depth(color, depth, side.depth)
    }
  }

  nearest
}

// How many cells are between the viewer and this one.
spec fn distance(side: Side, cell: Cell) -> Int {
  if side is :front { row_count - 1 - cell.row } else { cell.column }
}

// The cell is one of the first `reach` along this line of sight.
spec fn is_in_sight(side: Side, cell: Cell, across: Int, layer: Layer, reach: Int) -> Bool {
  cell.layer == layer
    and across == (if side is :front { cell.column } else { cell.row })
    and distance(side, cell) < reach
}

spec fn has_loose(side: Side, scene: Scene, across: Int, layer: Layer, reach: Int) -> Bool {
  any cell: Cell {
    is_in_sight(side, cell, across, layer, reach) and scene.at(cell) is :loose(_)
  }
}

// `seen` is the color of the nearest cell that isn't empty, or none if they all are.
spec fn shows_nearest(
  seen: Tone?,
  side: Side,
  scene: Scene,
  across: Int,
  layer: Layer,
  reach: Int,
) -> Bool {
  if seen is some(color) {
    any cell: Cell {
      is_in_sight(side, cell, across, layer, reach)
        and is_clear(side, scene, across, layer, distance(side, cell))
        and tone_up_close(scene.at(cell)) is some(own)
        and color == darkened(own, distance(side, cell), side)
    }
  } else {
    is_clear(side, scene, across, layer, reach)
  }
}

spec fn is_clear(side: Side, scene: Scene, across: Int, layer: Layer, reach: Int) -> Bool {
  every cell: Cell {
    if is_in_sight(side, cell, across, layer, reach) { scene.at(cell) is :empty }
  }
}

// What a spot looks like with no distance to darken it.
spec fn tone_up_close(spot: Spot) -> Tone? {
  match spot {
    :empty => none
    :unfilled(paint) => look.of_gap(paint)
    :fresh(paint) => look.of_paint(paint)
    :attached(block) | :loose(block) => look.of_paint(:only(block.piece.color))
  }
}

// The far side of the space is halfway to black. This doesn't use `look.at_depth`, which it checks.
spec fn darkened(tone: Tone, cells_away: Int, side: Side) -> Tone {
  tone.toward(look.black, 50 * cells_away / side.depth)
}
