import ./helpers {
  Drop, Flip, box_of, color_palettes, full_box, glyphs_of, glyphs_shown, model_of, pixels_of,
  plan_from, unbuilt_plan,
}
import ./model { Model }
import ./paint { Paint, all_paints }

fn picture(side: Side, layers: [Str], size: (Int, Int) = (25, 8)) -> Frame {
  var frame = Frame.new(size)
  scene = Scene.of(unbuilt_plan(model_of(layers), full_box(9)))
  draw(
    edit frame,
    side,
    scene,
    Cell { column: 23, row: 15, layer: 15 },
    is_lit: true,
    palette: :true_color,
  )
  frame
}

fn last_rows(frame: Frame, count: Size) -> List<Text> {
  frame.text().lines().last_items(count).map(line => "{line.trim_end()}")
}

test "the front shows columns, and the side shows rows" {
  stairs = ["RRRR/RRRR", "RRR/RRR", "RR", "R"]
  expect last_rows(picture(:front, stairs), 2) == [" █▄", " ███▄"]
  expect last_rows(picture(:left, stairs), 2) == [" █", " ██"]
}

test "the picture doubles where there's room" {
  expect last_rows(picture(:front, ["RR", "R"], (49, 16)), 2) == [" ██", " ████"]
}

test "the nearest block is seen, unless a loose one flashes through it" {
  scene = Scene.of(unbuilt_plan(model_of(["B/./R/R"]), full_box(1)))
  expect color_seen(:front, scene, 0, 0, is_lit: false) is some(color) and color.red > color.blue
  expect color_seen(:front, scene, 0, 0, is_lit: true) == look.alarm
}

test "an unfilled cell is seen from both sides, and can't be taken for a block or a flash" {
  side = each(Side.all)
  for paint in all_paints() {
    model = model_of(["{paint.letter()}"])
    gap = color_seen(side, Scene.of(unbuilt_plan(model, box_of([]))), 0, 0, is_lit: true)
    block = color_seen(side, Scene.of(unbuilt_plan(model, full_box(1))), 0, 0, is_lit: true)
    expect gap is not none and block is not none
    expect Set.of([gap, block, look.alarm, look.backdrop]).size == 4
  }
}

// `color_seen` is proved, so this is about what becomes of its answers.
test "each pixel shows what's seen there, and is only tinted in the cursor's layer" (
  drops: [Drop],
  flip: Flip,
  side: Side,
  cursor: Cell,
  is_lit: Bool,
  is_doubled: Bool,
) {
  scene = Scene.of(plan_from(drops, flip))
  scale = if is_doubled { 2 } else { 1 }
  var frame = Frame.new((1 + 24 * scale, 8 * scale))
  draw(edit frame, side, scene, cursor, is_lit, :true_color)
  for y, row in pixels_of(glyphs_of(frame), gutter, side.width * scale) {
    for x, pixel in row {
      (across, layer) = (x / scale, 15 - y / scale)
      seen = color_seen(side, scene, across, layer, is_lit) else look.backdrop
      is_at_cursor = across == if side is :front { cursor.column } else { cursor.row }
      color = if layer != cursor.layer {
        seen
      } else if is_at_cursor {
        seen.toward(seen.ink(), 70)
      } else {
        seen.toward(look.white, 14)
      }

      expect pixel == :rgb(color.red, color.green, color.blue)
    }
  }
}

// Has each of these paints at each depth, with nothing in front of it.
fn at_every_depth(side: Side, paints: [Paint]) -> Model {
  var model = Model.new(), spot = 0
  for paint in paints {
    for depth in 0..side.depth {
      model.set(side.cell(spot % side.width, depth, spot / side.width), paint)
      spot += 1
    }
  }

  model
}

fn pixels_shown(
  side: Side,
  scene: Scene,
  cursor: Cell,
  is_lit: Bool,
  palette: ColorSupport,
) -> List<List<tui.Color>> {
  var frame = Frame.new((gutter + side.width, 8))
  draw(edit frame, side, scene, cursor, is_lit, palette)
  pixels_of(glyphs_shown(frame, palette), gutter, side.width)
}

// The harm: a part of the model that can't be told from empty space.
test "no block, gap or flash has a color that empty space has, wherever the cursor is" {
  (palette, side) = (each(color_palettes), each(Side.all))
  (box, is_lit) = each((box_of([]), false), (full_box(99), false), (full_box(99), true))
  nothing = Scene.of(unbuilt_plan(Model.new(), box))
  empty_colors = Set.of(pixels_shown(side, nothing, side.cell(0, 0, 0), is_lit, palette).join([]))

  // There isn't room for all of the paints at once.
  for paints in all_paints().chunks(6) {
    model = at_every_depth(side, paints)
    scene = Scene.of(unbuilt_plan(model, box))
    cells = model.painted_cells()
    for cursor in cells {
      pixels = pixels_shown(side, scene, cursor, is_lit, palette)
      for cell in cells {
        expect not empty_colors.has(pixels[15 - cell.layer][side.across(cell)])
      }
    }
  }
}
