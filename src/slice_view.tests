import extra/tui
import ./helpers {
  Drop, Flip, block_at, color_palettes, full_box, glyphs_of, glyphs_shown, model_of, outline_at,
  plan_from,
}
import ./paint { Color }
import ./plan { Plan }

// The text and the background that a cell should have, going by the plan and not by the scene.
fn expected_tile(plan: Plan, cell: Cell, is_lit: Bool) -> (Text, look.Tone) {
  if plan.blocks.find_where(block => block.covers(cell)) is some(index) {
    if is_lit and plan.is_loose(index) { return ("!!", look.alarm) }
    (left, _, right) = outline_at(plan.blocks[index].cells(), cell)
    return ("{left}{right}", look.of_paint(:only(plan.blocks[index].piece.color)))
  }

  if plan.model.paint_at(cell) is some(paint) { return ("{paint.letter()}?", look.of_gap(paint)) }
  is_over_paint = cell.moved(layers: -1) is some(below) and plan.model.paint_at(below) is not none
  (if is_over_paint { "o " } else { "· " }, look.backdrop)
}

test "each cell shows its block, its flash or its gap" (drops: [Drop], flip: Flip, is_lit: Bool) {
  plan = plan_from(drops, flip)
  scene = Scene.of(plan)
  for layer in Set.of(plan.model.painted_cells().map(cell => cell.layer)) {
    var frame = Frame.new((50, 17))
    draw(
      edit frame,
      scene,
      Cell { column: 0, row: 0, layer },
      is_lit,
      :true_color,
      shows_cursor: false,
    )
    glyphs = glyphs_of(frame)
    for cell in cells_in(layer) {
      (text, background) = expected_tile(plan, cell, is_lit)
      left = glyphs[1 + cell.row][2 + 2 * cell.column]
      right = glyphs[1 + cell.row][3 + 2 * cell.column]
      expect "{left.char}{right.char}" == text
      expect left.style.background == :rgb(background.red, background.green, background.blue)
    }
  }
}

type SliceColumns = Int where 4 <= it <= 52
type SliceRows = Int where 2 <= it <= 19

test "the rulers name the cursor's cell, however far the slice has scrolled" (
  cursor: Cell,
  columns: SliceColumns,
  rows: SliceRows,
) {
  var frame = Frame.new((columns, rows))
  draw(
    edit frame,
    Scene.of(plan_from([], Flip { columns: false, rows: false, layers: false })),
    cursor,
    is_lit: false,
    palette: :true_color,
  )
  glyphs = glyphs_of(frame)
  y = glyphs.find_where(row => row.any(glyph => glyph.char == '>')) else panic("no cursor")
  x = glyphs[y].find_where(glyph => glyph.char == '>') else panic("no cursor")
  expect "{glyphs[y][0].char}{glyphs[0][x].char}{glyphs[0][x + 1].char}".trim() == cursor.name()
}

// Layer 1 has a row of attached blocks, one of loose blocks, one of gaps and one of fresh paint,
// each in every color.
fn every_kind_of_spot() -> Scene {
  rows = "ROYGBPNKEW/ROYGBPNKEW/ROYGBPNKEW*"
  var blocks: List<Block> = [block_at((0, 0, 1), (10, 1))]
  for column, color in Color.all {
    for row in 0..2 { blocks.push(block_at((column, row, 0), (1, 1), color)) }
  }

  plan = Plan.new(model_of([rows, "RRRRRRRRRR"]), full_box(2), blocks)
  Scene.with_changes(plan, model_of(["{rows}/ROYGBPNKEW*", "RRRRRRRRRR"]))
}

// Adds a color to a legend, where it mustn't have another meaning.
fn add_meaning(edit legend: Map<tui.Color, Text>, color: tui.Color, meaning: Str) {
  expect legend.get_or_insert(color, meaning) == meaning
}

// The harm: a mark that can't be read, or one paint that's taken for another.
test "every mark differs from its background, and no color stands for two things" {
  palette = each(color_palettes)
  scene = every_kind_of_spot()
  var backgrounds = Map<tui.Color, Text>(), rings = Map<tui.Color, Text>()
  for (layer, is_lit) in [(0, false), (0, true), (1, false)] {
    for cursor in cells_in(layer).filter(cell => cell.row <= 3 and cell.column <= 11) {
      var frame = Frame.new((50, 17))
      draw(edit frame, scene, cursor, is_lit, palette)
      glyphs = glyphs_shown(frame, palette)
      for cell in cells_in(layer) {
        glyph = glyphs[1 + cell.row][2 + 2 * cell.column]
        expect glyph.is_visible()
        meaning = if glyph.char == '!' {
          "flash"
        } else {
          scene.at(cell).paint()?.name() else "empty"
        }

        add_meaning(edit backgrounds, glyph.style.background, meaning)
        if glyph.char == 'o' and scene.at(Cell { ..cell, layer: 0 }).paint() is some(below) {
          add_meaning(edit rings, glyph.style.color, below.name())
        }
      }
    }
  }

  expect Set.of(backgrounds.values()).size == 13 and Set.of(rings.values()).size == 11
}
