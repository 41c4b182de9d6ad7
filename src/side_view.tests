import ./helpers { box_of, full_box, model_of }
import ./paint { all_paints }
import ./planner { make_plan }

fn picture(side: Side, layers: [Str], size: (Int, Int) = (25, 8)) -> Frame {
  var frame = Frame.new(size)
  scene = Scene.of(make_plan(model_of(layers), full_box(9)))
  draw(edit frame, side, scene, Cell { column: 23, row: 15, layer: 15 }, is_lit: true)
  frame
}

fn last_rows(frame: Frame, count: Size) -> List<Text> {
  frame.text().lines().last_items(count).map(line => "{line.trim_end()}")
}

test "the front shows columns, and the side shows rows" {
  stairs = ["RRRR/RRRR", "RRR/RRR", "RR", "R"]
  expect last_rows(picture(:front, stairs), 2) == [" █▄", " ███▄"]
  expect last_rows(picture(:left, stairs), 2) == [" █", " ██"]
}

test "the picture doubles where there's room" {
  expect last_rows(picture(:front, ["RR", "R"], (49, 16)), 2) == [" ██", " ████"]
}

test "the nearest block is seen, unless a loose one flashes through it" {
  scene = Scene.of(make_plan(model_of(["B/./R/R"]), full_box(1)))
  expect color_seen(:front, scene, 0, 0, is_lit: false) is some(color) and color.red > color.blue
  expect color_seen(:front, scene, 0, 0, is_lit: true) == look.alarm
}

test "an unfilled cell is seen from both sides, and can't be taken for a block or a flash" {
  side = each(Side.all)
  for paint in all_paints() {
    model = model_of(["{paint.letter()}"])
    gap = color_seen(side, Scene.of(make_plan(model, box_of([]))), 0, 0, is_lit: true)
    block = color_seen(side, Scene.of(make_plan(model, full_box(1))), 0, 0, is_lit: true)
    expect gap is not none and block is not none
    expect Set.of([gap, block, look.alarm, look.backdrop]).size == 4
  }
}
