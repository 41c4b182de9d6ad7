import ./helpers {
  Drop, Few, Flip, Handful, Small, Stroke, block_at, box_from, box_of, full_box, model_from,
  model_of, outline_at, plan_from, unbuilt_booklet, unbuilt_plan,
}
import ./model { Model }
import ./paint { Color }
import ./project { Project }
import ./toy_box { ToyBox, all_pieces }

test "the steps show each layer, its pieces and its problems" {
  model = model_of(["RRR/RRR", "BB.Y/...Y", "GGGG/.....K", "", "W"])
  box = box_of([
    (:red, :two_by_three, 5),
    (:blue, :one_by_one, 2),
    (:yellow, :one_by_two, 1),
    (:green, :one_by_four, 1),
    (:white, :one_by_one, 1),
  ])

  expect unbuilt_booklet(unbuilt_plan(model, box)) == """
    BUILDING STEPS
    6 blocks, 1 would fall off, 1 cell unfilled

    Take these out of the box:
      1 × red 2x3 (R)
      1 × yellow 1x2 (Y)
      1 × green 1x4 (G)
      2 × blue 1x1 (B)
      1 × white 1x1 (W)

    {legend}

    STEP 1 OF 4 (layer 1)
         1  2  3  4  5  6
      A ┌R──────┐ ·  ·  ·
      B └───────┘ ·  ·  ·
      1 × red 2x3 (R): A1-B3

    STEP 2 OF 4 (layer 2)
         1  2  3  4  5  6
      A [B][B] o ┌Y┐ ·  ·
      B  o  o  o └─┘ ·  ·
      1 × yellow 1x2 (Y): A4-B4
      2 × blue 1x1 (B): A1, A2
      Hold in place until a later step joins them on: A4-B4

    STEP 3 OF 4 (layer 3)
         1  2  3  4  5  6
      A [G─────────] ·  ·
      B  ·  ·  ·  o  ·  ?
      1 × green 1x4 (G): A1-A4
      Left unfilled: B6

    STEP 4 OF 4 (layer 5)
         1  2  3  4  5  6
      A !W] ·  ·  ·  ·  ·
      B  ·  ·  ·  ·  ·  ·
      1 × white 1x1 (W): A1
      Would fall off: A1

    """
}

expect unbuilt_booklet(unbuilt_plan(Model.new(), full_box(1))) == "Nothing has been painted yet.\n"

expect unbuilt_booklet(unbuilt_plan(model_of(["R"]), ToyBox.new()))
  .contains("nothing, since no block in it fits")

test "a long list of places is wrapped to fit the paper" {
  text =
    unbuilt_booklet(unbuilt_plan(model_of(["R".repeat(24)]), box_of([(:red, :one_by_one, 24)])))
  expect text.lines().all(line => line.char_count() <= page_width) and text.contains("A23, A24\n")
}

test "nobody is told to hold a block that no later step joins on" {
  // The blue block is the whole sculpture, though it's painted above the red one.
  text = unbuilt_booklet(unbuilt_plan(model_of(["R", "", "BBBB"]), full_box(1)))
  expect text.ends_with("1 × blue 1x4 (B): A1-A4\n")
}

// Reads a place such as "C3-D6" or "E3" as a builder would.
fn cells_named(place: Str, layer: Int) -> List<Cell> {
  corners = place.split('-')
    .map(name => (Int(name[0]) - Int('A'), (name[1..].to_int() else panic("no column")) - 1))
  (first, last) = (corners[0], corners[corners.size - 1])
  var cells = List<Cell>()
  for row in first.0..=last.0 {
    for column in first.1..=last.1 { cells.push(Cell { column, row, layer }) }
  }

  cells
}

// Numbers the blocks that hold together alike, by spreading numbers up and down through the cells.
fn group_numbers(blocks: [List<Cell>]) -> List<Int> {
  var numbers = List.filled_by(blocks.size, index => Int(index)), has_changed = true
  while replace(edit has_changed, false) {
    for a, lower in blocks {
      for b, upper in blocks {
        if numbers[a] != numbers[b]
            and lower.any(cell => cell.moved(layers: 1) is some(above) and upper.has(above)) {
          lowest = min(numbers[a], numbers[b])
          (numbers[a], numbers[b], has_changed) = (lowest, lowest, true)
        }
      }
    }
  }

  numbers
}

// A block as the words describe it.
type Laid { color: Color, size: Text, cells: List<Cell> }

// What somebody would have on the table after following the printed steps.
type Build {
  taken_out: Map<Text, Int> = Map(),
  used: Map<Text, Int> = Map(),
  used_in_unbuilt_steps: Map<Text, Int> = Map(),
  // Each step's heading, and its layer.
  steps: List<(Text, Int)> = [],
  // The layers whose steps are headed "built".
  built_layers: List<Int> = [],
  blocks: List<Laid> = [],
  warned_of: List<List<Cell>> = [],
  held_in_place: List<List<Cell>> = [],
  gaps: List<Cell> = [],
  // The three characters that the pictures have for each cell, going by their rulers.
  drawn: Map<Cell, Text> = Map(),
}

fn number(word: Str) -> Int { word.to_int() else panic("{word} isn't a number") }

fn follow(text: Str) -> Build {
  var build = Build {}, layer = -1, ruler = List<(Int, Int)>()
  for line in text.replace(",\n      ", ", ").lines() {
    (head, tail) = line.trim().cut(':')
    listed = (tail else "").words().map(word => "{word.trim_suffix(",")}")
    match head.words().list() {
      ["STEP", step, "OF", last, "(layer", height] => {
        layer = number(height.trim_suffix(")")) - 1
        build.steps.push(("{step} of {last}", layer))
      }
      ["STEP", step, "OF", last, "(layer", height, "built"] => {
        layer = number(height.trim_suffix("),")) - 1
        build.steps.push(("{step} of {last}", layer))
        build.built_layers.push(layer)
      }
      [count, "×", name, size, letter] => {
        color = Color.from_name(name) else panic("there's no such color")
        expect letter == "({color.letter})"
        if layer < 0 {
          build.taken_out.get_or_insert("{name} {size}", 0) += number(count)
          continue
        }

        expect number(count) == listed.size
        build.used.get_or_insert("{name} {size}", 0) += listed.size
        if not build.built_layers.has(layer) {
          build.used_in_unbuilt_steps.get_or_insert("{name} {size}", 0) += listed.size
        }

        build.blocks.append(listed.map(place => Laid {
          color,
          size,
          cells: cells_named(place, layer),
        }))
      }
      ["Would", "fall", "off"] =>
        build.warned_of.append(listed.map(place => cells_named(place, layer)))
      ["Hold", "in", "place", ..] =>
        build.held_in_place.append(listed.map(place => cells_named(place, layer)))
      ["Left", "unfilled"] => build.gaps.append(listed.flat_map(place => cells_named(place, layer)))
      [] => {}
      _ if layer < 0 => {}
      [first, ..] if first[0].is_digit() => ruler = read_ruler(line)
      [letter, ..] => {
        chars = "{line}  ".char_list()
        for (column, at) in ruler {
          var three = ""
          for char in chars[at - 1..at + 2] { three.push_char(char) }
          build.drawn[cells_named("{letter}{column}", layer)[0]] = three
        }
      }
    }
  }

  build
}

// Each column's number, and where its last digit is in the line.
fn read_ruler(line: Str) -> List<(Int, Int)> {
  var ruler = List<(Int, Int)>()
  for at in 1..line.size {
    if line[at] != ' ' and (line.get(at + 1) else ' ') == ' ' {
      ruler.push((number(line[at - 1..at + 1].trim()), at))
    }
  }

  ruler
}

// Judges the text by the model, the box and the number of built layers alone.
fn expect_to_build(text: Str, model: Model, box: ToyBox, built_height: Int = 0) {
  build = follow(text)
  expect text.lines().all(line => line.char_count() <= page_width)
  expect_right_pieces(build, model, box)
  expect_right_warnings(build)
  expect_right_pictures(build, model)

  var layers = model.painted_cells().map(cell => Int(cell.layer))
  layers.dedup()
  expect build.steps == List.filled_by(layers.size, at => ("{at + 1} of {layers.size}", layers[at]))
  expect build.built_layers == layers.filter(layer => layer < built_height)
  if layers.is_empty() { return }
  expect text.lines()[1] == summary_of(build)
  expect text.contains("nothing, since every step is built") == (build.built_layers == layers)
}

fn expect_right_pieces(build: Build, model: Model, box: ToyBox) {
  cells = build.blocks.flat_map(block => block.cells) + build.gaps
  expect cells.sorted_by(cell => cell.order()) == model.painted_cells()
  expect build.used_in_unbuilt_steps == build.taken_out
  for piece in all_pieces() {
    expect (build.used.get(piece.label()) else 0) <= box.count(piece)
  }

  for block in build.blocks {
    columns = Set.of(block.cells.map(cell => cell.column)).size
    rows = Set.of(block.cells.map(cell => cell.row)).size
    expect block.size == "{min(columns, rows)}x{max(columns, rows)}"
    for cell in block.cells {
      expect model.paint_at(cell) == :only(block.color) or model.paint_at(cell) == :any_color
    }
  }
}

fn expect_right_warnings(build: Build) {
  // In this order, the first block of the most studs is the one that wins a tie.
  blocks = build.blocks.map(block => block.cells).sorted_by(cells => cells[0].order())
  numbers = group_numbers(blocks)
  var studs = Map<Int, Int>()
  for index, block in blocks { studs.get_or_insert(numbers[index], 0) += block.size }
  sculpture = numbers.first_where(group => studs[group] == studs.values().max())

  filled = Set.of(blocks.join([]))
  in_midair = left_in_midair(blocks.filter(block => not build.warned_of.has(block)))
  var loose = List<List<Cell>>(), to_hold = List<List<Cell>>()
  for index, block in blocks {
    is_on_table = block[0].layer == blocks[0][0].layer
    if numbers[index] != sculpture {
      loose.push(block)
    } else if in_midair.has(block)
        or (not is_on_table and not touches(block, filled, -1) and touches(block, filled, 1)) {
      to_hold.push(block)
    }
  }

  expect build.warned_of == loose
  expect build.held_in_place == to_hold
}

// Of these blocks, which are in order from the bottom up, those that hold together with none in the
// lowest layer when their own step is done.
fn left_in_midair(sculpture: [List<Cell>]) -> List<List<Cell>> {
  sculpture.chunks_by(block => block[0].layer).flat_map(step => {
    laid = sculpture.filter(block => block[0].layer <= step[0][0].layer)
    numbers = group_numbers(laid)
    standing = numbers[..laid.count(block => block[0].layer == laid[0][0].layer)]
    step.filter(block => laid.find(block) is some(index) and not standing.has(numbers[index]))
  })
}

fn touches(cells: [Cell], filled: Set<Cell>, layers: Int) -> Bool {
  cells.any(cell => cell.moved(layers: layers) is some(next) and filled.has(next))
}

fn expect_right_pictures(build: Build, model: Model) {
  expect model.painted_cells().all(cell => build.drawn.has(cell))
  filled = Set.of(build.blocks.flat_map(block => block.cells))
  for cell, drawn in build.drawn {
    expect drawn
      == if build.blocks.first_where(block => block.cells.has(cell)) is some(block) {
        drawing_of(block, cell, is_loose: build.warned_of.has(block.cells))
      } else if build.gaps.has(cell) {
        " ? "
      } else if touches([cell], filled, -1) {
        " o "
      } else {
        " · "
      }
  }
}

// A block has its letter in its first cell, and a line on each side where it ends.
fn drawing_of(block: Laid, cell: Cell, is_loose: Bool) -> Text {
  (left, line, right) = outline_at(block.cells, cell)
  if cell != block.cells[0] { return "{left}{line}{right}" }
  "{if is_loose { '!' } else { left }}{block.color.letter}{right}"
}

fn summary_of(build: Build) -> Text {
  (loose, gaps) = (build.warned_of.size, build.gaps.size)
  var parts: List<Text> = [build.blocks.size.with_noun("block")]
  if loose > 0 { parts.push("{loose} would fall off") }
  if gaps > 0 { parts.push("{gaps.with_noun("cell")} unfilled") }
  if parts.size == 1 { parts.push("and it holds together!") }
  parts.join(", ")
}

test "following the printed steps builds the model from the box" (
  strokes: [Stroke],
  handfuls: [Handful],
) {
  (model, box) = (model_from(strokes), box_from(handfuls))
  expect_to_build(unbuilt_booklet(unbuilt_plan(model, box)), model, box)
}

test "the steps are right for any plan, in any corner of the space" (drops: [Drop], flip: Flip) {
  plan = plan_from(drops, flip)
  expect_to_build(unbuilt_booklet(plan), plan.model, plan.box)
}

// A short red block, to go under a roof that stands on one tower.
type Brick { column: Small, row: Few, layer: Small, extra_studs: Few, is_turned: Bool }
type Bricks = List<Brick> where 20 <= it.size <= 50

test "the steps are right for a tall, crowded plan, whose parts hang from later layers" (
  bricks: Bricks,
) {
  var model = Model.new(), blocks = List<Block>()
  tower = List.filled_by(7, layer => block_at((0, 0, layer), (1, 1)))
  roof = block_at((0, 0, 7), (8, 2))
  dropped = bricks.map(brick => {
    length = 1 + brick.extra_studs
    size = if brick.is_turned { (1, length) } else { (length, 1) }
    block_at((brick.column, brick.row, brick.layer), size)
  })

  for block in [roof] + tower + dropped {
    if blocks.any(other => other.collides_with(block)) { continue }
    for cell in block.cells() { model.set(cell, :only(:red)) }
    blocks.push(block)
  }

  expect_to_build(unbuilt_booklet(Plan.in_order(model, full_box(99), blocks)), model, full_box(99))
}

test "following the printed steps builds the whale" {
  whale = Project.whale()
  expect_to_build(unbuilt_booklet(unbuilt_plan(whale.model, whale.box)), whale.model, whale.box)
}

test "built steps are still given, and only the others need pieces" (
  drops: [Drop],
  flip: Flip,
  choice: u8,
) {
  plan = plan_from(drops, flip)
  steps = steps_of(plan)
  if steps.is_empty() { return }
  layer = steps[choice % steps.size].layer
  expect_to_build(booklet(plan, Built.up_to(plan, layer)), plan.model, plan.box, layer + 1)
}

test "if every piece is built in, an unbuilt step says that nothing fits" {
  plan = unbuilt_plan(model_of(["R", "B"]), box_of([(:red, :one_by_one, 1)]))
  expect booklet(plan, Built.up_to(plan, 0)).contains("nothing, since no block in it fits")
}
