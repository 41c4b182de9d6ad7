import ./helpers { Handful, Stroke, box_from, box_of, full_box, model_from, model_of }
import ./model { Model }
import ./planner { make_plan }
import ./toy_box { ToyBox, all_pieces }

test "the steps show each layer, its pieces and its problems" {
  model = model_of(["RRR/RRR", "BB.Y/...Y", "GGGG/.....K", "", "W"])
  box = box_of([
    (:red, :two_by_three, 5),
    (:blue, :one_by_one, 2),
    (:yellow, :one_by_two, 1),
    (:green, :one_by_four, 1),
    (:white, :one_by_one, 1),
  ])

  expect booklet(make_plan(model, box)) == """
    BUILDING STEPS
    6 blocks, 1 would fall off, 1 cell unfilled

    Take these out of the box:
      1 × red 2x3 (R)
      1 × yellow 1x2 (Y)
      1 × green 1x4 (G)
      2 × blue 1x1 (B)
      1 × white 1x1 (W)

    {legend}

    STEP 1 OF 4 (layer 1)
         1  2  3  4  5  6
      A ┌R──────┐ ·  ·  ·
      B └───────┘ ·  ·  ·
      1 × red 2x3 (R): A1-B3

    STEP 2 OF 4 (layer 2)
         1  2  3  4  5  6
      A [B][B] o ┌Y┐ ·  ·
      B  o  o  o └─┘ ·  ·
      1 × yellow 1x2 (Y): A4-B4
      2 × blue 1x1 (B): A1, A2
      Hold in place until a later step joins them on: A4-B4

    STEP 3 OF 4 (layer 3)
         1  2  3  4  5  6
      A [G─────────] ·  ·
      B  ·  ·  ·  o  ·  ?
      1 × green 1x4 (G): A1-A4
      Left unfilled: B6

    STEP 4 OF 4 (layer 5)
         1  2  3  4  5  6
      A !W] ·  ·  ·  ·  ·
      B  ·  ·  ·  ·  ·  ·
      1 × white 1x1 (W): A1
      Would fall off: A1

    """
}

expect booklet(make_plan(Model.new(), full_box(1))) == "Nothing has been painted yet.\n"

expect booklet(make_plan(model_of(["R"]), ToyBox.new()))
  .contains("nothing, since no block in it fits")

test "a long list of places is wrapped to fit the paper" {
  text = booklet(make_plan(model_of(["R".repeat(24)]), box_of([(:red, :one_by_one, 24)])))
  expect text.lines().all(line => line.char_count() <= page_width) and text.contains("A23, A24\n")
}

// Reads a place such as "C3-D6" or "E3" as a builder would.
fn cells_named(place: Str, layer: Int) -> List<Cell> {
  corners = place.split('-')
    .map(name => (Int(name[0]) - Int('A'), (name[1..].to_int() else panic("no column")) - 1))
  (first, last) = (corners[0], corners[corners.size - 1])
  var cells = List<Cell>()
  for row in first.0..=last.0 {
    for column in first.1..=last.1 { cells.push(Cell { column, row, layer }) }
  }

  cells
}

// Numbers the blocks that hold together alike, by spreading numbers up and down through the cells.
fn group_numbers(blocks: [List<Cell>]) -> List<Int> {
  var numbers = List.filled_by(blocks.size, index => Int(index)), has_changed = true
  while replace(edit has_changed, false) {
    for a, lower in blocks {
      for b, upper in blocks {
        if numbers[a] != numbers[b]
            and lower.any(cell => cell.moved(layers: 1) is some(above) and upper.has(above)) {
          lowest = min(numbers[a], numbers[b])
          (numbers[a], numbers[b], has_changed) = (lowest, lowest, true)
        }
      }
    }
  }

  numbers
}

// What somebody would have on the table after following the printed words.
type Build {
  taken_out: Map<Text, Int> = Map(),
  used: Map<Text, Int> = Map(),
  blocks: List<List<Cell>> = [],
  warned_of: List<List<Cell>> = [],
  gaps: List<Cell> = [],
}

fn follow(text: Str) -> Build {
  var build = Build {}, layer = -1
  for line in text.replace(",\n      ", ", ").lines() {
    (head, tail) = line.trim().cut(':')
    listed = (tail else "").words().map(word => "{word.trim_suffix(",")}")
    match head.words().list() {
      ["STEP", _, _, _, _, number] =>
        layer = (number.trim_suffix(")").to_int() else panic("no layer")) - 1
      [count, "×", color, size, _] if layer < 0 =>
        build.taken_out["{color} {size}"] = count.to_int() else panic("no count")
      [count, "×", color, size, _] => {
        expect count.to_int() == listed.size
        build.used.get_or_insert("{color} {size}", 0) += listed.size
        build.blocks.append(listed.map(place => cells_named(place, layer)))
      }
      ["Would", "fall", "off"] =>
        build.warned_of.append(listed.map(place => cells_named(place, layer)))
      ["Left", "unfilled"] => build.gaps.append(listed.flat_map(place => cells_named(place, layer)))
      else => {}
    }
  }

  build
}

test "following the printed steps builds the model from the box" (
  strokes: [Stroke],
  handfuls: [Handful],
) {
  (model, box) = (model_from(strokes), box_from(handfuls))
  build = follow(booklet(make_plan(model, box)))
  cells = build.blocks.join([]) + build.gaps
  expect cells.sorted_by(cell => cell.order()) == model.painted_cells()
  expect build.used == build.taken_out
  for piece in all_pieces() {
    expect (build.used.get(piece.label()) else 0) <= box.count(piece)
  }

  // The blocks that have no warning are one whole group, and no other group has more studs.
  numbers = group_numbers(build.blocks)
  var studs = Map<Int, Int>()
  for index, block in build.blocks { studs.get_or_insert(numbers[index], 0) += block.size }
  kept = build.blocks.find_where(block => not build.warned_of.has(block))
  expect (kept is none) == build.blocks.is_empty()
  sculpture = numbers[kept else return]
  expect studs[sculpture] == studs.values().max()
  for index, block in build.blocks {
    expect build.warned_of.has(block) == (numbers[index] != sculpture)
  }
}

test "nobody is told to hold a block that no later step joins on" {
  // The blue block is the whole sculpture, though it's painted above the red one.
  text = booklet(make_plan(model_of(["R", "", "BBBB"]), full_box(1)))
  expect text.ends_with("1 × blue 1x4 (B): A1-A4\n")
}
