import ./helpers { box_of, half_whale, model_of, red_1x1, unbuilt_booklet }
import ./keyboard {
  backspace, box_to_paint, box_to_steps, delete, down, enter, left, next_step, page_down, page_up,
  paint_to_box, paint_to_steps, right, space_bar, steps_to_paint, up,
}
import ./model { Model }
import ./paint { Paint }
import ./project { Project }
import ./sitting { Sitting, screen_after }
import ./space { Cell, cells_in }
import ./steps { steps_of }

test "space paints with the chosen color, and x erases" {
  var sitting = Sitting.open(Project {})
  screen =
    sitting.press("{space_bar}{right}1{space_bar}{right}{space_bar}x{right}A{space_bar}{down}")
  expect sitting.app.model.paint_at(Cell { column: 11, row: 7, layer: 0 }) == :only(:blue)
  expect screen.contains("· B?R?· *?·") and screen.contains("[a any color]")
}

test "space erases once the eraser is chosen" {
  var sitting = Sitting.open(Project {})
  _ = sitting.press("{space_bar}e{space_bar}")
  expect sitting.app.model == Model.new()
}

test "Backspace and Delete erase, and = goes up a layer or adds to a count, as + does" {
  var sitting = Sitting.open(Project {})
  _ = sitting.press("{space_bar}{right}{space_bar}{right}{space_bar}")
  expect sitting.painted() == ["H12", "H13", "H14"]
  _ = sitting.press("{backspace}{left}{delete}")
  expect sitting.painted() == ["H12"]
  expect sitting.press("=").contains("Layer 2 of 16")
  expect sitting.after("{paint_to_box}==") == (red_1x1, 2)
}

test "the layer below shows through" {
  screen = screen_after("{space_bar}+{right}")
  expect screen.contains("Layer 2 of 16") and screen.contains("· o ><·")
}

test "the cursor stops at the edges" {
  var sitting = Sitting.open(Project {})
  _ = sitting.press("{left}{up}-".repeat(30))
  expect sitting.app.cursor == Cell { column: 0, row: 0, layer: 0 }
  _ = sitting.press("{right}{down}+".repeat(30))
  expect sitting.app.cursor == Cell { column: 23, row: 15, layer: 15 }
}

test "a small terminal scrolls to keep the cursor in sight" {
  expect screen_after(each("{left}{up}", "{right}{down}").repeat(30), (30, 12)).contains("><")
}

test "blocks are outlined, and a cell that's left over is marked" {
  box = box_of([(:red, :two_by_three, 1), (:blue, :one_by_two, 1), (:green, :one_by_two, 1)])
  var sitting = Sitting.open(Project { model: model_of(["RRRBBY/RRRG/...G"]), box })
  screen = sitting.wait(600ms)  // Loose blocks show their outlines between flashes.
  expect screen.contains("A ┌────┐[──]Y?·")
  expect screen.contains("B └────┘┌┐·")
  expect screen.contains("C · · · └┘·")
  expect screen.contains("3 blocks, 2 would fall off, 1 cell unfilled")
}

test "a loose part is lit up until it's bridged" {
  box = box_of([(:red, :one_by_four, 1), (:blue, :one_by_two, 2)])
  var sitting = Sitting.open(Project { model: model_of(["RRRRBB"]), box })
  screen = sitting.press(up.repeat(7) + left.repeat(7))
  expect screen.contains("A [──────]><!!·")
    and screen.contains("A5: blue 1x2, which would fall off")

  bridged = sitting.press("+{space_bar}{left}{space_bar}-{down}")
  expect bridged.contains("A [──────][──]·")
    and bridged.contains("3 blocks, and it holds together!")
}

test "the slice and both side views fit on a standard terminal" {
  screen = screen_after(space_bar)
  expect screen.contains("Front")
    and screen.contains("Side")
    and screen.contains("P " + "· ".repeat(24))
}

test "the pen draws as it moves, until it's lifted or the layer changes" {
  var sitting = Sitting.open(Project {})
  _ = sitting.press("d{right}{right}d{down}d+{left}")
  expect sitting.painted() == ["H12", "H13", "H14", "I14"]
}

test "the mirror paints both sides, and one undo takes both back" {
  var sitting = Sitting.open(Project {})
  expect sitting.press("m{up}{space_bar}").contains("mirror on")
  expect sitting.painted() == ["G12", "J12"]
  expect sitting.press("+u").contains("Layer 1 of") and sitting.app.model == Model.new()
}

test "a fill and a copy can be undone and redone, until something else is painted" {
  var sitting = Sitting.open(Project {})
  for (keys, painted) in [("f", 384), ("+c", 768), ("uu", 0), ("r", 384), ("xr", 383)] {
    _ = sitting.press(keys)
    expect sitting.app.model.painted_cells().size == painted
  }
}

test "n visits each problem in turn" {
  box = box_of([(:red, :one_by_four, 1), (:blue, :one_by_one, 1)])
  var sitting = Sitting.open(Project { model: model_of(["RRRR", "Y", "..B"]), box })
  gap = "A1: yellow, and no block is left that fits"
  for status in [gap, "A3: blue 1x1, which would fall off", gap] {
    expect sitting.press("n").contains(status)
  }
}

test "n finds a gap that was painted too lately for the plan" {
  var sitting = Sitting.open(Project {})
  screen = sitting.tap("{space_bar}{right}{right}n")
  expect sitting.app.cursor == Cell { column: 11, row: 7, layer: 0 }
  expect screen.contains("H12: blue, and no block is left that fits")
}

table Command | keys: Str {
  left        | left
  right       | right
  back        | up
  forward     | down
  higher      | page_up
  lower       | page_down
  blue        | "5"
  green       | "4"
  eraser      | "e"
  paint       | space_bar
  erase       | "x"
  pen         | "d"
  fill        | "f"
  copy_below  | "c"
  put_in      | "i"
  take_out    | "t"
  mirror      | "m"
  undo        | "u"
  redo        | "r"
  add_to_box  | "{paint_to_box}+{box_to_paint}"
  b_on_first  | "{paint_to_steps}{left}by{steps_to_paint}"
  b_on_second | "{paint_to_steps}{left}{right}by{steps_to_paint}"
}

type Commands = List<Command> where it.size <= 40
type Version { painted: Map<Cell, Paint>, cursor: Cell }

type Canvas {
  cursor: Cell,
  brush: Paint?,
  painted: Map<Cell, Paint> = Map(),
  is_pen_down: Bool = false,
  is_mirrored: Bool = false,
  past: List<Version> = [],
  future: List<Version> = [],
  // The layers up to this one are built.
  last_built: Int = -1,
}

fn Canvas.obey(edit self, command: Command) {
  match command {
    :left => @step(-1, 0)
    :right => @step(1, 0)
    :back => @step(0, -1)
    :forward => @step(0, 1)
    :higher | :lower => {
      @cursor = @cursor.moved(layers: if command is :higher { 1 } else { -1 }) else return
      @is_pen_down = false
    }
    :blue => @brush = Paint.only(:blue)
    :green => @brush = Paint.only(:green)
    :eraser => @brush = none
    :paint => @dab([@cursor], @brush)
    :erase => @dab([@cursor], none)
    :pen => {
      @is_pen_down = not @is_pen_down and @cursor.layer > @last_built
      if @is_pen_down { @dab([@cursor], @brush) }
    }
    :fill => @dab(@patch(), @brush)
    :copy_below => {
      var next = copy @painted
      for cell, paint in @painted {
        if cell.layer + 1 == @cursor.layer { next[Cell { ..cell, layer: @cursor.layer }] = paint }
      }

      @change_to(next)
    }
    :put_in | :take_out => {
      @is_pen_down = false
      if @cursor.layer > @last_built { @restack(command) }
    }
    :mirror => @is_mirrored = not @is_mirrored
    :undo => {
      if @past.last() is some(last) and @changes_built(last.painted) { return }
      version = @past.pop() else return
      @future.push(Version { painted: @painted, cursor: version.cursor })
      (@painted, @cursor, @is_pen_down) = (version.painted, version.cursor, false)
    }
    :redo => {
      if @future.last() is some(next) and @changes_built(next.painted) { return }
      version = @future.pop() else return
      @past.push(Version { painted: @painted, cursor: version.cursor })
      (@painted, @cursor, @is_pen_down) = (version.painted, version.cursor, false)
    }
    :add_to_box => {}
    :b_on_first => @toggle_mark(0)
    :b_on_second => @toggle_mark(1)
  }
}

// Treats the layers as a stack of sheets.
fn Canvas.restack(edit self, command: Command) {
  var sheets = List.filled(16, Map<Cell, Paint>())
  for cell, paint in @painted { sheets[cell.layer][cell] = paint }
  if command is :put_in {
    if not sheets[15].is_empty() { return }
    sheets.insert(@cursor.layer, Map())
  } else {
    _ = sheets.remove(@cursor.layer)
  }

  var next = Map<Cell, Paint>()
  for layer, sheet in sheets {
    for cell, paint in sheet { next[Cell { ..cell, layer }] = paint }
  }

  @change_to(next)
}

fn Canvas.toggle_mark(edit self, wanted_step: Int) {
  layers = Set.of(@painted.map((cell, _) => Int(cell.layer))).keys().sorted()
  step = min(wanted_step, layers.size - 1)
  layer = layers.get(step) else return
  @last_built = if layer > @last_built { layer } else { layers.get(step - 1) else -1 }
}

fn Canvas.changes_built(self, next: Map<Cell, Paint>) -> Bool {
  (@painted.keys() + next.keys()).any(
    cell => cell.layer <= @last_built and @painted.get(cell) != next.get(cell)
  )
}

fn Canvas.step(edit self, columns: Int, rows: Int) {
  @cursor = @cursor.moved(columns, rows) else return
  if @is_pen_down { @dab([@cursor], @brush) }
}

fn Canvas.patch(self) -> List<Cell> {
  var outside =
    Set.of(cells_in(@cursor.layer).filter(cell => @painted.get(cell) == @painted.get(@cursor)))
  var patch: List<Cell> = [@cursor], at = 0
  while at < patch.size {
    for (columns, rows) in [(0, 1), (0, -1), (1, 0), (-1, 0)] {
      next = patch[at].moved(columns, rows) else continue
      if outside.swap_remove(next) { patch.push(next) }
    }

    at += 1
  }

  patch
}

fn Canvas.dab(edit self, cells: [Cell], paint: Paint?) {
  var next = copy @painted
  for cell in cells {
    for row in [cell.row, if @is_mirrored { 15 - cell.row } else { cell.row }] {
      target = Cell { ..cell, row }
      if paint is some(color) { next[target] = color } else { _ = next.swap_remove(target) }
    }
  }

  @change_to(next)
}

fn Canvas.change_to(edit self, next: Map<Cell, Paint>) {
  if next == @painted or @changes_built(next) { return }
  @past.push(Version { painted: @painted, cursor: @cursor })
  (@painted, @future) = (next, [])
}

// Types at the real screen, and does the same to a plain canvas that keeps a whole copy for each
// undo.
fn expect_to_agree(commands: [Command]) {
  var sitting = Sitting.open(Project {}, (40, 10)), added = 0
  var canvas = Canvas { cursor: sitting.app.cursor, brush: sitting.app.brush }
  for command in commands {
    line = "{last_line(sitting.tap(command.keys))}"
    before = copy canvas.painted
    canvas.obey(command)
    if command is :add_to_box { added += 1 }

    // The harm: a layer that goes without a word, or a notice about some other layer or key.
    if command is :take_out and canvas.painted != before {
      expect line == "Layer {canvas.cursor.layer + 1} taken out: u brings it back"
    } else {
      expect not line.contains("taken out")
    }

    app = sitting.app
    expect app.cursor == canvas.cursor and app.box.total() == added
    expect app.built.height == canvas.last_built + 1
    expect app.model.painted_cells().size == canvas.painted.size
    expect canvas.painted.all((cell, paint) => app.model.paint_at(cell) == paint)
  }
}

test "the keys paint just what a plain canvas would" (commands: Commands) {
  expect_to_agree(commands)
}

test "the keys paint what a plain canvas would, with one layer to spare at the top" (
  commands: Commands,
) {
  expect_to_agree([Command.paint] + List.filled(14, Command.put_in) + commands)
}

test "copying a layer ignores the mirror" {
  expect_to_agree([:paint, :mirror, :higher, :copy_below])
}

test "undo on Paint leaves the box alone, and lifts the pen" {
  expect_to_agree([:pen, :add_to_box, :undo, :left, :undo, :redo])
}

test "a fill is mirrored" {
  expect_to_agree([:paint, :back, :paint, :mirror, :green, :fill, :undo])
}

test "no tool changes a built layer, and the page says so until the next key" {
  var sitting = Sitting.open(half_whale())
  expect sitting.press("+").contains("Layer 2 of 16, built")
  for keys in ["x", space_bar, "f", "c", "i", "t", "d", "m{space_bar}", "ef"] {
    expect sitting.tap(keys).contains("Layer 2 is built")
    expect sitting.wait(1s).contains("Layer 2 is built")
    expect not sitting.press("{left}{right}").contains("is built")
    expect sitting.app.model == half_whale().model
  }

  // There's nothing under layer 1 to copy.
  expect sitting.press("-c").contains("Layer 1 is built")
  screen = sitting.press("+++x")
  expect screen.contains("H12: not painted") and not screen.contains("built")
  expect sitting.app.model != half_whale().model
}

test "a built layer can be copied to the layer above" {
  var sitting = Sitting.open(half_whale())
  _ = sitting.press("+++c")
  model = sitting.app.model
  expect cells_in(2).all(cell => {
    model.paint_at(cell) is none
      or model.paint_at(cell) == model.paint_at(Cell { ..cell, layer: 3 })
  })
}

test "i lifts the roof, c fills the space, and two undos take both back" {
  (walls, roof) = ("BBBB/BBBB/BBBB/BBBB", "RRRR/RRRR/RRRR/RRRR")
  box = box_of([(:blue, :two_by_four, 4), (:red, :two_by_four, 2)])
  house = Project { model: model_of([walls, roof]), box }
  var sitting = Sitting.open(house)
  screen = sitting.press(each("+i", "+I"))
  expect screen.contains("Layer 2 of 16") and screen.contains("4 blocks, 3 would fall off")
  expect sitting.app.model == model_of([walls, "", roof])
  expect sitting.press("c").contains("6 blocks, and it holds together!")
  _ = sitting.press("uu")
  expect sitting.app.project() == house
}

test "i raises the whole whale, and t brings back its printed steps" {
  whale = Project.whale()
  var sitting = Sitting.open(whale)
  printed = unbuilt_booklet(sitting.app.plan)
  _ = sitting.press("i")
  expect steps_of(sitting.app.plan).map(step => step.layer + 1) == List.filled_by(11, at => at + 2)
  for layer in 0..11 {
    expect cells_in(layer).all(cell => {
      sitting.app.model.paint_at(Cell { ..cell, layer: layer + 1 }) == whale.model.paint_at(cell)
    })
  }

  _ = sitting.press("t")
  expect unbuilt_booklet(sitting.app.plan) == printed
}

test "t makes the whale shorter, and that can be undone, redone and saved" {
  var sitting = Sitting.open(Project.whale())
  _ = sitting.press("+".repeat(9) + "t")
  shorter = copy sitting.app.model
  spout = shorter.painted_cells().filter(cell => cell.layer == 9)
  expect spout.map(cell => cell.name()) == ["H5", "H6", "H8", "H9", "I5", "I6", "I8", "I9"]
  expect spout.all(cell => shorter.paint_at(cell) == :only(:white))
  expect steps_of(sitting.app.plan).size == 10

  _ = sitting.press("u")
  expect sitting.app.project() == Project.whale()
  _ = sitting.press("r")
  saved = Project.from_json(sitting.app.project().to_json())
  expect saved.model == shorter and saved.box.total() == 176
}

fn last_line(screen: Str) -> Str { screen.lines().last() else panic("the screen is empty") }

test "t says what it took out until the next key, which still does its job" {
  var sitting = Sitting.open(Project.whale())
  keys = last_line(sitting.press("+++"))
  expect last_line(sitting.tap("t")) == "Layer 4 taken out: u brings it back"
  caught_up = sitting.wait(1s)
  expect sitting.app.is_planned() and last_line(caught_up) == "Layer 4 taken out: u brings it back"

  expect last_line(sitting.press("u")) == keys and sitting.app.project() == Project.whale()
  expect last_line(sitting.press("+".repeat(8) + "t")) == keys
  expect sitting.app.cursor.layer == 11 and sitting.app.project() == Project.whale()
}

test "above the painting, i and t change nothing, and keep what could be redone" {
  var sitting = Sitting.open(Project.whale())
  _ = sitting.press("xu" + "+".repeat(11))
  for key in ["i", "t"] {
    expect sitting.press(key).contains("Layer 12 of") and sitting.app.project() == Project.whale()
  }

  screen = sitting.press("r")
  expect screen.contains("Layer 1 of") and screen.contains("H12: not painted")
}

test "i lifts the pen, ignores the mirror, and leaves the cursor" {
  var sitting = Sitting.open(Project {})
  _ = sitting.press("dmi{right}")
  expect sitting.app.model.painted_cells() == [Cell { column: 11, row: 7, layer: 1 }]
  expect sitting.app.cursor == Cell { column: 12, row: 7, layer: 0 } and not sitting.app.is_pen_down
}

test "t ignores the mirror" {
  var sitting = Sitting.open(Project { model: model_of(["B", "R", "/.G"]) })
  expect sitting.press("mt").contains("mirror on")
  expect sitting.app.model == model_of(["R", "/.G"])
}

test "i and t lift the pen even if they change nothing, or are refused" {
  var sitting = Sitting.open(Project {})
  expect sitting.press(each("dx", "d{paint_to_steps}b{steps_to_paint}", "+".repeat(15) + "d"))
    .contains("pen down")
  expect not sitting.press(each("i", "t")).contains("pen down")
}

test "i and t do nothing on the other pages, even in the middle of a number" {
  var sitting = Sitting.open(Project.whale())
  for key in [paint_to_box, "1", "i", "t", "2", enter, box_to_steps, "i", "t"] {
    _ = sitting.press(key)
    expect sitting.app.model == Project.whale().model
  }

  expect sitting.app.box.count(red_1x1) == 12
}

// One cell in layer 1, and one in layer 16.
fn floor_and_ceiling() -> Model { model_of(["R"] + List.filled(14, ""[..]) + ["B"]) }

test "i won't push paint off the top, and says why, until t makes room" {
  var sitting = Sitting.open(Project { model: floor_and_ceiling() })
  screen = sitting.press("{space_bar}u" + "+".repeat(each(0, 7, 15)) + "i")
  expect screen.contains("Layer 16 is painted, so there's no room for another layer")
  expect sitting.app.model == floor_and_ceiling()
  expect sitting.press("r").contains("H12: blue")

  _ = sitting.press("u" + "+".repeat(15) + "t" + "-".repeat(15) + "i")
  expect sitting.app.model == model_of(["", "R"])
}

test "i says that its layer is built, even if there's no room at the top either" {
  var sitting = Sitting.open(Project { model: floor_and_ceiling() })
  expect sitting.press("{paint_to_steps}b{steps_to_paint}i").contains("Layer 1 is built")
}

test "the help explains i and t, and shows whole" {
  var sitting = Sitting.open(Project {})
  help = sitting.press("?")
  expect help.contains("put an empty layer in: this one and all above go up")
    and help.contains("take this layer out: all above it come down")
  expect ["Keys", "arrows    move", "is the layer below", "esc close"].all(
    text => help.contains(text)
  )
}

// Of two layers that are alike, taking out the first changes only the second.
test "undo and redo work if they change no built layer, even where t was pressed on one" {
  var sitting = Sitting.open(Project { model: model_of(["R", "R"]) })
  expect sitting.press("t{paint_to_steps}b{steps_to_paint}").contains("Layer 1 of 16, built")
  expect not sitting.press("u").contains("is built") and sitting.app.model == model_of(["R", "R"])
  expect not sitting.press("r").contains("is built") and sitting.app.model == model_of(["R"])
}

test "an undo of i or t that would move a built layer waits until the mark is off" {
  model = model_of(["R", "G", "B"])
  var sitting = Sitting.open(Project { model })
  _ = sitting.press("+{each("i", "t")}{paint_to_steps}{next_step}b{steps_to_paint}")
  marked = sitting.app.project()
  expect sitting.press("u").contains("is built") and sitting.app.project() == marked
  _ = sitting.press("{paint_to_steps}by{steps_to_paint}u")
  expect sitting.app.model == model
}
