// Types at the real screen, and does the same to a plain canvas that keeps a whole copy for each
// undo.
import ./helpers { half_whale }
import ./paint { Paint }
import ./sitting { Sitting, left, right }
import ./space { Cell, cells_in }
import ./view

table Command | keys: Str {
  left        | "\x1b[D"
  right       | "\x1b[C"
  back        | "\x1b[A"
  forward     | "\x1b[B"
  higher      | "\x1b[5~"
  lower       | "\x1b[6~"
  blue        | "5"
  green       | "4"
  eraser      | "e"
  paint       | " "
  erase       | "x"
  pen         | "d"
  fill        | "f"
  copy_below  | "c"
  mirror      | "m"
  undo        | "u"
  redo        | "r"
  add_to_box  | "\t+\x1b[Z"
  b_on_first  | "\t\t\x1b[Dby\t"
  b_on_second | "\t\t\x1b[D\x1b[Cby\t"
}

type Commands = List<Command> where it.size <= 40
type Version { painted: Map<Cell, Paint>, cursor: Cell }

type Canvas {
  cursor: Cell,
  brush: Paint?,
  painted: Map<Cell, Paint> = Map(),
  is_pen_down: Bool = false,
  is_mirrored: Bool = false,
  past: List<Version> = [],
  future: List<Version> = [],
  // The layers up to this one are built.
  last_built: Int = -1,
}

fn Canvas.obey(edit self, command: Command) {
  match command {
    :left => @step(-1, 0)
    :right => @step(1, 0)
    :back => @step(0, -1)
    :forward => @step(0, 1)
    :higher | :lower => {
      @cursor = @cursor.moved(layers: if command is :higher { 1 } else { -1 }) else return
      @is_pen_down = false
    }
    :blue => @brush = Paint.only(:blue)
    :green => @brush = Paint.only(:green)
    :eraser => @brush = none
    :paint => @dab([@cursor], @brush)
    :erase => @dab([@cursor], none)
    :pen => {
      @is_pen_down = not @is_pen_down and @cursor.layer > @last_built
      if @is_pen_down { @dab([@cursor], @brush) }
    }
    :fill => @dab(@patch(), @brush)
    :copy_below => {
      var next = copy @painted
      for cell, paint in @painted {
        if cell.layer + 1 == @cursor.layer { next[Cell { ..cell, layer: @cursor.layer }] = paint }
      }

      @change_to(next)
    }
    :mirror => @is_mirrored = not @is_mirrored
    :undo => {
      if @past.last() is some(last) and @changes_built(last.painted) { return }
      version = @past.pop() else return
      @future.push(Version { painted: @painted, cursor: version.cursor })
      (@painted, @cursor, @is_pen_down) = (version.painted, version.cursor, false)
    }
    :redo => {
      if @future.last() is some(next) and @changes_built(next.painted) { return }
      version = @future.pop() else return
      @past.push(Version { painted: @painted, cursor: version.cursor })
      (@painted, @cursor, @is_pen_down) = (version.painted, version.cursor, false)
    }
    :add_to_box => {}
    :b_on_first => @toggle_mark(0)
    :b_on_second => @toggle_mark(1)
  }
}

fn Canvas.toggle_mark(edit self, wanted_step: Int) {
  layers = Set.of(@painted.map((cell, _) => Int(cell.layer))).keys().sorted()
  step = min(wanted_step, layers.size - 1)
  layer = layers.get(step) else return
  @last_built = if layer > @last_built { layer } else { layers.get(step - 1) else -1 }
}

fn Canvas.changes_built(self, next: Map<Cell, Paint>) -> Bool {
  (@painted.keys() + next.keys()).any(
    cell => cell.layer <= @last_built and @painted.get(cell) != next.get(cell)
  )
}

fn Canvas.step(edit self, columns: Int, rows: Int) {
  @cursor = @cursor.moved(columns, rows) else return
  if @is_pen_down { @dab([@cursor], @brush) }
}

fn Canvas.patch(self) -> List<Cell> {
  var outside =
    Set.of(cells_in(@cursor.layer).filter(cell => @painted.get(cell) == @painted.get(@cursor)))
  var patch: List<Cell> = [@cursor], at = 0
  while at < patch.size {
    for (columns, rows) in [(0, 1), (0, -1), (1, 0), (-1, 0)] {
      next = patch[at].moved(columns, rows) else continue
      if outside.swap_remove(next) { patch.push(next) }
    }

    at += 1
  }

  patch
}

fn Canvas.dab(edit self, cells: [Cell], paint: Paint?) {
  var next = copy @painted
  for cell in cells {
    for row in [cell.row, if @is_mirrored { 15 - cell.row } else { cell.row }] {
      target = Cell { ..cell, row }
      if paint is some(color) { next[target] = color } else { _ = next.swap_remove(target) }
    }
  }

  @change_to(next)
}

fn Canvas.change_to(edit self, next: Map<Cell, Paint>) {
  if next == @painted or @changes_built(next) { return }
  @past.push(Version { painted: @painted, cursor: @cursor })
  (@painted, @future) = (next, [])
}

fn expect_to_agree(commands: [Command]) {
  var app = App.new(), session = ui.Session.new((30, 10)), added = 0
  var canvas = Canvas { cursor: app.cursor, brush: app.brush }
  for command in commands {
    session.send_keys(command.keys)
    _ = session.render((edit provider) => with ui.View = edit provider { view.show(edit app) })
    canvas.obey(command)
    if command is :add_to_box { added += 1 }

    expect app.cursor == canvas.cursor and app.box.total() == added
    expect app.built.height == canvas.last_built + 1
    expect app.model.painted_cells().size == canvas.painted.size
    expect canvas.painted.all((cell, paint) => app.model.paint_at(cell) == paint)
  }
}

test "the keys paint just what a plain canvas would" (commands: Commands) {
  expect_to_agree(commands)
}

test "a copy ignores the mirror" { expect_to_agree([:paint, :mirror, :higher, :copy_below]) }

test "undo leaves the box alone, and lifts the pen" {
  expect_to_agree([:pen, :add_to_box, :undo, :left, :undo, :redo])
}

test "a fill is mirrored" {
  expect_to_agree([:paint, :back, :paint, :mirror, :green, :fill, :undo])
}

test "no tool changes a built layer, and the page says so until the next key" {
  var sitting = Sitting.open(half_whale())
  expect sitting.press("+").contains("Layer 2 of 16, built")
  for keys in ["x", " ", "f", "c", "d", "m ", "ef"] {
    expect sitting.press(keys).contains("Layer 2 is built")
    expect not sitting.press("{left}{right}").contains("is built")
    expect sitting.app.model == half_whale().model
  }

  // There's nothing under layer 1 to copy.
  expect sitting.press("-c").contains("Layer 1 is built")
  screen = sitting.press("+++x")
  expect screen.contains("H12: not painted") and not screen.contains("built")
  expect sitting.app.model != half_whale().model
}

test "a built layer can be copied to the layer above" {
  var sitting = Sitting.open(half_whale())
  _ = sitting.press("+++c")
  model = sitting.app.model
  expect cells_in(2).all(cell => {
    model.paint_at(cell) is none
      or model.paint_at(cell) == model.paint_at(Cell { ..cell, layer: 3 })
  })
}
