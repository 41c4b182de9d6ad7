import ./helpers { blue_2x4, box_of, half_whale, model_of, red_1x1 }
import ./keyboard {
  backspace, box_to_paint, box_to_steps, delete, down, enter, left, next_step, paint_to_box, right,
  space_bar, steps_to_box, steps_to_paint, up,
}
import ./project { Project }
import ./sitting { Sitting, screen_after }
import ./toy_box { Count, ToyBox, all_pieces }

test "the box is filled in by size and color" {
  var sitting = Sitting.open(Project {})
  screen = sitting.press("{paint_to_box}12{enter}7{right}30{up}+++-")
  expect sitting.app.box.count(red_1x1) == 12
  expect sitting.app.box.count(Piece { shape: :one_by_two, color: :red }) == 7
  expect sitting.app.box.count(Piece { shape: :one_by_two, color: :orange }) == 30
  expect screen.contains("orange 1x1: 2 in the box") and screen.contains("Toy box: 51 blocks")
}

test "a count can be corrected, and stays in its range" {
  (keys, count) = each(
    ("12{down}{up}5", 5),
    ("12{box_to_steps}{steps_to_paint}{paint_to_box}5", 5),
    ("123{backspace}4", 124),
    ("12x", 0),
    ("-", 0),
    ("99999+", 9999),
  )
  expect screen_after("{paint_to_box}{keys}").contains("red 1x1: {count} in the box")
}

test "the box scrolls on a small terminal" {
  screen = screen_after(paint_to_box + "{right}{down}".repeat(20) + "777", (30, 10))
  expect screen.contains("white")
    and screen.lines().any(line => line.starts_with("│2x10") and line.contains("777"))
}

test "the box shows what's used, and what's short" {
  box = box_of([(:red, :one_by_two, 12)])
  var sitting = Sitting.open(Project { model: model_of(["RR", "BB", "BY"]), box })
  screen = sitting.press("{paint_to_box}{down}")
  expect screen.contains("1/12") and screen.contains("red 1x2: 12 in the box, and the plan uses 1")
  expect screen.contains("Unfilled cells: 1 yellow, 3 blue")
}

test "a shortage of every color is listed in full" {
  var sitting = Sitting.open(Project { model: model_of(["ROYGBPNKEW*"]) })
  expect sitting.press(paint_to_box).contains("1 any color")
}

test "the box's table has each count under its color, and beside its size" (
  counts: [(Piece, Count)],
) {
  var box = ToyBox.new()
  for (piece, count) in counts { box.set(piece, count) }
  var sitting = Sitting.open(Project { box })
  rows = sitting.press(paint_to_box)
    .replace("│", " ")
    .lines()[2..]
    .map(line => line.words().map(word => "{word}"))
  expect rows[0] == Color.all.map(color => "{color.name}")
  for at, shape in Shape.all {
    numbers = Color.all.map(color => box.count(Piece { shape, color }))
    expect rows[1 + at]
      == [shape.label()] + numbers.map(count => if count == 0 { "·" } else { "{count}" })
  }
}

// On the Toy box page, with blue 2x4 chosen.
fn at_blue_2x4(project: Project) -> Sitting {
  var sitting = Sitting.open(project)
  _ = sitting.press(paint_to_box)
  sitting.choose(blue_2x4)
  sitting
}

test "a typed number is one change, and the plan follows its undo" {
  var sitting = at_blue_2x4(Project.whale())
  sound = "141 blocks, and it holds together!"
  expect not sitting.press("5").contains(sound)
  expect sitting.after("1{backspace}0") == (blue_2x4, 50)
  expect sitting.after("u") == (blue_2x4, 14) and sitting.screen().contains(sound)
  expect sitting.after("r") == (blue_2x4, 50) and sitting.app.is_planned()
}

test "each + and x in the box is a change, and undo stops at the start" {
  var sitting = at_blue_2x4(Project.whale())
  expect sitting.after("++x") == (blue_2x4, 0)
  for count in [16, 15, 14, 14] { expect sitting.after("u") == (blue_2x4, count) }
  expect sitting.app.project() == Project.whale()
}

test "undo chooses the piece that it changes, and a new number clears redo" {
  var sitting = at_blue_2x4(Project.whale())
  _ = sitting.press("x")
  red_2x2 = Piece { shape: :two_by_two, color: :red }
  sitting.choose(red_2x2)
  expect sitting.after("9") == (red_2x2, 9)
  expect sitting.after("u") == (red_2x2, 6)
  expect sitting.after("u") == (blue_2x4, 14)
  expect sitting.after("7") == (blue_2x4, 7)
  expect sitting.after("r") == (blue_2x4, 7) and sitting.app.box.total() == 169
}

test "a key or a number that changes nothing isn't undone" {
  var sitting = at_blue_2x4(Project.whale())
  _ = sitting.press("+")
  sitting.choose(Piece { shape: :one_by_one, color: :green })
  _ = sitting.press("-x")
  sitting.choose(Piece { shape: :two_by_four, color: :red })
  _ = sitting.press("10")
  expect sitting.after("u") == (blue_2x4, 14) and sitting.screen().contains("Toy box: 176 blocks")
}

test "typing the same count again keeps what could be redone" {
  var sitting = at_blue_2x4(Project.whale())
  expect sitting.after("xu14r") == (blue_2x4, 0)
}

test "the box and the painting have separate histories" {
  var sitting = Sitting.open(Project {})
  _ = sitting.press("{space_bar}{paint_to_box}3{box_to_steps}{steps_to_paint}{right}{space_bar}")
  expect sitting.after("{paint_to_box}u") == (red_1x1, 0)
  expect sitting.painted() == ["H12", "H13"]
  expect sitting.after("r") == (red_1x1, 3)
  expect sitting.after("{box_to_steps}u") == (red_1x1, 3) and sitting.painted() == ["H12", "H13"]
  expect sitting.after("{steps_to_paint}u") == (red_1x1, 3) and sitting.painted() == ["H12"]
}

test "the Toy box page's line of keys shows whole, and it and the help mention undo" {
  var sitting = Sitting.open(Project {})
  keys = sitting.press(paint_to_box).lines()[23]
  expect keys.starts_with("arrows") and keys.contains("u undo") and keys.ends_with("q quit")
  expect sitting.press("?").contains("undo or redo painting, or a count in the toy box")
}

table Command | keys: Str {
  up          | up
  down        | down
  left        | left
  right       | right
  enter       | enter
  zero        | "0"
  one         | "1"
  nines       | "9999"
  backspace   | backspace
  plus        | "+"
  minus       | "-"
  clear       | "x"
  delete      | delete
  undo        | "u"
  redo        | "r"
  help        | "?u?"
  visit_steps | "{box_to_steps}uur{steps_to_box}"
  visit_paint | "{box_to_paint}{space_bar}xuuru{paint_to_box}"
  toggle_mark | "{box_to_steps}{next_step}by{steps_to_box}"
}

type Commands = List<Command> where it.size <= 60

// A whole copy of the counts, and the piece whose change led to it.
type Version { counts: Map<Piece, Int>, piece: Piece }

// A plain version of the page. `at` is the current one of `versions`, and `digits` is a number
// that's being typed. While the model is marked, `built_in` is how many red 1x1 are in it.
type Notebook {
  versions: List<Version>,
  at: Size = 0,
  chosen: Piece,
  digits: Text? = none,
  built_in: Int? = none,
}

fn Notebook.count(self, piece: Piece) -> Int {
  if piece == @chosen and @typed() is some(typed) and not @is_too_low(piece, typed) { return typed }
  @versions[@at].counts.get(piece) else 0
}

fn Notebook.typed(self) -> Int? { (try @digits).to_int() else 0 }

fn Notebook.is_too_low(self, piece: Piece, count: Int) -> Bool {
  piece == red_1x1 and count < (@built_in else 0)
}

fn Notebook.can_go_to(self, at: Int) -> Bool {
  @versions.get(at) is some(version) and not @is_too_low(red_1x1, version.counts[red_1x1])
}

fn Notebook.obey(edit self, command: Command) {
  count = @count(@chosen)
  if not (command is :zero | :one | :nines | :backspace | :help) {
    @digits = none
    @write(count)
  }

  match command {
    :up => @step(-1, 0)
    :down | :enter => @step(1, 0)
    :left => @step(0, -1)
    :right => @step(0, 1)
    :zero | :one | :nines => for digit in command.keys.chars {
      longer = "{(@digits else "").to_int() else 0}{digit}"
      if longer.size <= 4 { @digits = longer }
    }
    :backspace => {
      shown = "{@typed() else count}"
      @digits = shown.first_bytes(shown.size - 1)
    }
    :plus => @write(min(count + 1, 9999))
    :minus => @write(max(count - 1, 0))
    :clear | :delete => @write(0)
    :undo => if @can_go_to(@at - 1) { (@chosen, @at) = (@versions[@at].piece, @at - 1) }
    :redo => if @can_go_to(@at + 1) { (@chosen, @at) = (@versions[@at + 1].piece, @at + 1) }
    :toggle_mark => @built_in = if @built_in is none { min(@count(red_1x1), 2) } else { none }
    :help | :visit_steps | :visit_paint => {}
  }
}

fn Notebook.step(edit self, shapes: Int, colors: Int) {
  @chosen = Piece {
    shape: Shape.all[(Int(@chosen.shape) + shapes).clamp(0, Shape.all.size - 1)],
    color: Color.all[(Int(@chosen.color) + colors).clamp(0, Color.all.size - 1)],
  }
}

fn Notebook.write(edit self, count: Int) {
  if count == @count(@chosen) or @is_too_low(@chosen, count) { return }
  var counts = copy @versions[@at].counts
  counts[@chosen] = count
  @versions.truncate(@at + 1)
  @versions.push(Version { counts, piece: @chosen })
  @at += 1
}

fn Sitting.expect_to_follow(edit self, edit notebook: Notebook, command: Command) {
  _ = @tap(command.keys)
  notebook.obey(command)
  expect @app.chosen_piece == notebook.chosen and @painted() == ["H13", "A1", "A3"]
  for piece in all_pieces() { expect @app.box.count(piece) == notebook.count(piece) }
}

test "the keys count just as a notebook would, and undo goes back to the start" (
  commands: Commands,
) {
  box = box_of([(:red, :one_by_one, 10), (:red, :one_by_two, 1)])
  var sitting = Sitting.open(Project { model: model_of(["", "R.R"]), box }, (30, 10))
  counts = Map.of(all_pieces(), piece => (piece, Int(box.count(piece))))
  var notebook = Notebook { versions: [Version { counts, piece: red_1x1 }], chosen: red_1x1 }
  _ = sitting.press("{right}{space_bar}{left}{paint_to_box}")
  for command in commands { sitting.expect_to_follow(edit notebook, command) }
  if notebook.built_in is not none { sitting.expect_to_follow(edit notebook, :toggle_mark) }
  for _ in commands { sitting.expect_to_follow(edit notebook, :undo) }
  expect sitting.app.box == box
}

test "undo in the box goes back through more than a thousand changes" {
  var sitting = Sitting.open(Project {}, (30, 10))
  expect sitting.after(paint_to_box + "+".repeat(1100)) == (red_1x1, 1100)
  expect sitting.after("u".repeat(1100)) == (red_1x1, 0)
}

test "the chosen piece's line says how many are built in, if any" {
  var sitting = at_blue_2x4(half_whale())
  expect sitting.screen().contains("blue 2x4: 14 in the box, 4 built in, and the plan uses 14")
  expect not sitting.press(right).contains("built in")
}

test "a count can't go below what's built in, and the page says why" {
  var sitting = at_blue_2x4(half_whale())
  for (keys, count) in [("x", 0), (delete, 0), ("3{enter}", 3)] {
    expect sitting.press(keys).contains("4 built in, so blue 2x4 can't go down to {count}")
    expect sitting.app.project() == half_whale()
  }

  // There's nothing to undo, or this would choose blue 2x4 again.
  blue_2x6 = Piece { shape: :two_by_six, color: :blue }
  expect sitting.after("u") == (blue_2x6, 2)
  expect sitting.after("-") == (blue_2x6, 2) and sitting.screen().contains("can't go down to 1")
}

test "a typed number can pass below what's built in, though the box's count never does" {
  var sitting = at_blue_2x4(half_whale())
  screen = sitting.press("1")
  expect screen.contains("1 is too few so far") and not screen.contains("14/14")
  expect sitting.app.project() == half_whale() and sitting.app.is_planned()
  expect sitting.after("2") == (blue_2x4, 12)
  expect sitting.after(backspace) == (blue_2x4, 14)
  for (keys, count) in [("2{enter}", 12), ("4{enter}", 4)] {
    expect not sitting.press(keys).contains("can't go") and sitting.app.box.count(blue_2x4) == count
    sitting.choose(blue_2x4)
  }

  expect sitting.after("u") == (blue_2x4, 12) and sitting.after("u") == (blue_2x4, 14)
}

test "a number that's ended too low by turning the page says so there, and keeps redo" {
  var sitting = at_blue_2x4(half_whale())
  (away, back) = each((box_to_steps, steps_to_box), (box_to_paint, paint_to_box))
  expect sitting.press("+u3{away}").contains("blue 2x4 can't go down to 3")
  expect sitting.after("{back}r") == (blue_2x4, 15)
}
