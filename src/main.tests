// These tests run the real main on a fake terminal. Time is simulated, so waiting takes no time.
import sockets { FakeSignals }
import system { FakeDisk, FakeEnv, FakeLog, FakeStdin, FakeStdout }
import tasks
import unix { FakeTerminal }
import extra/tui
import ./helpers {
  Glyph, box_of, glyphs_of, half_whale, model_of, pixels_of, unbuilt_booklet, unbuilt_plan,
}
import ./keyboard {
  backspace, box_to_paint, ctrl_c, delete, down, left, paint_to_box, right, space_bar, tab,
}
import ./space { Cell }

with Env = FakeEnv { vars: Map(), arguments: ["model.json"] },
  Fs, Disk, FileInfo, FileControl = FakeDisk.new(),
  Log = FakeLog.new(),
  Signals = FakeSignals.new(),
  Stdin = FakeStdin { input: [], stays_open: true },
  Stdout, Console = FakeStdout.new(),
  Terminal = FakeTerminal.new()

test "q quits, and the terminal is put back" {
  // If the q were lost, the program would rightly keep running.
  run_as_written()
  Stdin.after(1s, "+")
  Stdin.after(2s, "q")
  expect main() == 0 and Terminal.mode is :normal
  expect Stdout.out.contains("Layer 2")
}

test "Ctrl-C ends the program with exit code 130" {
  run_as_written()
  Stdin.after(1s, ctrl_c)
  expect main() == 130
}

test "the terminal is put back after SIGTERM" {
  run_as_written()  // If the signal were lost, the program would rightly keep running.
  Signals.after(1s, :term)
  _ = main()
  expect Terminal.mode is :normal and Signals.exit_signal == :term
}

test "without a terminal, the program says so and exits with 1" {
  Terminal.attached = false
  expect main() == 1 and Log.lines.any(line => line.contains("can't use the terminal"))
}

test "p prints the steps for what was just entered" {
  run_as_written()
  Stdin.after(1s, "{space_bar}{paint_to_box}{right.repeat(4)}1p")
  expect main() == 0 and Terminal.mode is :normal
  expect Stdout.out.ends_with("  H [B]\n  1 × blue 1x1 (B): H12\n")
}

test "the README's first model gives the steps that it shows" {
  run_as_written()
  Stdin.after(1s, space_bar + "{right}{space_bar}".repeat(3))
  Stdin.after(2s, "+1" + "{left}{space_bar}".repeat(2))
  Stdin.after(3s, "{paint_to_box}{down}1{right.repeat(4)}2p")
  expect main() == 0 and painted_cells_in_file() == 6
  steps = """
    BUILDING STEPS
    3 blocks, and it holds together!

    Take these out of the box:
      1 × red 1x2 (R)
      2 × blue 1x2 (B)

    Each picture is seen from above, with the front at the bottom. A letter is a
    block's color, o is a block in the layer below, ? is a cell that's left
    unfilled, and ! marks a block that would fall off.

    STEP 1 OF 2 (layer 1)
        12 13 14 15
      H [B───][B───]
      2 × blue 1x2 (B): H12-H13, H14-H15

    STEP 2 OF 2 (layer 2)
        12 13 14 15
      H  o [R───] o
      1 × red 1x2 (R): H13-H14

    """
  expect Stdout.out.ends_with(steps)
}

fn project_in_file() -> Project? { read_contents("model.json")?.project }

fn painted_cells_in_file() -> Size? { project_in_file()?.model.painted_cells().size }

test "the work is saved however the program ends, and is there next time" {
  run_as_written()
  Stdin.after(100ms, "{space_bar}{paint_to_box}7")
  ending = each("q", ctrl_c, "")
  if ending.is_empty() { Signals.after(200ms, :hup) } else { Stdin.after(200ms, ending) }
  _ = main()

  Stdin.after(1s, "+{space_bar}q")
  expect main() == 0 and painted_cells_in_file() == 2
  expect Fs.files["model.json"].contains(`"red 1x1": 7`)
}

test "work that can't be saved is printed at the end" {
  run_as_written()
  Fs.free_bytes = 0
  Stdin.after(1s, space_bar)
  Stdin.after(5s, "q")
  expect main() == 1
  expect Stdout.out.contains("Not saved") and Stdout.out.contains(`"...........B"`)
}

test "a file that isn't a sculpture is left alone" {
  run_as_written()
  theirs = each("shopping list", "", `{}`, `{"layers": []}`)
  Fs.files["model.json"] = copy theirs.bytes
  expect main() == 1 and Fs.files["model.json"] == theirs
  expect Log.lines.any(line => line.contains("isn't a sculpture"))
}

test "--steps prints without a terminal" {
  run_as_written()
  Terminal.attached = false
  Env.arguments = ["model.json", "--steps"]
  expect main() == 1 and Log.lines.any(line => line.contains("there's no file called"))

  Fs.files["model.json"] = copy `{"box": {"red 1x2": 1}, "layers": [["RR"]]}`.bytes
  expect main() == 0 and Stdout.out.starts_with("BUILDING STEPS\n1 block, and it holds together!")
}

test "--whale starts a new file, and never replaces one" {
  run_as_written()
  Env.arguments = ["model.json", "--whale"]
  Stdin.after(1s, "fq")
  expect main() == 0 and Stdout.out.contains("it holds together!")

  painted_over = copy Fs.files["model.json"]
  expect main() == 1 and Fs.files["model.json"] == painted_over
}

test "just looking at a missing name leaves no file, so --whale can still start it" {
  run_as_written()
  Stdin.after(1s, "{right}{tab.repeat(3)}")
  Stdin.after(3s, "q")
  expect main() == 0 and not Fs.files.has("model.json")

  Env.arguments = ["model.json", "--whale"]
  Stdin.after(10ms, "q")
  expect main() == 0 and Fs.files["model.json"] == Project.whale().to_json()

  Env.arguments = ["other.json"]
  Stdin.after(10ms, "{space_bar}q")
  expect main() == 0
  expect Fs.files["other.json"] == Project { model: model_of(["///////...........B"]) }.to_json()
}

const paint_to_blue_2x4 = paint_to_box + right.repeat(4) + down.repeat(9)

test "an undone count is saved, and the next run has nothing to undo" {
  run_as_written()
  Env.arguments = ["model.json", "--whale"]
  Stdin.after(1s, "{paint_to_blue_2x4}x")
  Stdin.after(4s, "uq")
  expect run_beside(3s, () => {
    expect_in_file(`"blue 2x3": 8`)
    expect not Fs.files["model.json"].contains("blue 2x4")
  }) == 0

  expect_in_file(`"blue 2x4": 14`)

  whale = Project.whale()
  Env.arguments = ["model.json", "--steps"]
  Stdout.out.clear()
  expect main() == 0 and Stdout.out == unbuilt_booklet(unbuilt_plan(whale.model, whale.box))

  Env.arguments = ["model.json"]
  Stdin.after(1s, "{paint_to_box}uq")
  expect main() == 0 and Fs.files["model.json"] == whale.to_json()
}

test "--box-from brings the toy box, and not the model" {
  run_as_written()
  Env.arguments = ["model.json", "--box-from", "whale.json"]
  expect main() == 1 and not Fs.files.has("model.json")

  Fs.files["whale.json"] = Project.whale().to_json().into_bytes()
  Stdin.after(1s, "q")
  expect main() == 0 and project_in_file() == Project { box: Project.whale().box }
}

test "--whale with --box-from saves the whale's painting, with just the other file's box" {
  run_as_written()
  box = box_of([(:red, :one_by_one, 3)])
  Fs.files["other.json"] = Project { model: model_of(["R"]), box }.to_json().into_bytes()
  Env.arguments = ["model.json", "--whale", "--box-from", "other.json"]
  Stdin.after(1s, "q")
  expect main() == 0
  expect Fs.files["model.json"] == Project { model: Project.whale().model, box }.to_json()
}

test "the half whale's steps are the whale's, and ask only for the pieces that are left" {
  run_as_written()
  Fs.files["model.json"] = half_whale().to_json().into_bytes()
  if each(true, false) { Env.arguments = ["model.json", "--steps"] } else { Stdin.after(1s, "p") }
  expect main() == 0
  (_, some(text)) = Stdout.out.utf8_lossy().cut_text("Take these out") else panic("no list")
  (list, some(steps)) = text.cut_text("Each picture") else panic("no steps")
  expect list.lines().filter_map(line => line.trim().cut(' ').0.to_int()).sum() == 84
  expect list.contains("10 × blue 2x4") and not list.contains("blue 2x6")

  whale = Project.whale()
  expect unbuilt_booklet(unbuilt_plan(whale.model, whale.box))
    .ends_with(steps.replace(", built", ""))
  expect steps.lines().filter(line => line.contains("built")).map(line => copy line)
    == [1, 2, 3].map(step => "STEP {step} OF 11 (layer {step}), built")
}

test "a number that's too low never reaches the file, even if we quit there" {
  run_as_written()
  Fs.files["model.json"] = half_whale().to_json().into_bytes()

  // In the second case, 35 has been saved before it's cut back to 3.
  (first_keys, last_keys) = each(("", "3"), ("35", backspace))
  Stdin.after(1s, paint_to_blue_2x4 + first_keys)
  Stdin.after(3s, last_keys)
  Stdin.after(6s, "q")
  expect run_beside(5s, () => { expect Fs.files["model.json"] == half_whale().to_json() }) == 0
  expect Fs.files["model.json"] == half_whale().to_json()
}

test "--box-from takes the whole counts, and no marks" {
  run_as_written()
  Env.arguments = ["model.json", "--box-from", "whale.json"]
  Fs.files["whale.json"] = half_whale().to_json().into_bytes()
  Stdin.after(1s, paint_to_box)
  Stdin.after(2s, "q")
  expect main() == 0 and Stdout.out.contains("Toy box: 176 blocks")
  expect project_in_file() == Project { box: Project.whale().box }
}

test "a file whose box or painting no longer fits what's built is left alone" {
  run_as_written()
  var damaged = half_whale()
  is_box_wrong = each(true, false)
  if is_box_wrong {
    damaged.box.set(damaged.built.blocks[0].piece, 0)
  } else {
    damaged.model.set(damaged.built.blocks[0].corner, none)
  }

  Fs.files["model.json"] = damaged.to_json().into_bytes()
  Stdin.after(1s, "q")
  expect main() == 1 and Fs.files["model.json"] == damaged.to_json()
  reason = if is_box_wrong { "outnumber the box" } else { "lie off their paint" }
  expect Log.lines.any(line => line.contains(reason))
}

test "the work is saved even if the terminal breaks" {
  run_as_written()
  Stdin.after(100ms, space_bar)
  Stdin.after(300ms, "q")
  _ = run_beside(200ms, () => {
    if each(true, false) { Stdout.lost = true } else { Terminal.attached = false }
  })

  expect painted_cells_in_file() == 1
}

// Runs main, and calls `meanwhile` after this long.
fn run_beside(delay: Duration, meanwhile: concurrent fn()) -> u8 {
  tasks.map([true, false], is_program => {
    if is_program { return main() }
    _ = tasks.sleep(delay)
    meanwhile()
    0
  })[0]
}

fn expect_in_file(text: Str) { expect (Fs.files.get("model.json") else []).contains(text) }

test "the work is saved within a second, while the painting goes on" {
  run_as_written()
  Stdin.after(2s, "{paint_to_box}7{box_to_paint}?")
  Stdin.after(2100ms, "{space_bar}d")
  for tenth in 22..50 { Stdin.after(100ms * tenth, left) }
  Stdin.after(5s, "q")
  expect run_beside(3200ms, () => {
    expect_in_file("BBBB")
    expect_in_file(`"red 1x1": 7`)
  }) == 0
}

test "a file that's changed while the program runs is left alone" {
  run_as_written()
  Stdin.after(1s, space_bar)
  Stdin.after(4s, "+{space_bar}")
  Stdin.after(7s, "q")
  theirs = each("shopping list", "", `{"box": {}, "layers": [["R"]]}`)
  expect run_beside(3s, () => Fs.files["model.json"] = copy theirs.bytes) == 1
  expect Fs.files["model.json"] == theirs and Stdout.out.contains("Not saved")
  expect Stdout.out.ends_with(
    Project { model: model_of(List.filled(2, "///////...........B")) }.to_json()
  )
}

test "work is saved again if its file is deleted, even with no more painting" {
  run_as_written()
  Stdin.after(1s, space_bar)
  Stdin.after(7s, "q")
  expect run_beside(4s, () => io.remove("model.json")) == 0
  expect painted_cells_in_file() == 1
}

test "work is printed if its file is replaced, even with no more painting" {
  run_as_written()
  Stdin.after(1s, space_bar)
  Stdin.after(7s, "q")
  theirs = Project {}.to_json()
  expect run_beside(4s, () => io.save("model.json", theirs)) == 1
  expect Fs.files["model.json"] == theirs and Stdout.out.contains("Not saved")
  expect Stdout.out.ends_with(Project { model: model_of(["///////...........B"]) }.to_json())
}

test "saving starts again once the disk has room" {
  run_as_written()
  Fs.free_bytes = 0
  Stdin.after(1s, space_bar)
  Stdin.after(9s, "q")
  expect run_beside(4s, () => {
    Fs.free_bytes = 1_000_000
    _ = tasks.sleep(2s)
    expect_in_file("B")
  }) == 0
}

test "a file that can't be read isn't taken for a new one" {
  run_as_written()
  Fs.files["model.json"] = Project.whale().to_json().into_bytes()
  Fs.denied = ["model.json"]
  Stdin.after(1s, "{space_bar}q")
  expect main() == 1 and Stdout.out.is_empty()
  expect Log.lines.any(line => line.contains("can't read"))
}

// What a run opens. A box from another file is work to save, even though this one is empty.
type Start = saved_file | missing_name | box_from

// What can happen while the program is open.
type Happening = paint | delete | replace(is_sculpture: Bool) | fill_disk | free_disk

// A pause is long enough for a save, or else much too short.
type Event { happening: Happening, pauses_after: Bool }
type Events = List<Event> where it.size <= 8

fn Event.pause(self) -> Duration {
  if @pauses_after { 1100ms } else { 100ms }
}

// The keys are typed by Stdin, so painting needs nothing here.
fn act_out(happening: Happening) {
  match happening {
    :paint => {}
    :delete => _ = Fs.files.swap_remove("model.json")
    :replace(is_sculpture) => Fs.files["model.json"] = copy their_file(is_sculpture).bytes
    :fill_disk => Fs.free_bytes = 0
    :free_disk => Fs.free_bytes = 1_000_000
  }
}

fn their_file(is_sculpture: Bool) -> Str {
  if is_sculpture { `{"box": {}, "layers": [["R"]]}` } else { "shopping list" }
}

fn work_after(events: [Event]) -> Text {
  painted = events.count(event => event.happening is :paint)
  Project { model: model_of(["///////..........." + "B".repeat(painted)]) }.to_json()
}

// Whether this run has made something that isn't in the file. That needs a reason, and somebody
// else's file has to be intact.
fn has_unsaved_work(start: Start, events: [Event]) -> Bool {
  contents = Fs.files.get("model.json") else []
  var has_work = start is :box_from, theirs: Str? = none, is_disk_full = false
  for event in events {
    match event.happening {
      :paint => has_work = true
      :delete => theirs = none
      :replace(is_sculpture) => theirs = their_file(is_sculpture)
      :fill_disk => is_disk_full = true
      :free_disk => is_disk_full = false
    }
  }

  if theirs is some(text) { expect contents == text }

  // The harm: a run that has only looked leaves something behind.
  expect has_work or Fs.changes_tried == 0
  if not has_work or contents == work_after(events) { return false }
  expect theirs is not none or is_disk_full
  true
}

fn screen_says(text: Str) -> Bool {
  var screen = tui.Pane.new(80, 24, 0)
  _ = screen.push(Stdout.out)
  screen.frame(0).text().contains(text)
}

test "whatever happens to the file, the work is in it, or you're told and it's printed" (
  start: Start,
  events: Events,
  is_interrupted: Bool,
) {
  run_as_written()
  match start {
    :saved_file => Fs.files["model.json"] = work_after([]).into_bytes()
    :missing_name => {}
    :box_from => {
      Fs.files["other.json"] = work_after([]).into_bytes()
      Env.arguments = ["model.json", "--box-from", "other.json"]
    }
  }

  // Nothing happens at the very moment of a save.
  delay = 50ms
  var time = delay
  for event in events {
    if event.happening is :paint { Stdin.after(time, "{space_bar}{right}") }
    time += event.pause()
  }

  Stdin.after(time, if is_interrupted { ctrl_c } else { "q" })
  exit_code = run_beside(delay, () => {
    for at, event in events {
      act_out(event.happening)
      _ = tasks.sleep(event.pause() - 10ms)
      if event.pauses_after {
        expect screen_says("Not saved") == has_unsaved_work(start, events[..at + 1])
      }

      _ = tasks.sleep(10ms)
    }
  })

  if has_unsaved_work(start, events) {
    expect exit_code == 1 and Stdout.out.ends_with(work_after(events))
  } else {
    expect exit_code == if is_interrupted { 130 } else { 0 }
  }
}

// None of these changes the painting or the box of an empty sculpture, on any page.
const idle_keys = [tab, right, down, "-", "0", "x", "c", "i", "t", "m", "u", "r", "n", "b", "y"]

test "nothing is written until the painting or the box changes, whatever else is pressed" (
  choices: List<u8>,
  changes_box: Bool,
) {
  run_as_written()
  keys = choices.first_items(30).map(choice => idle_keys[choice % idle_keys.size]).join("")
  Stdin.after(100ms, keys)
  Stdin.after(2500ms, each("q", "p"))
  expect main() == 0 and Fs.changes_tried == 0 and not Stdout.out.contains("Not saved")

  Stdin.after(100ms, if changes_box { "{paint_to_box}+q" } else { "{space_bar}q" })
  expect main() == 0 and project_in_file() is some(saved) and saved != Project {}
}

table Term   | term: Str        | colorterm: Str? {
  ansi16     | "xterm"          | none
  ansi256    | "xterm-256color" | none
  true_color | "xterm-256color" | "truecolor"
}

// What this terminal shows once the keys have been typed, in a new file.
fn Term.screen_after(self, keys: Str) -> List<List<Glyph>> {
  Env.vars = Map.of_pairs([("TERM", "{@term}")])
  if @colorterm is some(value) { Env.vars["COLORTERM"] = value }
  _ = Fs.files.swap_remove("model.json")
  Stdout.out.clear()
  Stdin.after(1s, keys)
  Stdin.after(2s, "q")
  expect main() == 0

  leave_full_screen = "\x1b[?1049l"
  var screen = tui.Pane.new(80, 24, 0)
  _ = screen.push(Stdout.out.cut_bytes(leave_full_screen).0)
  glyphs_of(screen.frame(0))
}

// The first character of a cell in the slice.
fn slice_cell(screen: [List<Glyph>], name: Str) -> Glyph {
  cell = Cell.from_name(name, 0) else panic("there's no such cell")
  screen[3 + cell.row][3 + 2 * cell.column]
}

// For the front view and the side view, the columns and layers that stand out from the empty space
// at the end of their row.
fn outlines_in(screen: [List<Glyph>]) -> List<Set<(Int, Int)>> {
  [('F', 24), ('S', 16)].map(((initial, width)) => {
    title = screen.find_last_where(row => row[52..56].any(glyph => glyph.char == initial))
      else panic("a view is missing")
    var outline = Set<(Int, Int)>()
    for y, row in pixels_of(screen[title + 1..title + 9], 54, width) {
      for x, color in row {
        if color != row[width - 1] { outline.add((x + 1, 16 - y)) }
      }
    }

    outline
  })
}

test "with fewer colors, the whale has the same outline, and its dots, o and paints can be seen" {
  run_as_written()
  Env.arguments = ["model.json", "--whale"]
  term = each(Term.ansi16, Term.ansi256)
  screen = term.screen_after("")
  expect outlines_in(screen).map(outline => outline.size) == [116, 76]
  expect outlines_in(screen) == outlines_in(Term.true_color.screen_after(""))

  dot = slice_cell(screen, "A1")
  expect dot.char == '·' and dot.is_visible()
  ring = slice_cell(term.screen_after("++++"), "E6")
  expect ring.char == 'o' and ring.is_visible()

  keys = screen[22].filter(glyph => glyph.char.is_digit() or glyph.char == 'a')
  expect Set.of(keys.map(glyph => glyph.style.background)).size == 11
}

test "an unfilled cell can be seen in both views and in the slice, with any number of colors" {
  run_as_written()
  term = each(Term.all)
  (brush, letter) = each(("1", 'R'), ("5", 'B'))
  keys = "{brush}{space_bar}++{right}"
  outlines = outlines_in(term.screen_after(keys))
  expect outlines[0].has((12, 1)) and outlines[1].has((8, 1))

  ring = slice_cell(term.screen_after("{keys}-"), "H12")
  expect ring.char == 'o' and ring.is_visible()
  gap = slice_cell(term.screen_after("{keys}--"), "H12")
  expect gap.char == letter and gap.is_visible() and gap.style.background != ring.style.background
}
