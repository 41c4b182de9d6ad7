// sculpture FILE
//
// Paints a model in slices on the terminal, and plans how to build it. The model and the toy box
// are saved in FILE as they change.
import cli
import io
import screen_io { ScreenIo }
import system
import terminal
import extra/term_ui as ui
import ./app { App }
import ./booklet { booklet }
import ./failure { Failure }
import ./planner { make_plan }
import ./project { Project }
import ./project_file { Contents, ProjectFile, read_contents }
import ./view

// Paint a model in slices, and have it built from the blocks in your toy box.
data Options {
  file: cli.File,       // where the model and the toy box are kept
  whale: Bool,          // start a new FILE with a sample whale and its toy box
  box_from: cli.File?,  // start a new FILE with the toy box of another sculpture
  steps: Bool,          // just print the building steps
}

Options is cli.Cli { file as "FILE", box_from as "--box-from OTHER" }

fn Options.starts_new_file(self) -> Bool { @whale or @box_from is not none }

// How long the program has to finish after a signal such as SIGTERM.
const time_to_stop = 5s
const save_interval = 1s

// A file is only ever changed by `ProjectFile.save`.
claim never uses files except [files.read, ProjectFile.save]

type State { app: App, file: ProjectFile }

// This runs even with nothing new to save, since the file may have gone. Painting goes on after a
// failure, and the save is tried again.
fn autosave(path: Path, edit state: State) {
  if ui.every("save", save_interval) {
    state.app.save_failure = none
    state.file.save(path, state.app.project()) catch e { state.app.save_failure = e.message }
  }
}

// Takes over the terminal, runs the view until it ends, and then puts the terminal back.
fn run_on_screen(path: Path, edit state: State) -> ui.Ending {
  (ending, received) = terminal.full_screen(time_to_stop, screen => with ScreenIo = screen.io() {
    palette = ScreenIo.palette()
    ui.run(edit state, (edit draft, edit provider) => with ui.View = edit provider {
      view.show(edit draft.app, palette)
      autosave(path, edit draft)
    })
  }) catch e {
    fail Failure { message: "can't use the terminal: {e}" }
  }

  // If a signal stopped the program, it exits by that signal once main has returned.
  if received is some(signal) { Signals.exit_with_signal(signal) }
  ending
}

fn print(text: Str) {
  io.write_stdout(text) catch e { fail Failure { message: "can't print: {e}" } }
}

fn missing(path: Path) -> Failure {
  Failure { message: "there's no file called {path.display()}" }
}

// What's in the file, or else what the options say to start with.
fn starting_project(options: Options, found: Contents?) -> Project {
  path = options.file.path()
  if found is some(contents) {
    if options.starts_new_file() {
      fail Failure {
        message: "{path.display()} already exists, and --whale and --box-from start a new file",
      }
    }

    return contents.project
  }

  if options.steps and not options.starts_new_file() { fail missing(path) }
  var project = if options.whale { Project.whale() } else { Project {} }
  if options.box_from is some(other) {
    project.box = read_contents(other.path())?.project.box else fail missing(other.path())
  }

  project
}

fn run(options: Options) -> u8 {
  claim if options.steps { ProjectFile.save never called }
  claim after ui.run(_, _, _) returned _ { ProjectFile.save called }

  path = options.file.path()
  found = read_contents(path)
  project = starting_project(options, found)
  if options.steps {
    print(booklet(make_plan(project.model, project.box, project.built), project.built))
    return 0
  }

  file = if options.starts_new_file() {
    ProjectFile.to_create()
  } else {
    ProjectFile.looking_at(project, found)
  }

  var state = State { app: App.new(project), file }
  ending = run_on_screen(path, edit state)

  // The work is saved however the program ended.
  state.file.save(path, state.app.project()) catch e {
    print(state.app.project().to_json())
    fail Failure { message: "can't save, so copy what's printed above into a file: {e.message}" }
  }

  if state.app.wants_printout {
    state.app.update_plan()
    print(booklet(state.app.plan, state.app.built))
  }

  match ending {
    :quit => 0
    :interrupted => 130  // as a shell reports Ctrl-C
  }
}

fn main() -> u8 {
  options = cli.read<Options>("sculpture") catch e { return cli.report(e) }
  run(options) catch e { io.report(1, "sculpture: {system.unquoted_line(e.message)}") }
}
