// Keeps a project in a file, without ever writing over what somebody else has put there.
import io
import ./failure { Failure }
import ./project { Project }

// What a file had in it when it was read.
pub type Contents { pub readonly project: Project, bytes: List<u8> }

// Returns none if there's no such file.
pub fn read_contents(path: Path) -> Contents? {
  bytes = io.read(path) catch e {
    if e.reason is :missing { return none }
    fail Failure { message: "can't read {e}" }
  }

  project = Project.from_json(bytes) catch e {
    fail Failure { message: "{path.display()} isn't a sculpture: {e.reason}" }
  }

  Contents { project, bytes }
}

// How this run's work stands.
type Status =
  // The run has only looked at the project that it started with, so it has nothing to lose.
  | only_looked(Project)
  // There's work that may not be in the file, since it's new or its last save failed.
  | unsaved
  | saved(Project)

pub type ProjectFile {
  status: Status,
  // The contents that are known to be ours. A save that fails may still have happened, so there can
  // be several.
  known_contents: List<List<u8>>,
}

// Nothing is written until the project differs from `start`, even if no file was found.
pub fn ProjectFile.looking_at(start: Project, found: Contents?) -> ProjectFile {
  ProjectFile {
    status: :only_looked(start),
    known_contents: if found is some(contents) { [contents.bytes] } else { [] },
  }
}

// The first save makes the file, even if nothing has changed by then.
pub fn ProjectFile.to_create() -> ProjectFile {
  ProjectFile { status: :unsaved, known_contents: [] }
}

type ChangedElsewhere {}

// Makes sure that this run's work is in the file. It only writes if it has to.
pub fn ProjectFile.save(edit self, path: Path, project: Project) {
  if not @needs_writing(path, project) { return }
  bytes = project.to_json().into_bytes()
  @status = :unsaved
  _ = @known_contents.push_unique(bytes)
  io.update(path, found => {
    if found is some(contents) and not @known_contents.has(copy contents) {
      fail ChangedElsewhere {}
    }

    bytes
  }) catch e {
    fail Failure {
      message: match e {
        ChangedElsewhere(_) => "{path.display()} has been changed by another program"
        io.Error(reason) => "{reason}"
      },
    }
  }

  self = ProjectFile { status: :saved(project), known_contents: [bytes] }
}

fn ProjectFile.needs_writing(self, path: Path, project: Project) -> Bool {
  match @status {
    :only_looked(start) => project != start
    :unsaved => true
    :saved(last) => project != last or not @is_intact(path)
  }
}

// The file may have been deleted or replaced since the last save. If it can't be read, saving it
// again will say why.
fn ProjectFile.is_intact(self, path: Path) -> Bool {
  contents = io.read(path) catch _ { return false }
  @known_contents.has(contents)
}
