// Keeps a project in a file, without ever writing over what somebody else has put there.
import io
import ./project { Project }

pub type ProjectFile {
  // What the file held when it was opened or saved, or none if it was missing or the save failed.
  // After `start_empty`, a missing file counts as holding an empty project.
  pub readonly project: Project?,
  // The contents that are known to be ours. A save that fails may still have happened, so there can
  // be several.
  known_contents: List<List<u8>>,
  // Until it has saved, a run is only looking at the file, and has no work of its own to lose.
  has_saved: Bool = false,
}

// A message for the user.
pub data Failure { message: Text }

pub fn ProjectFile.open(path: Path) -> ProjectFile {
  bytes = io.read(path) catch e {
    if e.reason is :missing { return ProjectFile { project: none, known_contents: [] } }
    fail Failure { message: "can't read {e}" }
  }

  project = Project.from_json(bytes) catch e {
    fail Failure { message: "{path.display()} isn't a sculpture: {e.reason}" }
  }

  ProjectFile { project, known_contents: [bytes] }
}

// Lets a missing file stand for an empty project, so that it isn't made until there's more to save.
pub fn ProjectFile.start_empty(edit self) -> Project {
  require @project is none

  @project = Project {}
  Project {}
}

type ChangedElsewhere {}

// The file may have been deleted or replaced since the last save. If it can't be read, saving it
// again will say why.
fn ProjectFile.is_intact(self, path: Path) -> Bool {
  contents = io.read(path) catch _ { return false }
  @known_contents.has(contents)
}

// Makes sure that this run's work is in the file. It only writes if it has to.
pub fn ProjectFile.save(edit self, path: Path, project: Project) {
  if @project == project and (not @has_saved or @is_intact(path)) { return }
  bytes = project.to_json().into_bytes()
  @project = none
  _ = @known_contents.push_unique(bytes)
  io.update(path, found => {
    if found is some(contents) and not @known_contents.has(copy contents) {
      fail ChangedElsewhere {}
    }

    bytes
  }) catch e {
    fail Failure {
      message: match e {
        ChangedElsewhere(_) => "{path.display()} has been changed by another program"
        io.Error(reason) => "{reason}"
      },
    }
  }

  self = ProjectFile { project, known_contents: [bytes], has_saved: true }
}
