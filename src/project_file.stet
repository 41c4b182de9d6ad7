// Keeps a project in a file, without ever writing over what somebody else has put there.
import io
import ./project { Project }

pub type ProjectFile {
  // What the file holds, or none if it's missing or the last save failed.
  pub readonly project: Project?,
  // The contents that are known to be ours. A save that fails may still have happened, so there can
  // be several.
  known_contents: List<List<u8>>,
}

// A message for the user.
pub data Failure { message: Text }

pub fn ProjectFile.open(path: Path) -> ProjectFile {
  bytes = io.read(path) catch e {
    if e.reason is :missing { return ProjectFile { project: none, known_contents: [] } }
    fail Failure { message: "can't read {e}" }
  }

  project = Project.from_json(bytes) catch e {
    fail Failure { message: "{path.display()} isn't a sculpture: {e.reason}" }
  }

  ProjectFile { project, known_contents: [bytes] }
}

type ChangedElsewhere {}

pub fn ProjectFile.save(edit self, path: Path, project: Project) {
  if @project == project { return }
  bytes = project.to_json().into_bytes()
  @project = none
  _ = @known_contents.push_unique(bytes)
  io.update(path, found => {
    if found is some(contents) and not @known_contents.has(copy contents) {
      fail ChangedElsewhere {}
    }

    bytes
  }) catch e {
    fail Failure {
      message: match e {
        ChangedElsewhere(_) => "{path.display()} has been changed by another program"
        io.Error(reason) => "{reason}"
      },
    }
  }

  self = ProjectFile { project, known_contents: [bytes] }
}
