import system { FakeDisk }
import tasks
import ./helpers { model_of }

with Fs, Disk, FileInfo, FileControl = FakeDisk.new()

fn painted(picture: Str) -> Project { Project { model: model_of([picture]) } }

fn tries_to_save(edit file: ProjectFile, picture: Str) -> Bool {
  file.save("model.json", painted(picture)) catch _ { return false }
  true
}

fn saved() -> Project? { read_contents("model.json")?.project }

// The file, as a run that starts now would have it.
fn opened() -> ProjectFile {
  found = read_contents("model.json")
  ProjectFile.looking_at(found?.project else Project {}, found)
}

test "a power cut leaves the old work or the new" {
  var file = opened()
  expect tries_to_save(edit file, "R")
  Disk.power_loss_after = each(0..10)
  is_saved = tries_to_save(edit file, "BB")
  Disk.restart(each(0..10))
  expect saved() == painted("BB") or (not is_saved and saved() == painted("R"))
}

test "saving carries on after a failure at any point" {
  var file = opened()
  Fs.failing_changes = [each(0..8)]
  _ = tries_to_save(edit file, "R")
  Fs.failing_changes = []
  expect tries_to_save(edit file, "BB") and saved() == painted("BB")
}

test "of two copies that save at once, one is told that it can't" {
  run_as_written()
  if each(false, true) { io.save("model.json", painted("G").to_json()) }
  file = opened()
  results = tasks.map(["R", "B"], picture => {
    var own = copy file
    tries_to_save(edit own, picture)
  })

  expect results[0] != results[1]
  expect saved() == painted(if results[0] { "R" } else { "B" })
}

test "the disk is left alone if the work is there already, or the run has only looked" {
  var painter = opened()
  expect tries_to_save(edit painter, "R")
  var looker = opened()
  changes = Fs.changes_tried
  expect tries_to_save(edit painter, "R")
  _ = Fs.files.swap_remove("model.json")
  expect tries_to_save(edit looker, "R") and Fs.changes_tried == changes
}
