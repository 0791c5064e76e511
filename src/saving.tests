import io
import system { FakeDisk }
import ./cursor { Cursor }
import ./desks { robot_files }
import ./wiring_list

with Fs, Disk, FileInfo, FileControl = FakeDisk.new()

fn with_wires(wires: design.Positive) -> Design {
  var robot = Design.bare()
  robot.chains[0].bus.wires = wires
  robot.chains[0].devices.push(design.Device {
    name: "motor",
    place: robot.chains[0].controller,
    bytes: 1,
    amps: 1,
  })

  robot
}

fn saved_app() -> App {
  var app = open(robot_files(), with_wires(1))
  expect save(edit app, robot_files())
  app
}

test "however the disk fails, a design that's said to be saved is in both files" {
  var app = saved_app()
  app.change(with_wires(2), Cursor {})
  is_saved = simulate(() => save(edit app, robot_files()))
  expect is_saved == not app.has_unsaved_changes()

  if each(false, true) { app.undo() }
  if app.has_unsaved_changes() { return }
  expect Design.from_json(Fs.files["robot.json"]) == app.harness.design
  expect Fs.files["list.csv"] == wiring_list.to_csv(app.harness.value)
}

test "however the disk fails, someone else's change isn't overwritten unasked" {
  var app = saved_app()
  list = copy Fs.files["list.csv"]
  io.save("robot.json", "theirs")
  app.change(with_wires(2), Cursor {})

  // A first try that fails mustn't make the second one trust the file.
  simulate(() => for _ in 0..2 { expect not save(edit app, robot_files()) })
  expect Fs.files["robot.json"] == "theirs" and Fs.files["list.csv"] == list
}

test "a failed save can be tried again, and asks first only if its write landed unconfirmed" {
  var app = saved_app()
  app.change(with_wires(2), Cursor {})
  _ = simulate(() => save(edit app, robot_files()))
  has_landed = Design.from_json(Fs.files["robot.json"]) == with_wires(2)
  is_unconfirmed = has_landed and app.notice.starts_with("Not saved")

  expect save(edit app, robot_files()) == not is_unconfirmed
  expect (app.dialog == :overwrite(:stay)) == is_unconfirmed
  if is_unconfirmed { expect overwrite(edit app, robot_files(), :stay) }
  expect not app.has_unsaved_changes()
  expect Design.from_json(Fs.files["robot.json"]) == with_wires(2)
}

test "a file that was made or removed since the robot was opened counts as changed" {
  var app = open(robot_files(), with_wires(1))
  io.save("robot.json", "theirs")
  expect not save(edit app, robot_files()) and app.dialog == :overwrite(:stay)
  expect Fs.files["robot.json"] == "theirs"

  expect overwrite(edit app, robot_files(), :stay)
  io.remove("robot.json")
  expect not save(edit app, robot_files()) and app.dialog == :overwrite(:stay)
}

test "leave to overwrite is good for one save" {
  var app = saved_app()
  io.save("robot.json", "theirs")
  expect overwrite(edit app, robot_files(), :stay)
  expect Design.from_json(Fs.files["robot.json"]) == with_wires(1)

  io.save("robot.json", "theirs")
  expect not save(edit app, robot_files()) and Fs.files["robot.json"] == "theirs"
}

test "a file that can't be read isn't taken for a new one" {
  io.make_folders("robot.json")
  expect open(robot_files(), with_wires(1)) fails Problem { .. }
}

test "a copy that can't be saved says so" {
  var app = saved_app()
  Fs.free_bytes = 0
  expect not save_copy(edit app, robot_files(), :stay)
  expect app.notice.starts_with("Not saved: ")
}

// An app whose save has asked about the list, and what that list holds.
fn asked_about_notes() -> (App, Text) {
  var app = saved_app()
  notes = io.read_text("list.csv") + "crimped\r\n"
  io.save("list.csv", notes)
  app.change(with_wires(2), Cursor {})
  expect not save(edit app, robot_files())
  (app, notes)
}

fn is_in_a_file(contents: Str) -> Bool {
  ["list.csv", "robot-wiring-kept-1.csv"].any(name => Fs.files.get(name) == contents.bytes)
}

test "however the disk fails, a save doesn't replace an edited list unasked" {
  var (app, notes) = asked_about_notes()
  simulate(() => for _ in 0..2 { expect not save(edit app, robot_files()) })
  expect Fs.files["list.csv"] == notes
}

test "however the disk fails, keeping a list never loses it" {
  var (app, notes) = asked_about_notes()
  is_saved = simulate(() => keep_list(edit app, robot_files(), :stay))
  expect is_saved == not app.has_unsaved_changes()
  expect is_in_a_file(notes)
  if Fs.files["list.csv"] != notes { expect app.notice.contains("robot-wiring-kept-1.csv") }
  if app.has_unsaved_changes() { return }
  expect Fs.files["list.csv"] == wiring_list.to_csv(app.harness.value)
}

test "a power cut while a list is being kept never loses it" {
  var (app, notes) = asked_about_notes()
  Disk.power_loss_after = each(0..30)
  _ = keep_list(edit app, robot_files(), :stay)
  Disk.restart(each(0..4))
  expect is_in_a_file(notes)
}
