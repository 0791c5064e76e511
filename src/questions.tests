// Saving and quitting by key, and the questions that they can bring up.
import io
import system { FakeDisk }
import ./design { Design }
import ./desks { Desk, screen_after }
import ./harness { Harness }
import ./keystrokes { a_move, delete_hip, fill_device, mend_knee }
import ./robots { with_knee_mended }
import ./screens { squeezed }
import ./wiring_list

with Fs, Disk, FileInfo, FileControl = FakeDisk.new()

const list_question = "Overwrite the wiring list?"
const byte_order_mark = "\u{feff}"

fn list_of(robot: Design) -> Text { wiring_list.to_csv(Harness.new(robot)) }

fn open_r() -> Desk { Desk.open("r.json", "r") }

// A run that has just saved the sample.
fn saved_sample() -> Desk {
  var desk = Desk.open_saved()
  expect desk.press("s").contains("Saved r.json")
  desk
}

// Adds a column to the list as a spreadsheet would, and returns what the file then holds.
fn add_notes() -> Text {
  var rows = io.read_text("r-wiring.csv").lines().map(line => Text(line))
  rows[0].add(",Notes")
  rows[1].add(",crimped")
  edited = "{byte_order_mark}{rows.join("\r\n")}\r\n"
  io.save("r-wiring.csv", edited)
  edited
}

test "a new robot has nothing to save until it's changed" {
  var desk = Desk.open("new.json", "new", Design.bare())
  expect desk.press("").contains("new.json is new, and will be made when you save.")
  expect desk.press("\td").contains("Not deleted: the controller of main is still on body.")
  _ = desk.press("q")
  expect desk.session.has_quit() and Fs.files.is_empty()
}

test "the title says when there are changes to save, and q then asks" {
  var desk = Desk.new()
  expect desk.press(a_move).contains("robot.json (unsaved changes)")
  expect desk.press("q").contains("Save before quitting?") and not desk.session.has_quit()
  expect not desk.press("\x1bu").contains("unsaved changes")
  _ = desk.press("q")
  expect desk.session.has_quit()
}

test "a save says where it went, and that warnings remain" {
  screen = screen_after("{a_move}s")
  expect screen.contains("Saved robot.json and list.csv, despite 3 warnings.")
  expect not screen.contains("unsaved changes")
}

test "a long path hides neither that there are changes, nor why they weren't saved" {
  var desk = Desk.new()
  desk.files.robot = "projects/humanoid-mk2/electrical/harness/revision-b/robot.json"
  expect desk.press(a_move).contains("(unsaved changes)")
  expect squeezed(desk.press("s")).contains("no such file or folder")
}

test "the program doesn't quit if the save fails" {
  var desk = Desk.new()
  Fs.free_bytes = 0
  screen = desk.press("{a_move}qs")
  expect screen.contains("Not saved: robot.json") and screen.contains("unsaved changes")
  expect not desk.session.has_quit()
}

test "another program's change is only overwritten on request" {
  var desk = Desk.new()
  _ = desk.press("s")
  Fs.files["robot.json"] = copy "theirs".bytes
  expect desk.press("{a_move}s").contains("Overwrite the file?")
  expect desk.press("c").contains("Your version is in robot-unsaved-1.json.")
  expect Fs.files["robot.json"] == "theirs"
  expect desk.press("so").contains("Saved robot.json")
  expect Design.from_json(Fs.files["robot.json"]) == desk.app.harness.design
}

test "a copy in place of overwriting doesn't quit, even in a save from q" {
  var desk = Desk.open_saved()
  _ = desk.press(delete_hip)
  io.save("r.json", "theirs")
  screen = desk.press("qsc")
  expect screen.contains("Your version is in r-unsaved-1.json.")
  expect screen.contains("(unsaved changes)") and not desk.session.has_quit()
}

test "o doesn't overwrite a folder that has taken the robot's place" {
  var desk = Desk.open_saved()
  _ = desk.press(delete_hip)
  io.save("r.json", "theirs")
  expect desk.press("s").contains("Overwrite the file?")
  io.remove("r.json")
  io.make_folders("r.json")
  screen = desk.press("o")
  expect screen.contains("Not saved: it's a folder") and screen.contains("(unsaved changes)")
  expect not Fs.files.has("r-wiring.csv")
}

test "no key but o agrees to overwrite" {
  var desk = Desk.new()
  Fs.files["robot.json"] = copy "theirs".bytes
  expect desk.press(a_move + each("s", "qs")).contains("Overwrite the file?")
  _ = desk.press(each("\x1b", "\x1bo", "\r", " ", "s", "y"))
  expect Fs.files["robot.json"] == "theirs" and not Fs.files.has("list.csv")
  expect desk.app.has_unsaved_changes() and not desk.session.has_quit()
}

test "a file that isn't a wiring list is never replaced by one" {
  var desk = Desk.new()
  Fs.files["list.csv"] = copy "budget".bytes
  expect desk.press("s").contains("list.csv holds something other than a list")
  expect Fs.files["list.csv"] == "budget"

  // The robot was saved, so its file doesn't count as changed by someone else.
  Fs.files["list.csv"] = []
  expect desk.press("s").contains("Saved robot.json and list.csv")
}

test "undoing a change that was saved without its list leaves something to save" {
  var desk = Desk.new()
  Fs.files["list.csv"] = copy "budget".bytes
  expect desk.press("{a_move}s").contains("The robot is saved, but")
  expect desk.press("u").contains("(unsaved changes)")
  expect desk.press("q").contains("Save before quitting?")
}

test "a list that nobody has touched is replaced unasked" {
  _ = saved_sample()
  var desk = open_r()
  expect desk.press("{mend_knee}s").contains("Saved r.json")
  expect io.read_text("r-wiring.csv").contains("right leg,4,r-hip-lift,r-knee,260,")
  expect desk.press("us").contains("Saved r.json")
  expect io.read_text("r-wiring.csv").contains("right leg,4,r-hip-lift,r-ankle,610,")
}

test "a save asks about a list with notes in it, and Esc leaves that list alone" {
  _ = saved_sample()
  edited = add_notes()
  var desk = open_r()
  screen = desk.press("{mend_knee}s")
  expect screen.contains(list_question) and screen.contains("r-wiring.csv")
  expect desk.press("\x1b").contains("r-wiring.csv is out of date")
  expect Design.from_json(Fs.files["r.json"]) == with_knee_mended()
  expect Fs.files["r-wiring.csv"] == edited

  // As after any save whose list failed, undo doesn't lead back to a saved robot.
  expect desk.press("").contains("(unsaved changes)")
  expect desk.press("u").contains("(unsaved changes)")
}

test "a list that's edited while the program is open is overwritten on o, with no copy" {
  var desk = saved_sample()
  for _ in 0..2 {
    io.save("r-wiring.csv", io.read_text("r-wiring.csv").replace("yaw,280", "yaw,300"))
    expect desk.press("s").contains(list_question)
    expect desk.press("o").contains("Saved r.json")
    expect Fs.files["r-wiring.csv"] == list_of(Design.humanoid()) and Fs.files.size == 2
  }
}

test "another robot's list of the same name isn't replaced unasked" {
  Fs.files["a/robot.json"] = Design.humanoid().to_json().into_bytes()
  Fs.files["b/robot.json"] = Design.humanoid().to_json().replace(`"imu"`, `"gyro"`).into_bytes()
  var a = Desk.open("a/robot.json", "robot"), b = Desk.open("b/robot.json", "robot")
  expect a.press("s").contains("Saved a/robot.json")
  expect b.press("s").contains(list_question)
  _ = b.press("\x1b")
  expect io.read_text("robot-wiring.csv").contains(",imu,")
}

test "k keeps the old list byte for byte, and then the new one is the program's own" {
  _ = saved_sample()
  edited = add_notes()
  var desk = open_r()
  expect desk.press("{mend_knee}s\x1bs").contains(list_question)
  expect desk.press("k").contains("The old list is in r-wiring-kept-1.csv. Saved r.json")
  expect Fs.files["r-wiring-kept-1.csv"] == edited
  expect Fs.files["r-wiring.csv"] == list_of(with_knee_mended())
  expect not desk.press("").contains("(unsaved changes)")
  expect desk.press("s").contains("Saved r.json") and Fs.files.size == 3
}

test "a kept list takes the first number that's free" {
  var desk = saved_sample()
  for number in [1, 3] { io.save("r-wiring-kept-{number}.csv", "earlier") }
  edited = io.read_text("r-wiring.csv").replace("yaw,280", "yaw,300")
  io.save("r-wiring.csv", edited)
  expect desk.press("sk").contains("r-wiring-kept-2.csv")
  expect Fs.files["r-wiring-kept-2.csv"] == edited
  for number in [1, 3] { expect Fs.files["r-wiring-kept-{number}.csv"] == "earlier" }
}

test "k keeps the notes that were added while the question was open" {
  var desk = saved_sample()
  _ = add_notes()
  _ = desk.press("s")
  edited = add_notes()
  expect desk.press("k").contains("Saved r.json") and Fs.files["r-wiring-kept-1.csv"] == edited
}

test "k just writes the list if the old one has been moved away" {
  var desk = saved_sample()
  _ = add_notes()
  _ = desk.press("s")
  io.rename("r-wiring.csv", "mine.csv")
  expect desk.press("k").contains("Saved r.json") and not Fs.files.has("r-wiring-kept-1.csv")
}

test "if the copy fails, the list is left alone and the screen says why" {
  var desk = saved_sample()
  edited = add_notes()
  _ = desk.press("{mend_knee}s")
  Fs.denied = ["r-wiring-kept-1.csv"]
  screen = squeezed(desk.press("k"))
  expect screen.contains("couldn't be kept") and screen.contains("access is denied")
  expect Fs.files["r-wiring.csv"] == edited and screen.contains("(unsaved changes)")
}

test "a list with a name outside ASCII is marked as UTF-8, and is still the program's own" {
  var desk = saved_sample()
  expect Fs.files["r-wiring.csv"].starts_with("Chain")
  _ = desk.press("jjjlle" + fill_device([(:called, "hüfte")]) + "s")
  expect Fs.files["r-wiring.csv"].starts_with(concat([[0xef, 0xbb, 0xbf], "Chain"]))

  // An older version of the program wrote it without the mark.
  if each(false, true) { Fs.files["r-wiring.csv"].remove_range(0, 3) }
  desk = open_r()
  expect desk.press("{mend_knee}s").contains("Saved r.json")
  expect Fs.files["r-wiring.csv"].starts_with("{byte_order_mark}Chain")
}

test "no other key answers the question about the list" {
  var desk = saved_sample()
  edited = add_notes()
  expect desk.press("s" + each("\r", " ", "s", "y", "q", "d", "c")).contains(list_question)
  expect Fs.files["r-wiring.csv"] == edited and Fs.files.size == 2
}

test "a file that's no longer a list when the answer comes is left alone" {
  var desk = saved_sample()
  _ = add_notes()
  _ = desk.press("s")
  io.save("r-wiring.csv", "budget")
  expect desk.press(each("k", "o")).contains("holds something other than a list")
  expect Fs.files["r-wiring.csv"] == "budget" and Fs.files.size == 2
}

test "leave to overwrite one file isn't leave to overwrite the other" {
  var desk = saved_sample()
  edited = add_notes()
  io.save("r.json", "theirs")
  expect desk.press("{mend_knee}so").contains(list_question) and Fs.files["r-wiring.csv"] == edited

  io.save("r.json", "theirs")
  expect desk.press(each("k", "o")).contains("Overwrite the file?")
    and Fs.files["r.json"] == "theirs"
  expect desk.press("\x1b").contains("(unsaved changes)")
}

test "a save quits once both files are written, if it was begun from q" {
  var desk = saved_sample()
  (is_from_q, has_their_robot, has_notes) =
    (each(false, true), each(false, true), each(false, true))
  var keys = if is_from_q { "qs" } else { "s" }
  if has_their_robot {
    io.save("r.json", "theirs")
    keys.add("o")
  }

  if has_notes {
    _ = add_notes()
    keys.add(each("k", "o"))
  }

  _ = desk.press(mend_knee + keys)
  expect desk.session.has_quit() == is_from_q
  expect Design.from_json(Fs.files["r.json"]) == with_knee_mended()
  expect Fs.files["r-wiring.csv"] == list_of(with_knee_mended())
}

test "a save from q that's given up doesn't quit, and nor does the next one" {
  var desk = saved_sample()
  _ = add_notes()
  expect desk.press("{mend_knee}qs\x1b").contains("out of date")
  expect desk.press(each("sk", "so")).contains("Saved r.json") and not desk.session.has_quit()
}

test "a save from q doesn't quit if the robot's file lost the changes during the question" {
  var desk = saved_sample()
  _ = add_notes()
  _ = desk.press("{mend_knee}qs")
  io.save("r.json", "theirs")
  expect desk.press(each("k", "o")).contains("Overwrite the file?") and not desk.session.has_quit()
  _ = desk.press("o")
  expect desk.session.has_quit() and Design.from_json(Fs.files["r.json"]) == with_knee_mended()
}

// What someone else can leave in place of the list. `list_of_version` may well be one that this
// run made earlier.
type Tampering =
  | removed
  | emptied
  | marked
  | row_added
  | cut_short
  | not_a_list
  | list_of_version(u8)

type Answer = keep | overwrite | escape
type Event = move | undo | reopen | tamper(Tampering) | save(Answer)

fn list_file() -> Text? {
  io.read_text("r-wiring.csv") catch io.Error { reason: :missing, .. } { none }
}

fn tamper(tampering: Tampering, versions: [Design]) {
  there = list_file() else ""
  contents: Text = match tampering {
    :removed => return io.remove("r-wiring.csv")
    :emptied => ""
    :marked => byte_order_mark + there
    :row_added => there + "crimped\r\n"
    :cut_short => there.first_bytes(200)
    :not_a_list => "budget"
    :list_of_version(choice) => list_of(versions[choice % versions.size])
  }

  io.save("r-wiring.csv", contents)
}

test "whatever is done to the list, a save replaces just what's its own or what it's told to" (
  events: List<Event>,
  last_answer: Answer,
) {
  var desk = saved_sample(), versions: List<Design> = [Design.humanoid()]
  var copies = List<Text>()
  var opened = list_of(Design.humanoid()), written = list_of(Design.humanoid())
  for event in events.first_items(12) + [:save(last_answer)] {
    robot = copy desk.app.harness.design
    versions.push_unique(robot)
    match event {
      :move => _ = desk.press("llll l ")
      :undo => _ = desk.press("u")
      :reopen => {
        desk = open_r()
        (opened, written) = (list_of(desk.app.harness.design), "")
      }
      :tamper(tampering) => tamper(tampering, versions)
      :save(answer) => {
        before = list_file()
        there = Text((before else "").trim_prefix(byte_order_mark))
        is_own = there == "" or there == opened or there == written or there == list_of(robot)
        is_asked = not is_own and there.starts_with("Chain,Link,From,To,")

        expect desk.press("s").contains(list_question) == is_asked
        expect Design.from_json(Fs.files["r.json"]) == robot
        if is_asked {
          expect list_file() == before
          _ = desk.press(match answer {
            :keep => "k"
            :overwrite => "o"
            :escape => "\x1b"
          })
        }

        is_replaced = is_own or (is_asked and answer is not :escape)
        expect desk.press("").contains("Saved r.json") == is_replaced
        expect list_file() == if is_replaced { list_of(robot) } else { before }
        if is_replaced { written = list_of(robot) }

        if is_asked and answer is :keep and before is some(edited) { copies.push(edited) }
        for at, kept in copies { expect Fs.files["r-wiring-kept-{at + 1}.csv"] == kept }
        expect Fs.files.size == 2 + copies.size
      }
    }
  }
}

test "q offers a copy, and stays open to say why if that fails" {
  var desk = saved_sample()
  expect desk.press("{mend_knee}q").contains("s save  c save a copy  d discard  escape stay")
  Fs.denied = ["r-unsaved-1.json"]
  screen = desk.press("c")
  expect screen.contains("Not saved: ./r-unsaved-1.json: access is denied")
  expect screen.contains("(unsaved changes)") and not desk.session.has_quit()
}

// Checks that q's question is on the screen, and which of its two wordings it has.
fn check_quit_question(screen: Str, lacks_only_list: Bool) {
  expect screen.contains("Save before quitting?")
  for words in ["The robot is saved, but its list is out of date.", "d quit anyway"] {
    expect screen.contains(words) == lacks_only_list
  }

  for words in ["Your latest changes aren't saved.", "discard"] {
    expect screen.contains(words) != lacks_only_list
  }
}

// A run that has saved the sample without l-hip-yaw, but has left the list, and what that holds.
fn with_list_left() -> (Desk, Text) {
  var desk = saved_sample()
  edited = add_notes()
  expect desk.press("{delete_hip}qs\x1b").contains("r-wiring.csv is out of date")
  (desk, edited)
}

test "q doesn't offer to discard a change that's in the robot's file" {
  var (desk, edited) = with_list_left()
  check_quit_question(desk.press("q"), lacks_only_list: true)
  _ = desk.press("d")
  expect desk.session.has_quit() and Fs.files["r-wiring.csv"] == edited
  expect not io.read_text("r.json").contains("l-hip-yaw")
}

test "q doesn't offer to discard after a save whose list couldn't be written" {
  var desk = open_r()
  desk.files.list = "no/l.csv"
  check_quit_question(desk.press("{delete_hip}sq"), lacks_only_list: true)
}

test "q's question follows undo and redo, and its s still saves the list" {
  var (desk, edited) = with_list_left()
  check_quit_question(desk.press("uq"), lacks_only_list: false)
  check_quit_question(desk.press("\x1bUq"), lacks_only_list: true)
  _ = desk.press("sk")
  expect desk.session.has_quit() and Fs.files["r-wiring-kept-1.csv"] == edited
  expect not io.read_text("r-wiring.csv").contains("l-hip-yaw")
}

test "q offers to discard if the robot itself couldn't be saved" {
  var desk = Desk.open("nope/r.json", "r")
  check_quit_question(desk.press("{delete_hip}sq"), lacks_only_list: false)
}

type Trouble = no_folder | robot_denied | robot_changed | list_denied | list_edited | not_a_list

test "whatever is wrong with the files, there's a way to quit, and none but d loses the work" (
  troubles: List<Trouble>,
  choices: List<u8>,
) {
  var desk = saved_sample()
  for trouble in Trouble.all.filter(each => troubles.has(each)) {
    match trouble {
      :no_folder => desk = Desk.open("nope/r.json", "r")
      :robot_denied => Fs.denied.push("r.json")
      :robot_changed => Fs.files["r.json"] = copy "theirs".bytes
      :list_denied => Fs.denied.push("r-wiring.csv")
      :list_edited => Fs.files["r-wiring.csv"].extend("crimped")
      :not_a_list => Fs.files["r-wiring.csv"] = copy "budget".bytes
    }
  }

  keys = ["llll l ", "u", "s", "qs", "q", "c", "k", "o", "\x1b"]
  drawn = choices.first_items(12).map(choice => Text(keys[choice % keys.size]))
  for typed in [mend_knee] + drawn + ["\x1b", "q", "c"] {
    if not desk.session.has_quit() { _ = desk.press(typed) }
  }

  robot = desk.app.harness.design
  expect desk.session.has_quit()
  expect robot == Design.humanoid() or Fs.files.any((_, contents) => contents == robot.to_json())
}

// How a save goes. The ones that ask are left by Esc, unless they're named for another answer.
type Outcome =
  | both_written
  | robot_denied
  | robot_changed
  | robot_overwritten_and_list_denied
  | list_denied
  | not_a_list
  | list_left
  | list_kept
  | list_not_copied
  | robot_changed_during_question

// Puts the files back afterwards, and returns whether the save wrote the robot but not its list.
fn Desk.save_with(edit self, outcome: Outcome) -> Bool {
  notes = list_of(Design.humanoid()) + "crimped"
  robot_before = copy Fs.files["r.json"]
  match outcome {
    :both_written => _ = @press("s")
    :robot_denied | :list_denied => {
      Fs.denied = [if outcome is :robot_denied { "r.json" } else { "r-wiring.csv" }]
      _ = @press("s")
    }
    :robot_changed => {
      io.save("r.json", "theirs")
      _ = @press("s\x1b")
      io.save("r.json", robot_before)
    }
    :robot_overwritten_and_list_denied => {
      io.save("r.json", "theirs")
      Fs.denied = ["r-wiring.csv"]
      _ = @press("so")
    }
    :not_a_list => {
      io.save("r-wiring.csv", "budget")
      _ = @press("s")
    }
    :list_left | :list_kept | :list_not_copied => {
      io.save("r-wiring.csv", notes)
      if outcome is :list_not_copied { Fs.denied = ["r-wiring-kept-1.csv"] }
      _ = @press(if outcome is :list_left { "s\x1b" } else { "sk" })
    }
    :robot_changed_during_question => {
      io.save("r-wiring.csv", notes)
      _ = @press("s")
      io.save("r.json", "theirs")
      _ = @press("o\x1b")
      io.save("r.json", @app.harness.design.to_json())
    }
  }

  Fs.denied = []
  io.remove("r-wiring.csv")
  io.remove("r-wiring-kept-1.csv")
  outcome is :robot_overwritten_and_list_denied | :list_denied | :not_a_list | :list_left
    | :list_not_copied
}

// A second swap brings back the same robot, by a way other than undo.
type Step = swap | undo | redo | save(Outcome)

test "q says that the robot is saved just if the last save wrote it, and not its list" (
  steps: List<Step>,
) {
  var desk = saved_sample(), without_list: Design? = none
  for step in [Step.swap] + steps.first_items(8) {
    match step {
      :swap => _ = desk.press("hhhhll l ")
      :undo => _ = desk.press("u")
      :redo => _ = desk.press("U")
      :save(outcome) => {
        without_list = if desk.save_with(outcome) { desk.app.harness.design } else { none }
      }
    }

    if not desk.app.has_unsaved_changes() { continue }
    (screen, robot) = (desk.press("q"), copy desk.app.harness.design)
    check_quit_question(screen, lacks_only_list: without_list == robot)
    if screen.contains("quit anyway") { expect Design.from_json(Fs.files["r.json"]) == robot }
    _ = desk.press("\x1b")
  }
}
