import system { FakeDisk }
import ./design { Design }
import ./desks { Desk, large_screen, screen_after }
import ./harness { Harness }
import ./keystrokes { a_move, down, left, letters, right, up }
import ./robots { Sketch, with_longer_names }
import ./screens { corner, panel_text, squeezed, without }
import ./wiring_list

with Fs, Disk, FileInfo, FileControl = FakeDisk.new()

test "the sample's warnings can be mended by moving two devices" {
  var desk = Desk.new()
  expect desk.press("").contains("! 2 warnings: Group left step is split")
  expect desk.selected("jjj" + "l".repeat(10) + " kkk") == "◆ l-sole"

  // The figures follow the device as it's carried.
  screen = desk.press("l")
  expect screen.contains("l-knee  l-ankle l-sole") and screen.contains("■─16.05A─●")
  expect screen.contains("! 1 warning: Joint r-knee has 12 wires")

  expect desk.press(" jhh h\r").contains("No warnings")
  expect desk.press("").contains("r-knee      4/8")
}

test "Esc puts a device back" { expect screen_after("ll jjl\x1b") == screen_after("ll") }

test "the details are on the left, and the joints beside them" {
  screen = screen_after("")
  expect corner(screen, :details) == (13, 0) and corner(screen, :joints) == (13, 40)
}

test "a notice lasts until the next key" {
  expect screen_after(" ").contains("Select a device to move")
  expect not screen_after(" l").contains("Select a device to move")
}

test "the title says when there are changes to save, and q then asks" {
  var desk = Desk.new()
  expect desk.press(a_move).contains("robot.json (unsaved changes)")
  expect desk.press("q").contains("Save before quitting?") and not desk.session.has_quit()
  expect not desk.press("\x1bu").contains("unsaved changes")
  _ = desk.press("q")
  expect desk.session.has_quit()
}

test "a save says where it went, and that warnings remain" {
  screen = screen_after("{a_move}s")
  expect screen.contains("Saved robot.json and list.csv, despite 3 warnings.")
  expect not screen.contains("unsaved changes")
}

test "a long path hides neither that there are changes, nor why they weren't saved" {
  var desk = Desk.new()
  desk.files.robot = "projects/humanoid-mk2/electrical/harness/revision-b/robot.json"
  expect desk.press(a_move).contains("(unsaved changes)")
  expect squeezed(desk.press("s")).contains("no such file or folder")
}

test "the program doesn't quit if the save fails" {
  var desk = Desk.new()
  Fs.free_bytes = 0
  screen = desk.press("{a_move}qs")
  expect screen.contains("Not saved: robot.json") and screen.contains("unsaved changes")
  expect not desk.session.has_quit()
}

test "another program's change is only overwritten on request" {
  var desk = Desk.new()
  _ = desk.press("s")
  Fs.files["robot.json"] = copy "theirs".bytes
  expect desk.press("{a_move}s").contains("Overwrite the file?")
  expect desk.press("c").contains("Your version is in robot-unsaved-1.json.")
  expect Fs.files["robot.json"] == "theirs"
  expect desk.press("so").contains("Saved robot.json")
  expect Design.from_json(Fs.files["robot.json"]) == desk.app.harness.design
}

test "no key but o agrees to overwrite" {
  var desk = Desk.new()
  Fs.files["robot.json"] = copy "theirs".bytes
  expect desk.press(a_move + each("s", "qs")).contains("Overwrite the file?")
  _ = desk.press(each("\x1b", "\x1bo", "\r", " ", "s", "y"))
  expect Fs.files["robot.json"] == "theirs" and not Fs.files.has("list.csv")
  expect desk.app.has_unsaved_changes() and not desk.session.has_quit()
}

test "a file that isn't a wiring list is never replaced by one" {
  var desk = Desk.new()
  Fs.files["list.csv"] = copy "budget".bytes
  expect desk.press("s").contains("list.csv holds something other than a list")
  expect Fs.files["list.csv"] == "budget"

  // The robot was saved, so its file doesn't count as changed by someone else.
  Fs.files["list.csv"] = []
  expect desk.press("s").contains("Saved robot.json and list.csv")
}

test "undoing a change that was saved without its list leaves something to save" {
  var desk = Desk.new()
  Fs.files["list.csv"] = copy "budget".bytes
  expect desk.press("{a_move}s").contains("The robot is saved, but")
  expect desk.press("u").contains("(unsaved changes)")
  expect desk.press("q").contains("Save before quitting?")
}

test "the skeleton's page says whose cables go through each joint" {
  screen = squeezed(screen_after("\t"))
  expect screen.contains("· torso 400 mm waist 12/16 left leg, right leg, trunk")
  expect screen.contains("· · r-shin 400 mm r-knee 12/8! right leg ×3")
}

test "a limb says where it hangs from, and what's on it" {
  screen = screen_after("\tj{down}")
  expect screen.contains("Hangs from neck, 400 mm along torso")
    and screen.contains("Devices: neck-tilt")
  expect screen_after("\tk").contains("The root of the skeleton")
}

test "Tab goes on to all the warnings, and then back to the chains" {
  expect screen_after("\t\t").contains("! Joint r-knee has 12 wires, and room for 8")
  expect screen_after("\t\t\t") == screen_after("")
}

fn with_many_warnings() -> Design {
  var robot = Design.humanoid()
  for edit device in robot.chains[0].devices { device.groups = [device.name] }
  robot
}

test "j scrolls the warnings" {
  var desk = Desk.new(with_many_warnings(), (80, 6))
  expect desk.press("\t\t").lines()[1].contains("l-hip-yaw")
  expect desk.press("j").lines()[1].contains("l-hip-roll")
}

test "? explains the keys" {
  expect screen_after("?").contains("undo, redo") and screen_after("?\x1b") == screen_after("")
}

test "d on a link deletes nothing" {
  var desk = Desk.new()
  expect desk.press("ld").contains("Not deleted: select a device")
  expect desk.app.harness.design == Design.humanoid()
}

test "no keys, on a screen of any size, crash the program or spoil the design" (
  sketch: Sketch,
  choices: List<u8>,
  size: (u8, u8),
) {
  keys = [
    "h",
    "j",
    "k",
    "l",
    "l",
    " ",
    "e",
    "a",
    "c",
    "d",
    "u",
    "U",
    "?",
    "\t",
    "\r",
    "\x1b",
    "x\r",
    "\x151",
    down,
  ]
  var desk = Desk.new(sketch.build(), (size.0 % 120, size.1 % 40))
  for choice in choices.first_items(40) { _ = desk.press(Text(keys[choice % keys.size])) }

  robot = desk.app.harness.design
  expect Harness.new(Design.from_json(robot.to_json())).design == robot
}

// The words that begin with a digit, apart from those that count what's out of sight.
fn figures(screen: Str) -> List<Text> {
  var spaced = Text(screen)
  for mark in "─╌╳■●○│┃".chars { spaced = spaced.replace("{mark}", " ") }
  words = spaced.words().list()
  var found = List<Text>()
  for at, word in words {
    if word[0].is_digit() and words.get(at + 1) != "more" { found.push(word) }
  }

  found
}

test "h, j, k and l do what the arrows do, on every page" (directions: List<Direction>) {
  // On this screen, each page has more than it can show.
  var by_letter = Desk.new(with_many_warnings(), (80, 8))
  var by_arrow = Desk.new(with_many_warnings(), (80, 8))
  for _ in Page.all {
    for direction in directions.first_items(8) {
      arrow = [up, down, left, right][Int(direction)]
      expect by_letter.frame(letters([direction])).runs() == by_arrow.frame(arrow).runs()
    }

    expect by_letter.press("\t") == by_arrow.press("\t")
  }
}

test "on any page and screen, a figure is whole or ends in an ellipsis" (
  sketch: Sketch,
  extra: (u8, u8, u8),
  size: (u8, u8),
  directions: List<Direction>,
) {
  // Below 40 columns, a panel may wrap a long number, which then reads as two.
  var small = Desk.new(with_longer_names(sketch.build(), extra), (40 + size.0 % 60, size.1 % 30))
  var large = Desk.new(sketch.build(), large_screen)
  for keys in [letters(directions), "\t"] {
    whole = figures(large.press(keys))
    for figure in figures(small.press(keys)) { expect whole.has(figure) or figure.contains("…") }
  }
}

test "no name is so long that it hides a lane's figures or a joint's count" (
  sketch: Sketch,
  extra: (u8, u8, u8),
) {
  var long = Desk.new(with_longer_names(sketch.build(), extra), (100, 36))
  var short = Desk.new(sketch.build(), large_screen)
  (shown, whole) = (long.press(""), short.press(""))
  expect figures(panel_text(shown, :joints)).sorted()
    == figures(panel_text(whole, :joints)).sorted()

  for lane in 0..sketch.build().chains.size {
    expect figures(shown.lines()[1 + 4 * lane]) == figures(whole.lines()[1 + 4 * lane])
  }
}

test "however long the names and paths, a notice is shown whole, and so is the unsaved mark" (
  extra: (u8, u8, u8),
  path_length: u8,
  columns: u8,
  is_disk_full: Bool,
) {
  var desk = Desk.new(with_longer_names(Design.humanoid(), extra), (50 + columns % 50, 24))
  desk.files.robot = "./robot{"x".repeat(path_length % 200)}.json"
  if is_disk_full { Fs.free_bytes = 0 }
  for keys in ["d", "lld", "s"] {
    screen = desk.press(keys)
    expect not desk.app.notice.is_empty()
    expect without(screen, " \n").contains(without(desk.app.notice, " "))
    expect screen.contains("(unsaved changes)") == desk.app.has_unsaved_changes()
  }
}

// `ignored` is a key that would do something if no device were being carried.
type Nudge = up | down | left | right | ignored(u8)
type Ending = space | enter | escape
type Action = move(u8, List<Nudge>, Ending) | delete(u8) | undo | redo | save

// Every design that undo and redo can reach, and which of them is shown.
type Timeline { designs: List<Design>, now: Size = 0 }

fn Timeline.record(edit self, robot: Design) {
  if robot == @designs[@now] { return }
  @designs = @designs[..@now + 1] + [robot]
  @now += 1
}

// Carries a device by keys, and returns the design that should come of that.
fn Desk.carry(edit self, take before: Design, from: (Size, Size), nudges: [Nudge]) -> Design {
  var robot = before, chain: Int = from.0, at: Int = from.1, keys = " "
  device = robot.chains[chain].devices.remove(at)
  for nudge in nudges {
    match nudge {
      :up => {
        keys.add("k")
        chain -= 1
      }
      :down => {
        keys.add("j")
        chain += 1
      }
      :left => {
        keys.add("h")
        at -= 1
      }
      :right => {
        keys.add("l")
        at += 1
      }
      :ignored(choice) => keys.push("uUdeacsq\t?".bytes[choice % 10])
    }

    chain = chain.clamp(0, robot.chains.size - 1)
    at = at.clamp(0, robot.chains[chain].devices.size)
  }

  _ = @press(keys)
  robot.chains[chain].devices.insert(at, device)
  robot
}

test "moves, undo, redo and saves by key agree with a plain list of designs" (
  sketch: Sketch,
  actions: List<Action>,
) {
  var timeline = Timeline { designs: [sketch.build()] }, saved = sketch.build()
  var desk = Desk.new(sketch.build(), (80, 8))
  for action in actions.first_items(12) {
    var robot = copy timeline.designs[timeline.now]
    match action {
      :move(choice, nudges, ending) => if desk.find_device(choice) is some(from) {
        moved = desk.carry(robot, from, nudges.first_items(8))
        expect desk.app.harness.design == moved
        _ = desk.press(match ending {
          :space => " "
          :enter => "\r"
          :escape => "\x1b"
        })

        if ending is not :escape { timeline.record(moved) }
      }
      :delete(choice) => if desk.find_device(choice) is some((chain, at)) {
        _ = desk.press("d")
        _ = robot.chains[chain].devices.remove(at)
        timeline.record(robot)
      }
      :undo => {
        _ = desk.press("u")
        timeline.now = max(timeline.now - 1, 0)
      }
      :redo => {
        _ = desk.press("U")
        timeline.now = min(timeline.now + 1, timeline.designs.size - 1)
      }
      :save => {
        _ = desk.press("s")
        expect Design.from_json(Fs.files["robot.json"]) == robot
        expect Fs.files["list.csv"] == wiring_list.to_csv(Harness.new(robot))
        saved = robot
      }
    }

    shown = timeline.designs[timeline.now]
    expect desk.app.harness.design == shown
    expect desk.press("").contains("(unsaved changes)") == (shown != saved)
  }
}
