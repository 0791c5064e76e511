// The screen as a whole: its pages, its status line and its keys. Each part of it has tests of its
// own, beside the module that draws it.
import system { FakeDisk }
import ./design { Design }
import ./desks { Desk, large_screen, screen_after }
import ./harness { Harness }
import ./keystrokes { delete_hip, down, left, letters, right, up }
import ./robots { Sketch, with_longer_names }
import ./screens { corner, panel_text, without }

with Fs, Disk, FileInfo, FileControl = FakeDisk.new()

test "the sample's warnings can be mended by moving two devices" {
  var desk = Desk.new()
  expect desk.press("").contains("! 2 warnings: Group left step is split")
  expect desk.selected("jjj" + "l".repeat(10) + " kkk") == "◆ l-sole"

  // The figures follow the device as it's carried.
  screen = desk.press("l")
  expect screen.contains("l-knee  l-ankle l-sole") and screen.contains("■─16.05A─●")
  expect screen.contains("! 1 warning: Joint r-knee has 12 wires")

  expect desk.press(" jhh h\r").contains("No warnings")
  expect desk.press("").contains("r-knee      4/8")
}

test "Esc puts a device back" { expect screen_after("ll jjl\x1b") == screen_after("ll") }

test "the details are on the left, and the joints beside them" {
  screen = screen_after("")
  expect corner(screen, :details) == (13, 0) and corner(screen, :joints) == (13, 40)
}

test "a notice lasts until the next key" {
  expect screen_after(" ").contains("Select a device to move")
  expect not screen_after(" l").contains("Select a device to move")
}

test "Tab goes on to all the warnings, and then back to the chains" {
  expect screen_after("\t\t").contains("! Joint r-knee has 12 wires, and room for 8")
  expect screen_after("\t\t\t") == screen_after("")
}

test "on the Warnings page, no key edits, but u undoes" {
  var desk = Desk.new()
  screen = desk.press("{delete_hip}\t\t")
  expect screen.contains("(unsaved changes)")
  for key in ["e", "\r", "a", "c", "d", " "] { expect desk.press(Text(key)) == screen }
  expect not desk.press("u").contains("(unsaved changes)")
}

fn with_many_warnings() -> Design {
  var robot = Design.humanoid()
  for edit device in robot.chains[0].devices { device.groups = [device.name] }
  robot
}

test "j scrolls the warnings" {
  var desk = Desk.new(with_many_warnings(), (80, 6))
  expect desk.press("\t\t").lines()[1].contains("l-hip-yaw")
  expect desk.press("j").lines()[1].contains("l-hip-roll")
}

test "? explains the keys" {
  expect screen_after("?").contains("undo, redo") and screen_after("?\x1b") == screen_after("")
}

test "d on a link deletes nothing" {
  var desk = Desk.new()
  expect desk.press("ld").contains("Not deleted: select a device")
  expect desk.app.harness.design == Design.humanoid()
}

test "no keys, on a screen of any size, crash the program or spoil the design" (
  sketch: Sketch,
  choices: List<u8>,
  size: (u8, u8),
) {
  keys: List<Text> = [
    "h", "j", "k", "l", "l", " ", "e", "a", "c", "d", "u", "U", "?", "\t", "\r", "\x1b", "x\r",
    "\x151",
  ] + [down]
  var desk = Desk.new(sketch.build(), (size.0 % 120, size.1 % 40))
  for choice in choices.first_items(40) { _ = desk.press(keys[choice % keys.size]) }

  robot = desk.app.harness.design
  expect Harness.new(Design.from_json(robot.to_json())).design == robot
}

test "h, j, k and l do what the arrows do, on every page" (directions: List<Direction>) {
  // On this screen, each page has more than it can show.
  var by_letter = Desk.new(with_many_warnings(), (80, 8))
  var by_arrow = Desk.new(with_many_warnings(), (80, 8))
  for _ in Page.all {
    for direction in directions.first_items(8) {
      arrow = [up, down, left, right][Int(direction)]
      expect by_letter.frame(letters([direction])).runs() == by_arrow.frame(arrow).runs()
    }

    expect by_letter.press("\t") == by_arrow.press("\t")
  }
}

// The words that begin with a digit, apart from those that count what's out of sight.
fn figures(screen: Str) -> List<Text> {
  var spaced = Text(screen)
  for mark in "─╌╳■●○│┃".chars { spaced = spaced.replace("{mark}", " ") }
  words = spaced.words().list()
  var found = List<Text>()
  for at, word in words {
    if word[0].is_digit() and words.get(at + 1) != "more" { found.push(word) }
  }

  found
}

test "on any page and screen, a figure is whole or ends in an ellipsis" (
  sketch: Sketch,
  extra: (u8, u8, u8),
  size: (u8, u8),
  directions: List<Direction>,
) {
  // Below 40 columns, a panel may wrap a long number, which then reads as two.
  var small = Desk.new(with_longer_names(sketch.build(), extra), (40 + size.0 % 60, size.1 % 30))
  var large = Desk.new(sketch.build(), large_screen)
  for keys in [letters(directions), "\t"] {
    whole = figures(large.press(keys))
    for figure in figures(small.press(keys)) { expect whole.has(figure) or figure.contains("…") }
  }
}

test "no name is so long that it hides a lane's figures or a joint's count" (
  sketch: Sketch,
  extra: (u8, u8, u8),
) {
  var long = Desk.new(with_longer_names(sketch.build(), extra), (100, 36))
  var short = Desk.new(sketch.build(), large_screen)
  (shown, whole) = (long.press(""), short.press(""))
  expect figures(panel_text(shown, :joints)).sorted()
    == figures(panel_text(whole, :joints)).sorted()

  for lane in 0..sketch.build().chains.size {
    expect figures(shown.lines()[1 + 4 * lane]) == figures(whole.lines()[1 + 4 * lane])
  }
}

test "however long the names and paths, a notice is shown whole, and so is the unsaved mark" (
  extra: (u8, u8, u8),
  path_length: u8,
  columns: u8,
  is_disk_full: Bool,
) {
  var desk = Desk.new(with_longer_names(Design.humanoid(), extra), (50 + columns % 50, 24))
  desk.files.robot = "./robot{"x".repeat(path_length % 200)}.json"
  if is_disk_full { Fs.free_bytes = 0 }
  for keys in ["d", "lld", "s"] {
    screen = desk.press(keys)
    expect not desk.app.notice.is_empty()
    expect without(screen, " \n").contains(without(desk.app.notice, " "))
    expect screen.contains("(unsaved changes)") == desk.app.has_unsaved_changes()
  }
}
