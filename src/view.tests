import system { FakeDisk }
import ./design { Chain, Design }
import ./desks { Desk }
import ./harness { Harness }
import ./keystrokes {
  a_move, down, fill_chain, fill_device, fill_limb, left, letters, page_down, retype, right, up,
}
import ./model
import ./robots
import ./screens { corner, panel_text, squeezed, squeezed_rows, without }
import ./wiring_list

with Fs, Disk, FileInfo, FileControl = FakeDisk.new()

fn screen_after(keys: Str) -> Text {
  var desk = Desk.new()
  desk.press(keys)
}

test "a lane shows its rate, the current in each link, and its devices" {
  expect screen_after("").contains("""
    ▸ left leg   ▰▰▰▰▰▰▰▰▰▰▰▰ 1666 Hz needs 1000 · 4 wires · 1030 mm
      ■─16A─●───14A────●────11A────●────7A─────●─2.5A──●
      ctrl  l-hip-yaw! l-hip-roll! l-hip-lift! l-knee! l-ankle!
    """)
}

test "the arrows visit links and devices, and stop at the edges" {
  var desk = Desk.new()
  expect desk.selected(left + up) == "■ ctrl"
  expect desk.selected(right) == "─16A╳"
  expect desk.selected(right + down) == "● r-hip-yaw"
  expect desk.selected("l".repeat(20)) == "● r-sole"
  expect desk.selected("jjjj") == "● l-sole!"
}

test "a slow chain and an overloaded link are marked" {
  var robot = Design.humanoid()
  robot.chains[0].bus.min_hz = 2000
  robot.chains[0].bus.max_amps = 14
  var desk = Desk.new(robot)
  screen = desk.press("")
  expect screen.contains("1666 Hz ! needs 2000") and screen.contains("■─16A!─●───14A──")
}

test "a small screen scrolls to keep the selection in view" {
  var desk = Desk.new(size: (32, 11))
  expect desk.press("").contains("↓ 2 more") and desk.press("").contains("›")
  expect desk.selected("jjj" + "l".repeat(10)) == "● l-sole!"
  expect desk.press("").contains("↑ 2 more") and desk.press("").contains("‹")
}

test "selecting a link shows what its failure cuts off, and nothing else" {
  screen = screen_after("lllll")
  expect screen.contains("■─16A─●───14A────●────11A╳╌╌╌○╌╌╌╌7A╌╌╌╌╌○╌2.5A╌╌○")
  expect screen.count("○") == 3
  expect screen.contains("l-hip-roll → l-hip-lift") and screen.contains("80 mm, carrying 11 A")
  expect screen.contains("If it breaks, 3 of 5 go silent:")
  expect screen.contains("│ l-hip-lift, l-knee, l-ankle  ")
    and screen.contains("Groups hit: left step")
}

test "the first link cuts off the whole chain, and a selected device cuts off nothing" {
  expect screen_after("l").count("○") == 5 and screen_after("l").contains("controller → l-hip-yaw")
  expect screen_after("ll").count("○") == 0
}

test "the last of many silenced devices can be brought into view" {
  var robot = Design.humanoid()
  for finger in ["thumb", "index", "middle", "ring", "little"] {
    robot.chains[2].devices.push(design.Device { ..robot.chains[2].devices[5], name: "r-{finger}" })
  }

  var desk = Desk.new(robot)
  expect desk.press("jjl").contains("If it breaks, 11 of 11 go silent:")
  expect squeezed_rows(desk.press(page_down), :details).any(row => row.contains("r-little"))

  // The next link's panel starts at its top.
  expect desk.press("ll").contains("l-shoulder → l-elbow")
}

test "the joints show their wires, and which of them the selected link goes through" {
  screen = screen_after("l")
  expect screen.contains("▸waist      12/16") and screen.contains("Through waist")
  expect screen.contains(" r-knee     12/8!") and screen.contains(" r-ankle     4/4 ")
}

test "joints that don't fit are counted" {
  var desk = Desk.new(size: (44, 24))
  expect desk.press("").contains("and 8 more")
}

// The sample, with five fingers at the far end of each hand.
fn with_fingers() -> Design {
  var robot = Design.humanoid()
  for side in ["l", "r"] {
    for at in 0..5 {
      place = design.Place { limb: "{side}-hand", mm: 120 }
      joint = design.Joint { name: "{side}-knuckle{at}", place }
      robot.limbs.push(design.Limb { name: "{side}-finger{at}", length_mm: 60, joint })
    }
  }

  robot
}

test "fingers hide neither an overfull knee nor the selected link's joints" {
  var desk = Desk.new(with_fingers())
  shown = panel_text(desk.press(""), :joints)
  expect shown.contains("r-knee 12/8!") and shown.ends_with("and 11 more")

  on_link = panel_text(desk.press("j" + "l".repeat(11)), :joints)
  expect on_link.contains("▸r-knee 12/8!") and on_link.contains("▸r-ankle 4/4")
}

test "if even the link's joints don't fit, an overfull one is among those shown" {
  var robot = with_fingers()
  robot.chains[1].controller = design.Place { limb: "l-finger0", mm: 0 }
  robot.chains[1].devices[0].place = design.Place { limb: "r-foot", mm: 0 }
  var desk = Desk.new(robot, (44, 24))
  shown = listed_joints(desk.press("jl"))
  expect shown[..6].all(joint => joint.starts_with("▸")) and shown[6..] == ["and 18"]
  expect shown.has("▸r-knee 20/8!")
}

test "a long name doesn't cut off the joints' counts" {
  var robot = Design.humanoid()
  if edit robot.limbs[3].joint is some(joint) { joint.name = "left_shoulder_pitch_actuator_joint1" }
  var desk = Desk.new(robot)
  expect squeezed_rows(desk.press(""), :joints)[..2] == ["waist 12/16", "neck 8/8"]
}

test "a long name doesn't cut off the lanes' figures" {
  var robot = Design.humanoid()
  robot.chains[0].name = "left leg from the hip to the sole"
  var desk = Desk.new(robot)
  expect desk.press("").contains("1666 Hz needs 1000 · 4 wires · 1030 mm")
}

test "a narrow screen doesn't turn 1030 mm into 103" {
  var desk = Desk.new(size: (60, 24))
  expect desk.press("").contains("4 wires · 10…")
}

test "a name at the edge of a lane doesn't pass for a shorter one" {
  var desk = Desk.new(size: (36, 24))
  expect desk.press("").lines()[3] == "  ctrl  l-hip-yaw! l-hip-roll! l-hi…"
}

test "a lane that's shown alone says how many are above it and below it" {
  var desk = Desk.new(size: (80, 8))
  expect desk.press("j").contains("↑ 1 more ↓ 2 more")
}

test "a device says where the rest of its group is" {
  expect screen_after("ll").contains("! Group left step is split:")
  expect screen_after("ll").contains("trunk: l-sole")
  expect screen_after("jll").contains("right step is all on this")
}

test "a chain says how its rate comes about" {
  expect screen_after("").contains("1666 Hz, or 600 µs an update")
  expect screen_after("").contains("Draws 16 A, rated for 20 A")
}

test "the sample's warnings can be mended by moving two devices" {
  var desk = Desk.new()
  expect desk.press("").contains("! 2 warnings: Group left step is split")
  expect desk.selected("jjj" + "l".repeat(10) + " kkk") == "◆ l-sole"

  // The figures follow the device as it's carried.
  screen = desk.press("l")
  expect screen.contains("l-knee  l-ankle l-sole") and screen.contains("■─16.05A─●")
  expect screen.contains("! 1 warning: Joint r-knee has 12 wires")

  expect desk.press(" jhh h\r").contains("No warnings")
  expect desk.press("").contains("r-knee      4/8")
}

test "Esc puts a device back" { expect screen_after("ll jjl\x1b") == screen_after("ll") }

test "the details are on the left, and the joints beside them" {
  screen = screen_after("")
  expect corner(screen, :details) == (13, 0) and corner(screen, :joints) == (13, 40)
}

test "a notice lasts until the next key" {
  expect screen_after(" ").contains("Select a device to move")
  expect not screen_after(" l").contains("Select a device to move")
}

test "the title says when there are changes to save, and q then asks" {
  var desk = Desk.new()
  expect desk.press(a_move).contains("robot.json (unsaved changes)")
  expect desk.press("q").contains("Save before quitting?") and not desk.session.has_quit()
  expect not desk.press("\x1bu").contains("unsaved changes")
  _ = desk.press("q")
  expect desk.session.has_quit()
}

test "a save says where it went, and that warnings remain" {
  screen = screen_after("{a_move}s")
  expect screen.contains("Saved robot.json and list.csv, despite 3 warnings.")
  expect not screen.contains("unsaved changes")
}

test "a long path hides neither that there are changes, nor why they weren't saved" {
  var desk = Desk.new()
  desk.files.robot = "projects/humanoid-mk2/electrical/harness/revision-b/robot.json"
  expect desk.press(a_move).contains("(unsaved changes)")
  expect squeezed(desk.press("s")).contains("no such file or folder")
}

test "the program doesn't quit if the save fails" {
  var desk = Desk.new()
  Fs.free_bytes = 0
  screen = desk.press("{a_move}qs")
  expect screen.contains("Not saved: robot.json") and screen.contains("unsaved changes")
  expect not desk.session.has_quit()
}

test "another program's change is only overwritten on request" {
  var desk = Desk.new()
  _ = desk.press("s")
  Fs.files["robot.json"] = copy "theirs".bytes
  expect desk.press("{a_move}s").contains("Overwrite the file?")
  expect desk.press("c").contains("Your version is in robot-unsaved-1.json.")
  expect Fs.files["robot.json"] == "theirs"
  expect desk.press("so").contains("Saved robot.json")
  expect Design.from_json(Fs.files["robot.json"]) == desk.app.harness.design
}

test "no key but o agrees to overwrite" {
  var desk = Desk.new()
  Fs.files["robot.json"] = copy "theirs".bytes
  expect desk.press(a_move + each("s", "qs")).contains("Overwrite the file?")
  _ = desk.press(each("\x1b", "\x1bo", "\r", " ", "s", "y"))
  expect Fs.files["robot.json"] == "theirs" and not Fs.files.has("list.csv")
  expect desk.app.has_unsaved_changes() and not desk.session.has_quit()
}

test "a file that isn't a wiring list is never replaced by one" {
  var desk = Desk.new()
  Fs.files["list.csv"] = copy "budget".bytes
  expect desk.press("s").contains("list.csv holds something other than a list")
  expect Fs.files["list.csv"] == "budget"

  // The robot was saved, so its file doesn't count as changed by someone else.
  Fs.files["list.csv"] = []
  expect desk.press("s").contains("Saved robot.json and list.csv")
}

test "undoing a change that was saved without its list leaves something to save" {
  var desk = Desk.new()
  Fs.files["list.csv"] = copy "budget".bytes
  expect desk.press("{a_move}s").contains("The robot is saved, but")
  expect desk.press("u").contains("(unsaved changes)")
  expect desk.press("q").contains("Save before quitting?")
}

test "the skeleton's page says whose cables go through each joint" {
  screen = squeezed(screen_after("\t"))
  expect screen.contains("· torso 400 mm waist 12/16 left leg, right leg, trunk")
  expect screen.contains("· · r-shin 400 mm r-knee 12/8! right leg ×3")
}

test "a limb says where it hangs from, and what's on it" {
  screen = screen_after("\tj{down}")
  expect screen.contains("Hangs from neck, 400 mm along torso")
    and screen.contains("Devices: neck-tilt")
  expect screen_after("\tk").contains("The root of the skeleton")
}

test "Tab goes on to all the warnings, and then back to the chains" {
  expect screen_after("\t\t").contains("! Joint r-knee has 12 wires, and room for 8")
  expect screen_after("\t\t\t") == screen_after("")
}

fn with_many_warnings() -> Design {
  var robot = Design.humanoid()
  for edit device in robot.chains[0].devices { device.groups = [device.name] }
  robot
}

test "j scrolls the warnings" {
  var desk = Desk.new(with_many_warnings(), (80, 6))
  expect desk.press("\t\t").lines()[1].contains("l-hip-yaw")
  expect desk.press("j").lines()[1].contains("l-hip-roll")
}

test "? explains the keys" {
  expect screen_after("?").contains("undo, redo") and screen_after("?\x1b") == screen_after("")
}

test "editing a device changes the figures, and can be undone" {
  var desk = Desk.new()
  typed =
    fill_device([(:called, "yaw"), (:limb, "torso"), (:mm, "200"), (:bytes, "46"), (:amps, "2.25")])
  screen = desk.press("lle" + typed)
  expect screen.contains("1428 Hz") and screen.contains("■─16.25A─●") and screen.contains("yaw!")
  expect desk.press("u") == screen_after("ll")
}

test "editing a chain keeps its devices, and changes its rate and its joints' counts" {
  var desk = Desk.new()
  to_form = each("e", "le")  // from its controller, or from a link
  screen = desk.press(
    to_form + fill_chain([
      (:called, "leg"),
      (:kbit_per_s, "1000"),
      (:bits_per_byte, "8"),
      (:overhead_bits, "72"),
      (:gap_us, "50"),
      (:wires, "2"),
    ])
  )
  expect screen.contains("800 Hz ! needs 1000 · 2 wires") and screen.contains("waist      10/16")

  var expected = Design.humanoid()
  expected.chains[0].name = "leg"
  expected.chains[0].bus = design.Bus {
    ..expected.chains[0].bus,
    kbit_per_s: 1000,
    bits_per_byte: 8,
    overhead_bits: 72,
    gap_us: 50,
    wires: 2,
  }

  expect desk.app.harness.design == expected
}

test "a device that's added on a device goes just after it" {
  expect squeezed(screen_after("lla" + fill_device([(:called, "probe")])))
    .contains("l-hip-yaw! probe! l-hip-roll!")
}

test "d on a link deletes nothing" {
  var desk = Desk.new()
  expect desk.press("ld").contains("Not deleted: select a device")
  expect desk.app.harness.design == Design.humanoid()
}

test "a refused form stays open on the field that's wrong, and changes nothing" {
  var desk = Desk.new()
  screen = desk.press("lle" + fill_device([(:called, "yaw"), (:mm, "far"), (:bytes, "16")]))
  expect screen.contains("Along it (mm) must be a whole number")
  expect desk.press(retype("201")).contains("Refused: yaw is 201 mm along pelvis")
  expect desk.press("\x1b") == screen_after("ll")
}

test "a new device goes after the selection, and a new chain below it" {
  var desk = Desk.new()
  expect desk.selected("llla" + fill_device([(:called, "probe")])) == "● probe!"
  expect squeezed(desk.press("")).contains("l-hip-yaw! probe! l-hip-roll!")
  expect squeezed(desk.press("c" + fill_chain([(:called, "spare")])))
    .contains("▸ spare ▱▱▱▱▱▱▱▱▱▱▱▱ idle")
  expect desk.app.harness.design.chains[1].name == "spare"
  expect desk.press("a" + fill_device([(:called, "lamp")]))
    .contains("Message (bytes) must be a whole number")
}

test "a limb can be added, hung from another and deleted" {
  var desk = Desk.new()
  expect desk.press("\ta" + fill_limb([(:called, "tail"), (:length, "90"), (:joint, "wag")]))
    .contains("Hangs from wag, 200 mm along pelvis")
  expect desk.press("e" + fill_limb([(:parent, "head"), (:mm, "0")]))
    .contains("Hangs from wag, 0 mm along head")
  expect desk.press("d").contains("Deleted tail.") and desk.app.harness.design == Design.humanoid()
}

test "a limb can't hang from one that hangs from it" {
  expect screen_after("\tje" + fill_limb([(:parent, "head"), (:mm, "0")]))
    .contains("a loop of limbs")
}

test "no keys, on a screen of any size, crash the program or spoil the design" (
  sketch: robots.Sketch,
  choices: List<u8>,
  size: (u8, u8),
) {
  keys = [
    "h",
    "j",
    "k",
    "l",
    "l",
    " ",
    "e",
    "a",
    "c",
    "d",
    "u",
    "U",
    "?",
    "\t",
    "\r",
    "\x1b",
    "x\r",
    "\x151",
    down,
  ]
  var desk = Desk.new(sketch.build(), (size.0 % 120, size.1 % 40))
  for choice in choices.first_items(40) { _ = desk.press(Text(keys[choice % keys.size])) }

  robot = desk.app.harness.design
  expect Harness.new(Design.from_json(robot.to_json())).design == robot
}

// Nothing that a sketch makes has to scroll or wrap on a screen of this size.
const large_screen = (180, 36)

fn amps_text(milliamps: Int) -> Text {
  design.Amps.units(milliamps).text().without_trailing_zeros()
}

fn rate_text(chain: Chain) -> Text {
  hz = model.rate(chain) else return "idle"
  mark = if hz < (chain.bus.min_hz else 0) { " !" } else { "" }
  if hz == 0 { "under 1 Hz{mark}" } else { "{hz} Hz{mark}" }
}

fn has_wrong_voltage(chain: Chain, power: model.Power?, at: Size) -> Bool {
  fed = power else return false
  fed.gets[at] < fed.needs[at] or model.is_too_much(chain, chain.devices[at])
}

// Checks a lane's three rows against the model. `silenced` names the devices that are cut off.
fn check_lane(rows: [Str], robot: Design, chain: Chain, silenced: [Text]) {
  links = model.links(robot, chain)
  need = if chain.bus.min_hz is some(hz) { " needs {hz}" } else { "" }
  power = model.power(robot, chain)
  gauge = if power is some(fed) { " · {fed.awg} AWG" } else { "" }
  wires = chain.bus.wires.with_noun("wire", "wires")
  expect squeezed(without(rows[0], "▸▰▱"))
    == "{chain.name} {rate_text(chain)}{need}{gauge} · {wires} · {links.sum(link => link.length_mm)} mm"

  var cable = "■", names = "ctrl"
  for at, device in chain.devices {
    is_over = chain.bus.max_amps is some(limit) and links[at].milliamps > limit.units
    cable.add("{amps_text(links[at].milliamps)}A{if is_over { "!" } else { "" }}")
    cable.add(if silenced.has(device.name) { "○" } else { "●" })
    is_apart = not model.split_groups(robot, chain, device).is_empty()
    names.add(
      " {device.name}{if is_apart or has_wrong_voltage(chain, power, at) { "!" } else { "" }}"
    )
  }

  expect without(rows[1], " ─╌╳") == cable and squeezed(rows[2]) == names
}

fn joint_rows(robot: Design, marked: [Text]) -> List<Text> {
  counts = model.wires(robot)
  robot.limbs.filter_map(limb => {
    joint = try limb.joint
    count = counts[joint.name]
    room = if joint.max_wires is some(limit) {
      "/{limit}{if count > limit { "!" } else { "" }}"
    } else {
      ""
    }

    "{if marked.has(joint.name) { "▸" } else { "" }}{joint.name} {count}{room}"
  })
}

fn fit_text(fit_mm: Int, link: model.Link) -> Text {
  "Cable to fit {fit_mm} mm, {fit_mm - link.length_mm} mm spare"
}

// Checks a screen on which this link is selected, or else a controller.
fn check_screen(screen: Str, robot: Design, chain: Chain, selected: model.Link?) {
  silenced = selected?.silenced else []
  for lane, each in robot.chains {
    check_lane(screen.lines()[1 + 4 * lane..], robot, each, silenced)
  }

  joints = selected?.joints else []
  expect squeezed_rows(screen, :joints).sorted() == joint_rows(robot, joints).sorted()

  link = selected else return
  details = squeezed_rows(screen, :details)
  at = chain.devices.size - silenced.size
  slack: List<Text> = if link.slack_mm > 0 { ["Includes {link.slack_mm} mm of slack"] } else { [] }
  fit: List<Text> = if link.fit_mm is some(mm) { [fit_text(mm, link)] } else { [] }
  top: List<Text> = [
    "{if at == 0 { "controller" } else { chain.devices[at - 1].name }} → {silenced[0]}",
    "{link.length_mm} mm, carrying {amps_text(link.milliamps)} A",
  ]
    + slack
    + fit
    + ["If it breaks, {silenced.size} of {chain.devices.size} go silent:", silenced.join(", ")]

  expect details[..top.size] == top

  hit = Set.of(chain.devices[at..].flat_map(device => device.groups)).keys()
  expect details[top.size..details.size - 1].join("\n")
    == if hit.is_empty() { "" } else { "Groups hit: {hit.join(", ")}" }

  expect details.last()
    == "Through {if joints.is_empty() { "no joint" } else { joints.join(", ") }}"
}

test "the lanes and the panels agree with the model, on every link" (sketch: robots.Sketch) {
  robot = sketch.build()
  for number, chain in robot.chains {
    var desk = Desk.new(robot, large_screen)
    check_screen(desk.press("j".repeat(number)), robot, chain, none)
    for at, link in model.links(robot, chain) {
      check_screen(desk.press(if at == 0 { "l" } else { "ll" }), robot, chain, link)
    }
  }
}

fn supply_text(volts: design.Voltage) -> Text { "{volts.text().without_trailing_zeros()} V" }

test "the panels' voltages and gauges agree with the model, at 80x24" (sketch: robots.Sketch) {
  robot = sketch.build()
  for number, chain in robot.chains {
    var desk = Desk.new(robot)
    rows = squeezed_rows(desk.press("j".repeat(number)), :details)
    (some(supply), some(fed)) = (chain.bus.volts, model.power(robot, chain)) else {
      expect not rows.any(row => row.contains("Supply") or row.contains("AWG"))
      continue
    }

    lowest = if fed.gets.min() is some(least) { ", lowest {model.volts_text(least)} V" } else { "" }
    origin = if chain.bus.awg is none { "chosen by the program" } else { "as you gave it" }
    expect rows.join(" ")
      .contains("Supply {supply_text(supply)}{lowest} Wire {fed.awg} AWG, {origin}")
    for at, device in chain.devices {
      (gets, needs) = (model.volts_text(fed.gets[at]), model.volts_text(fed.needs[at]))
      var expected =
        " A {if fed.gets[at] < fed.needs[at] { "! " } else { "" }}Gets {gets} V, needs {needs} V"
      if device.max_volts is some(most) {
        expected.add(if model.is_too_much(chain, device) { " !" } else { "" })
        expected.add(" At most {supply_text(most)}, supply {supply_text(supply)}")
      }

      expect panel_text(desk.press("ll"), :details).contains(expected)
    }
  }
}

// What a panel should say of the chain's step.
fn step_text(robot: Design, chain: Chain) -> Text? {
  step = try chain.bus.step_mm
  total = model.links(robot, chain).filter_map(link => link.fit_mm).sum()
  "Cables to fit {total} mm, step {step} mm"
}

// Checks that the panel shows this without paging, or else says nothing of cables to fit.
fn check_fit(screen: Str, expected: Text?) {
  shown = panel_text(screen, :details)
  expect if expected is some(text) { shown.contains(text) } else { not shown.contains("to fit") }
}

test "the panels' cables to fit agree with the model, at 80x24" (sketch: robots.Sketch) {
  robot = sketch.build()
  for number, chain in robot.chains {
    var desk = Desk.new(robot)
    check_fit(desk.press("j".repeat(number)), step_text(robot, chain))
    for link in model.links(robot, chain) {
      check_fit(desk.press("l"), link.fit_mm.map(mm => fit_text(mm, link)))
      check_fit(desk.press("l"), none)
    }
  }
}

test "a carried device's cables to fit agree with the model, at 80x24" (
  sketch: robots.Sketch,
  choice: u8,
  directions: List<Direction>,
) {
  var desk = Desk.new(sketch.build())
  if desk.find_device(choice) is none { return }
  _ = desk.press(" ")
  for direction in directions.first_items(6) {
    screen = desk.press(letters([direction]))
    (robot, chain) = (desk.app.harness.design, desk.app.chain())
    slot = desk.app.cursor.slot() else panic("a device is being carried")
    link = model.links(robot, chain)[slot.at]
    check_fit(screen, link.fit_mm.map(mm => fit_text(mm, link)))
    check_fit(screen, step_text(robot, chain))
  }
}

test "a voltage limit doesn't push a carried device's cables to fit out of view" {
  var robot = Design.humanoid()
  robot.chains[0].bus.step_mm = 100_000
  robot.chains[0].devices[0].max_volts = 4.98
  var desk = Desk.new(robot)
  check_fit(
    desk.press("ll "),
    "Cable to fit 100000 mm, 99720 mm spare Cables to fit 500000 mm, step 100000 mm",
  )
}

test "at 80x24, no name and no other figure hides a lane's gauge" (
  sketch: robots.Sketch,
  extra: (u8, u8, u8),
) {
  var robot = with_longer_names(sketch.build(), extra)
  for at in 0..10 {
    robot.chains.push(Chain { ..robot.chains[0], name: "spare{at}", devices: [] })
  }

  var desk = Desk.new(robot)
  screen = desk.press("")
  for lane, chain in robot.chains[..4] {
    fed = model.power(robot, chain) else continue
    expect screen.lines()[1 + 3 * lane].contains(" {fed.awg} AWG")
  }
}

test "the bars make room for a gauge, so that it doesn't cut off a length" {
  var robot = Design.humanoid()
  robot.chains[3].bus.volts = 24
  robot.chains.push(Chain { ..robot.chains[0], name: "spare", devices: [] })
  var desk = Desk.new(robot)
  expect desk.press("").lines()[10]
    == "  trunk      ▰▰▰▰▱▱▱▱▱▱▱  555 Hz needs 500 · 22 AWG · 4 wires · 2020 mm ↓ 1 more"
}

// What the joints panel lists, down one column after another. The last may be such as "and 3".
fn listed_joints(screen: Str) -> List<Text> {
  rows = squeezed_rows(screen, :joints)
    .map(row => row.trim_suffix(" more").words().map(word => Text(word)))
  range(rows[0].size / 2).flat_map(column => rows.filter_map(words => {
    "{try words.get(2 * column)} {words[2 * column + 1]}"
  }))
}

test "a full joints panel chooses the link's, then the overfull, then the rest, and keeps their order" (
  limits: List<robots.Small?>,
  size: (u8, u8),
  chain: u8,
  item: u8,
) {
  var robot = with_fingers()
  for at, limit in limits.first_items(robot.limbs.size) {
    if edit robot.limbs[at].joint is some(joint) { joint.max_wires = limit }
  }

  keys = "j".repeat(chain % 4) + "l".repeat(item % 12)
  var small = Desk.new(robot, (40 + size.0 % 100, 15 + size.1 % 20))
  var large = Desk.new(robot, (180, 50))
  screen = small.press(keys)

  // On 15 rows, the panels are left out if the help for the keys takes two of them.
  if size.1 % 20 == 0 and not screen.lines()[14].starts_with("space move") {
    expect squeezed_rows(screen, :joints).is_empty()
    return
  }

  (shown, all) = (listed_joints(screen), listed_joints(large.press(keys)))
  expect all.size == 24
  if shown == all { return }

  by_need =
    all.filter(joint => joint.ends_with("!")) + all.filter(joint => not joint.ends_with("!"))
  on_link = by_need.filter(joint => joint.starts_with("▸"))
  chosen = (on_link + by_need.filter(joint => not on_link.has(joint)))[..shown.size - 1]
  expect shown == all.filter(joint => chosen.has(joint)) + ["and {all.size - chosen.size}"]
}

// The same robot, with up to 99 more letters in the names of its joints, chains and devices.
fn with_longer_names(take robot: Design, extra: (u8, u8, u8)) -> Design {
  var renamed = robot
  for edit limb in renamed.limbs {
    if edit limb.joint is some(joint) { joint.name = lengthened(joint.name, extra.0) }
  }

  for edit chain in renamed.chains {
    chain.name = lengthened(chain.name, extra.1)
    for edit device in chain.devices { device.name = lengthened(device.name, extra.2) }
  }

  renamed
}

// Its digits become letters, so that the end of a name that wraps isn't taken for a figure.
fn lengthened(name: Str, extra: u8) -> Text {
  var spelled = Text(name)
  for digit, letter in "ABCDEFGHIJ".char_list() { spelled = spelled.replace("{digit}", "{letter}") }
  spelled + "x".repeat(extra % 100)
}

// The words that begin with a digit, apart from those that count what's out of sight.
fn figures(screen: Str) -> List<Text> {
  var spaced = Text(screen)
  for mark in "─╌╳■●○│┃".chars { spaced = spaced.replace("{mark}", " ") }
  words = spaced.words().list()
  range(words.size)
    .filter(at => words[at][0].is_digit() and words.get(at + 1) != "more")
    .map(at => Text(words[at]))
}

test "h, j, k and l do what the arrows do, on every page" (directions: List<Direction>) {
  // On this screen, each page has more than it can show.
  var by_letter = Desk.new(with_many_warnings(), (80, 8))
  var by_arrow = Desk.new(with_many_warnings(), (80, 8))
  for _ in Page.all {
    for direction in directions.first_items(8) {
      arrow = [up, down, left, right][Int(direction)]
      expect by_letter.frame(letters([direction])).runs() == by_arrow.frame(arrow).runs()
    }

    expect by_letter.press("\t") == by_arrow.press("\t")
  }
}

test "on any page and screen, a figure is whole or ends in an ellipsis" (
  sketch: robots.Sketch,
  extra: (u8, u8, u8),
  size: (u8, u8),
  directions: List<Direction>,
) {
  // Below 40 columns, a panel may wrap a long number, which then reads as two.
  var small = Desk.new(with_longer_names(sketch.build(), extra), (40 + size.0 % 60, size.1 % 30))
  var large = Desk.new(sketch.build(), large_screen)
  for keys in [letters(directions), "\t"] {
    whole = figures(large.press(keys))
    for figure in figures(small.press(keys)) { expect whole.has(figure) or figure.contains("…") }
  }
}

test "no name is so long that it hides a lane's figures or a joint's count" (
  sketch: robots.Sketch,
  extra: (u8, u8, u8),
) {
  var long = Desk.new(with_longer_names(sketch.build(), extra), (100, 36))
  var short = Desk.new(sketch.build(), large_screen)
  (shown, whole) = (long.press(""), short.press(""))
  expect figures(panel_text(shown, :joints)).sorted()
    == figures(panel_text(whole, :joints)).sorted()

  for lane in 0..sketch.build().chains.size {
    expect figures(shown.lines()[1 + 4 * lane]) == figures(whole.lines()[1 + 4 * lane])
  }
}

fn detail_words(screen: Str) -> List<Text> {
  panel_text(screen, :details).words().map(word => Text(word))
}

test "paging through a small panel shows every word that a large one does" (
  sketch: robots.Sketch,
  size: (u8, u8),
  directions: List<Direction>,
) {
  var small = Desk.new(sketch.build(), (40 + size.0 % 40, 17 + size.1 % 8))
  var large = Desk.new(sketch.build(), large_screen)

  whole = detail_words(large.press(letters(directions)))

  var seen = Set.of(detail_words(small.press(letters(directions))))
  for _ in 0..10 { seen.extend(detail_words(small.press(page_down))) }
  expect seen == Set.of(whole)
}

test "however long the names and paths, a notice is shown whole, and so is the unsaved mark" (
  extra: (u8, u8, u8),
  path_length: u8,
  columns: u8,
  is_disk_full: Bool,
) {
  var desk = Desk.new(with_longer_names(Design.humanoid(), extra), (50 + columns % 50, 24))
  desk.files.robot = "./robot{"x".repeat(path_length % 200)}.json"
  if is_disk_full { Fs.free_bytes = 0 }
  for keys in ["d", "lld", "s"] {
    screen = desk.press(keys)
    expect not desk.app.notice.is_empty()
    expect without(screen, " \n").contains(without(desk.app.notice, " "))
    expect screen.contains("(unsaved changes)") == desk.app.has_unsaved_changes()
  }
}

// `ignored` is a key that would do something if no device were being carried.
type Nudge = up | down | left | right | ignored(u8)
type Ending = space | enter | escape
type Action = move(u8, List<Nudge>, Ending) | delete(u8) | undo | redo | save

// Every design that undo and redo can reach, and which of them is shown.
type Timeline { designs: List<Design>, now: Size = 0 }

fn Timeline.record(edit self, robot: Design) {
  if robot == @designs[@now] { return }
  @designs = @designs[..@now + 1] + [robot]
  @now += 1
}

// Selects a device with the arrows, and returns its chain and its position.
fn Desk.find_device(edit self, choice: u8) -> (Size, Size)? {
  chains = copy @app.harness.design.chains
  slots =
    range(chains.size).flat_map(chain => range(chains[chain].devices.size).map(at => (chain, at)))
  if slots.is_empty() { return none }
  (chain, at) = slots[choice % slots.size]
  to_lane = "k".repeat(chains.size) + "j".repeat(chain)
  _ = @press(to_lane + "h".repeat(2 * chains[chain].devices.size) + "l".repeat(2 * at + 2))
  (chain, at)
}

fn range(count: Size) -> List<Size> { List.filled_by(count, at => at) }

// Carries a device by keys, and returns the design that should come of that.
fn Desk.carry(edit self, take before: Design, from: (Size, Size), nudges: [Nudge]) -> Design {
  var robot = before, chain: Int = from.0, at: Int = from.1, keys = " "
  device = robot.chains[chain].devices.remove(at)
  for nudge in nudges {
    match nudge {
      :up => {
        keys.add("k")
        chain -= 1
      }
      :down => {
        keys.add("j")
        chain += 1
      }
      :left => {
        keys.add("h")
        at -= 1
      }
      :right => {
        keys.add("l")
        at += 1
      }
      :ignored(choice) => keys.push("uUdeacsq\t?".bytes[choice % 10])
    }

    chain = chain.clamp(0, robot.chains.size - 1)
    at = at.clamp(0, robot.chains[chain].devices.size)
  }

  _ = @press(keys)
  robot.chains[chain].devices.insert(at, device)
  robot
}

test "moves, undo, redo and saves by key agree with a plain list of designs" (
  sketch: robots.Sketch,
  actions: List<Action>,
) {
  var timeline = Timeline { designs: [sketch.build()] }, saved = sketch.build()
  var desk = Desk.new(sketch.build(), (80, 8))
  for action in actions.first_items(12) {
    var robot = copy timeline.designs[timeline.now]
    match action {
      :move(choice, nudges, ending) => if desk.find_device(choice) is some(from) {
        moved = desk.carry(robot, from, nudges.first_items(8))
        expect desk.app.harness.design == moved
        _ = desk.press(match ending {
          :space => " "
          :enter => "\r"
          :escape => "\x1b"
        })

        if ending is not :escape { timeline.record(moved) }
      }
      :delete(choice) => if desk.find_device(choice) is some((chain, at)) {
        _ = desk.press("d")
        _ = robot.chains[chain].devices.remove(at)
        timeline.record(robot)
      }
      :undo => {
        _ = desk.press("u")
        timeline.now = max(timeline.now - 1, 0)
      }
      :redo => {
        _ = desk.press("U")
        timeline.now = min(timeline.now + 1, timeline.designs.size - 1)
      }
      :save => {
        _ = desk.press("s")
        expect Design.from_json(Fs.files["robot.json"]) == robot
        expect Fs.files["list.csv"] == wiring_list.to_csv(Harness.new(robot))
        saved = robot
      }
    }

    shown = timeline.designs[timeline.now]
    expect desk.app.harness.design == shown
    expect desk.press("").contains("(unsaved changes)") == (shown != saved)
  }
}
