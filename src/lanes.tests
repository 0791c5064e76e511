// What the lanes show.
import system { FakeDisk }
import ./design { Design }
import ./desks { Desk, screen_after, visit_links }
import ./keystrokes { down, left, right, up }
import ./model
import ./robots { Sketch, with_longer_names }
import ./screens { squeezed, without }

with Fs, Disk, FileInfo, FileControl = FakeDisk.new()

test "a lane shows its rate, the current in each link, and its devices" {
  expect screen_after("").contains("""
    ▸ left leg   ▰▰▰▰▰▰▰▰▰▰▰▰ 1666 Hz needs 1000 · 4 wires · 1030 mm
      ■─16A─●───14A────●────11A────●────7A─────●─2.5A──●
      ctrl  l-hip-yaw! l-hip-roll! l-hip-lift! l-knee! l-ankle!
    """)
}

test "the arrows visit links and devices, and stop at the edges" {
  var desk = Desk.new()
  expect desk.selected(left + up) == "■ ctrl"
  expect desk.selected(right) == "─16A╳"
  expect desk.selected(right + down) == "● r-hip-yaw"
  expect desk.selected("l".repeat(20)) == "● r-sole"
  expect desk.selected("jjjj") == "● l-sole!"
}

test "a slow chain and an overloaded link are marked" {
  var robot = Design.humanoid()
  robot.chains[0].bus.min_hz = 2000
  robot.chains[0].bus.max_amps = 14
  var desk = Desk.new(robot)
  screen = desk.press("")
  expect screen.contains("1666 Hz ! needs 2000") and screen.contains("■─16A!─●───14A──")
}

test "a small screen scrolls to keep the selection in view" {
  var desk = Desk.new(size: (32, 11))
  expect desk.press("").contains("↓ 2 more") and desk.press("").contains("›")
  expect desk.selected("jjj" + "l".repeat(10)) == "● l-sole!"
  expect desk.press("").contains("↑ 2 more") and desk.press("").contains("‹")
}

test "a lane that's shown alone says how many are above it and below it" {
  var desk = Desk.new(size: (80, 8))
  expect desk.press("j").contains("↑ 1 more ↓ 2 more")
}

test "a long name doesn't cut off the lanes' figures" {
  var robot = Design.humanoid()
  robot.chains[0].name = "left leg from the hip to the sole"
  var desk = Desk.new(robot)
  expect desk.press("").contains("1666 Hz needs 1000 · 4 wires · 1030 mm")
}

test "a narrow screen doesn't turn 1030 mm into 103" {
  var desk = Desk.new(size: (60, 24))
  expect desk.press("").contains("4 wires · 10…")
}

test "a name at the edge of a lane doesn't pass for a shorter one" {
  var desk = Desk.new(size: (36, 24))
  expect desk.press("").lines()[3] == "  ctrl  l-hip-yaw! l-hip-roll! l-hi…"
}

test "the bars make room for a gauge, so that it doesn't cut off a length" {
  var robot = Design.humanoid()
  robot.chains[3].bus.volts = 24
  robot.chains.push(Chain { ..robot.chains[0], name: "spare", devices: [] })
  var desk = Desk.new(robot)
  expect desk.press("").lines()[10]
    == "  trunk      ▰▰▰▰▱▱▱▱▱▱▱  555 Hz needs 500 · 22 AWG · 4 wires · 2020 mm ↓ 1 more"
}

test "at 80x24, no name and no other figure hides a lane's gauge" (
  sketch: Sketch,
  extra: (u8, u8, u8),
) {
  var robot = with_longer_names(sketch.build(), extra)
  for at in 0..10 {
    robot.chains.push(Chain { ..robot.chains[0], name: "spare{at}", devices: [] })
  }

  var desk = Desk.new(robot)
  screen = desk.press("")
  for lane, chain in robot.chains[..4] {
    fed = model.power(robot, chain) else continue
    expect screen.lines()[1 + 3 * lane].contains(" {fed.awg} AWG")
  }
}

fn rate_text(chain: Chain) -> Text {
  hz = model.rate(chain) else return "idle"
  mark = if hz < (chain.bus.min_hz else 0) { " !" } else { "" }
  if hz == 0 { "under 1 Hz{mark}" } else { "{hz} Hz{mark}" }
}

fn has_wrong_voltage(chain: Chain, power: model.Power?, at: Size) -> Bool {
  fed = power else return false
  fed.gets[at] < fed.needs[at] or model.is_too_much(chain, chain.devices[at])
}

// Checks a lane's three rows against the model. `silenced` names the devices that are cut off.
fn check_lane(rows: [Str], robot: Design, chain: Chain, silenced: [Text]) {
  links = model.links(robot, chain)
  need = if chain.bus.min_hz is some(hz) { " needs {hz}" } else { "" }
  power = model.power(robot, chain)
  gauge = if power is some(fed) { " · {fed.awg} AWG" } else { "" }
  wires = chain.bus.wires.with_noun("wire", "wires")
  expect squeezed(without(rows[0], "▸▰▱"))
    == "{chain.name} {rate_text(chain)}{need}{gauge} · {wires} · {links.sum(link => link.length_mm)} mm"

  var cable = "■", names = "ctrl"
  for at, device in chain.devices {
    is_over = chain.bus.max_amps is some(limit) and links[at].milliamps > limit.units
    cable.add("{model.amps_text(links[at].milliamps)}A{if is_over { "!" } else { "" }}")
    cable.add(if silenced.has(device.name) { "○" } else { "●" })
    is_apart = not model.split_groups(robot, chain, device).is_empty()
    names.add(
      " {device.name}{if is_apart or has_wrong_voltage(chain, power, at) { "!" } else { "" }}"
    )
  }

  expect without(rows[1], " ─╌╳") == cable and squeezed(rows[2]) == names
}

test "the lanes agree with the model, whichever link is selected" (sketch: Sketch) {
  robot = sketch.build()
  visit_links(
    robot,
    (screen, _, selected) => for lane, chain in robot.chains {
      check_lane(screen.lines()[1 + 4 * lane..], robot, chain, selected?.silenced else [])
    },
  )
}
