// Slack, supplies, gauges and steps, as the engineer meets them: by key, on the sample, at 80x24.
import csv
import io
import system { FakeDisk }
import ./design { Design }
import ./desks { Desk }
import ./keystrokes {
  arms, carry_knee, give_limits, give_slack, give_step, give_supply, left_leg, mend_knee, r_shin,
  right_leg, to_chain, to_device, to_link, torso, trunk,
}
import ./robots { on_a_rod }
import ./screens { squeezed }

with Fs, Disk, FileInfo, FileControl = FakeDisk.new()

fn Desk.lane(edit self, chain: Size) -> Text { @press("").lines()[1 + 3 * chain] }

fn Desk.names(edit self, chain: Size) -> Text { squeezed(@press("").lines()[3 + 3 * chain]) }

fn Desk.device_panel(edit self, chain: Size, device: Size) -> Text {
  @press(to_device(chain, device))
}

fn Desk.warnings(self) -> [Text] { @app.warnings.value }

test "a joint's slack lengthens each link that goes through it, and is saved" {
  var desk = Desk.open_saved()
  expect desk.press(give_slack(r_shin, "40")).contains("r-knee     12/8!")
  expect desk.lane(right_leg).ends_with("2020 mm")
  for (link, mm) in [(3, 650), (4, 390), (5, 560)] {
    screen = desk.press(to_link(right_leg, link))
    expect screen.contains("{mm} mm, carrying") and screen.contains("Includes 40 mm of slack")
  }

  expect not desk.press(to_link(right_leg, 2)).contains("slack")
  expect desk.press("{mend_knee}s").contains("Saved r.json")
  expect desk.lane(right_leg).ends_with("1240 mm")
  expect io.read_text("r-wiring.csv").lines()[0].split(',').count() == 11

  var reopened = Desk.open("r.json", "r")
  expect reopened.app.harness.design.limbs[r_shin].joint?.slack_mm == 40
  expect reopened.lane(right_leg).ends_with("1240 mm")
}

test "devices that get too little are marked, until a move mends that" {
  var desk = Desk.open_saved()
  expect desk.press(give_supply(right_leg, "12", "20")).contains("! 6 warnings")
  expect desk.warnings()[2..] == [
    "Chain right leg draws 16.05 A, and its 20 AWG wire is rated for 11 A",
    "Device r-ankle gets 11.29 V, and needs 11.40 V",
    "Device r-knee gets 11.19 V, and needs 11.40 V",
    "Device r-sole gets 11.18 V, and needs 11.40 V",
  ]

  expect desk.names(right_leg) == "ctrl r-hip-yaw r-hip-roll r-hip-lift r-ankle! r-knee! r-sole!"
  for at, volts in ["11.69", "11.64", "11.58", "11.29", "11.19", "11.18"] {
    expect desk.device_panel(right_leg, at).contains("Gets {volts} V, needs 11.40 V")
  }

  chain_panel = desk.press(to_chain(right_leg))
  expect chain_panel.contains("Supply 12 V, lowest 11.18 V")
    and chain_panel.contains("Wire 20 AWG, as you gave it")
  expect desk.press("s").contains("despite 6 warnings")

  _ = desk.press(mend_knee)
  for at, volts in ["11.46", "11.40", "11.40"] {
    expect desk.device_panel(right_leg, 3 + at).contains("│ Gets {volts} V, needs 11.40 V")
  }

  expect not desk.names(right_leg).contains("!")
  expect desk.warnings() == [
    "Group left step is split among chains: left leg, trunk",
    "Chain right leg draws 16.05 A, and its 20 AWG wire is rated for 11 A",
  ]
}

test "a maximum is compared with the supply, and can't be checked without one" {
  var desk = Desk.open_saved()
  expect desk.press(give_limits(left_leg, 4, "", "23.9"))
    .contains("Takes at most 23.9 V, but has no")
  expect desk.warnings()[2..]
    == ["Chain left leg has no supply to check that l-ankle gets at most 23.9 V"]

  _ = desk.press(give_supply(left_leg, "24"))
  expect desk.warnings()[2..]
    == ["Device l-ankle takes at most 23.9 V, and its supply of 24 V is too much"]

  panel = desk.device_panel(left_leg, 4)
  expect panel.contains("│ Gets 23.62 V") and panel.contains("! At most 23.9 V, supply 24 V")
  expect desk.press(give_limits(left_leg, 4, "", "24")).contains("! 2 warnings")
}

test "a device is marked if its supply is too much, but not for want of a supply" {
  var desk = Desk.open_saved()
  _ = desk.press(give_limits(right_leg, 5, "", "5"))
  expect not desk.names(right_leg).contains("!")
  _ = desk.press(give_supply(right_leg, "24"))
  expect desk.names(right_leg).ends_with("r-ankle r-knee r-sole!")
}

test "the choice of wire follows a carried device, an edit and an undo" {
  var desk = Desk.open_saved()
  expect desk.press(give_supply(right_leg, "5")).contains("Wire 14 AWG, chosen by the program")
  expect desk.lane(right_leg).contains("14 AWG") and not desk.lane(left_leg).contains("AWG")
  expect desk.device_panel(right_leg, 5).contains("Gets 4.79 V")

  _ = desk.press(carry_knee)
  expect desk.app.is_carrying() and desk.lane(right_leg).contains("16 AWG")
  _ = desk.press(" ")
  expect desk.device_panel(right_leg, 5).contains("Gets 4.76 V")

  expect desk.press(give_slack(torso, "60")).contains("Gets 4.83 V")
  expect desk.lane(right_leg).contains("14 AWG")
  _ = desk.press("u")
  expect desk.lane(right_leg).contains("16 AWG")
}

fn check_rod(robot: Design, gauge: Str, figures: Str, status: Str) {
  var desk = Desk.open_saved(robot)
  screen = desk.press("ll")
  expect desk.lane(0).contains(gauge) and screen.contains(figures) and screen.contains(status)
}

test "a voltage is shown rounded down, and is fine exactly at its minimum" {
  check_rod(on_a_rod(18, 1, 4.95), "18 AWG", "Gets 4.95 V, needs 4.95 V", "No warnings")
  check_rod(on_a_rod(18, 1, 4.96), "18 AWG", "! Gets 4.95 V, needs 4.96 V", "! 1 warning")
  check_rod(on_a_rod(18, 10, 4.58), "18 AWG", "Gets 4.58 V, needs 4.58 V", "No warnings")
  check_rod(on_a_rod(18, 1_000_000, 4.58), "18 AWG", "! Gets 0.00 V, needs 4.58 V", "! 2 warnings")
  check_rod(on_a_rod(none, 1, 5), "10 AWG", "! Gets 4.99 V, needs 5.00 V", "! 1 warning")
}

test "a device that gets too little only through the spare cable is warned of" {
  var desk = Desk.open_saved(on_a_rod(18, 10, 4.58))
  expect desk.press("").contains("No warnings")
  expect desk.press(give_step(0, "300")).contains("lowest 4.49 V")
  expect desk.warnings() == ["Device motor gets 4.49 V, and needs 4.58 V"]
  expect desk.names(0) == "ctrl motor!" and desk.press("u").contains("No warnings")
}

fn list_row(device: Str) -> Text {
  list = io.read_text("r-wiring.csv")
  list.lines().first_where(line => line.split(',').get(3) == device) else panic("it has no row")
}

test "the list gains the gauges and voltages unasked, and the robot's file doesn't" {
  var desk = Desk.open_saved()
  _ = desk.press("s" + give_supply(left_leg, "24") + give_supply(right_leg, "24"))
  expect desk.lane(left_leg).contains("18 AWG") and desk.lane(right_leg).contains("16 AWG")
  expect desk.press("s").contains("Saved r.json and ./r-wiring.csv, despite 2 warnings.")
  expect list_row("l-ankle").ends_with(",18,23.62") and list_row("r-sole").ends_with(",16,23.67")
  for device in Design.humanoid().chains[2].devices {
    expect list_row(device.name).ends_with(",543,,,")
  }

  expect not io.read_text("r.json").contains("awg")

  noted = io.read_text("r-wiring.csv").replace("device (V)", "device (V),Notes")
  io.save("r-wiring.csv", noted)
  expect desk.press("s").contains("Overwrite the wiring list?")
    and Fs.files["r-wiring.csv"] == noted
  expect desk.press("k").contains("Saved r.json") and Fs.files["r-wiring-kept-1.csv"] == noted
}

test "the list loses those columns with the last supply, unasked in a later run too" {
  var desk = Desk.open_saved()
  _ = desk.press("s")
  plain = io.read_text("r-wiring.csv")
  _ = desk.press(give_supply(left_leg, "24") + "s")
  desk = Desk.open("r.json", "r")
  expect desk.press(give_supply(left_leg, "") + "s").contains("Saved r.json")
  expect Fs.files["r-wiring.csv"] == plain
}

// Checks the panels of a chain and of each of its links.
fn Desk.check_fits(edit self, chain: Size, lengths: [Int], fits: [Int], total: Int, step: Int) {
  expect @press(to_chain(chain)).contains("Cables to fit {total} mm, step {step} mm")
  for at, fit in fits {
    panel = @press(to_link(chain, at))
    expect panel.contains("│ {lengths[at]} mm, carrying")
    expect panel.contains("Cable to fit {fit} mm, {fit - lengths[at]} mm spare")
  }
}

test "a step gives each link a cable to fit, and leaves the lengths as they were" {
  var desk = Desk.open_saved()
  expect desk.press(give_step(left_leg, "50")).contains("! 2 warnings")
  expect desk.lane(left_leg).ends_with("1030 mm")
  desk.check_fits(left_leg, [280, 60, 80, 260, 350], [300, 100, 100, 300, 350], 1150, 50)
  expect desk.press(to_link(left_leg, 1)).contains("40 mm spare")
}

test "the cables to fit follow a carried device, and an undo" {
  var desk = Desk.open_saved()
  carried = desk.press(give_step(left_leg, "50") + to_device(trunk, 4) + " kkkl")
  expect desk.app.is_carrying() and desk.lane(left_leg).ends_with("1200 mm")
  expect carried.contains("Cable to fit 200 mm, 30 mm spare")
  expect carried.contains("Cables to fit 1350 mm, step 50 mm")

  _ = desk.press(" ")
  desk.check_fits(left_leg, [280, 60, 80, 260, 350, 170], [300, 100, 100, 300, 350, 200], 1350, 50)

  expect desk.press("u" + to_chain(left_leg)).contains("Cables to fit 1150 mm")
  panel = desk.press(to_link(trunk, 4))
  expect panel.contains("neck-tilt → l-sole") and not panel.contains("to fit")
}

test "the spare goes through no joint, and a better order needs less cable" {
  var desk = Desk.open_saved()
  expect desk.press(give_step(right_leg, "100")).contains("r-knee     12/8!")
  desk.check_fits(
    right_leg,
    [280, 60, 80, 610, 350, 520],
    [300, 100, 100, 700, 400, 600],
    2200,
    100,
  )
  _ = desk.press(mend_knee)
  desk.check_fits(
    right_leg,
    [280, 60, 80, 260, 350, 170],
    [300, 100, 100, 300, 400, 200],
    1400,
    100,
  )
}

test "slack is added before a link is rounded up" {
  var desk = Desk.open_saved()
  _ = desk.press(give_step(right_leg, "50") + give_slack(r_shin, "40"))
  desk.check_fits(right_leg, [280, 60, 80, 650, 390, 560], [300, 100, 100, 650, 400, 600], 2150, 50)
  _ = desk.press(give_slack(r_shin, "41"))
  desk.check_fits(right_leg, [280, 60, 80, 651, 391, 561], [300, 100, 100, 700, 400, 600], 2200, 50)
}

// A device at each end of a meter's rod, with the controller at the first and no supply.
fn at_both_ends() -> Design {
  var robot = on_a_rod(none, 1)
  edit chain = robot.chains[0]
  chain.bus.volts = none
  chain.devices.insert(0, design.Device {
    name: "near",
    place: chain.controller,
    bytes: 1,
    amps: 1,
  })

  robot
}

test "a link of 0 mm needs a cable, but a chain with no devices needs none" {
  var desk = Desk.open_saved(at_both_ends())
  _ = desk.press(give_step(0, "300"))
  desk.check_fits(0, [0, 1000], [300, 1200], 1500, 300)
  _ = desk.press(give_step(0, "1"))
  desk.check_fits(0, [0, 1000], [1, 1000], 1001, 1)
  expect desk.press("cspare\r").contains("Cables to fit 0 mm, step 1 mm")
}

fn list_heading() -> Text { io.read_text("r-wiring.csv").lines()[0] }

test "the list gains a column of cables to fit, and keeps the links' own lengths" {
  var desk = Desk.open_saved()
  expect desk.press(give_step(left_leg, "50") + "s").contains("despite 2 warnings")
  expect list_heading().split(',').count() == 12
  expect list_row("l-hip-roll").ends_with(",60,4,14.000,l-hip,4,1666,left step,100")
  expect list_row("l-ankle").ends_with(",350")
  for row in csv.rows(io.read_text("r-wiring.csv"), ',')[6..] {
    expect row.size == 12 and row[11] == ""
  }

  expect Desk.open("r.json", "r").app.harness.design.chains[left_leg].bus.step_mm == 50
}

test "the list loses that column with the last step, unasked in a later run too" {
  var desk = Desk.open_saved(at_both_ends())
  _ = desk.press(give_step(0, "300") + "s")
  expect list_row("near").ends_with(",300") and list_row("motor").ends_with(",1200")
  desk = Desk.open("r.json", "r")
  expect desk.press(give_step(0, "") + "s").contains("Saved r.json")
  expect list_heading().split(',').count() == 11
}

test "the cables to fit come after the voltages, and notes beside them aren't lost" {
  var desk = Desk.open_saved()
  screen = desk.press("s" + give_supply(left_leg, "24") + give_step(arms, "50") + "s")
  expect screen.contains("Saved r.json and ./r-wiring.csv")
  expect list_heading().ends_with("Wire (AWG),Voltage at device (V),Cable to fit (mm)")
  expect list_row("l-ankle").ends_with(",18,23.62,") and list_row("r-shoulder").ends_with(",,,650")

  noted = io.read_text("r-wiring.csv").replace("to fit (mm)", "to fit (mm),Notes")
  io.save("r-wiring.csv", noted)
  expect desk.press("s").contains("Overwrite the wiring list?")
    and Fs.files["r-wiring.csv"] == noted
}
