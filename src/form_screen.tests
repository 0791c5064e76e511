// The forms, by key: what they change, what they refuse, and what they show on screens of any size.
import csv
import io
import system { FakeDisk }
import ./design { Design }
import ./desks { Desk, screen_after }
import ./keystrokes {
  down, fill_chain, fill_device, fill_limb, give_limits, give_step, give_supply, l_thigh, left,
  left_leg, page_down, page_up, r_shin, retype, right_leg, to_limb, up,
}
import ./screens { corner, panel_rows, squeezed, without }

with Fs, Disk, FileInfo, FileControl = FakeDisk.new()

test "editing a device changes the figures, and can be undone" {
  var desk = Desk.new()
  typed =
    fill_device([(:called, "yaw"), (:limb, "torso"), (:mm, "200"), (:bytes, "46"), (:amps, "2.25")])
  screen = desk.press("lle" + typed)
  expect screen.contains("1428 Hz") and screen.contains("■─16.25A─●") and screen.contains("yaw!")
  expect desk.press("u") == screen_after("ll")
}

test "editing a chain keeps its devices, and changes its rate and its joints' counts" {
  var desk = Desk.new()
  to_form = each("e", "le")  // from its controller, or from a link
  screen = desk.press(
    to_form + fill_chain([
      (:called, "leg"),
      (:kbit_per_s, "1000"),
      (:bits_per_byte, "8"),
      (:overhead_bits, "72"),
      (:gap_us, "50"),
      (:wires, "2"),
    ])
  )
  expect screen.contains("800 Hz ! needs 1000 · 2 wires") and screen.contains("waist      10/16")

  var expected = Design.humanoid()
  expected.chains[0].name = "leg"
  expected.chains[0].bus = design.Bus {
    ..expected.chains[0].bus,
    kbit_per_s: 1000,
    bits_per_byte: 8,
    overhead_bits: 72,
    gap_us: 50,
    wires: 2,
  }

  expect desk.app.harness.design == expected
}

test "a device that's added on a device goes just after it" {
  expect squeezed(screen_after("lla" + fill_device([(:called, "probe")])))
    .contains("l-hip-yaw! probe! l-hip-roll!")
}

test "a new device goes after the selection, and a new chain below it" {
  var desk = Desk.new()
  expect desk.selected("llla" + fill_device([(:called, "probe")])) == "● probe!"
  expect squeezed(desk.press("")).contains("l-hip-yaw! probe! l-hip-roll!")
  expect squeezed(desk.press("c" + fill_chain([(:called, "spare")])))
    .contains("▸ spare ▱▱▱▱▱▱▱▱▱▱▱▱ idle")
  expect desk.app.harness.design.chains[1].name == "spare"
  expect desk.press("a" + fill_device([(:called, "lamp")]))
    .contains("Message (bytes) must be a whole number")
}

test "a limb can be added, hung from another and deleted" {
  var desk = Desk.new()
  expect desk.press("\ta" + fill_limb([(:called, "tail"), (:length, "90"), (:joint, "wag")]))
    .contains("Hangs from wag, 200 mm along pelvis")
  expect desk.press("e" + fill_limb([(:parent, "head"), (:mm, "0")]))
    .contains("Hangs from wag, 0 mm along head")
  expect desk.press("d").contains("Deleted tail.") and desk.app.harness.design == Design.humanoid()
}

// The "Length (mm)" of the left leg's links 4 and 5, in the list that was saved.
fn knee_lengths() -> List<Text> {
  csv.rows(io.read_text("r-wiring.csv"), ',')[4..6].map(row => row[4])
}

fn give_length(mm: Str) -> Text { "e" + fill_limb([(:length, mm)]) }

test "a device that a shorter limb ends at then stays at its far end, until that's undone" {
  var desk = Desk.open_saved()
  _ = desk.press(to_limb(l_thigh) + give_length("380") + give_length("400") + "s")
  expect knee_lengths() == ["280", "330"]
  _ = desk.press("uus")
  expect knee_lengths() == ["260", "350"]
}

test "what's on a limb of 0 mm stays at its start" {
  var desk = Desk.open("new.json", "new", Design.bare())
  _ = desk.press("\t" + give_length("0") + give_length("300") + "s")
  saved = Design.from_json(Fs.files["new.json"])
  expect saved.limbs[0].length_mm == 300 and saved.chains[0].controller.mm == 0
}

test "a supply on two wires, and limits that are equal, are accepted and saved" {
  var desk = Desk.open_saved(), expected = Design.humanoid()
  _ = desk.press("e" + fill_chain([(:wires, "2"), (:volts, "11.1"), (:awg, "28")]))
  _ = desk.press(give_limits(left_leg, 0, "5.25", "5.25") + "s")
  edit chain = expected.chains[left_leg]
  chain.bus = design.Bus { ..chain.bus, wires: 2, volts: 11.1, awg: 28 }
  chain.devices[0] = design.Device { ..chain.devices[0], min_volts: 5.25, max_volts: 5.25 }
  expect Desk.open("r.json", "r").app.harness.design == expected
}

test "applying a chain's form doesn't fix the gauge that was chosen" {
  var desk = Desk.open_saved()
  _ = desk.press(give_supply(right_leg, "5") + "e\r")
  expect desk.app.dialog is none and desk.app.harness.design.chains[right_leg].bus.awg is none
}

test "a step is saved, a new chain starts with it, and it can be cleared" {
  step = each(1, 50, 1_000_000)
  var desk = Desk.open_saved()
  _ = desk.press(give_step(left_leg, "{step}") + "cspare\rs")
  desk = Desk.open("r.json", "r")
  expect desk.app.harness.design.chains.map(chain => chain.bus.step_mm)
    == [step, step, none, none, none]

  _ = desk.press("jd" + give_step(left_leg, "") + "s")
  expect Fs.files["r.json"] == Design.humanoid().to_json()
  expect not io.read_text("r.json").contains("step_mm")
}

test "a refused form stays open on the field that's wrong, and changes nothing" {
  var desk = Desk.new()
  screen = desk.press("lle" + fill_device([(:called, "yaw"), (:mm, "far"), (:bytes, "16")]))
  expect screen.contains("Along it (mm) must be a whole number")
  expect desk.press(retype("201")).contains("Refused: yaw is 201 mm along pelvis")
  expect desk.press("\x1b") == screen_after("ll")
}

test "a limb can't hang from one that hangs from it" {
  expect screen_after("\tje" + fill_limb([(:parent, "head"), (:mm, "0")]))
    .contains("a loop of limbs")
}

fn check_refused(keys: Str, reason: Str) {
  var desk = Desk.open_saved()
  expect squeezed(desk.press(keys)).contains(reason)
  expect desk.app.dialog is some(:form(_)) and desk.app.harness.design == Design.humanoid()
}

test "a form refuses a bad slack" {
  check_refused(
    to_limb(r_shin) + "e" + fill_limb([(:slack, each("-1", "1.5"))]),
    "Slack (mm) must be a whole",
  )
}

test "a form refuses a bad supply or gauge" {
  check_refused(
    give_supply(left_leg, "24", each("19", "8", "30", "18.5")),
    "Wire (AWG) must be an even number from 10 to 28.",
  )
  check_refused(give_supply(left_leg, "", "18"), "Wire (AWG) needs a supply.")
  check_refused(give_supply(left_leg, each("0", "-5", "12.345")), "Supply (V) must be from 0.01 to")
  check_refused("e" + fill_chain([(:wires, "1"), (:volts, "24")]), "Wires must be at least 2")
}

test "a form refuses bad limits" {
  check_refused(give_limits(left_leg, 0, "6", "5"), "Minimum (V) can't be above the maximum.")
  check_refused(give_limits(left_leg, 0, "0", ""), "Minimum (V) must be from 0.01 to")
  check_refused(give_limits(left_leg, 0, "", "5.001"), "Maximum (V) must be from 0.01 to")
}

test "a form refuses a bad step" {
  check_refused(
    give_step(left_leg, each("0", "-50", "12.5", "1000001")),
    "Cable step (mm) must be a whole number from 1 to",
  )
}

// What's beside the label, if that's in view.
fn field_text(screen: Str, label: Str) -> Text? {
  rows = panel_rows(screen, :form)
  Text((try rows.first_where(row => row.starts_with(label))).trim_prefix(label).trim())
}

test "a form is in the middle of the screen, or starts at its edge if that's narrow" {
  columns = each(26..100)
  var desk = Desk.new(size: (columns, 24))
  expect corner(desk.press("e"), :form)?.1 == max(columns - 56, 0) / 2
}

test "a value that's cut short is marked, also while it's being typed in" {
  var robot = Design.humanoid()
  robot.chains[0].devices[0].groups = ["balance control loop", "left cluster", "left step"]
  var desk = Desk.new(robot)
  screen = desk.press("lle")
  expect field_text(screen, "Update groups") == "balance control loop, left cluste…"
  expect field_text(screen, "Name") == "l-hip-yaw"
  expect field_text(desk.press(down.repeat(5)), "Update groups")
    == "ol loop, left cluster, left step …"

  _ = desk.press("\rs")
  expect Design.from_json(Fs.files["robot.json"]) == robot
}

test "a narrow screen doesn't turn 100000 into 1000" {
  var robot = Design.humanoid()
  robot.chains[0].bus.kbit_per_s = 100_000
  var desk = Desk.new(robot, (26, 30))
  expect field_text(desk.press("e"), "Speed (kbit/s)") == "100…"
}

// The keys that open each kind of form.
const openers: List<Text> = ["e", "c", "lle", "lla", "\te", "\tje", "\ta"]

fn Desk.draft(self) -> Draft {
  some(:form(draft)) = @app.dialog else panic("a form is open")
  draft
}

fn Desk.reason(self) -> Text { @draft().refusal?.reason else panic("the form was refused") }

fn Desk.go_to(edit self, field: Field) {
  while @session.focused_name() != field.name { _ = @press(down) }
}

test "Up goes round from any form's first field to its last" {
  var desk = Desk.new()
  _ = desk.press(openers[each(0..openers.size)] + up)
  expect desk.session.focused_name() == desk.draft().form.values.keys().last()?.name
}

// Some are two columns wide, and some are two characters in one column.
const pieces: List<Text> = ["1", "23", "a b", "4567890", "\u{8155}", "e\u{301}"]

// What's typed in a field, and how far the cursor then goes back from its end.
data Typing { field: u8, choices: List<u8>, steps_back: u8 }

test "in any form, a field shows all that was typed or has an ellipsis, and never both" (
  opener: u8,
  size: (u8, u8),
  typings: List<Typing>,
) {
  columns = 26 + size.0 % 40
  var desk = Desk.new(size: (columns, 8 + size.1 % 16))
  _ = desk.press(openers[opener % openers.size])
  var values = desk.draft().form.values
  for typing in typings.first_items(4) {
    field = values.keys()[typing.field % values.size]
    desk.go_to(field)

    typed = typing.choices.first_items(20).map(choice => pieces[choice % pieces.size]).join("")
    values[field] = "x{typed}"
    for keys in ["\x05\x15{typed}\x01x", "\x05", left.repeat(typing.steps_back % 40), down] {
      screen = desk.press(keys)
      expect desk.draft().form.values == values
      for each, value in values {
        shown = field_text(screen, each.label) else {
          expect desk.session.focused_name() != each.name
          continue
        }

        if not value.is_empty() { expect shown.contains(value) != shown.contains("…") }
      }
    }
  }
}

test "however narrow the form, each digit that's typed leaves the value whole or marked" {
  columns = each(5..30)
  var desk = Desk.new(size: (columns, 24)), typed = ""
  _ = desk.press("lle\x15")
  for digit in "123456789".chars {
    typed.push_char(digit)

    // The title may be cut short, so this goes by the first corner.
    screen = desk.press("{digit}")
    row = Text((screen.cut_text("╭").1 else "").lines()[1].replace("│", "").trim())

    // At 5 columns there's room for just the border and the scrollbar.
    expect if columns == 5 { row == "" } else { row.ends_with(typed) or row.ends_with("…") }
  }

  expect desk.draft().form.values[:called] == typed
}

fn form_text(screen: Str) -> Text { panel_rows(screen, :form).join(" ") }

test "on a short screen, a bad step is refused with its reason, and can be corrected" {
  var desk = Desk.new(size: (80, each(15, 12, 8)))
  screen = desk.press("e" + each(fill_chain([(:step, "0")]), up + retype("0")))
  expect form_text(screen).contains("must be a whole number from 1 to 1000000")
  expect field_text(screen, "Cable step (mm)") == "0"

  _ = desk.press(retype("50"))
  expect desk.app.dialog is none and desk.app.chain().bus.step_mm == 50
}

test "on a short screen, a name that's taken is refused with its reason" {
  var desk = Desk.new(size: (80, each(14, 8)))
  expect form_text(desk.press("e" + fill_chain([(:called, "arms")])))
    .contains("two chains are named arms")
}

test "on a short screen, a limb that's too short is refused with its reason" {
  var desk = Desk.new(size: (80, 8))
  expect form_text(desk.press(to_limb(l_thigh) + give_length("370")))
    .contains("l-knee is 380 mm along l-thigh")
}

// Each of these is refused in some fields, by the form itself or for what it does to the robot.
const wrong_values: List<Text> = ["", "far", "a,b", "0", "1000000", "arms", "imu", "head", "neck"]

// A value that's typed in a field, and the keys that come between that and Enter.
data Attempt { field: u8, value: u8, detour: List<u8> }

test "from 80x8 up, any form shows a refusal's reason and the field that I'm in, and keeps what I typed" (
  opener: u8,
  size: (u8, u8),
  attempts: List<Attempt>,
) {
  columns = 80 + size.0 % 20
  var desk = Desk.new(size: (columns, 8 + size.1 % 14))
  _ = desk.press(openers[opener % openers.size])
  var values = desk.draft().form.values
  for attempt in attempts.first_items(4) {
    field = values.keys()[attempt.field % values.size]
    desk.go_to(field)
    values[field] = wrong_values[attempt.value % wrong_values.size]
    detour = attempt.detour.first_items(6).map(key => [down, up, page_up, page_down][key % 4])
    screen = desk.press("\x15{values[field]}{detour.join("")}\r")
    if desk.app.dialog is none { return }

    reason = desk.reason()
    expect not reason.is_empty() and form_text(screen).contains(reason)
    expect desk.draft().form.values == values
    for each in values.keys() {
      if desk.session.focused_name() != each.name { continue }
      expect field_text(screen, each.label) is some(shown) and shown.contains(values[each])
    }
  }
}

test "however long the names in a reason, its figures and its last words are in view" {
  word = each("x", "long name ")
  (length, rows) = (each(40, 70, 100, 130, 5000), each(8, 9, 12, 24))
  (limb, device) = ("L{word.repeat(length / word.size)}b", "D{word.repeat(length / word.size)}e")
  var robot = Design.bare()
  robot.limbs[0] = design.Limb { name: limb, length_mm: 999_999 }
  place = design.Place { limb, mm: 0 }
  robot.chains[0].controller = place
  robot.chains[0].devices.push(design.Device { name: device, place, bytes: 1, amps: 1 })

  var desk = Desk.new(robot, (80, rows))
  screen = desk.press("lle" + fill_device([(:mm, "1000000")]))
  shown = form_text(screen)
  expect shown.contains("is 1000000 mm along") and shown.contains("which is only 999999 mm long.")
  expect field_text(screen, "Along it (mm)") == "1000000"

  // The names are whole wherever there's room.
  if length == 40 or (rows == 24 and length < 5000) {
    expect shown.replace(" ", "").contains(desk.reason().replace(" ", ""))
  }
}

test "a name in a reason is cut to 24 columns, but only if there's no room for it" {
  keys = "lle" + fill_device([(:limb, "x".repeat(300))])
  var short = Desk.new(size: (80, 8)), tall = Desk.new()
  expect form_text(short.press(keys))
    .contains("Refused: l-hip-yaw is on {"x".repeat(23)}…, but no limb has that name.")
  expect without(form_text(tall.press(keys)), " ")
    .contains("Refused:l-hip-yawison{"x".repeat(300)},butnolimbhasthatname.")
}

test "a reason that makes the fields scroll leaves the cursor where it was" {
  var desk = Desk.new(size: (80, each(8..20)))
  _ = desk.press("e\x15arms" + down + left.repeat(2) + "\r")
  expect field_text(desk.press("X"), "Controller on") == "torXso"
}

test "a reason stays in view while the long name that it's about is corrected" {
  var desk = Desk.new(size: (80, 8))
  for keys in ["lle" + fill_device([(:called, "yaw"), (:limb, "x".repeat(500))]), "\x15tor"] {
    expect form_text(desk.press(keys)).contains("but no limb has that name.")
  }
}

test "a form works on a screen of no size, as a new terminal may report" {
  var desk = Desk.new(size: each((0, 0), (80, 0), (0, 24), (1, 1)))
  _ = desk.press("e" + fill_chain([(:called, "leg")]))
  expect desk.app.dialog is none and desk.app.chain().name == "leg"
}
