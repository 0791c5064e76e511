// What the panel that describes the selection shows.
import system { FakeDisk }
import ./cursor { Direction }
import ./design { Design }
import ./desks { Desk, large_screen, screen_after, visit_links }
import ./keystrokes { letters, page_down }
import ./model
import ./robots { Sketch }
import ./screens { panel_text, squeezed_rows }

with Fs, Disk, FileInfo, FileControl = FakeDisk.new()

test "a chain says how its rate comes about" {
  expect screen_after("").contains("1666 Hz, or 600 µs an update")
  expect screen_after("").contains("Draws 16 A, rated for 20 A")
}

test "a device says where the rest of its group is" {
  expect screen_after("ll").contains("! Group left step is split:")
  expect screen_after("ll").contains("trunk: l-sole")
  expect screen_after("jll").contains("right step is all on this")
}

test "selecting a link shows what its failure cuts off, and nothing else" {
  screen = screen_after("lllll")
  expect screen.contains("■─16A─●───14A────●────11A╳╌╌╌○╌╌╌╌7A╌╌╌╌╌○╌2.5A╌╌○")
  expect screen.count("○") == 3
  expect screen.contains("l-hip-roll → l-hip-lift") and screen.contains("80 mm, carrying 11 A")
  expect screen.contains("If it breaks, 3 of 5 go silent:")
  expect screen.contains("│ l-hip-lift, l-knee, l-ankle  ")
    and screen.contains("Groups hit: left step")
}

test "the first link cuts off the whole chain, and a selected device cuts off nothing" {
  expect screen_after("l").count("○") == 5 and screen_after("l").contains("controller → l-hip-yaw")
  expect screen_after("ll").count("○") == 0
}

test "the last of many silenced devices can be brought into view" {
  var robot = Design.humanoid()
  for finger in ["thumb", "index", "middle", "ring", "little"] {
    robot.chains[2].devices.push(design.Device { ..robot.chains[2].devices[5], name: "r-{finger}" })
  }

  var desk = Desk.new(robot)
  expect desk.press("jjl").contains("If it breaks, 11 of 11 go silent:")
  expect squeezed_rows(desk.press(page_down), :details).any(row => row.contains("r-little"))

  // The next link's panel starts at its top.
  expect desk.press("ll").contains("l-shoulder → l-elbow")
}

fn detail_words(screen: Str) -> List<Text> {
  panel_text(screen, :details).words().map(word => Text(word))
}

test "paging through a small panel shows every word that a large one does" (
  sketch: Sketch,
  size: (u8, u8),
  directions: List<Direction>,
) {
  var small = Desk.new(sketch.build(), (40 + size.0 % 40, 17 + size.1 % 8))
  var large = Desk.new(sketch.build(), large_screen)

  whole = detail_words(large.press(letters(directions)))

  var seen = Set.of(detail_words(small.press(letters(directions))))
  for _ in 0..10 { seen.extend(detail_words(small.press(page_down))) }
  expect seen == Set.of(whole)
}

fn fit_text(fit_mm: Int, link: model.Link) -> Text {
  "Cable to fit {fit_mm} mm, {fit_mm - link.length_mm} mm spare"
}

// Checks the whole of a link's panel against the model.
fn check_link(screen: Str, chain: Chain, link: model.Link) {
  rows = squeezed_rows(screen, :details)
  silenced = link.silenced
  at = chain.devices.size - silenced.size
  slack: List<Text> = if link.slack_mm > 0 { ["Includes {link.slack_mm} mm of slack"] } else { [] }
  fit: List<Text> = if link.fit_mm is some(mm) { [fit_text(mm, link)] } else { [] }
  top: List<Text> = [
    "{if at == 0 { "controller" } else { chain.devices[at - 1].name }} → {silenced[0]}",
    "{link.length_mm} mm, carrying {model.amps_text(link.milliamps)} A",
  ]
    + slack
    + fit
    + ["If it breaks, {silenced.size} of {chain.devices.size} go silent:", silenced.join(", ")]

  expect rows[..top.size] == top

  hit = Set.of(chain.devices[at..].flat_map(device => device.groups)).keys()
  expect rows[top.size..rows.size - 1].join("\n")
    == if hit.is_empty() { "" } else { "Groups hit: {hit.join(", ")}" }

  expect rows.last()
    == "Through {if link.joints.is_empty() { "no joint" } else { link.joints.join(", ") }}"
}

test "every link's panel agrees with the model" (sketch: Sketch) {
  visit_links(sketch.build(), (screen, chain, selected) => {
    if selected is some(link) { check_link(screen, chain, link) }
  })
}

fn supply_text(volts: design.Voltage) -> Text { "{volts.text().without_trailing_zeros()} V" }

test "the panels' voltages and gauges agree with the model, at 80x24" (sketch: Sketch) {
  robot = sketch.build()
  for number, chain in robot.chains {
    var desk = Desk.new(robot)
    rows = squeezed_rows(desk.press("j".repeat(number)), :details)
    (some(supply), some(fed)) = (chain.bus.volts, model.power(robot, chain)) else {
      expect not rows.any(row => row.contains("Supply") or row.contains("AWG"))
      continue
    }

    lowest = if fed.gets.min() is some(least) { ", lowest {model.volts_text(least)} V" } else { "" }
    origin = if chain.bus.awg is none { "chosen by the program" } else { "as you gave it" }
    expect rows.join(" ")
      .contains("Supply {supply_text(supply)}{lowest} Wire {fed.awg} AWG, {origin}")
    for at, device in chain.devices {
      (gets, needs) = (model.volts_text(fed.gets[at]), model.volts_text(fed.needs[at]))
      var expected =
        " A {if fed.gets[at] < fed.needs[at] { "! " } else { "" }}Gets {gets} V, needs {needs} V"
      if device.max_volts is some(most) {
        expected.add(if model.is_too_much(chain, device) { " !" } else { "" })
        expected.add(" At most {supply_text(most)}, supply {supply_text(supply)}")
      }

      expect panel_text(desk.press("ll"), :details).contains(expected)
    }
  }
}

// What a panel should say of the chain's step.
fn step_text(robot: Design, chain: Chain) -> Text? {
  step = try chain.bus.step_mm
  total = model.links(robot, chain).filter_map(link => link.fit_mm).sum()
  "Cables to fit {total} mm, step {step} mm"
}

// Checks that the panel shows this without paging, or else says nothing of cables to fit.
fn check_fit(screen: Str, expected: Text?) {
  shown = panel_text(screen, :details)
  expect if expected is some(text) { shown.contains(text) } else { not shown.contains("to fit") }
}

test "the panels' cables to fit agree with the model, at 80x24" (sketch: Sketch) {
  robot = sketch.build()
  for number, chain in robot.chains {
    var desk = Desk.new(robot)
    check_fit(desk.press("j".repeat(number)), step_text(robot, chain))
    for link in model.links(robot, chain) {
      check_fit(desk.press("l"), link.fit_mm.map(mm => fit_text(mm, link)))
      check_fit(desk.press("l"), none)
    }
  }
}

test "a carried device's cables to fit agree with the model, at 80x24" (
  sketch: Sketch,
  choice: u8,
  directions: List<Direction>,
) {
  var desk = Desk.new(sketch.build())
  if desk.find_device(choice) is none { return }
  _ = desk.press(" ")
  for direction in directions.first_items(6) {
    screen = desk.press(letters([direction]))
    (robot, chain) = (desk.app.harness.design, desk.app.chain())
    slot = desk.app.cursor.slot() else panic("a device is being carried")
    link = model.links(robot, chain)[slot.at]
    check_fit(screen, link.fit_mm.map(mm => fit_text(mm, link)))
    check_fit(screen, step_text(robot, chain))
  }
}

test "a voltage limit doesn't push a carried device's cables to fit out of view" {
  var robot = Design.humanoid()
  robot.chains[0].bus.step_mm = 100_000
  robot.chains[0].devices[0].max_volts = 4.98
  var desk = Desk.new(robot)
  check_fit(
    desk.press("ll "),
    "Cable to fit 100000 mm, 99720 mm spare Cables to fit 500000 mm, step 100000 mm",
  )
}
