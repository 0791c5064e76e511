// Types into the built program, PROGRAM, on a terminal of its own, and checks what it draws and
// saves: first for the sample, and then for robots far larger than any real one.
import exec
import io
import net
import settings
import tasks
import extra/tui
import ../src/design { Bus, Chain, Design, Device, Joint, Limb, Place, Positive }

// Plays the program's output on `screen`, which is a terminal emulator, until that shows `text`.
fn wait_for(terminal: net.Conn, edit screen: tui.Pane, text: Str) {
  while not screen.frame(0).text().contains(text) {
    output = tasks.limit_waits(10s, () => terminal.next()) catch _ { none }
    _ = screen.push(output else panic("it didn't show {text}, but {screen.frame(0).text()}"))
  }
}

// Each step is some keys, and text that the screen has to show after them. Then it quits.
fn play(command: exec.Command, steps: [(Str, Str)]) {
  options = exec.Start {
    input: :terminal,
    output: :terminal,
    rows: 24,
    columns: 80,
    input_permit: exec.any_input(),
  }

  :started(child) = exec.start(command, options) else panic("it didn't start")
  terminal = Exec.stream(child, :input) else panic("it has no terminal")
  var screen = tui.Pane.new(80, 24, 0)
  wait_for(terminal, edit screen, "q quit")
  for (keys, expected) in steps {
    terminal.add(keys.bytes)
    wait_for(terminal, edit screen, expected)
  }

  terminal.add("q".bytes)

  // Read to the end, since it can't end while the terminal's buffer is full.
  while tasks.limit_waits(10s, () => terminal.next()) is not none {}
  if not exec.wait_for_end(child) is :exited(0) { panic("it didn't end cleanly") }
}

fn expect_row(path: Path, row: Str) {
  if not io.read_text(path).lines().has(row) { panic("the wiring list has no row {row}") }
}

// 100 legs of 10 limbs each, and 20 chains of 500 devices that hop from one foot to the next.
fn centipede() -> Design {
  var limbs: List<Limb> = [Limb { name: "body", length_mm: 1000 }]
  for at in 0..1000 {
    place = if at % 10 == 0 {
      Place { limb: "body", mm: at }
    } else {
      Place { limb: "l{at - 1}", mm: 50 }
    }

    limbs.push(Limb {
      name: "l{at}",
      length_mm: 50,
      joint: Joint { name: "j{at}", place, max_wires: 8 },
    })
  }

  chains = List.filled_by(20, chain => Chain {
    name: "c{chain}",
    controller: Place { limb: "body", mm: 0 },
    bus: Bus { kbit_per_s: 1000, wires: 4 },
    devices: List.filled_by(500, at => Device {
      name: "d{chain}.{at}",
      place: Place { limb: "l{at % 100 * 10 + 9}", mm: 50 },
      bytes: 5,
      amps: 0.1,
      groups: ["g{at}"],
    }),
  })

  Design { limbs, chains }
}

// 60,000 devices on one limb. They're dealt out among the chains, and grouped in that order, so
// every group is split.
fn swarm(chain_count: Size, group_size: Size) -> Design {
  var robot = Design.bare()
  model = copy robot.chains[0]
  robot.chains = List.filled_by(chain_count, at => Chain { ..model, name: "c{at}" })
  for at in 0..60_000 {
    robot.chains[at % chain_count].devices.push(Device {
      name: "d{at}",
      place: model.controller,
      bytes: 1,
      amps: 0,
      groups: ["g{at / group_size}"],
    })
  }

  robot
}

// The same robot, but each chain spells the groups' names in its own way.
fn with_look_alikes(take robot: Design) -> Design {
  var renamed = robot
  for number, edit chain in renamed.chains {
    for at, edit device in chain.devices {
      device.groups = ["{["É", "e\u{200b}\u{301} "][number]}{at}"]
    }
  }

  renamed
}

// The same robot, with the most slack and current that it can have, so that no wire is enough.
fn with_supplies(take robot: Design) -> Design {
  var supplied = robot
  for edit limb in supplied.limbs {
    if edit limb.joint is some(joint) { joint.slack_mm = 1_000_000 }
  }

  for edit chain in supplied.chains {
    chain.bus.volts = 1_000_000
    for edit device in chain.devices { device.amps = 1_000_000 }
  }

  supplied
}

// Every wire is rated for these chains, and each is tried as far as the last device.
fn with_needy_ends(take robot: Design) -> Design {
  var needy = robot
  for edit chain in needy.chains {
    chain.bus.volts = 5
    chain.devices[chain.devices.size - 1].min_volts = 6
  }

  needy
}

fn with_steps(take robot: Design, step_mm: Positive) -> Design {
  var stepped = robot
  for edit chain in stepped.chains { chain.bus.step_mm = step_mm }
  stepped
}

// This makes the moves of README.md's first run, and finds the row that it shows.
fn mend_the_sample(program: exec.Command) {
  play("{program} robot.json", [
    ("lllll", "If it breaks, 3 of 5 go silent"),
    ("jjjlllll kkkl jhh h ", "No warnings"),
    ("s", "Saved robot.json"),
  ])
  expect_row("robot-wiring.csv", "left leg,6,l-ankle,l-sole,170,4,0.050,l-ankle,1,1339,")
}

fn browse_many_joints(program: exec.Command) {
  io.save("large/centipede.json", centipede().to_json())
  play("{program} large/centipede.json", [
    ("l", "If it breaks, 500 of 500 go silent"),
    ("l j h", "If it breaks, 501 of 501 go silent"),
    ("\t", "The root of the skeleton"),
    ("\t", "Group g1 is split"),
    ("s", "Saved large/centipede.json"),
  ])
  expect_row("centipede-wiring.csv", "c1,2,d0.0,d1.0,0,4,50.000,,500,49,g0")
}

fn save_the_largest_drops(program: exec.Command) {
  io.save("large/heavy.json", with_supplies(centipede()).to_json())
  play("{program} large/heavy.json", [
    ("l", "Includes 10000000 mm of slack"),
    ("l j ", "! Gets 0.00 V, needs 950000.00 V"),
    ("s", "Saved large/heavy.json"),
  ])
  expect_row("heavy-wiring.csv", "c1,2,d0.0,d1.0,0,4,500000000.000,,500,49,g0,10,0.00")
}

fn save_the_longest_cables(program: exec.Command) {
  io.save("large/coiled.json", with_steps(with_supplies(centipede()), 1_000_000).to_json())
  play("{program} large/coiled.json", [
    ("l", "Cable to fit 11000000 mm, 999500 mm"),
    ("l j", "Cables to fit 10491000000 mm"),
    (" s", "Saved large/coiled.json"),
  ])
  expect_row("coiled-wiring.csv", "c1,2,d0.0,d1.0,0,4,500000000.000,,500,49,g0,10,0.00,1000000")
}

fn save_the_most_cables(program: exec.Command) {
  io.save("large/stepped.json", with_steps(with_needy_ends(swarm(1, 2)), 1_000_000).to_json())
  play("{program} large/stepped.json", [
    ("", "Cables to fit 60000000000 mm"),
    ("ll l", "Cable to fit 1000000 mm"),
    (" s", "Saved large/stepped.json"),
  ])
  expect_row("stepped-wiring.csv", "c0,1,controller,d1,0,4,0.000,,60000,2,,10,5.00,1000000")
}

fn try_every_wire(program: exec.Command) {
  for chain_count in [1, 20_000] {
    io.save("large/needy.json", with_needy_ends(swarm(chain_count, 2)).to_json())
    io.remove("needy-wiring.csv")
    play("{program} large/needy.json", [
      ("", "Wire 10 AWG, chosen by the program"),
      ("ll l ", "Gets 5.00 V, needs 4.75 V"),
      ("s", "Saved large/needy.json"),
    ])
  }
}

// The JSON is edited between these runs, so the second finds a list that isn't its own.
fn keep_a_large_list(program: exec.Command) {
  io.save("large/alike.json", swarm(2, 2).to_json())
  play("{program} large/alike.json", [("s", "Saved large/alike.json")])
  theirs = io.read("alike-wiring.csv")
  io.save("large/alike.json", with_look_alikes(swarm(2, 2)).to_json())
  play("{program} large/alike.json", [
    ("ll l ", "(unsaved changes)"),
    ("\t", "The root of the skeleton"),
    ("\t", "Group É0 has only d0"),
    ("s", "Overwrite the wiring list?"),
    ("k", "The old list is in alike-wiring-kept-1.csv. Saved"),
  ])
  if io.read("alike-wiring-kept-1.csv") != theirs { panic("the old list wasn't kept") }
}

// Every device is on the one limb, so all are in its panel.
fn page_and_edit_a_crowded_limb(program: exec.Command) {
  io.save("large/crowd.json", swarm(1, 2).to_json())
  play("{program} large/crowd.json", [
    ("\t", "The root of the skeleton"),
    ("\x1b[6~\x1b[6~", "d60,"),
    ("\t\tlle\x15d59999\r", "two devices are named d59999"),
    ("\x15\x1b[200~{"x".repeat(5000)}y\x1b[201~", "xxxy …"),  // a paste
    ("\rs", "Saved large/crowd.json"),
  ])
}

// Work that grows with the product of two of these numbers would run out of time.
fn split_many_groups(program: exec.Command) {
  for chain_count in [2, 20_000] {
    for group_size in [2, 60_000] {
      io.save("large/swarm.json", swarm(chain_count, group_size).to_json())
      io.remove("swarm-wiring.csv")  // It's the last robot's, so the save would ask about it.
      play("{program} large/swarm.json", [
        ("ll l ", "(unsaved changes)"),
        ("\t", "The root of the skeleton"),
        ("\t", "Group g0 is split"),
        ("s", "Saved large/swarm.json"),
      ])
    }
  }
}

fn main() {
  program = settings.program("PROGRAM") else panic("PROGRAM isn't set")
  mend_the_sample(program)

  io.make_folders("large")
  browse_many_joints(program)
  save_the_largest_drops(program)
  save_the_longest_cables(program)
  save_the_most_cables(program)
  try_every_wire(program)
  keep_a_large_list(program)
  page_and_edit_a_crowded_limb(program)
  split_many_groups(program)
}
