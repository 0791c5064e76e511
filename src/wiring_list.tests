import ./design { Design }
import ./model
import ./robots { Sketch }

test "a row says how to make one link" {
  lines = to_csv(Harness.new(Design.humanoid())).lines().map(line => Text(line))
  expect lines.size == 1 + 22 and is_wiring_list(lines[0])
  expect lines[1] == "left leg,1,controller,l-hip-yaw,280,4,16.000,waist,5,1666,left step"
  expect lines[10] == "right leg,5,r-ankle,r-knee,350,4,4.550,r-knee,2,1339,"
  expect lines[22]
    == `trunk,5,neck-tilt,l-sole,1440,4,0.050,"neck, waist, l-hip, l-knee, l-ankle",1,555,left step`
}

test "a name can't run as a formula in a spreadsheet" {
  var robot = Design.humanoid()
  robot.chains[0].devices[0].name = "=1+1"
  expect csv.rows(to_csv(Harness.new(robot)), ',')[1][3] == "'=1+1"
}

test "a name that only looks like a date or a number goes in as it is" {
  var robot = Design.humanoid()
  names: List<design.Name> = ["-x", "3-4", "007"]
  for at, name in names { robot.chains[0].devices[at].name = name }
  rows = csv.rows(to_csv(Harness.new(robot)), ',')
  expect rows[..4].map(row => row[3]) == ["To", "'-x", "3-4", "007"]
}

test "a split group is named once, even if its device lists it twice" {
  var robot = Design.humanoid()
  robot.chains[0].devices[0].groups = ["grasp", "grasp"]
  expect csv.rows(to_csv(Harness.new(robot)), ',')[1][10] == "grasp"
}

test "the list has each device once, and adds up to the joints' counts" (sketch: Sketch) {
  harness = Harness.new(sketch.build())
  rows = csv.rows(to_csv(harness), ',')[1..]
  expect rows.map(row => row[3])
    == harness.design.chains.flat_map(chain => chain.devices.map(device => Text(device.name)))

  for joint in 1..harness.skeleton.bones.size {
    through = rows.filter(row => row[7].split_text(", ").has(harness.skeleton.joint_name(joint)))
    expect through.sum(row => row[5].to_int() else panic("not a number"))
      == harness.wires_through(joint)
  }
}

// The rows that the model gives, below the heading.
fn expected_rows(robot: Design) -> List<List<Text>> {
  var rows = List<List<Text>>()
  for chain in robot.chains {
    var source = "controller"
    power = model.power(robot, chain)
    for at, link in model.links(robot, chain) {
      device = chain.devices[at]
      rows.push([
        chain.name,
        "{at + 1}",
        source,
        device.name,
        "{link.length_mm}",
        "{chain.bus.wires}",
        "{link.milliamps / 1000}.{(link.milliamps % 1000).zero_pad(3)}",
        link.joints.join(", "),
        "{link.silenced.size}",
        if model.rate(chain) is some(hz) { "{hz}" } else { "" },
        model.split_groups(robot, chain, device).join(", "),
      ])

      if robot.chains.any(any_chain => any_chain.bus.volts is not none) {
        edit row = rows[rows.size - 1]
        row.push(power.map(fed => "{fed.awg}") else "")
        row.push(power.map(fed => model.volts_text(fed.gets[at])) else "")
      }

      if robot.chains.any(any_chain => any_chain.bus.step_mm is not none) {
        rows[rows.size - 1].push(link.fit_mm.map(mm => "{mm}") else "")
      }

      source = device.name
    }
  }

  rows
}

test "every cell of the list agrees with the model" (sketch: Sketch) {
  robot = sketch.build()
  expect csv.rows(to_csv(Harness.new(robot)), ',')[1..] == expected_rows(robot)
}

test "the heading names the columns in the order that they're filled" {
  rows = csv.rows(to_csv(Harness.new(Design.humanoid())), ',')
  expect List.filled_by(rows[0].size, at => "{rows[0][at]}: {rows[2][at]}") == [
    "Chain: left leg",
    "Link: 2",
    "From: l-hip-yaw",
    "To: l-hip-roll",
    "Length (mm): 60",
    "Wires: 4",
    "Current (A): 14.000",
    "Through joints: l-hip",
    "Devices silenced if broken: 4",
    "Chain rate (Hz): 1666",
    "Split groups: left step",
  ]
}

test "any supply adds two columns, even on a chain with no devices" {
  var robot = Design.humanoid()
  plain = to_csv(Harness.new(robot)).lines().map(line => Text(line))
  bus = design.Bus { ..robot.chains[0].bus, volts: 5 }
  robot.chains.push(design.Chain { ..robot.chains[0], name: "spare", bus, devices: [] })
  list = to_csv(Harness.new(robot))
  expect is_wiring_list(list) and list.lines()[0] == "{plain[0]},Wire (AWG),Voltage at device (V)"
  expect list.lines()[1..].map(line => Text(line)) == plain[1..].map(line => "{line},,")
}

test "any step adds one column, even on a chain with no devices" {
  var robot = Design.humanoid()
  robot.chains[0].bus.volts = each(none, 24)
  plain = to_csv(Harness.new(robot)).lines().map(line => Text(line))
  bus = design.Bus { ..robot.chains[1].bus, step_mm: 50 }
  robot.chains.push(design.Chain { ..robot.chains[1], name: "spare", bus, devices: [] })
  list = to_csv(Harness.new(robot))
  expect is_wiring_list(list) and list.lines()[0] == "{plain[0]},Cable to fit (mm)"
  expect list.lines()[1..].map(line => Text(line)) == plain[1..].map(line => "{line},")
}

type Named = chain | device | joint | split_group | whole_group | limb

test "the list has a byte-order mark just when it holds a character outside ASCII" (
  named: Named,
  letter: Char,
) {
  name = design.Name.of("x{letter}x") else return
  var robot = Design.humanoid()
  match named {
    :chain => robot.chains[3].name = name
    :device => robot.chains[3].devices[4].name = name
    :joint => if edit robot.limbs[1].joint is some(joint) { joint.name = name }
    :split_group => for at in 0..2 { robot.chains[at].devices[0].groups = [name] }
    :whole_group => robot.chains[0].devices[0].groups = [name]
    :limb => robot.limbs.push(design.Limb {
      name,
      length_mm: 1,
      joint: design.Joint { name: "spare", place: robot.chains[0].controller },
    })
  }

  is_listed = named is :chain | :device | :joint | :split_group
  list = to_csv(Harness.new(robot))
  expect list.starts_with(if is_listed and Int(letter) > 127 { "\u{feff}Chain" } else { "Chain" })
  expect is_wiring_list(list) and list.contains("x{letter}x".replace(`"`, `""`)) == is_listed
}
