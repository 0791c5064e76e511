import unicode
import ./design { Design }
import ./model
import ./robots { Sketch, on_a_rod }

// The warnings that begin with `start`, after a change to the sample humanoid.
fn warnings_after(start: Str, change: fn(edit Design)) -> List<Text> {
  var robot = Design.humanoid()
  change(edit robot)
  find(Harness.new(robot)).filter(warning => warning.starts_with(start))
}

test "the sample has a few things to mend" {
  expect find(Harness.new(Design.humanoid())) == [
    "Group left step is split among chains: left leg, trunk",
    "Joint r-knee has 12 wires, and room for 8",
  ]
}

test "a rate that's just enough isn't a warning" {
  expect warnings_after("Chain", robot => robot.chains[2].bus.min_hz = 543).is_empty()
  expect warnings_after("Chain", robot => robot.chains[2].bus.min_hz = 544)
    == ["Chain arms updates at 543 Hz, and needs 544 Hz"]
}

test "a current that's just within the rating isn't a warning" {
  expect warnings_after("Chain", robot => robot.chains[2].bus.max_amps = 8.2).is_empty()
  expect warnings_after("Chain", robot => robot.chains[2].bus.max_amps = 8.199)
    == ["Chain arms draws 8.2 A, and is rated for 8.199 A"]
}

test "an empty chain is never too slow or overloaded" {
  expect warnings_after("Chain", robot => robot.chains[2].devices = []).is_empty()
}

test "a joint that's just full, or has no limit, isn't a warning" {
  room: design.Quantity? = each(12, none)
  expect warnings_after(
    "Joint",
    robot => for edit limb in robot.limbs {
      if edit limb.joint is some(joint) { joint.max_wires = room }
    },
  ).is_empty()
}

test "a group of one is pointed out, even if its device lists it twice" {
  expect warnings_after("Group gase", robot => robot.chains[3].devices[0].groups = ["gase", "gase"])
    == ["Group gase has only imu in it. Is it misspelled?"]
}

// The sample with its two faults mended, and each leg in just one group.
fn with_leg_groups(left: Name, right: Name) -> Harness {
  var robot = robots.mended()
  for edit device in robot.chains[0].devices { device.groups = [left] }
  for edit device in robot.chains[1].devices { device.groups = [right] }
  Harness.new(robot)
}

test "groups that only look alike get one warning, and stay different groups" {
  (left, right): (Name, Name) = each(("Step", "step"), ("\u{e9}", "e\u{301}"))
  harness = with_leg_groups(left, right)
  expect find(harness) == [
    "Groups {left}, {right} differ only in case, spacing or encoding (see l-hip-yaw, r-hip-yaw)",
  ]
  expect harness.design.chains.all(
    chain => chain.devices.all(device => not harness.is_apart_from_its_group(device))
  )
}

test "a stray space or an invisible character doesn't hide a split group" {
  right: Name = each(
    "leg  step",
    "leg\u{a0}step",
    "leg step\u{200b}",
    "\u{feff}leg step",
    "legstep",
    "Leg  Step",
  )
  harness = with_leg_groups("leg step", right)
  expect find(harness) == [
    "Groups leg step, {right} differ only in case, spacing or encoding (see l-hip-yaw, r-hip-yaw)",
  ]
  expect harness.design.chains.all(
    chain => chain.devices.all(device => not harness.is_apart_from_its_group(device))
  )
  expect Design.from_json(harness.design.to_json()) == harness.design
}

test "a hyphen doesn't pass for a space, and one spelling is one group" {
  expect find(with_leg_groups("leg step", "leg-step")).is_empty()
  expect find(with_leg_groups("leg step", "leg step"))
    == ["Group leg step is split among chains: left leg, right leg"]
}

test "three spellings get one warning" {
  var robot = with_leg_groups("leg step", "leg  step").design
  for edit device in robot.chains[2].devices { device.groups = ["LEGSTEP"] }
  expect find(Harness.new(robot)) == [
    "Groups leg step, leg  step, LEGSTEP differ only in case, spacing or encoding (see l-hip-yaw, r-hip-yaw, l-shoulder)",
  ]
}

test "an accent makes a different name" { expect find(with_leg_groups("e", "\u{e9}")).is_empty() }

test "a Turkish dotless i isn't a small I" {
  expect find(with_leg_groups("IŞIK", "Işık")).is_empty()
}

test "a voltage that's just enough isn't a warning" {
  expect find(Harness.new(on_a_rod(18, 1, 4.95))).is_empty()
  expect find(Harness.new(on_a_rod(18, 10, 4.58))).is_empty()
  expect find(Harness.new(on_a_rod(18, 1, 4.96))) == ["Device motor gets 4.95 V, and needs 4.96 V"]
}

test "when no wire is enough, the thickest gets the warning" {
  expect find(Harness.new(on_a_rod(none, 1, 5))) == ["Device motor gets 4.99 V, and needs 5.00 V"]
  expect find(Harness.new(on_a_rod(none, 55.001, 1)))
    == ["Chain main draws 55.001 A, and its 10 AWG wire is rated for 55 A"]
}

test "a current that's just within the wire's rating isn't a warning" {
  expect find(Harness.new(on_a_rod(18, 16, 1))).is_empty()
  expect find(Harness.new(on_a_rod(18, 1_000_000))) == [
    "Chain main draws 1000000 A, and its 18 AWG wire is rated for 16 A",
    "Device motor gets 0.00 V, and needs 4.75 V",
  ]
}

test "each rating and each limit gets its own warning" {
  var robot = on_a_rod(18, 17)
  robot.chains[0].bus.max_amps = 10
  robot.chains[0].devices[0].max_volts = 4.99
  expect find(Harness.new(robot)) == [
    "Chain main draws 17 A, and is rated for 10 A",
    "Chain main draws 17 A, and its 18 AWG wire is rated for 16 A",
    "Device motor gets 4.28 V, and needs 4.75 V",
    "Device motor takes at most 4.99 V, and its supply of 5 V is too much",
  ]
}

test "a chain with limits and no supply gets one warning, however many devices have them" {
  expect warnings_after(
    "Chain",
    robot => for edit device in robot.chains[2].devices { device.min_volts = 4.5 },
  ) == ["Chain arms has no supply to check that l-shoulder gets at least 4.5 V"]
  expect warnings_after("Chain", robot => {
    robot.chains[3].devices[4] = Device {
      ..robot.chains[3].devices[4],
      min_volts: 3,
      max_volts: 5.5,
    }
  }) == ["Chain trunk has no supply to check that l-sole gets 3 V to 5.5 V"]
}

fn draws(chain: Chain) -> Text {
  total = chain.devices.sum(device => Amps(device.amps))
  "Chain {chain.name} draws {total.text().without_trailing_zeros()} A"
}

fn expected_about_supply(robot: Design, chain: Chain) -> List<Text> {
  fed = model.power(robot, chain) else {
    has_limits = chain.devices.any(device => (device.min_volts else device.max_volts) is not none)
    return if has_limits { ["Chain {chain.name} has no supply"] } else { [] }
  }

  var starts = List<Text>()
  if fed.is_over_rating {
    starts.push("{draws(chain)}, and its {fed.awg} AWG wire is rated for")
  }

  for at, device in chain.devices {
    if fed.gets[at] < fed.needs[at] {
      (gets, needs) = (model.volts_text(fed.gets[at]), model.volts_text(fed.needs[at]))
      starts.push("Device {device.name} gets {gets} V, and needs {needs} V")
    }

    if model.is_too_much(chain, device) { starts.push("Device {device.name} takes at most") }
  }

  starts
}

// How each warning should begin, by the model.
fn expected_warnings(robot: Design) -> List<Text> {
  var starts = List<Text>()
  devices = robot.chains.flat_map(chain => chain.devices)
  for chain in robot.chains {
    if model.rate(chain) is some(hz) and hz < (chain.bus.min_hz else 0) {
      starts.push("Chain {chain.name} updates at {if hz == 0 { "under 1" } else { "{hz}" }} Hz")
    }

    if chain.bus.max_amps is some(limit)
        and model.links(robot, chain).any(link => link.milliamps > limit.units) {
      starts.push("{draws(chain)}, and is rated for")
    }

    starts.append(expected_about_supply(robot, chain))

    for device in chain.devices {
      for group in model.split_groups(robot, chain, device) {
        starts.push_unique("Group {group} is split")
      }

      for group in device.groups {
        if devices.count(other => other.groups.has(group)) == 1 {
          starts.push_unique("Group {group} has only {device.name} in it")
        }
      }
    }
  }

  wires = model.wires(robot)
  for limb in robot.limbs {
    joint = limb.joint else continue
    if joint.max_wires is some(limit) and wires[joint.name] > limit {
      starts.push("Joint {joint.name} has {wires[joint.name]} wire")
    }
  }

  starts
}

test "there's one warning for each thing that the model finds wrong" (sketch: Sketch) {
  robot = sketch.build()
  (found, expected) = (find(Harness.new(robot)), expected_warnings(robot))
  expect found.size == expected.size
  for start in expected {
    expect found.count(warning => warning.starts_with(start)) == 1
  }
}

// Each row has spellings of one name, and no two rows look alike.
const spellings: List<List<Name>> = [
  ["step", "Step", "STEP"],
  ["\u{e9}", "e\u{301}", "\u{c9}", "E\u{301}"],
  ["e", "E"],
  ["fu\u{df}", "FUSS"],
  ["\u{3bf}\u{3c2}", "\u{39f}\u{3a3}"],                // Greek has two small sigmas.
  ["\u{1ec7}", "e\u{323}\u{302}", "e\u{302}\u{323}"],  // Two accents can come in either order.
]

// The characters that Unicode's own tables give either property, if a name may have them.
fn unseen_chars() -> List<Char> {
  var chars = List<Char>()
  for property in ["White_Space", "Default_Ignorable_Code_Point"] {
    ranges = unicode.property_ranges(property) else panic("Unicode has that property")
    for range in ranges.chunks(2) {
      for code in range[0]..=range[1] { chars.push(Char.of(u32(code)) else panic("it's a Char")) }
    }
  }

  chars.filter(char => design.is_name("a{char}a"))
}

test "no space or invisible character makes a name of its own" {
  var members_of = Map<Name, List<Name>>()
  for char in unseen_chars() { members_of["a{char}b"] = ["motor"] }
  expect members_of.size > 4000

  // They're all one set, so no two of them pass for different names.
  expect about_spellings(members_of) is [warning] and warning.count("motor") == members_of.size
}

const strays = [' ', '\u{a0}', '\u{3000}', '\u{ad}', '\u{34f}', '\u{200b}', '\u{feff}', '\u{e0020}']

// Each choice is a position, which may be between a letter and its accent, and what goes there.
fn with_strays(name: Name, choices: [(u8, u8)]) -> Name {
  var chars = name.char_list()
  for (at, stray) in choices.first_items(3) {
    chars.insert(at % (chars.size + 1), strays[stray % strays.size])
  }

  unicode.trim(chars.map(char => "{char}").join(""))
}

// Each choice puts a device of the sample in a group. It's the chain, the position, the name and
// the name's stray characters.
test "each set of look-alike groups gets one more warning, which names every spelling" (
  choices: List<(u8, u8, u8, List<(u8, u8)>)>,
) {
  names = spellings.flat_map(row => copy row)
  var robot = Design.humanoid(), used = spellings.map(_ => List<Name>())
  for (chain, at, choice, extra) in choices {
    plain = names[choice % names.size]
    name = with_strays(plain, extra)
    robot.chains[chain % 4].devices[at % 5].groups.push(name)
    for row, alike in spellings {
      if alike.has(plain) { used[row].push_unique(name) }
    }
  }

  sets = used.filter(set => set.size > 1)
  found = find(Harness.new(robot))
  named = found.filter_map(warning => {
    (listed, _) = (try warning.strip_prefix("Groups ")).cut_text(" differ only")
    listed.split_text(", ").map(name => Text(name)).sorted()
  })

  expect named.sorted() == sets.map(set => set.map(name => Text(name)).sorted()).sorted()
  expect found.size == expected_warnings(robot).size + sets.size
}
