// What's wrong with a harness that could be built, but wouldn't do what the engineer asked.
import ./design { Amps, Bus, Chain, Current, Device, Name, Quantity, Voltage }
import ./bus { Timing }
import ./cable { Cable }
import ./groups
import ./harness { Harness }
import ./power { Gauge, Power }
import ./units

// Each of these four returns a limit if it's broken, for its warning to quote.
fn broken_min_hz(bus: Bus, timing: Timing?) -> Quantity? {
  wanted = try bus.min_hz
  if (try timing).hz < wanted { wanted } else { none }
}

fn broken_max_amps(bus: Bus, current: Amps) -> Current? {
  limit = try bus.max_amps
  if current > limit { limit } else { none }
}

fn broken_max_wires(harness: Harness, joint: Size) -> Quantity? {
  limit = try harness.skeleton.bones[joint].limb.joint?.max_wires
  if harness.wires_through(joint) > limit { limit } else { none }
}

// An idle chain drops nothing, so any device may get the whole supply.
fn broken_max_volts(device: Device, fed: Power) -> Voltage? {
  limit = try device.max_volts
  if fed.supply > limit { limit } else { none }
}

// The screen puts its marks by these, so that they agree with the warnings.
pub fn is_too_slow(bus: Bus, timing: Timing?) -> Bool { broken_min_hz(bus, timing) is not none }

pub fn is_overloaded(bus: Bus, current: Amps) -> Bool { broken_max_amps(bus, current) is not none }

pub fn is_crowded(harness: Harness, joint: Size) -> Bool {
  broken_max_wires(harness, joint) is not none
}

pub fn gets_too_much(device: Device, fed: Power) -> Bool {
  broken_max_volts(device, fed) is not none
}

pub fn gets_too_little(device: Device, fed: Power, at: Size) -> Bool {
  fed.reaching[at] < power.need(device, fed.supply)
}

// Whether the chain updates as often as it needs to, and no link carries more than its rating.
spec fn is_within_limits(bus: Bus, cable: Cable) -> Bool {
  (if bus.min_hz is some(wanted) and cable.timing is some(pace) { pace.hz >= wanted })
    and if bus.max_amps is some(limit) {
      every link in cable.links { link.amps <= limit }
    }
}

// Whether the wire is within its rating, and every device gets what it needs and no more than it
// can take. With no supply, that's only known if no device has a limit.
spec fn is_well_supplied(chain: Chain, cable: Cable) -> Bool {
  fed = cable.power else return every device in chain.devices {
    device.min_volts is none and device.max_volts is none
  }

  power.works(fed.supply, fed.gauge, cable.links, chain.devices) and every device in chain.devices {
    if device.max_volts is some(limit) { fed.supply <= limit }
  }
}

spec fn has_room(harness: Harness, joint: Size) -> Bool {
  limit = harness.skeleton.bones[joint].limb.joint?.max_wires else return true
  harness.wires_through(joint) <= limit
}

// Returns a sentence for each thing that's wrong.
pub fn find(harness: Harness) -> List<Text> {
  // The engineer is never told that all is well when it isn't.
  claim if result.is_empty() {
    (every group: Name { not groups.is_split(harness.design.chains, group) })
      and (every at, cable in harness.cables {
        is_within_limits(harness.design.chains[at].bus, cable)
      })
      and every joint in 0..harness.skeleton.bones.size { has_room(harness, joint) }
  }

  // Nor while two groups' names differ only in case, spacing, invisible characters or encoding.
  claim if result.is_empty() { groups.has_no_look_alikes(harness.design.chains) }

  // Nor while a device gets too little or too much, or a wire is over its rating.
  claim if result.is_empty() {
    every at, cable in harness.cables { is_well_supplied(harness.design.chains[at], cable) }
  }

  about_groups(harness)
    + about_rates_and_currents(harness)
    + about_joints(harness)
    + about_supplies(harness)
}

fn about_groups(harness: Harness) -> List<Text> {
  claim if result.is_empty() {
    every group: Name { not harness.split_groups.has(group) }
  }

  claim if result.is_empty() { groups.has_no_look_alikes(harness.design.chains) }

  members_of = groups.members(harness.design.chains)
  homes = groups.homes(harness.design.chains)
  var found = List<Text>()
  for group, members in members_of {
    invariant if found.is_empty() {
      every done, _ in members_of { _rest.has(done) or not harness.split_groups.has(done) }
    }

    if harness.split_groups.has(group) {
      found.push("Group {group} is split among chains: {homes[group].join(", ")}")
    }

    // A misspelled group would otherwise hide a split.
    if members is [only] {
      found.push("Group {group} has only {only} in it. Is it misspelled?")
    }
  }

  found + about_spellings(members_of)
}

fn about_spellings(members_of: Map<Name, List<Name>>) -> List<Text> {
  claim if result.is_empty() {
    every one: Name, other: Name {
      if members_of.has(one)
          and members_of.has(other)
          and groups.likeness(one) == groups.likeness(other) {
        one == other
      }
    }
  }

  var spellings = Map<Text, List<Name>>()
  for group, _ in members_of {
    invariant every done: Name {
      if members_of.has(done) and not _rest.has(done) {
        spellings.get(groups.likeness(done)) is some(names) and names.has(done)
      }
    }

    spellings.get_or_insert(groups.likeness(group), []).push(group)
  }

  var found = List<Text>()
  for _, names in spellings {
    invariant if found.is_empty() {
      every key, done in spellings { _rest.has(key) or done.size < 2 }
    }

    if names.size < 2 { continue }

    // Two spellings may look the same on the screen, so this names a device that has each.
    examples = names.map(group => members_of[group][0])
    found.push(
      "Groups {names.join(", ")} differ only in case, spacing or encoding (see {examples.join(", ")})"
    )
  }

  found
}

fn about_rates_and_currents(harness: Harness) -> List<Text> {
  claim result.is_empty()
    == every at, cable in harness.cables { is_within_limits(harness.design.chains[at].bus, cable) }

  var found = List<Text>()
  for at, chain in harness.design.chains {
    cable = harness.cables[at]
    if broken_min_hz(chain.bus, cable.timing) is some(wanted) {
      found.push("Chain {chain.name} updates at {units.rate(cable.timing)}, and needs {wanted} Hz")
    }

    if broken_max_amps(chain.bus, cable.draw()) is some(limit) {
      found.push(
        "Chain {chain.name} draws {units.amps(cable.draw())}, and is rated for {units.amps(limit)}"
      )
    }
  }

  found
}

fn about_joints(harness: Harness) -> List<Text> {
  claim result.is_empty()
    == every joint in 0..harness.skeleton.bones.size { has_room(harness, joint) }

  var found = List<Text>()
  for at, bone in harness.skeleton.bones {
    joint = bone.limb.joint else continue
    if broken_max_wires(harness, at) is some(limit) {
      found.push(
        "Joint {joint.name} has {harness.wires_through(at).with_noun("wire", "wires")}, and room for {limit}"
      )
    }
  }

  found
}

fn about_supplies(harness: Harness) -> List<Text> {
  claim result.is_empty()
    == every at, cable in harness.cables { is_well_supplied(harness.design.chains[at], cable) }

  var found = List<Text>()
  for at, chain in harness.design.chains { found.append(about_supply(chain, harness.cables[at])) }
  found
}

fn about_supply(chain: Chain, cable: Cable) -> List<Text> {
  proved require cable.links.size == chain.devices.size
  proved require power.is_power_of(cable.power, chain, cable.links)
  proved require every link in cable.links { link.amps <= cable.draw() }
  claim result.is_empty() == is_well_supplied(chain, cable)

  fed = cable.power else return about_unchecked_limits(chain)
  about_wire(chain, cable.draw(), fed.gauge) + about_voltages(chain.devices, fed)
}

fn about_wire(chain: Chain, draw: Amps, gauge: Gauge) -> List<Text> {
  claim result.is_empty() == (draw <= gauge.rating)

  if draw <= gauge.rating { return [] }
  [
    "Chain {chain.name} draws {units.amps(draw)}, and its {units.gauge(gauge.awg)} wire is rated for {units.amps(gauge.rating)}",
  ]
}

fn about_voltages(devices: [Device], fed: Power) -> List<Text> {
  proved require fed.reaching.size == devices.size
  claim result.is_empty() == every at, device in devices {
    not gets_too_little(device, fed, at) and not gets_too_much(device, fed)
  }

  var found = List<Text>()
  for at, device in devices {
    if gets_too_little(device, fed, at) {
      found.push(
        "Device {device.name} gets {units.volts(fed.reaching[at])}, and needs {units.volts(power.need(device, fed.supply))}"
      )
    }

    if broken_max_volts(device, fed) is some(limit) {
      found.push(
        "Device {device.name} takes at most {units.given_volts(limit)}, and its supply of {units.given_volts(fed.supply)} is too much"
      )
    }
  }

  found
}

fn about_unchecked_limits(chain: Chain) -> List<Text> {
  device = chain.devices.first_where(
    each => each.min_volts is not none or each.max_volts is not none
  ) else return []
  ["Chain {chain.name} has no supply to check that {device.name} gets {units.limits(device)}"]
}
