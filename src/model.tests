// A slow, plain account of a robot's wiring, for other modules' tests to compare with. It's written
// from the spec, and must call none of the program's calculations.
import ./design { Amps, Chain, Design, Device, Limb, Name, Place }

// `silenced` names the devices that lose their way to the controller if the link breaks.
pub data Link {
  length_mm: Int,
  slack_mm: Int,
  fit_mm: Int?,
  joints: List<Text>,
  milliamps: Int,
  silenced: List<Text>,
}

pub fn links(robot: Design, chain: Chain) -> List<Link> {
  stops = [chain.controller] + chain.devices.map(device => device.place)
  List.filled_by(chain.devices.size, at => {
    (way_mm, joints) = explore(robot.limbs, stops[at], stops[at + 1])
    slack_mm = robot.limbs
      .filter_map(limb => limb.joint)
      .sum(joint => joint.slack_mm * joints.count(name => name == joint.name))
    lost = unreached(chain, at)
    Link {
      length_mm: way_mm + slack_mm,
      slack_mm,
      fit_mm: chain.bus.step_mm.map(step => first_that_reaches(step, way_mm + slack_mm)),
      joints,
      milliamps: lost.sum(device => device.amps.units),
      silenced: lost.map(device => Text(device.name)),
    }
  })
}

// Tries each cable that's sold, from the shortest up.
fn first_that_reaches(step_mm: Int, length_mm: Int) -> Int {
  var sold_mm = step_mm
  while sold_mm < length_mm { sold_mm += step_mm }
  sold_mm
}

// This knows nothing of trees. It spreads out from one place, a millimeter or a joint at a time,
// and returns the length and the joints of the way by which it reaches the other.
fn explore(limbs: [Limb], from: Place, to: Place) -> (Int, List<Text>) {
  var ways = Map<Place, (Int, List<Text>)>(), waiting: List<Place> = [from]
  ways[from] = (0, [])
  while waiting.pop() is some(here) {
    (mm, joints) = copy ways[here]
    var steps = List<(Place, Int, List<Text>)>()
    for limb in limbs {
      if limb.name == here.limb {
        if here.mm > 0 { steps.push((Place { ..here, mm: here.mm - 1 }, 1, [])) }
        if here.mm < limb.length_mm { steps.push((Place { ..here, mm: here.mm + 1 }, 1, [])) }
      }

      joint = limb.joint else continue
      top = Place { limb: limb.name, mm: 0 }
      if here == top { steps.push((joint.place, 0, [joint.name])) }
      if here == joint.place { steps.push((top, 0, [joint.name])) }
    }

    for (next, further, crossed) in steps {
      if ways.has(next) { continue }
      ways[next] = (mm + further, joints + crossed)
      waiting.push(next)
    }
  }

  ways[to]
}

// Follows a message from the controller, link by link, and returns the devices that it misses.
fn unreached(chain: Chain, broken: Size) -> List<Device> {
  var is_live = true, missed = List<Device>()
  for link, device in chain.devices {
    if link == broken { is_live = false }
    if not is_live { missed.push(device) }
  }

  missed
}

// The wires through each joint, by its name.
pub fn wires(robot: Design) -> Map<Text, Int> {
  var counts = Map<Text, Int>()
  for limb in robot.limbs {
    if limb.joint is some(joint) { counts[joint.name] = 0 }
  }

  for chain in robot.chains {
    for link in links(robot, chain) {
      for joint in link.joints { counts[joint] += chain.bus.wires }
    }
  }

  counts
}

// Searches for the most updates that fit in a second. Returns none if they take no time.
pub fn rate(chain: Chain) -> Int? {
  var enough = 0, too_many = 2_000_000_000
  if fits_in_a_second(chain, too_many) { return none }
  while too_many - enough > 1 {
    middle = (enough + too_many) / 2
    if fits_in_a_second(chain, middle) { enough = middle } else { too_many = middle }
  }

  enough
}

// Whether the cable can send all the bits in the time that the pauses leave.
fn fits_in_a_second(chain: Chain, updates: i128) -> Bool {
  messages = updates * chain.devices.size
  bytes = updates * chain.devices.sum(device => device.bytes)
  bits = bytes * chain.bus.bits_per_byte + messages * chain.bus.overhead_bits
  spare_us = 1_000_000 - messages * chain.bus.gap_us
  bits * 1000 <= spare_us * chain.bus.kbit_per_s
}

// The device's groups that have a member on a chain other than its own, each once.
pub fn split_groups(robot: Design, chain: Chain, device: Device) -> List<Name> {
  elsewhere = robot.chains.filter(other => other != chain).flat_map(other => other.devices)
  Set.of(device.groups).keys().filter(group => elsewhere.any(other => other.groups.has(group)))
}

pub type Milliohms = Decimal(1)

// A gauge, its resistance for a meter, and its rating.
pub const wire_table: List<(Int, Milliohms, Amps)> = [
  (10, 3.3, 55),
  (12, 5.3, 41),
  (14, 8.3, 32),
  (16, 13.2, 22),
  (18, 21, 16),
  (20, 33.4, 11),
  (22, 53, 7),
  (24, 84.3, 3.5),
  (26, 134, 2.2),
  (28, 213, 1.4),
]

// `gets` and `needs` are in hundredths of a volt, and have one for each device.
pub data Power { awg: Int, is_over_rating: Bool, gets: List<Int>, needs: List<Int> }

// Tries every wire. Returns none if the chain has no supply.
pub fn power(robot: Design, chain: Chain) -> Power? {
  supply = (try chain.bus.volts).units
  cable = links(robot, chain)
  needs: List<Int> = chain.devices.map(device => device.min_volts?.units else supply - supply / 20)
  tries = wire_table.map(((awg, milliohms, rating)) => Power {
    awg,
    is_over_rating: chain.devices.sum(device => device.amps.units) > rating.units,
    gets: List.filled_by(
      cable.size,
      at => max(supply - lost_on_way(chain, cable, at, milliohms), 0),
    ),
    needs,
  })

  if chain.bus.awg is some(awg) { return tries.first_where(tried => tried.awg == awg) }
  tries.last_where(tried => {
    is_short = List.filled_by(needs.size, at => tried.gets[at] < needs[at]).has(true)
    not tried.is_over_rating and not is_short
  }) else tries[0]
}

// Each device's current causes a drop along the wire that it shares with this one, coils and all.
// Returns the sum in hundredths of a volt, rounded up.
fn lost_on_way(chain: Chain, cable: [Link], device: Size, milliohms: Milliohms) -> Int {
  var milliamp_mm = 0
  for at, other in chain.devices {
    shared_mm = cable[..min(at, device) + 1].sum(link => link.fit_mm else link.length_mm)
    milliamp_mm += other.amps.units * (shared_mm + shared_mm)
  }

  (milliamp_mm * milliohms.units).ceil_div(100_000_000)
}

pub fn is_too_much(chain: Chain, device: Device) -> Bool {
  chain.bus.volts is some(supply) and device.max_volts is some(most) and most < supply
}

pub fn volts_text(hundredths: Int) -> Text { "{hundredths / 100}.{(hundredths % 100).zero_pad(2)}" }

pub fn amps_text(milliamps: Int) -> Text { Amps.units(milliamps).text().without_trailing_zeros() }
