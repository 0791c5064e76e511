// Robots for the other modules' tests.
import ./design { Awg, Bus, Chain, Current, Design, Device, Joint, Limb, Place, Voltage, Volts }

pub type Small = Int where 0 <= it <= 5
pub type Group = red | green | blue

// Generated numbers, which `build` turns into a robot that's always valid.
pub data Sketch { limbs: List<LimbSketch>, chain: ChainSketch, more_chains: List<ChainSketch> }
pub data LimbSketch { length_mm: Small, on: PlaceSketch, max_wires: Small?, slack_mm: u8 }
pub data PlaceSketch { limb: u8, mm: Small }
pub data ChainSketch { controller: PlaceSketch, bus: Bus, devices: List<DeviceSketch> }

pub data DeviceSketch {
  place: PlaceSketch,
  bytes: u8,
  milliamps: u16,
  groups: List<Group>,
  limits: LimitsSketch,
}

// Hundredths of a volt from the supply, so that a limit is as likely to be met as not.
pub data LimitsSketch { low: Small?, high: Small? }

fn LimitsSketch.around(self, supply: Voltage) -> (Voltage?, Voltage?) {
  low = @low.map(step => near(supply, 1 - step * step))
  high = @high.map(step => max(near(supply, step - 2), low else 0.01))
  (low, high)
}

fn near(supply: Voltage, offset: Int) -> Voltage {
  Voltage.of(supply + Volts.units(offset)) else supply
}

fn PlaceSketch.among(self, limbs: [Limb]) -> Place {
  limb = limbs[@limb % limbs.size]
  Place { limb: limb.name, mm: @mm % (limb.length_mm + 1) }
}

pub fn Sketch.build(self) -> Design {
  var limbs: List<Limb> = [Limb { name: "root", length_mm: 5 }]
  for at, sketch in @limbs.first_items(12) {
    joint = Joint {
      name: "j{at}",
      place: sketch.on.among(limbs),
      max_wires: sketch.max_wires,
      slack_mm: sketch.slack_mm,
    }

    // A limb goes in anywhere, so it's often listed before the one that it hangs from.
    limbs.insert(sketch.on.limb % (at + 2), Limb {
      name: "limb{at}",
      length_mm: sketch.length_mm,
      joint,
    })
  }

  var chains = List<Chain>()
  for number, sketch in [@chain] + @more_chains.first_items(3) {
    var devices = List<Device>()
    for at, device in sketch.devices.first_items(10) {
      (min_volts, max_volts) = device.limits.around(sketch.bus.volts else 5)
      devices.push(Device {
        name: "d{number}.{at}",
        place: device.place.among(limbs),
        bytes: device.bytes,
        amps: design.Amps.units(device.milliamps),
        groups: device.groups.first_items(2).map(group => group.name),
        min_volts,
        max_volts,
      })
    }

    // With few wires, a joint is as likely to have room as not.
    wires = max(sketch.bus.wires % 6 + 1, if sketch.bus.volts is none { 1 } else { 2 })
    bus = Bus { ..sketch.bus, wires }
    chains.push(Chain {
      name: "chain{number}",
      controller: sketch.controller.among(limbs),
      bus,
      devices,
    })
  }

  Design { limbs, chains }
}

// One device, a meter from a controller that supplies 5 V.
pub fn on_a_rod(awg: Awg?, amps: Current, min_volts: Voltage? = none) -> Design {
  device = Device {
    name: "motor",
    place: Place { limb: "rod", mm: 1000 },
    bytes: 1,
    amps,
    min_volts,
  }

  Design {
    limbs: [Limb { name: "rod", length_mm: 1000 }],
    chains: [
      Chain {
        name: "main",
        controller: Place { limb: "rod", mm: 0 },
        bus: Bus { kbit_per_s: 1000, wires: 4, volts: 5, awg },
        devices: [device],
      },
    ],
  }
}

// The sample, with r-knee before r-ankle.
pub fn with_knee_mended() -> Design {
  var robot = Design.humanoid()
  robot.chains[1].devices.swap(3, 4)
  robot
}

// The sample with both of its faults mended: l-sole is at the end of the left leg too.
pub fn mended() -> Design {
  var robot = with_knee_mended()
  sole = robot.chains[3].devices.remove(4)
  robot.chains[0].devices.push(sole)
  robot
}

// Its digits become letters, so that the end of a name that wraps isn't taken for a figure.
fn lengthened(name: Str, extra: u8) -> Text {
  var spelled = Text(name)
  for digit, letter in "ABCDEFGHIJ".char_list() { spelled = spelled.replace("{digit}", "{letter}") }
  spelled + "x".repeat(extra % 100)
}

// The same robot, with up to 99 more letters in the names of its joints, chains and devices.
pub fn with_longer_names(take robot: Design, extra: (u8, u8, u8)) -> Design {
  var renamed = robot
  for edit limb in renamed.limbs {
    if edit limb.joint is some(joint) { joint.name = lengthened(joint.name, extra.0) }
  }

  for edit chain in renamed.chains {
    chain.name = lengthened(chain.name, extra.1)
    for edit device in chain.devices { device.name = lengthened(device.name, extra.2) }
  }

  renamed
}
