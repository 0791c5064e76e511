// Robots for the other modules' tests.
import ./design { Bus, Chain, Design, Device, Joint, Limb, Place }

pub type Small = Int where 0 <= it <= 5
pub type Group = red | green | blue

// Generated numbers, which `build` turns into a robot that's always valid.
pub data Sketch { limbs: List<LimbSketch>, chain: ChainSketch, more_chains: List<ChainSketch> }
pub data LimbSketch { length_mm: Small, on: PlaceSketch, max_wires: Small?, slack_mm: u8 }
pub data PlaceSketch { limb: u8, mm: Small }
pub data ChainSketch { controller: PlaceSketch, bus: Bus, devices: List<DeviceSketch> }
pub data DeviceSketch { place: PlaceSketch, bytes: u8, milliamps: u16, groups: List<Group> }

fn PlaceSketch.among(self, limbs: [Limb]) -> Place {
  limb = limbs[@limb % limbs.size]
  Place { limb: limb.name, mm: @mm % (limb.length_mm + 1) }
}

pub fn Sketch.build(self) -> Design {
  var limbs: List<Limb> = [Limb { name: "root", length_mm: 5 }]
  for at, sketch in @limbs.first_items(12) {
    joint = Joint {
      name: "j{at}",
      place: sketch.on.among(limbs),
      max_wires: sketch.max_wires,
      slack_mm: sketch.slack_mm,
    }

    // A limb goes in anywhere, so it's often listed before the one that it hangs from.
    limbs.insert(sketch.on.limb % (at + 2), Limb {
      name: "limb{at}",
      length_mm: sketch.length_mm,
      joint,
    })
  }

  var chains = List<Chain>()
  for number, sketch in [@chain] + @more_chains.first_items(3) {
    var devices = List<Device>()
    for at, device in sketch.devices.first_items(10) {
      devices.push(Device {
        name: "d{number}.{at}",
        place: device.place.among(limbs),
        bytes: device.bytes,
        amps: design.Amps.units(device.milliamps),
        groups: device.groups.first_items(2).map(group => group.name),
      })
    }

    // With few wires, a joint is as likely to have room as not.
    wires = max(sketch.bus.wires % 6 + 1, if sketch.bus.volts is none { 1 } else { 2 })
    bus = Bus { ..sketch.bus, wires }
    chains.push(Chain {
      name: "chain{number}",
      controller: sketch.controller.among(limbs),
      bus,
      devices,
    })
  }

  Design { limbs, chains }
}
