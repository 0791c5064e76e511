// What a chain's devices ask of its cable: time for their messages, and current.
import ./design { Amps, Bus, Device }

// The pace of a chain. `hz` is rounded down and `cycle_us` up, so neither flatters it.
pub data Timing { hz: Int, cycle_us: Int }

// Time is counted exactly, in ticks of a thousandth of a bit. A microsecond has `kbit_per_s` ticks.
const ticks_per_bit = 1000
const us_per_second = 1_000_000

// The ticks that it takes to send every device's message, each with its pause.
spec fn ticks_needed(bus: Bus, devices: [Device]) -> Int {
  devices.sum(device => {
    1000 * (device.bytes * bus.bits_per_byte + bus.overhead_bits) + bus.gap_us * bus.kbit_per_s
  })
}

// Whether `hz` updates fit in a second and one more wouldn't, and one just fits in `cycle_us`.
pub spec fn is_pace_of(timing: Timing?, bus: Bus, devices: [Device]) -> Bool {
  needed = ticks_needed(bus, devices)
  pace = timing else return needed == 0
  needed != 0
    and pace.hz * needed <= 1_000_000 * bus.kbit_per_s < (pace.hz + 1) * needed
    and (pace.cycle_us - 1) * bus.kbit_per_s < needed <= pace.cycle_us * bus.kbit_per_s
}

// Returns none if an update takes no time, as on a chain with no devices.
pub fn timing(bus: Bus, devices: [Device]) -> Timing? {
  claim is_pace_of(result, bus, devices)

  // Whatever the framing, the devices are never promised more data than the cable's bit rate.
  claim if result is some(pace) {
    pace.hz * 8 * devices.sum(device => device.bytes) <= 1000 * bus.kbit_per_s
  }

  var ticks: i128 = 0
  for at, device in devices {
    invariant ticks == ticks_needed(bus, devices[..at])
    invariant ticks >= 8000 * devices[..at].sum(each => each.bytes) >= 0

    ticks += message_bits(bus, device) * ticks_per_bit + bus.gap_us * bus.kbit_per_s
  }

  if ticks == 0 { return none }
  Timing {
    hz: Int(us_per_second * bus.kbit_per_s / ticks),
    cycle_us: Int((ticks + bus.kbit_per_s - 1) / bus.kbit_per_s),
  }
}

fn message_bits(bus: Bus, device: Device) -> Int {
  device.bytes * bus.bits_per_byte + bus.overhead_bits
}

// The devices that are fed through a link, and so go silent if it breaks. Links are numbered from
// 0, like the devices that they lead to.
pub fn beyond(devices: [Device], link: Size) -> [Device] {
  require link < devices.size

  devices[link..]
}

// Returns the current in each link.
pub fn link_currents(devices: [Device]) -> List<Amps> {
  claim result.size == devices.size
  claim every link in 0..devices.size {
    result[link].units == beyond(devices, link).sum(device => device.amps.units)
  }

  // A wire that's sized for its link is never too thin for a device or a link further along.
  claim every link in 0..devices.size {
    every later in link..devices.size { devices[later].amps <= result[later] <= result[link] }
  }

  var currents = List.filled(devices.size, Amps(0)), total: Amps = 0
  for at in reverse 0..devices.size {
    invariant total.units == devices[at..].sum(device => device.amps.units) >= 0
    invariant every link in at..devices.size {
      currents[link].units == devices[link..].sum(device => device.amps.units)
        and currents[link] <= total
        and every later in link..devices.size {
          devices[later].amps <= currents[later] <= currents[link]
        }
    }

    total += devices[at].amps
    currents[at] = total
  }

  currents
}
