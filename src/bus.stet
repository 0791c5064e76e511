// What a chain's devices ask of its cable: time for their messages, and current.
import ./design { Amps, Bus, Device }

// The pace of a chain. `hz` is rounded down and `cycle_us` up, so neither flatters it.
pub data Timing { hz: Int, cycle_us: Int }

// Time is counted exactly, in ticks of a thousandth of a bit. A microsecond has `kbit_per_s` ticks.
const ticks_per_bit = 1000
const us_per_second = 1_000_000

// The ticks that it takes to send every device's message, each with its pause.
spec fn ticks_needed(bus: Bus, devices: [Device]) -> Int {
  devices.sum(device => {
    1000 * (device.bytes * bus.bits_per_byte + bus.overhead_bits) + bus.gap_us * bus.kbit_per_s
  })
}

// Whether `hz` updates fit in a second and one more wouldn't, and one just fits in `cycle_us`.
pub spec fn is_pace_of(timing: Timing?, bus: Bus, devices: [Device]) -> Bool {
  needed = ticks_needed(bus, devices)
  pace = timing else return needed == 0
  needed != 0
    and pace.hz * needed <= 1_000_000 * bus.kbit_per_s < (pace.hz + 1) * needed
    and (pace.cycle_us - 1) * bus.kbit_per_s < needed <= pace.cycle_us * bus.kbit_per_s
}

// Returns none if an update takes no time, as on a chain with no devices.
pub fn timing(bus: Bus, devices: [Device]) -> Timing? {
  claim is_pace_of(result, bus, devices)

  // Whatever the framing, the devices are never promised more data than the cable's bit rate.
  claim if result is some(pace) {
    pace.hz * 8 * devices.sum(device => device.bytes) <= 1000 * bus.kbit_per_s
  }

  var ticks: i128 = 0
  for at, device in devices {
    invariant ticks == ticks_needed(bus, devices[..at])
    invariant ticks >= 8000 * devices[..at].sum(each => each.bytes) >= 0

    ticks += message_bits(bus, device) * ticks_per_bit + bus.gap_us * bus.kbit_per_s
  }

  if ticks == 0 { return none }
  Timing {
    hz: Int(us_per_second * bus.kbit_per_s / ticks),
    cycle_us: Int((ticks + bus.kbit_per_s - 1) / bus.kbit_per_s),
  }
}

fn message_bits(bus: Bus, device: Device) -> Int {
  device.bytes * bus.bits_per_byte + bus.overhead_bits
}

// Whether a device still hears the controller when one link is broken. It does if its own link is
// whole, and comes from the controller or from a device that does. Links are numbered from 0, like
// the devices that they lead to.
pub spec fn is_reached(device: Int, broken: Int) -> Bool {
  decreases device
  claim if device >= 0 and broken >= 0 { result == (device < broken) }

  device != broken and (device <= 0 or is_reached(device - 1, broken))
}

// The positions of the devices that aren't reached, on a chain of `count` devices.
pub spec fn unreached(count: Int, broken: Int) -> [Int] {
  range_list(0, count).filter(device => not is_reached(device, broken))
}

pub fn is_silenced(device: Size, broken: Size) -> Bool {
  claim result == not is_reached(device, broken)

  device >= broken
}

// The devices that are fed through a link, and so go silent if it breaks.
pub fn beyond(devices: [Device], link: Size) -> [Device] {
  require link < devices.size
  claim result == unreached(devices.size, link).map(at => devices[at])

  proof unreached_is_the_rest(devices.size, link)
  devices[link..]
}

proof fn unreached_is_the_rest(count: Int, broken: Int) {
  require 0 <= broken <= count
  decreases count
  claim unreached(count, broken) == range_list(broken, count)

  if count > broken { unreached_is_the_rest(count - 1, broken) }
}

// Returns the current in each link.
pub fn link_currents(devices: [Device]) -> List<Amps> {
  claim result.size == devices.size
  claim every link in 0..devices.size {
    result[link].units == beyond(devices, link).sum(device => device.amps.units)
  }

  // A wire that's sized for its link is never too thin for a device or a link further along.
  claim every link in 0..devices.size {
    every later in link..devices.size { devices[later].amps <= result[later] <= result[link] }
  }

  var currents = List.filled(devices.size, Amps(0)), total: Amps = 0
  for at in reverse 0..devices.size {
    invariant total.units == devices[at..].sum(device => device.amps.units) >= 0
    invariant every link in at..devices.size {
      currents[link].units == devices[link..].sum(device => device.amps.units)
        and currents[link] <= total
        and every later in link..devices.size {
          devices[later].amps <= currents[later] <= currents[link]
        }
    }

    total += devices[at].amps
    currents[at] = total
  }

  currents
}
