// What a chain's supply comes to at each device, and which wire it takes.
import ./cable { Cable, Link }
import ./design { Amps, Awg, Chain, Device, Voltage, Volts }
import ./skeleton { Skeleton }

// Single copper wires at 20 °C in free air, from the thinnest to the thickest.
pub table Gauge | awg: Awg | micro_ohms_a_meter: Int | rating: Amps {
  awg28         | 28       | 213_000                 | 1.4
  awg26         | 26       | 134_000                 | 2.2
  awg24         | 24       | 84_300                  | 3.5
  awg22         | 22       | 53_000                  | 7
  awg20         | 20       | 33_400                  | 11
  awg18         | 18       | 21_000                  | 16
  awg16         | 16       | 13_200                  | 22
  awg14         | 14       | 8_300                   | 32
  awg12         | 12       | 5_300                   | 41
  awg10         | 10       | 3_300                   | 55
}

// `reaching` has what each device gets, rounded down so that it never flatters the chain.
pub data Power { supply: Voltage, gauge: Gauge, reaching: List<Volts> }

// Drops are counted exactly, in picovolts: milliamps × millimeters × micro-ohms a meter.
const picovolts_per_unit = 10_000_000_000

// The picovolts that are lost in these links. The current goes out and back, through the whole of
// any cable to fit.
spec fn drop(links: [Link], gauge: Gauge) -> Int {
  links.sum(link => {
    link.amps.units * 2 * (link.fit_mm else link.route.length_mm) * gauge.micro_ohms_a_meter
  })
}

// The picovolts that reach a device, with no rounding.
pub spec fn gets(supply: Voltage, gauge: Gauge, links: [Link], device: Int) -> Int {
  if not 0 <= device < links.size { return 0 }
  max(supply.units * 10_000_000_000 - drop(links[..device + 1], gauge), 0)
}

// The picovolts that a device needs.
pub spec fn needs(device: Device, supply: Voltage) -> Int {
  (device.min_volts?.units else (95 * supply.units + 99) / 100) * 10_000_000_000
}

// Whether the wire is rated for every link's current, and gives every device what it needs.
pub spec fn works(supply: Voltage, gauge: Gauge, links: [Link], devices: [Device]) -> Bool {
  (every link in links { link.amps <= gauge.rating })
    and every at, device in devices { gets(supply, gauge, links, at) >= needs(device, supply) }
}

// Whether no thinner wire works, and this one does, or else is 10 AWG and no wire works.
spec fn is_best(gauge: Gauge, supply: Voltage, links: [Link], devices: [Device]) -> Bool {
  (works(supply, gauge, links, devices) or gauge.awg == 10) and every other: Gauge {
    if other.awg > gauge.awg { not works(supply, other, links, devices) }
  }
}

// Whether each figure is what reaches its device, rounded down to 0.01 V.
spec fn are_rounded_down(figures: [Volts], supply: Voltage, gauge: Gauge, links: [Link]) -> Bool {
  figures.size == links.size and every at, figure in figures {
    figure.units * 10_000_000_000
      <= gets(supply, gauge, links, at)
      < (figure.units + 1) * 10_000_000_000
  }
}

// Whether this is the chain's supply, on the wire that it names or else on the best one.
pub spec fn is_power_of(power: Power?, chain: Chain, links: [Link]) -> Bool {
  fed = power else return chain.bus.volts is none
  chain.bus.volts == fed.supply
    and are_rounded_down(fed.reaching, fed.supply, fed.gauge, links)
    and if chain.bus.awg is some(awg) {
      fed.gauge.awg == awg
    } else {
      is_best(fed.gauge, fed.supply, links, chain.devices)
    }
}

// Returns none if the chain has no supply.
pub fn feed(chain: Chain, links: [Link]) -> Power? {
  require links.size == chain.devices.size
  claim is_power_of(result, chain, links)

  supply = try chain.bus.volts
  gauge = if chain.bus.awg is some(awg) {
    Gauge.numbered(awg)
  } else {
    choose(supply, links, chain.devices)
  }

  Power { supply, gauge, reaching: voltages(supply, gauge, links) }
}

fn Gauge.numbered(awg: Awg) -> Gauge {
  claim result.awg == awg

  Gauge.all[(28 - awg) / 2]
}

fn choose(supply: Voltage, links: [Link], devices: [Device]) -> Gauge {
  require links.size == devices.size
  claim is_best(result, supply, links, devices)

  for gauge in Gauge.all {
    if is_enough(supply, gauge, links, devices) { return gauge }
  }

  :awg10
}

fn is_enough(supply: Voltage, gauge: Gauge, links: [Link], devices: [Device]) -> Bool {
  require links.size == devices.size
  claim result == works(supply, gauge, links, devices)

  if links.any(link => link.amps > gauge.rating) { return false }
  for at, volts in voltages(supply, gauge, links) {
    if volts < need(devices[at], supply) { return false }
  }

  true
}

fn voltages(supply: Voltage, gauge: Gauge, links: [Link]) -> List<Volts> {
  claim are_rounded_down(result, supply, gauge, links)

  var reaching = List<Volts>(), left: i128 = supply.units * picovolts_per_unit
  for at, link in links {
    invariant left == supply.units * picovolts_per_unit - drop(links[..at], gauge)

    left -= link.amps.units * 2 * link.fitted_mm() * gauge.micro_ohms_a_meter
    reaching.push(Volts.units(Int(max(left, 0)) / picovolts_per_unit))
  }

  reaching
}

pub fn need(device: Device, supply: Voltage) -> Volts {
  claim result.units * 10_000_000_000 == needs(device, supply)

  device.min_volts else Volts.units((supply.units * 95).ceil_div(100))
}

// The engineer is never left with a wire that fails when another would have worked, or with a
// thicker one than was needed.
pub proof fn the_thinnest_that_works_is_chosen(
  fed: Power,
  chain: Chain,
  links: [Link],
  other: Gauge,
) {
  require is_power_of(fed, chain, links), chain.bus.awg is none
  require works(fed.supply, other, links, chain.devices)
  claim works(fed.supply, fed.gauge, links, chain.devices) and fed.gauge.awg >= other.awg
}

// Whatever its figures, the table never makes a thicker wire the worse one.
claim every thick: Gauge, thin: Gauge {
  if thick.awg < thin.awg {
    thick.rating > thin.rating and 0 < thick.micro_ohms_a_meter < thin.micro_ohms_a_meter
  }
}

// A cable never makes voltage: no figure is above the supply, or above one that's nearer to it.
pub proof fn voltage_only_falls(
  cable: Cable,
  skeleton: Skeleton,
  chain: Chain,
  near: Size,
  far: Size,
) {
  require cable.is_laid_for(skeleton, chain), near <= far < cable.links.size
  claim if cable.power is some(fed) { 0 <= fed.reaching[far] <= fed.reaching[near] <= fed.supply }

  prove every link in cable.links { link.amps >= 0 and link.fitted_mm() >= 0 }
}
