import ./design { Bus, Design, Place }
import ./harness { Harness }
import ./model
import ./robots { Sketch, on_a_rod }

fn power_of(robot: Design, chain: Size = 0) -> Power {
  Harness.new(robot).cables[chain].power else panic("the chain has a supply")
}

test "a chain with no supply has no voltages" {
  expect Harness.new(Design.humanoid()).cables.all(cable => cable.power is none)
}

test "a device gets the supply less the drop out and back, rounded down, and never less than 0" {
  expect power_of(on_a_rod(18, 1)).reaching == [4.95]
  expect power_of(on_a_rod(18, 10)).reaching == [4.58]
  expect power_of(on_a_rod(18, 1_000_000)).reaching == [0]
  expect power_of(on_a_rod(18, 0)).reaching == [5]
}

test "the drops are added up before they're rounded" {
  var robot = Design.humanoid()
  robot.chains[1].bus = Bus { ..robot.chains[1].bus, volts: 12, awg: 20 }
  expect power_of(robot, 1).reaching == [11.69, 11.64, 11.58, 11.29, 11.19, 11.18]
}

test "a device needs its minimum, or else 95% of the supply, rounded up" {
  device = on_a_rod(18, 1).chains[0].devices[0]
  expect need(device, 12) == 11.4 and need(device, 3.3) == 3.14 and need(device, 0.01) == 0.01
  expect need(Device { ..device, min_volts: 3 }, 12) == 3
}

test "each wire is chosen up to its rating, and has the table's resistance" {
  at = each(0..model.wire_table.size)
  (awg, milliohms, amps) = model.wire_table[at]
  expect power_of(on_a_rod(none, amps, 0.01)).gauge.awg == awg
  expect power_of(on_a_rod(none, amps + 0.001, 0.01)).gauge.awg == max(awg - 2, 10)

  // 50 A, a meter out and a meter back, drops 0.01 V for each tenth of a milliohm.
  var robot = on_a_rod(awg, 50)
  robot.chains[0].bus.volts = 100
  expect power_of(robot).reaching[0].units == 10_000 - milliohms.units
}

test "a wire that gives just what's needed is chosen, and 10 AWG if none does" {
  expect power_of(on_a_rod(none, 10, 4.58)).gauge.awg == 18
  expect power_of(on_a_rod(none, 10, 4.59)).gauge.awg == 16
  expect power_of(on_a_rod(none, 1, 5)) == Power { supply: 5, gauge: :awg10, reaching: [4.99] }
}

test "the coiled spare of a cable to fit drops voltage too, and can decide the wire" {
  var named = on_a_rod(18, 10), chosen = on_a_rod(none, 10, 4.58)
  named.chains[0].bus.step_mm = 300
  chosen.chains[0].bus.step_mm = 300
  expect power_of(named).reaching == [4.49]
  expect power_of(chosen) == Power { supply: 5, gauge: :awg16, reaching: [4.68] }

  // So does the cable of a link of 0 mm.
  named.chains[0].devices[0].place.mm = 0
  expect power_of(named).reaching == [4.87]
}

test "a device near the controller can decide the wire" {
  var robot = on_a_rod(none, 1, 1)
  near = Device {
    name: "near",
    place: Place { limb: "rod", mm: 500 },
    bytes: 1,
    amps: 0,
    min_volts: 4.98,
  }

  robot.chains[0].devices.insert(0, near)
  expect power_of(robot).gauge.awg == 16
}

test "a chain with no devices takes the thinnest wire" {
  var robot = on_a_rod(none, 1)
  robot.chains[0].devices = []
  expect power_of(robot) == Power { supply: 5, gauge: :awg28, reaching: [] }
}

test "the largest numbers don't overflow" {
  var robot = Design.bare()
  robot.limbs[0].length_mm = 1_000_000
  robot.chains[0].bus = Bus { ..robot.chains[0].bus, volts: 1_000_000, awg: each(28, none) }
  robot.chains[0].devices = List.filled_by(10_000, at => Device {
    name: "d{at}",
    place: Place { limb: "body", mm: at % 2 * 1_000_000 },
    bytes: 1,
    amps: 1_000_000,
  })

  expect power_of(robot).reaching == [Volts(1_000_000)] + List.filled(9_999, Volts(0))
}

test "gauges and voltages agree with the model" (sketch: Sketch) {
  robot = sketch.build()
  for number, cable in Harness.new(robot).cables {
    expected = model.power(robot, robot.chains[number])
    expect cable.power?.gauge.awg == expected?.awg
    expect cable.power.map(fed => fed.reaching.map(volts => volts.units)) == expected?.gets
  }
}

// A sketch's cables are short, so the rating decides most of its gauges. Here the drop does.
test "on long cables with small currents, they agree too" (
  centivolts: u8,
  stops: List<(u16, u8, robots.Small?)>,
  step: u8?,
) {
  var robot = on_a_rod(none, 0)
  supply = 300 + Int(centivolts)
  robot.chains[0].bus.volts = Volts.units(supply)
  robot.chains[0].bus.step_mm = step.map(mm => 1 + 3 * Int(mm))
  robot.chains[0].devices = List.filled_by(min(stops.size, 4), at => Device {
    name: "d{at}",
    place: Place { limb: "rod", mm: 1000 - stops[at].0 % 1001 },
    bytes: 1,
    amps: Amps.units(300 + 5 * Int(stops[at].1)),
    min_volts: stops[at].2.map(margin => Volts.units(supply - margin * margin)),
  })

  (fed, expected) = (power_of(robot), model.power(robot, robot.chains[0]))
  expect fed.gauge.awg == expected?.awg and fed.reaching.map(volts => volts.units) == expected?.gets
}
