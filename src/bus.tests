import ./design { Current, Place, Quantity }

fn device(bytes: Quantity, amps: Current = 0) -> Device {
  Device { name: "motor", place: Place { limb: "body", mm: 0 }, bytes, amps }
}

const serial = Bus { kbit_per_s: 1000, bits_per_byte: 10, overhead_bits: 140, gap_us: 20, wires: 4 }

test "an update takes each message's bytes, framing and pause in turn" {
  // At 1 Mbit/s, these are 160 + 140 + 20 and 40 + 140 + 20 microseconds.
  expect timing(serial, [device(16), device(4)]) == Timing { hz: 1923, cycle_us: 520 }
}

test "a faster cable doesn't shorten the pauses" {
  fast = Bus { ..serial, kbit_per_s: 3000 }
  expect timing(fast, [device(16), device(4)]) == Timing { hz: 5000, cycle_us: 200 }
}

test "the rate is rounded down, and the cycle up" {
  expect timing(Bus { kbit_per_s: 3, wires: 2 }, [device(1)]) == Timing { hz: 375, cycle_us: 2667 }
  expect timing(Bus { kbit_per_s: 1, wires: 2 }, [device(126)])
    == Timing { hz: 0, cycle_us: 1_008_000 }
}

test "a chain with nothing to send has no rate" {
  expect timing(serial, []) is none
  expect timing(Bus { kbit_per_s: 1, wires: 2 }, [device(0)]) is none
}

test "the largest numbers don't overflow" {
  slowest = Bus {
    kbit_per_s: each(1, 1_000_000),
    bits_per_byte: 64,
    overhead_bits: 1_000_000,
    gap_us: 1_000_000,
    wires: 1,
  }

  devices = List.filled(10_000, device(1_000_000, 1_000_000))
  expect timing(slowest, devices)?.hz == 0
  expect link_currents(devices)[0] == 10_000_000_000
}

test "each link carries the current of everything beyond it" {
  expect link_currents([device(1, 2), device(1, 0), device(1, 0.05)]) == [2.05, 0.05, 0.05]
  expect link_currents([]).is_empty()
}
