// Quantities as they're shown. Nothing here rounds.
import ./bus { Timing }
import ./design { Amps, Device, Place, Voltage, Volts }

// A current or a voltage with no more decimals than it needs, as the engineer would type it.
pub fn number<D: Decimal>(value: D) -> Text { value.text().without_trailing_zeros() }

pub fn amps(current: Amps) -> Text { "{number(current)} A" }

// What a device gets or needs. Both decimals are shown, so that the two are easy to compare.
pub fn volts(voltage: Volts) -> Text { "{voltage.text()} V" }

// A voltage that the engineer gave: a chain's supply, or a device's limit.
pub fn given_volts(voltage: Voltage) -> Text { "{number<Volts>(voltage)} V" }

// This is empty if the device has no limits of its own.
pub fn limits(device: Device) -> Text {
  match (device.min_volts, device.max_volts) {
    (some(low), some(high)) => "{given_volts(low)} to {given_volts(high)}"
    (some(low), none) => "at least {given_volts(low)}"
    (none, some(high)) => "at most {given_volts(high)}"
    (none, none) => ""
  }
}

pub fn gauge(awg: Int) -> Text { "{awg} AWG" }

pub fn millimeters(length: Int) -> Text { "{length} mm" }

pub fn place(point: Place) -> Text { "{millimeters(point.mm)} along {point.limb}" }

pub fn rate(timing: Timing?) -> Text {
  pace = timing else return "idle"
  if pace.hz == 0 { "under 1 Hz" } else { "{pace.hz} Hz" }
}

expect amps(20) == "20 A" and amps(0.050) == "0.05 A" and amps(0) == "0 A"
expect volts(11.4) == "11.40 V" and volts(0) == "0.00 V" and given_volts(20) == "20 V"
expect rate(none) == "idle" and rate(Timing { hz: 0, cycle_us: 2_000_000 }) == "under 1 Hz"
