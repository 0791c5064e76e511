// Quantities as they're shown. Nothing here rounds.
import ./bus { Timing }
import ./design { Amps, Device, Place, Voltage, Volts }

pub fn amps(current: Amps) -> Text { "{current.text().without_trailing_zeros()} A" }

// What a device gets or needs. Both decimals are shown, so that the two are easy to compare.
pub fn volts(voltage: Volts) -> Text { "{voltage.text()} V" }

// A supply, or a limit on one.
pub fn supply(voltage: Voltage) -> Text { "{voltage.text().without_trailing_zeros()} V" }

// This is empty if the device has no limits of its own.
pub fn limits(device: Device) -> Text {
  match (device.min_volts, device.max_volts) {
    (some(low), some(high)) => "{supply(low)} to {supply(high)}"
    (some(low), none) => "at least {supply(low)}"
    (none, some(high)) => "at most {supply(high)}"
    (none, none) => ""
  }
}

pub fn gauge(awg: Int) -> Text { "{awg} AWG" }

pub fn millimeters(length: Int) -> Text { "{length} mm" }

pub fn place(point: Place) -> Text { "{millimeters(point.mm)} along {point.limb}" }

pub fn rate(timing: Timing?) -> Text {
  pace = timing else return "idle"
  if pace.hz == 0 { "under 1 Hz" } else { "{pace.hz} Hz" }
}

expect amps(20) == "20 A" and amps(0.050) == "0.05 A" and amps(0) == "0 A"
expect volts(11.4) == "11.40 V" and volts(0) == "0.00 V" and supply(20) == "20 V"
expect rate(none) == "idle" and rate(Timing { hz: 0, cycle_us: 2_000_000 }) == "under 1 Hz"
