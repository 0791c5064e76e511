// Quantities as they're shown. Nothing here rounds.
import ./bus { Timing }
import ./design { Amps, Place }

pub fn amps(current: Amps) -> Text { "{current.text().without_trailing_zeros()} A" }

pub fn millimeters(length: Int) -> Text { "{length} mm" }

pub fn place(point: Place) -> Text { "{millimeters(point.mm)} along {point.limb}" }

pub fn rate(timing: Timing?) -> Text {
  pace = timing else return "idle"
  if pace.hz == 0 { "under 1 Hz" } else { "{pace.hz} Hz" }
}

expect amps(20) == "20 A" and amps(0.050) == "0.05 A" and amps(0) == "0 A"
expect rate(none) == "idle" and rate(Timing { hz: 0, cycle_us: 2_000_000 }) == "under 1 Hz"
