// What the other modules' tests type. The keys h, j, k and l are the arrows.
import ./cursor { Direction }
import ./form { Field }

pub const up = "\x1b[A"
pub const down = "\x1b[B"
pub const right = "\x1b[C"
pub const left = "\x1b[D"
pub const page_up = "\x1b[5~"
pub const page_down = "\x1b[6~"

pub fn letters(directions: [Direction]) -> Text {
  directions.map(direction => ["k", "j", "h", "l"][Int(direction)]).join("")
}

// The sample's chains, and some of its rows on the Skeleton page.
pub const left_leg = 0
pub const right_leg = 1
pub const arms = 2
pub const trunk = 3
pub const torso = 1
pub const l_thigh = 9
pub const r_shin = 13

// Selects one of the sample's controllers from anywhere on the Chains page.
pub fn to_chain(chain: Size) -> Text { "kkkk" + "j".repeat(chain) + "h".repeat(12) }

pub fn to_link(chain: Size, link: Size) -> Text { to_chain(chain) + "l".repeat(2 * link + 1) }

pub fn to_device(chain: Size, device: Size) -> Text { to_link(chain, device) + "l" }

// Turns from the Chains page to the Skeleton page, and selects the limb on this row.
pub fn to_limb(row: Size) -> Text { "\t" + "k".repeat(15) + "j".repeat(row) }

// Picks r-knee up and carries it to before r-ankle.
pub const carry_knee = to_device(right_leg, 4) + " h"

// Puts it down there too, which makes `robots.with_knee_mended`.
pub const mend_knee = carry_knee + " "

// From the first controller, this swaps the left leg's first two devices.
pub const a_move = "ll l "

// From the first controller, this deletes l-hip-yaw.
pub const delete_hip = "lld"

// Replaces what's in the field that has the focus, and applies the form.
pub fn retype(value: Str) -> Text { "\x15{value}\r" }

// `fields` is the order that the tests expect of a form. It isn't taken from the form itself, so
// that they notice if that changes.
fn fill(fields: [Field], values: [(Field, Str)]) -> Text {
  var keys = "", at = 0
  for (field, value) in values {
    next = fields.find(field) else panic("the form has no field {field}")
    keys.add(down.repeat(next - at) + "\x15{value}")
    at = next
  }

  keys + "\r"
}

// Each of these replaces some values, from the top down, in a form that has just been opened. Then
// it applies the form.
pub fn fill_device(values: [(Field, Str)]) -> Text {
  fill([:called, :limb, :mm, :bytes, :amps, :groups, :min_volts, :max_volts], values)
}

pub fn fill_chain(values: [(Field, Str)]) -> Text {
  fields: List<Field> = [
    :called,
    :controller,
    :mm,
    :kbit_per_s,
    :bits_per_byte,
    :overhead_bits,
    :gap_us,
    :wires,
    :max_amps,
    :min_hz,
    :volts,
    :awg,
    :step,
  ]

  fill(fields, values)
}

pub fn fill_limb(values: [(Field, Str)]) -> Text {
  fill([:called, :length, :joint, :parent, :mm, :max_wires, :slack], values)
}

// Each of these goes from anywhere on the Chains page to a form, applies it, and ends on that page.
pub fn give_slack(row: Size, mm: Str) -> Text {
  to_limb(row) + "e" + fill_limb([(:slack, mm)]) + "\t\t"
}

pub fn give_supply(chain: Size, volts: Str, awg: Str = "") -> Text {
  to_chain(chain) + "e" + fill_chain([(:volts, volts), (:awg, awg)])
}

pub fn give_step(chain: Size, mm: Str) -> Text { to_chain(chain) + "e" + fill_chain([(:step, mm)]) }

pub fn give_limits(chain: Size, device: Size, low: Str, high: Str) -> Text {
  to_device(chain, device) + "e" + fill_device([(:min_volts, low), (:max_volts, high)])
}
