// A device, a chain or a limb as text that's being typed, and the way back to a record.
import unicode
import ./design {
  Amps, Awg, Bus, Chain, Current, Device, Joint, Limb, Name, Place, Positive, Quantity, Voltage,
  Volts,
}
import ./units

// `hint` shows while the field is empty.
pub table Field | label: Str        | hint: Str {
  called        | "Name"            | ""
  length        | "Length (mm)"     | ""
  joint         | "Joint's name"    | ""
  limb          | "On limb"         | ""
  parent        | "Hangs from"      | ""
  controller    | "Controller on"   | ""
  mm            | "Along it (mm)"   | "from that limb's own joint"
  max_wires     | "Room for wires"  | "no limit"
  slack         | "Slack (mm)"      | "none"
  bytes         | "Message (bytes)" | "both ways, for one update"
  amps          | "Current (A)"     | ""
  groups        | "Update groups"   | "names, with commas between"
  min_volts     | "Minimum (V)"     | "95% of the supply"
  max_volts     | "Maximum (V)"     | "no limit"
  kbit_per_s    | "Speed (kbit/s)"  | ""
  bits_per_byte | "Bits a byte"     | "10 on a serial line"
  overhead_bits | "Overhead (bits)" | "for each message"
  gap_us        | "Pause (µs)"      | "after each message"
  wires         | "Wires"           | ""
  max_amps      | "Rated for (A)"   | "no limit"
  min_hz        | "Needs (Hz)"      | "any rate"
  volts         | "Supply (V)"      | "none"
  awg           | "Wire (AWG)"      | "the thinnest that works"
  step          | "Cable step (mm)" | "none, if it's cut to length"
}

// The fields are shown in the order that they were added.
pub data Form { values: Map<Field, Text> }

pub data BadField { field: Field, reason: Text }

fn optional_text<T: Shown>(value: T?) -> Text {
  if value is some(known) { "{known}" } else { "" }
}

fn decimal_text<D: Decimal>(value: D?) -> Text {
  if value is some(known) { units.number(known) } else { "" }
}

pub fn Form.of_device(device: Device) -> Form {
  Form {
    values: Map.of_pairs([
      (:called, device.name),
      (:limb, device.place.limb),
      (:mm, "{device.place.mm}"),
      (:bytes, "{device.bytes}"),
      (:amps, units.number(device.amps)),
      (:groups, device.groups.join(", ")),
      (:min_volts, decimal_text(device.min_volts)),
      (:max_volts, decimal_text(device.max_volts)),
    ]),
  }
}

pub fn Form.device(self) -> Device {
  device = Device {
    name: @name(:called),
    place: @place(:limb),
    bytes: @quantity(:bytes),
    amps: @current(:amps),
    groups: @groups(),
  }

  (min_volts, max_volts) = (@optional_voltage(:min_volts), @optional_voltage(:max_volts))
  if min_volts is some(low) and max_volts is some(high) and low > high {
    fail BadField { field: :min_volts, reason: "can't be above the maximum" }
  }

  Device { ..device, min_volts, max_volts }
}

pub fn Form.of_chain(chain: Chain) -> Form {
  Form {
    values: Map.of_pairs([
      (:called, chain.name),
      (:controller, chain.controller.limb),
      (:mm, "{chain.controller.mm}"),
      (:kbit_per_s, "{chain.bus.kbit_per_s}"),
      (:bits_per_byte, "{chain.bus.bits_per_byte}"),
      (:overhead_bits, "{chain.bus.overhead_bits}"),
      (:gap_us, "{chain.bus.gap_us}"),
      (:wires, "{chain.bus.wires}"),
      (:max_amps, decimal_text(chain.bus.max_amps)),
      (:min_hz, optional_text(chain.bus.min_hz)),
      (:volts, decimal_text(chain.bus.volts)),
      (:awg, optional_text(chain.bus.awg)),
      (:step, optional_text(chain.bus.step_mm)),
    ]),
  }
}

pub fn Form.chain(self, take devices: List<Device>) -> Chain {
  Chain { name: @name(:called), controller: @place(:controller), bus: @bus(), devices }
}

fn Form.bus(self) -> Bus {
  bus = Bus {
    kbit_per_s: @number(:kbit_per_s, 1),
    bits_per_byte: @number(:bits_per_byte, 8, design.max_bits_per_byte),
    overhead_bits: @quantity(:overhead_bits),
    gap_us: @quantity(:gap_us),
    wires: @number(:wires, 1),
    max_amps: if @text(:max_amps).is_empty() { none } else { @current(:max_amps) },
    min_hz: @optional_quantity(:min_hz),
  }

  (volts, awg) = (@optional_voltage(:volts), @optional_awg())
  if awg is not none and volts is none { fail BadField { field: :awg, reason: "needs a supply" } }
  if volts is not none and bus.wires < 2 {
    fail BadField { field: :wires, reason: "must be at least 2 to carry a supply" }
  }

  step_mm: Positive? = if @text(:step).is_empty() { none } else { @number(:step, 1) }
  Bus { ..bus, volts, awg, step_mm }
}

// The root's form has no fields for a joint.
pub fn Form.of_limb(limb: Limb) -> Form {
  var values = Map<Field, Text>()
  values[:called] = limb.name
  values[:length] = "{limb.length_mm}"
  if limb.joint is some(joint) {
    values[:joint] = joint.name
    values[:parent] = joint.place.limb
    values[:mm] = "{joint.place.mm}"
    values[:max_wires] = optional_text(joint.max_wires)
    values[:slack] = if joint.slack_mm == 0 { "" } else { "{joint.slack_mm}" }
  }

  Form { values }
}

pub fn Form.limb(self) -> Limb {
  var limb = Limb { name: @name(:called), length_mm: @quantity(:length) }
  if @values.has(:joint) {
    limb.joint = Joint {
      name: @name(:joint),
      place: @place(:parent),
      max_wires: @optional_quantity(:max_wires),
      slack_mm: @optional_quantity(:slack) else 0,
    }
  }

  limb
}

fn Form.text(self, field: Field) -> Str { unicode.trim(@values[field]) }

fn to_name(field: Field, text: Str) -> Name {
  if text.is_empty() { fail BadField { field, reason: "can't be blank" } }
  Name.of(text) else fail BadField { field, reason: "can't have a comma or a control character" }
}

fn Form.name(self, field: Field) -> Name { to_name(field, @text(field)) }

fn Form.groups(self) -> List<Name> {
  var names = List<Name>()
  for part in @text(:groups).split(',') {
    name = unicode.trim(part)
    if not name.is_empty() { names.push_unique(to_name(:groups, name)) }
  }

  names
}

fn Form.place(self, limb: Field) -> Place { Place { limb: @name(limb), mm: @quantity(:mm) } }

fn Form.number(self, field: Field, low: Int, high: Int = design.max_number) -> Int {
  if @text(field).to_int() is some(number) and low <= number <= high { return number }
  fail BadField { field, reason: "must be a whole number from {low} to {high}" }
}

fn Form.quantity(self, field: Field) -> Quantity { @number(field, 0) }

fn Form.optional_quantity(self, field: Field) -> Quantity? {
  if @text(field).is_empty() { none } else { @quantity(field) }
}

fn Form.current(self, field: Field) -> Current {
  if Amps.read(@text(field)) is some(amps) and Current.of(amps) is some(current) { return current }
  fail BadField { field, reason: "must be from 0 to {design.max_number}, with at most 3 decimals" }
}

fn Form.optional_voltage(self, field: Field) -> Voltage? {
  if @text(field).is_empty() { return none }
  if Volts.read(@text(field)) is some(volts) and Voltage.of(volts) is some(voltage) {
    return voltage
  }

  fail BadField {
    field,
    reason: "must be from 0.01 to {design.max_number}, with at most 2 decimals",
  }
}

fn Form.optional_awg(self) -> Awg? {
  if @text(:awg).is_empty() { return none }
  if @text(:awg).to_int() is some(number) and Awg.of(number) is some(awg) { return awg }
  fail BadField { field: :awg, reason: "must be an even number from 10 to 28" }
}
