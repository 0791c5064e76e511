// What the engineer describes: the skeleton, the devices and the chains that they're on. Records
// refer to limbs by name, just as they do in the robot's file.
import json { Json }
import unicode

// A form lists groups with commas between them, so a name can't have one.
pub type Name = Text
  where is_name(it),
    "can't be blank, begin or end with a space, or have a comma or a control character"

// These ranges are far beyond any robot. They're here so that no total can overflow.
pub const max_number = 1_000_000
pub const max_bits_per_byte = 64
pub type Millimeters = Int where 0 <= it <= max_number
pub type Quantity = Int where 0 <= it <= max_number
pub type Positive = Int where 1 <= it <= max_number
pub type BitsPerByte = Int where 8 <= it <= max_bits_per_byte
pub type Amps = Decimal(3)
pub type Current = Amps where 0 <= it <= max_number
pub type Volts = Decimal(2)
pub type Voltage = Volts where 0 < it <= max_number

// A wire's gauge. A higher number is a thinner wire.
pub type Awg = Int where 10 <= it <= 28 and it % 2 == 0, "must be an even number from 10 to 28"

// A point on a limb, measured from the end at which that limb is attached.
pub data Place { limb: Name, mm: Millimeters }

// `place` is on the limb that this joint's own limb hangs from. Each link through the joint is
// longer by `slack_mm`, so that it can bend.
pub data Joint { name: Name, place: Place, max_wires: Quantity? = none, slack_mm: Millimeters = 0 }

// The root of the skeleton is the one limb that has no joint.
pub data Limb { name: Name, length_mm: Millimeters, joint: Joint? = none }

// `bytes` is all that the device sends and receives in one update. It must update together with
// every device that shares one of its `groups`.
pub data Device {
  name: Name,
  place: Place,
  bytes: Quantity,
  amps: Current,
  groups: List<Name> = [],
  min_volts: Voltage? = none,
  max_volts: Voltage? = none,
}
  where if min_volts is some(low) and max_volts is some(high) { low <= high },
    "min_volts can't be above max_volts"

// A chain's cable and protocol. Each device's message costs `overhead_bits` on top of its bytes,
// and is followed by a pause of `gap_us`. `volts` is the supply at the controller, and `awg` is the
// gauge of the two wires that carry it, unless that's left for the program to choose. With
// `step_mm`, the chain is built from ready-made cables, whose lengths are multiples of that.
pub data Bus {
  kbit_per_s: Positive,
  bits_per_byte: BitsPerByte = 8,
  overhead_bits: Quantity = 0,
  gap_us: Quantity = 0,
  wires: Positive,
  max_amps: Current? = none,
  min_hz: Quantity? = none,
  volts: Voltage? = none,
  awg: Awg? = none,
  step_mm: Positive? = none,
}
  where awg is none or volts is not none, "awg needs volts",
    volts is none or wires >= 2, "volts needs at least 2 wires"

// The cable starts at the controller, and visits the devices in this order.
pub data Chain { name: Name, controller: Place, bus: Bus, devices: List<Device> = [] }

pub data Design { limbs: List<Limb>, chains: List<Chain> }

pub Design is Json { is_saved = true }
Limb is Json
Joint is Json { omits_defaults = true }
Place is Json
Bus is Json
Device is Json

// A device's position: which chain it's on, and how many devices come before it there.
pub data Slot { chain: Size, at: Size }

// Why a description or a change was refused, in words for the engineer.
pub data Problem { message: Text }

pub fn is_name(text: Str) -> Bool {
  not text.is_empty()
    and unicode.trim(text) == text
    and text.chars.all(char => char != ',' and not char.is_unsafe_to_print())
}

// Returns the name of what's at the near end of a link. Link n leads to device n.
pub fn Chain.source_of(self, link: Size) -> Str {
  if link == 0 { "controller" } else { @devices[link - 1].name }
}

spec fn copies(chains: [Chain], device: Device) -> Int {
  chains.sum(chain => chain.devices.count_of(device))
}

// Whether the two differ only in which chains the devices are on, and in what order.
pub spec fn Design.is_rearranged(self, before: Design) -> Bool {
  @limbs == before.limbs
    and @chains.size == before.chains.size
    and (every at, chain in @chains {
      chain == Chain { ..before.chains[at], devices: chain.devices }
    })
    and every device: Device { copies(@chains, device) == copies(before.chains, device) }
}

// Whether a device has gone from one slot to the other, and the rest are in the same order.
pub spec fn Design.is_moved(self, before: Design, from: Slot, to: Slot) -> Bool {
  before.has(from)
    and @has(to)
    and @chains.size == before.chains.size
    and @chains[to.chain].devices[to.at] == before.chains[from.chain].devices[from.at]
    and every at in 0..@chains.size { others(@chains, at, to) == others(before.chains, at, from) }
}

spec fn Design.has(self, slot: Slot) -> Bool {
  slot.chain < @chains.size and slot.at < @chains[slot.chain].devices.size
}

// A chain's devices, leaving out the one in this slot.
spec fn others(chains: [Chain], chain: Int, slot: Slot) -> [Device] {
  if chain == slot.chain { chains[chain].devices.without(slot.at) } else { chains[chain].devices }
}

// `to` is the slot that the device has afterward.
pub fn Design.move_device(edit self, from: Slot, to: Slot) {
  require from.chain < @chains.size and from.at < @chains[from.chain].devices.size
  require to.chain < @chains.size
  require to.at + Int(to.chain == from.chain) <= @chains[to.chain].devices.size
  claim @is_rearranged(old self) and @is_moved(old self, from, to)

  device = @chains[from.chain].devices.remove(from.at)
  @chains[to.chain].devices.insert(to.at, device)
}

// A misspelled field is refused, since skipping it could drop a limit or a group unnoticed.
pub fn Design.from_json(source: [u8]) -> Design {
  json.decode_strict<Design>(source) catch e {
    offset = e.offset else fail Problem { message: "{e}" }
    line = source.first_items(offset).count(byte => byte == '\n') + 1
    fail Problem { message: "line {line}: {e}" }
  }
}

// Each limb and device gets one line, so that the file is easy to edit and to compare.
pub fn Design.to_json(self) -> Text {
  limbs = json_lines(@limbs.map(limb => json.encode(limb)), "  ")
  chains = json_lines(@chains.map(chain => chain.to_json()), "  ")
  "\{\n  \"limbs\": {limbs},\n  \"chains\": {chains}\n}\n"
}

fn Chain.to_json(self) -> Text {
  """
    \{
          "name": {json.quote(@name)},
          "controller": {json.encode(@controller)},
          "bus": {json.encode(@bus)},
          "devices": {json_lines(@devices.map(device => json.encode(device)), "      ")}
        }
    """
}

fn json_lines(items: [Text], indent: Str) -> Text {
  "[{items.map(item => "\n{indent}  {item}").join(",")}\n{indent}]"
}

const humanoid_json: [u8] = embed "../examples/humanoid.json"

// The robot that a new file starts with.
pub fn Design.humanoid() -> Design {
  Design.from_json(humanoid_json) catch problem { panic("{problem.message}") }
}

// The least that a robot can be, to build on.
pub fn Design.bare() -> Design {
  controller = Place { limb: "body", mm: 0 }
  Design {
    limbs: [Limb { name: "body", length_mm: 500 }],
    chains: [Chain { name: "main", controller, bus: Bus { kbit_per_s: 1000, wires: 4 } }],
  }
}
