// The wiring list: a row of CSV for each link that has to be made.
import csv
import ./bus
import ./cable { Cable }
import ./design { Chain }
import ./harness { Harness }

const byte_order_mark = "\u{feff}"

const heading: List<Text> = [
  "Chain",
  "Link",
  "From",
  "To",
  "Length (mm)",
  "Wires",
  "Current (A)",
  "Through joints",
  "Devices silenced if broken",
  "Chain rate (Hz)",
  "Split groups",
]

// The columns that follow those, in this order, if any chain has a use for them.
table Extra | title: Str {
  gauge     | "Wire (AWG)"
  voltage   | "Voltage at device (V)"
  fit       | "Cable to fit (mm)"
}

fn Extra.is_used_by(self, chain: Chain) -> Bool {
  match self {
    :gauge | :voltage => chain.bus.volts is not none
    :fit => chain.bus.step_mm is not none
  }
}

// Returns none on a chain that has no use for the column.
fn Extra.cell(self, cable: Cable, link: Size) -> Text? {
  match self {
    :gauge => "{(try cable.power).gauge.awg}"
    :voltage => (try cable.power).reaching[link].text()
    :fit => "{try cable.links[link].fit_mm}"
  }
}

pub fn to_csv(harness: Harness) -> Text {
  extras = Extra.all.filter(extra => harness.design.chains.any(chain => extra.is_used_by(chain)))
  var out = csv.Writer.for_people(',')
  out.write_row(heading + extras.map(extra => Text(extra.title)))
  for number, chain in harness.design.chains {
    cable = harness.cables[number]
    for at, link in cable.links {
      device = chain.devices[at]
      var row: List<Text> = [
        chain.name,
        "{at + 1}",
        chain.source_of(at),
        device.name,
        "{link.route.length_mm}",
        "{chain.bus.wires}",
        link.amps.text(),
        link.route.joints.map(joint => harness.skeleton.joint_name(joint)).join(", "),
        "{bus.beyond(chain.devices, at).size}",
        if cable.timing is some(pace) { "{pace.hz}" } else { "" },
        Set.of(device.groups).keys().filter(group => harness.split_groups.has(group)).join(", "),
      ]

      for extra in extras { row.push(extra.cell(cable, at) else "") }
      out.write_row(row)
    }
  }

  // Without the mark, a spreadsheet may not read it as UTF-8.
  rows = out.take_text()
  if rows.is_ascii() { rows } else { "{byte_order_mark}{rows}" }
}

// A spreadsheet may add a byte-order mark or drop one, and that changes nothing in the list.
pub fn without_mark(contents: [u8]) -> [u8] { contents.strip_prefix(byte_order_mark) else contents }

// The longer headings begin with the shortest one, so this accepts any of them.
pub fn is_wiring_list(contents: [u8]) -> Bool {
  without_mark(contents).starts_with(heading.join(","))
}
