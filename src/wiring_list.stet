// The wiring list: a row of CSV for each link that has to be made.
import csv
import ./bus
import ./harness { Harness }

const byte_order_mark = "\u{feff}"

const heading: List<Text> = [
  "Chain",
  "Link",
  "From",
  "To",
  "Length (mm)",
  "Wires",
  "Current (A)",
  "Through joints",
  "Devices silenced if broken",
  "Chain rate (Hz)",
  "Split groups",
]

pub fn to_csv(harness: Harness) -> Text {
  var out = csv.Writer.for_people(',')
  out.write_row(heading)
  for number, chain in harness.design.chains {
    cable = harness.cables[number]
    for at, link in cable.links {
      device = chain.devices[at]
      out.write_row([
        chain.name,
        "{at + 1}",
        chain.source_of(at),
        device.name,
        "{link.route.length_mm}",
        "{chain.bus.wires}",
        link.amps.text(),
        link.route.joints.map(joint => harness.skeleton.joint_name(joint)).join(", "),
        "{bus.beyond(chain.devices, at).size}",
        if cable.timing is some(pace) { "{pace.hz}" } else { "" },
        Set.of(device.groups).keys().filter(group => harness.split_groups.has(group)).join(", "),
      ])
    }
  }

  // Without the mark, a spreadsheet may not read it as UTF-8.
  rows = out.take_text()
  if rows.is_ascii() { rows } else { "{byte_order_mark}{rows}" }
}

// A spreadsheet may add a byte-order mark or drop one, and that changes nothing in the list.
pub fn without_mark(contents: [u8]) -> [u8] { contents.strip_prefix(byte_order_mark) else contents }

pub fn is_wiring_list(contents: [u8]) -> Bool {
  without_mark(contents).starts_with(heading.join(","))
}
