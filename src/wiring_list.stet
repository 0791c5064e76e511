// The wiring list: a row of CSV for each link that has to be made.
import csv
import ./bus
import ./harness { Harness }
import ./power { Power }

const byte_order_mark = "\u{feff}"

const heading: List<Text> = [
  "Chain",
  "Link",
  "From",
  "To",
  "Length (mm)",
  "Wires",
  "Current (A)",
  "Through joints",
  "Devices silenced if broken",
  "Chain rate (Hz)",
  "Split groups",
]

// These are added if any chain has a supply.
const supply_heading: List<Text> = ["Wire (AWG)", "Voltage at device (V)"]

// This comes last, if any chain has a step.
const fit_heading = "Cable to fit (mm)"

pub fn to_csv(harness: Harness) -> Text {
  has_supply = harness.cables.any(cable => cable.power is not none)
  has_step = harness.design.chains.any(chain => chain.bus.step_mm is not none)
  var columns = copy heading
  if has_supply { columns.extend(supply_heading) }
  if has_step { columns.push(fit_heading) }

  var out = csv.Writer.for_people(',')
  out.write_row(columns)
  for number, chain in harness.design.chains {
    cable = harness.cables[number]
    for at, link in cable.links {
      device = chain.devices[at]
      var row: List<Text> = [
        chain.name,
        "{at + 1}",
        chain.source_of(at),
        device.name,
        "{link.route.length_mm}",
        "{chain.bus.wires}",
        link.amps.text(),
        link.route.joints.map(joint => harness.skeleton.joint_name(joint)).join(", "),
        "{bus.beyond(chain.devices, at).size}",
        if cable.timing is some(pace) { "{pace.hz}" } else { "" },
        Set.of(device.groups).keys().filter(group => harness.split_groups.has(group)).join(", "),
      ]

      if has_supply { row.append(supply_cells(cable.power, at)) }
      if has_step {
        row.push(if link.fit_mm is some(fit) { "{fit}" } else { "" })
      }

      out.write_row(row)
    }
  }

  // Without the mark, a spreadsheet may not read it as UTF-8.
  rows = out.take_text()
  if rows.is_ascii() { rows } else { "{byte_order_mark}{rows}" }
}

fn supply_cells(power: Power?, device: Size) -> List<Text> {
  fed = power else return ["", ""]
  ["{fed.gauge.awg}", fed.reaching[device].text()]
}

// A spreadsheet may add a byte-order mark or drop one, and that changes nothing in the list.
pub fn without_mark(contents: [u8]) -> [u8] { contents.strip_prefix(byte_order_mark) else contents }

// The longer headings begin with the shortest one, so this accepts any of them.
pub fn is_wiring_list(contents: [u8]) -> Bool {
  without_mark(contents).starts_with(heading.join(","))
}
