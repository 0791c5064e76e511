// The panel that describes what's selected. For a link, that includes what its failure cuts off.
import extra/term_ui as ui
import extra/tui { Style }
import ./app { App }
import ./bus
import ./cable { Cable, Link }
import ./design { Chain, Device }
import ./groups
import ./harness { Harness }
import ./power { Power }
import ./styles
import ./units
import ./warnings

pub fn show(app: App) {
  match app.cursor.item {
    :controller => panel("Chain {app.chain().name}", () => about_chain(app))
    :link(at) => panel("Link {at + 1} of {app.chain().name}", () => about_link(app, at))
    :device(at) => panel("Device {app.chain().devices[at].name}", () => about_device(app, at))
  }
}

// Page Up and Page Down scroll it. Under a new title, it starts at the top again.
fn panel(title: Str, children: fn()) {
  ui.panel(title, width: :fill, height: :fill, padding: (1, 0), () => {
    ui.scroll(title, takes_focus: false, children: children)
  })
}

fn about_chain(app: App) {
  chain = app.chain()
  cable = app.harness.cables[app.cursor.chain]
  if cable.timing is some(pace) {
    ui.text("{units.rate(pace)}, or {pace.cycle_us} µs an update", style: styles.strong)
  }

  if cable.power is some(fed) {
    lowest = if fed.reaching.min() is some(volts) { ", lowest {units.volts(volts)}" } else { "" }
    ui.text("Supply {units.given_volts(fed.supply)}{lowest}")
    origin = if chain.bus.awg is none { "chosen by the program" } else { "as you gave it" }
    ui.text("Wire {units.gauge(fed.gauge.awg)}, {origin}")
  }

  about_step(chain, cable)
  bytes = chain.devices.sum(device => device.bytes)
  ui.text(
    "{chain.devices.size.with_noun("device", "devices")}, {bytes.with_noun("byte", "bytes")}, {chain.bus.kbit_per_s} kbit/s"
  )
  ui.text(
    "{chain.bus.bits_per_byte} bits a byte, and {chain.bus.overhead_bits} bits + {chain.bus.gap_us} µs more for each message"
  )
  rating = if chain.bus.max_amps is some(limit) { ", rated for {units.amps(limit)}" } else { "" }
  ui.text("Draws {units.amps(cable.draw())}{rating}")
  ui.text("Starts {units.place(chain.controller)}")
}

fn about_step(chain: Chain, cable: Cable) {
  step = chain.bus.step_mm else return
  ui.text("Cables to fit {units.millimeters(cable.fitted_mm())}, step {units.millimeters(step)}")
}

fn about_fit(link: Link) {
  fit = link.fit_mm else return
  spare = fit - link.route.length_mm
  ui.text("Cable to fit {units.millimeters(fit)}, {units.millimeters(spare)} spare")
}

fn about_link(app: App, at: Size) {
  chain = app.chain()
  link = app.harness.cables[app.cursor.chain].links[at]
  silenced = bus.beyond(chain.devices, at)
  ui.text("{chain.source_of(at)} → {chain.devices[at].name}")
  ui.text("{units.millimeters(link.route.length_mm)}, carrying {units.amps(link.amps)}")
  if link.route.slack_mm > 0 {
    ui.text("Includes {units.millimeters(link.route.slack_mm)} of slack")
  }

  about_fit(link)
  ui.text("If it breaks, {silenced.size} of {chain.devices.size} go silent:", style: styles.broken)
  ui.text(silenced.map(device => device.name).join(", "), style: Style { color: :red })

  harmed = groups.groups_of(silenced)
  if harmed.size > 0 { ui.text("Groups hit: {harmed.keys().join(", ")}") }

  joints = link.route.joints.map(joint => app.harness.skeleton.joint_name(joint))
  ui.text(
    "Through {if joints.is_empty() { "no joint" } else { joints.join(", ") }}",
    style: styles.muted,
  )
}

fn about_device(app: App, at: Size) {
  harness = app.harness
  device = app.chain().devices[at]
  cable = harness.cables[app.cursor.chain]
  ui.text(units.place(device.place))
  ui.text("{device.bytes.with_noun("byte", "bytes")} an update, {units.amps(device.amps)}")

  // The link's and the chain's own panels can't be reached until it's put down.
  if app.is_carrying() {
    about_fit(cable.links[at])
    about_step(app.chain(), cable)
  }

  about_voltage(device, cable.power, at)
  for group in Set.of(device.groups) {
    if not harness.split_groups.has(group) {
      ui.text("Group {group} is all on this chain", style: styles.good)
      continue
    }

    ui.text("! Group {group} is split:", style: styles.caution)
    for chain in harness.design.chains {
      names = chain.devices.filter_map(member => if member.groups.has(group) {
        member.name
      } else {
        none
      })

      if not names.is_empty() { ui.text("{chain.name}: {names.join(", ")}") }
    }
  }
}

fn about_voltage(device: Device, chain_power: Power?, at: Size) {
  fed = chain_power else {
    limits = units.limits(device)
    if not limits.is_empty() { ui.text("Takes {limits}, but has no supply") }
    return
  }

  figures =
    "Gets {units.volts(fed.reaching[at])}, needs {units.volts(power.need(device, fed.supply))}"
  text_with_mark(figures, warnings.gets_too_little(device, fed, at))
  if device.max_volts is some(limit) {
    text_with_mark(
      "At most {units.given_volts(limit)}, supply {units.given_volts(fed.supply)}",
      warnings.gets_too_much(device, fed),
    )
  }
}

fn text_with_mark(text: Str, is_wrong: Bool) {
  if is_wrong { ui.text("! {text}", style: styles.caution) } else { ui.text(text) }
}
