// The chains, drawn as lanes. A lane is a heading, a cable with the current in each link, and the
// names of its stops. Stop 0 is the controller, and stop n + 1 is device n.
import extra/term_ui as ui
import extra/tui { Frame, Run }
import ./app { App }
import ./bus
import ./cable { Cable }
import ./clipping
import ./cursor { Item }
import ./design { Chain }
import ./styles
import ./units
import ./warnings

pub const rows_per_lane = 3
const full_bar_width = 12
const least_name_width = 10

// The room at each end of a lane, for the mark that says there's more.
const margin = 2

// `selected` is none unless the cursor is in this lane. `more` counts the lanes that are out of
// view next to this one.
type Lane {
  app: read App,
  number: Size,
  chain: read Chain,
  cable: read Cable,
  selected: Item?,
  more: Text,
}

// The widths of the parts of a heading that give way to its figures.
type Widths { name: Size, bar: Size }

pub fn show(app: App, rows: Size) {
  ui.canvas(height: :fixed(rows), (edit frame) => {
    count = app.harness.cables.size
    pitch = if frame.rows >= count * (rows_per_lane + 1) {
      rows_per_lane + 1
    } else {
      rows_per_lane
    }

    shown = min(max(frame.rows / pitch, 1), count)
    first = (app.cursor.chain - shown / 2).clamp(0, count - shown)
    lanes = List.filled_by(shown, at => Lane.new(app, first + at, first, first + shown))
    widths = fit_headings(app, lanes, frame.columns)
    for at, lane in lanes {
      lane.draw_heading(edit frame, at * pitch, widths)
      lane.draw_cable(edit frame, at * pitch + 1)
    }
  })
}

// The lanes from `first` up to `end` are the ones in view.
fn Lane.new(app: App, number: Size, first: Size, end: Size) -> Lane {
  below = app.harness.cables.size - end
  var more = ""
  if number == first and first > 0 { more.add(" ↑ {first} more") }
  if number == end - 1 and below > 0 { more.add(" ↓ {below} more") }
  Lane {
    app,
    number,
    chain: app.harness.design.chains[number],
    cable: app.harness.cables[number],
    selected: if number == app.cursor.chain { app.cursor.item } else { none },
    more,
  }
}

// The chains' names line up, and long ones give way to the figures that follow them. If that isn't
// enough, the bars give up as much room as a gauge takes.
fn fit_headings(app: App, lanes: [Lane], columns: Size) -> Widths {
  longest = app.harness.design.chains.map(chain => tui.display_width(chain.name)).max() else 0
  nameless = Widths { name: 0, bar: full_bar_width }
  rest =
    lanes.map(lane => width_of(lane.heading(nameless)) + tui.display_width(lane.more)).max() else 0
  name = min(longest, max(columns - rest, least_name_width))
  gauge = lanes.map(lane => tui.display_width(lane.gauge())).max() else 0
  Widths { name, bar: full_bar_width - (name + rest - columns).clamp(0, gauge) }
}

fn width_of(runs: [Run]) -> Int { runs.sum(run => tui.display_width(run.text)) }

fn put_right(edit frame: Frame, row: Int, text: Str) {
  frame.put(frame.columns - tui.display_width(text), row, text, styles.strong)
}

fn Lane.draw_heading(self, edit frame: Frame, row: Int, widths: Widths) {
  heading = @heading(widths)
  frame.put_row(0, row, heading)
  is_cut = width_of(heading) + tui.display_width(@more) > frame.columns
  put_right(edit frame, row, if is_cut { "…{@more}" } else { @more })
}

fn Lane.heading(self, widths: Widths) -> List<Run> {
  color = styles.of_chain(@number)
  is_too_slow = warnings.is_too_slow(@chain.bus, @cable.timing)
  need = if @chain.bus.min_hz is some(hz) { " needs {hz}" } else { "" }
  name = tui.truncate(@chain.name, widths.name)
  [
    Run { text: if @selected is none { "  " } else { "▸ " }, style: styles.strong },
    Run { text: name, style: tui.Style { ..color, bold: true } },
    Run { text: " ".repeat(widths.name - tui.display_width(name) + 2) },
    Run { text: @speed_bar(widths.bar), style: color },
    Run {
      text: " {units.rate(@cable.timing).pad_start(7)}{if is_too_slow { " !" } else { "" }}",
      style: if is_too_slow { styles.caution } else { styles.strong },
    },
    Run {
      text: "{need}{@gauge()} · {@chain.bus.wires.with_noun("wire", "wires")} · {units.millimeters(@cable.length_mm())}",
      style: styles.muted,
    },
  ]
}

fn Lane.gauge(self) -> Text {
  if @cable.power is some(fed) { " · {units.gauge(fed.gauge.awg)}" } else { "" }
}

// The fastest chain has a full bar.
fn Lane.speed_bar(self, bar_width: Size) -> Text {
  fastest = @app.harness.cables.filter_map(cable => cable.timing?.hz).max() else 0
  filled = if @cable.timing is some(pace) and fastest > 0 {
    (pace.hz * bar_width).ceil_div(fastest)
  } else {
    0
  }

  "▰".repeat(filled) + "▱".repeat(bar_width - filled)
}

fn Lane.draw_cable(self, edit frame: Frame, row: Int) {
  first = @first_stop(frame.columns - 2 * margin)
  if first > 0 { frame.put(0, row, "‹", styles.strong) }

  var column = margin
  for stop in first..=@cable.links.size {
    (mark, name) = @stop_runs(stop)
    width = @stop_width(stop)
    frame.put_row(column, row, [mark])
    clipping.put(edit frame, column, row + 1, name.text, name.style)
    if stop < @cable.links.size { frame.put_row(column + 1, row, [@link_run(stop, width - 1)]) }

    column += width
    if column > frame.columns { return put_right(edit frame, row, "…›") }
  }
}

// Scrolls just far enough to show the selection, and the stop after it.
fn Lane.first_stop(self, columns: Int) -> Size {
  focus = match @selected {
    some(:link(at)) => at
    some(:device(at)) => at + 1
    else => return 0
  }

  var first = focus, used = @stop_width(focus)
  if focus < @cable.links.size { used += @stop_width(focus + 1) }
  while first > 0 and used + @stop_width(first - 1) <= columns {
    first -= 1
    used += @stop_width(first)
  }

  first
}

// A stop has room for its name, and for the link that leaves it.
fn Lane.stop_width(self, stop: Size) -> Size {
  name_width = tui.display_width(@stop_runs(stop).1.text)
  if stop == @cable.links.size { return name_width }
  max(name_width + 1, @link_label(stop).size + 3)
}

// Returns a stop's mark on the cable, and its name.
fn Lane.stop_runs(self, stop: Size) -> (Run, Run) {
  color = styles.of_chain(@number)
  at = Size.of(stop - 1) else {
    is_selected = @selected == :controller
    return (
      Run { text: "■", style: styles.selected_if(is_selected, color) },
      Run { text: "ctrl", style: styles.selected_if(is_selected, styles.muted) },
    )
  }

  device = @chain.devices[at]
  is_selected = @selected == :device(at)
  is_flagged = @app.harness.is_apart_from_its_group(device) or @has_wrong_voltage(at)
  name = if is_flagged { "{device.name}!" } else { device.name }
  if @is_cut_off(at) {
    return (Run { text: "○", style: styles.broken }, Run { text: name, style: styles.silenced })
  }

  mark = if is_selected and @app.is_carrying() { "◆" } else { "●" }
  name_style = if is_flagged { styles.caution } else { styles.plain }
  (
    Run { text: mark, style: styles.selected_if(is_selected, color) },
    Run { text: name, style: styles.selected_if(is_selected, name_style) },
  )
}

// Whether a device, and the link that leads to it, would be lost with the selected link.
fn Lane.is_cut_off(self, at: Size) -> Bool {
  claim result == (@selected is some(:link(broken)) and not bus.is_reached(at, broken))

  @selected is some(:link(broken)) and bus.is_silenced(at, broken)
}

fn Lane.has_wrong_voltage(self, at: Size) -> Bool {
  fed = @cable.power else return false
  device = @chain.devices[at]
  warnings.gets_too_little(device, fed, at) or warnings.gets_too_much(device, fed)
}

fn Lane.is_overloaded(self, link: Size) -> Bool {
  warnings.is_overloaded(@chain.bus, @cable.links[link].amps)
}

fn Lane.link_label(self, link: Size) -> Text {
  current = units.amps(@cable.links[link].amps).replace(" ", "")
  if @is_overloaded(link) { "{current}!" } else { current }
}

fn Lane.link_run(self, link: Size, width: Size) -> Run {
  label = @link_label(link)
  spare = width - label.size
  (before, after) = (spare / 2, spare - spare / 2)
  if @selected == :link(link) {
    return Run {
      text: "─".repeat(before) + label + "╳" + "╌".repeat(after - 1),
      style: styles.selected_if(true, styles.broken),
    }
  }

  if @is_cut_off(link) {
    return Run { text: "╌".repeat(before) + label + "╌".repeat(after), style: styles.muted }
  }

  style = if @is_overloaded(link) { styles.caution } else { styles.of_chain(@number) }
  Run { text: "─".repeat(before) + label + "─".repeat(after), style }
}
