// The skeleton as an outline, with the cables that go through each joint.
import extra/term_ui as ui
import extra/tui { Run }
import ./app { App }
import ./harness { Harness }
import ./joints
import ./styles
import ./units
import ./warnings

const columns = [
  ui.TableColumn { title: "Limb", width: :at_most(32) },
  ui.TableColumn { title: "Length", width: :fit, align: :right },
  ui.TableColumn { title: "Joint", width: :at_most(20) },
  ui.TableColumn { title: "Wires", width: :fit },
  ui.TableColumn { title: "Cables through the joint" },
]

pub fn show(edit app: App) {
  harness = copy app.harness
  selected = ui.table_list(
    "limbs",
    columns,
    harness.skeleton.bones.size,
    app.bone,
    (bone, column) => { cell(harness.value, bone, column) },
  )
  app.select_bone(selected)
  panel(app)
}

fn cell(harness: Harness, at: Size, column: Size) {
  bone = harness.skeleton.bones[at]
  match column {
    0 => ui.label("{"· ".repeat(bone.depth)}{bone.limb.name}")
    1 => ui.label(units.millimeters(bone.limb.length_mm), align: :right)
    _ if bone.mount is none => ui.label("")
    2 => ui.label(harness.skeleton.joint_name(at))
    3 => ui.label(
      joints.tally(harness, at),
      style: if warnings.is_crowded(harness, at) { styles.caution } else { styles.plain },
    )
    else => ui.styled_text(cables_through(harness, at), wraps: false)
  }
}

fn cables_through(harness: Harness, joint: Size) -> List<Run> {
  var runs = List<Run>()
  for number, cable in harness.cables {
    passes = cable.passes[joint]
    if passes == 0 { continue }
    if not runs.is_empty() { runs.push(Run { text: ", " }) }
    times = if passes > 1 { " ×{passes}" } else { "" }
    runs.push(Run {
      text: "{harness.design.chains[number].name}{times}",
      style: styles.of_chain(number),
    })
  }

  runs
}

// Page Up and Page Down scroll it. For another limb, it starts at the top again.
fn panel(app: App) {
  title = "Limb {app.limb().name}"
  ui.panel(title, height: :fixed(5), padding: (1, 0), () => ui.with_size((_, rows) => {
    ui.scroll(title, takes_focus: false, children: () => about_limb(app))

    // The table has the focus, and would take these keys to move its selection. A page keeps one
    // row in view, as the Chains page's does.
    page = max(rows - 1, 1)
    ui.intercept_keys(event => {
      if app.dialog is not none { return false }
      match event {
        :key(:page_down, _) => ui.scroll_by(title, page)
        :key(:page_up, _) => ui.scroll_by(title, -page)
        else => return false
      }

      true
    })
  }))
}

fn about_limb(app: App) {
  limb = app.limb()
  if limb.joint is some(joint) {
    ui.label("Hangs from {joint.name}, {units.place(joint.place)}")
  } else {
    ui.label("The root of the skeleton")
  }

  names = app.harness.design.chains.flat_map(chain => chain.devices.filter_map(device => {
    if device.place.limb == limb.name { device.name } else { none }
  }))

  ui.text("Devices: {if names.is_empty() { "none" } else { names.join(", ") }}")
}
