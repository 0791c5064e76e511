// The panel that counts the wires through each joint.
import extra/term_ui as ui
import extra/tui { Frame }
import ./app { App }
import ./clipping
import ./harness { Harness }
import ./styles
import ./warnings

// Such as "4/8", with a mark if that's too many.
pub fn tally(harness: Harness, joint: Size) -> Text {
  room = if harness.skeleton.bones[joint].limb.joint?.max_wires is some(limit) {
    "/{limit}"
  } else {
    ""
  }

  mark = if warnings.is_crowded(harness, joint) { "!" } else { "" }
  "{"{harness.wires_through(joint)}".pad_start(2)}{room}{mark}"
}

pub fn show(app: App) {
  ui.panel("Wires through each joint", width: :fill, height: :fill, () => {
    ui.canvas((edit frame) => draw(app, edit frame))
  })
}

// The joints go down one column after another. Those on the selected link are marked.
fn draw(app: App, edit frame: Frame) {
  skeleton = app.harness.skeleton
  tallies = List.filled_by(skeleton.bones.size - 1, at => tally(app.harness, at + 1))
  var name_width = 0, tally_width = 0
  for at, text in tallies {
    name_width = max(name_width, tui.display_width(skeleton.joint_name(at + 1)))
    tally_width = max(tally_width, text.size)
  }

  // A long name gives way to the counts.
  name_width = min(name_width, max(frame.columns - tally_width - 2, 1))
  width = name_width + tally_width + 3
  cells = max(frame.columns / width, 1) * frame.rows
  on_link: Set<Size> = if app.cursor.item is :link(at) {
    Set.of(app.harness.cables[app.cursor.chain].links[at].route.joints)
  } else {
    Set()
  }

  shown = chosen(app.harness, on_link, cells)
  for at in 0..min(tallies.size, cells) {
    (column, row) = (at / frame.rows * width, at % frame.rows)
    if at == shown.size {
      return clipping.put(edit frame, column + 1, row, "and {tallies.size - at} more", styles.muted)
    }

    joint = shown[at]
    usual = if on_link.has(joint) { styles.strong } else { styles.plain }
    style = if warnings.is_crowded(app.harness, joint) { styles.caution } else { usual }
    if on_link.has(joint) { frame.put(column, row, "▸", styles.broken) }
    frame.put(column + 1, row, tui.truncate(skeleton.joint_name(joint), name_width), style)
    clipping.put(edit frame, column + name_width + 2, row, tallies[joint - 1], style)
  }
}

// The joints to show, in the skeleton's order. If they don't all fit, a cell is left to say so.
fn chosen(harness: Harness, on_link: Set<Size>, cells: Int) -> List<Size> {
  joints = List<Size>.filled_by(harness.skeleton.bones.size - 1, at => at + 1)
  if joints.size <= cells { return joints }

  // False sorts first, so the link's joints lead, and the overfull ones lead each part.
  ranks =
    joints.map(joint => (not on_link.has(joint), not warnings.is_crowded(harness, joint), joint))
  ranks.sorted().first_items(max(cells - 1, 0)).map(rank => rank.2).sorted()
}
