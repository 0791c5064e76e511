// How an open form is drawn, on a screen of any size, and what its keys do.
import unicode
import extra/term_ui as ui
import extra/tui
import ./app { App }
import ./design { Design, Problem }
import ./drafts { Draft, Refusal }
import ./form { BadField, Field, Form }
import ./styles

const form_columns = 56

// Only the fields scroll, so that a refusal's reason stays in view. On a short screen one field
// comes first, then the reason, then the keys, and then the other fields.
pub fn show(edit app: App, take opened: Draft, screen_columns: Size, screen_rows: Size) {
  var draft = opened, is_open = true

  // This is the room inside the dialog's border and padding, less a row for one field.
  columns = max(min(screen_columns, form_columns) - 4, 1)
  rows = screen_rows - 3
  reason = if draft.refusal is some(refusal) { fitted(refusal, columns, rows) } else { "" }
  spare = rows - rows_for(reason, columns)

  ui.dialog("form", copy draft.title, width: :fixed(form_columns), () => {
    var is_submitted = false
    height = spare.clamp(1, draft.form.values.size)
    ui.scroll("fields", takes_focus: false, height: :fixed(height), children: () => {
      for field, edit value in draft.form.values {
        if field_row(field, edit value) { is_submitted = true }
      }
    })

    if is_submitted { is_open = not try_submit(edit app, edit draft) }
    if ui.is_pressed(:escape) { is_open = false }
    if not reason.is_empty() { ui.text(reason, style: styles.broken) }
    if spare > 0 {
      ui.label("↑↓ field  ctrl-u clear  enter apply  escape cancel", style: styles.muted)
    }
  })

  app.dialog = if is_open { :form(draft) } else { none }
}

fn rows_for(text: Str, columns: Size) -> Size {
  if text.is_empty() { 0 } else { tui.wrap([tui.Run { text }], columns).size }
}

const label_columns = 17
const least_value_columns = 4

// Returns true at Enter. An input shows what fits with no sign of the rest, so this adds one.
fn field_row(field: Field, edit value: Text) -> Bool {
  var is_submitted = false
  ui.with_size(height: :fixed(1), children: (columns, _) => ui.row(() => {
    has_focus = ui.has_focus(field.name)
    label_width = (columns - least_value_columns).clamp(0, label_columns)
    style = if has_focus { styles.strong } else { styles.muted }
    ui.label(field.label, style: style, width: :fixed(label_width))
    is_submitted = ui.text_input(field.name, edit value, placeholder: field.hint)

    // The cursor needs a column of its own after the value.
    needed = tui.display_width(value) + if has_focus { 1 } else { 0 }
    if needed > columns - label_width { ui.label("…", width: :fixed(1)) }
  }))

  is_submitted
}

// Returns false if the form is refused, and then the draft says why.
fn try_submit(edit app: App, edit draft: Draft) -> Bool {
  drafts.submit(edit app, draft) catch e {
    reason = match e {
      BadField(bad) => {
        ui.focus(bad.field.name)
        "{bad.field.label} {bad.reason}."
      }
      Problem(problem) => "Refused: {problem.message}."
    }

    long_names = long_names_in(reason, draft.form, app.harness.design)
    draft.refusal = Refusal { reason, long_names }
    return false
  }

  true
}

const brief_name_columns = 24

// Only its names can make a reason long, and cutting off its end would lose its figures and its
// point. So where there's no room for it, the names are shortened.
fn fitted(refusal: Refusal, columns: Size, rows: Int) -> Text {
  var reason = copy refusal.reason
  if rows_for(reason, columns) <= rows { return reason }
  for name in refusal.long_names {
    reason = reason.replace(name, unicode.truncate(name, brief_name_columns))
  }

  reason
}

// A reason is a plain sentence, which doesn't mark its names, since the checks that write it serve
// the robot's file too. So this looks in it for every name that it could have. That's done once, at
// the refusal, since what was typed may then be corrected while the reason is still shown.
fn long_names_in(reason: Str, form: Form, robot: Design) -> List<Text> {
  var names = form.values.values().map(typed => Text(unicode.trim(typed)))
  for limb in robot.limbs {
    names.push(limb.name)
    if limb.joint is some(joint) { names.push(joint.name) }
  }

  for chain in robot.chains {
    names.push(chain.name)
    for device in chain.devices { names.push(device.name) }
  }

  names.retain(name => name.size > brief_name_columns and reason.contains(name))

  // One name may be part of another, so the longest have to be shortened first.
  names.sorted_by(name => -name.size)
}
