// How an open form is drawn, on a screen of any size, and what its keys do.
import extra/term_ui as ui
import extra/tui
import ./app { App }
import ./design { Problem }
import ./drafts { Draft }
import ./form { BadField, Field }
import ./styles

const form_columns = 56

// Only the fields scroll, so that a refusal's reason stays in view. On a short screen one field
// comes first, then the reason, then the keys, and then the other fields.
pub fn show(edit app: App, take opened: Draft, screen_columns: Size, screen_rows: Size) {
  var draft = opened, is_open = true

  // This is the room inside the dialog's border and padding, less a row for one field.
  columns = max(min(screen_columns, form_columns) - 4, 1)
  rows = screen_rows - 3
  reason = if rows_for(draft.error, columns) <= rows { draft.error } else { draft.brief_error }
  spare = rows - rows_for(reason, columns)

  ui.dialog("form", copy draft.title, width: :fixed(form_columns), () => {
    var is_submitted = false
    height = spare.clamp(1, draft.form.values.size)
    ui.scroll("fields", takes_focus: false, height: :fixed(height), children: () => {
      for field, edit value in draft.form.values {
        if field_row(field, edit value) { is_submitted = true }
      }
    })

    if is_submitted { is_open = not try_submit(edit app, edit draft) }
    if ui.is_pressed(:escape) { is_open = false }
    if not reason.is_empty() { ui.text(reason, style: styles.broken) }
    if spare > 0 {
      ui.label("↑↓ field  ctrl-u clear  enter apply  escape cancel", style: styles.muted)
    }
  })

  app.dialog = if is_open { :form(draft) } else { none }
}

fn rows_for(text: Str, columns: Size) -> Size {
  if text.is_empty() { 0 } else { tui.wrap([tui.Run { text }], columns).size }
}

const label_columns = 17
const least_value_columns = 4

// Returns true at Enter. An input shows what fits with no sign of the rest, so this adds one.
fn field_row(field: Field, edit value: Text) -> Bool {
  var is_submitted = false
  ui.with_size(height: :fixed(1), children: (columns, _) => ui.row(() => {
    has_focus = ui.has_focus(field.name)
    label_width = (columns - least_value_columns).clamp(0, label_columns)
    style = if has_focus { styles.strong } else { styles.muted }
    ui.label(field.label, style: style, width: :fixed(label_width))
    is_submitted = ui.text_input(field.name, edit value, placeholder: field.hint)

    // The cursor needs a column of its own after the value.
    needed = tui.display_width(value) + if has_focus { 1 } else { 0 }
    if needed > columns - label_width { ui.label("…", width: :fixed(1)) }
  }))

  is_submitted
}

// Returns false if the form is refused, and then the draft says why.
fn try_submit(edit app: App, edit draft: Draft) -> Bool {
  drafts.submit(edit app, draft) catch e {
    match e {
      BadField(bad) => {
        draft.error = "{bad.field.label} {bad.reason}."
        ui.focus(bad.field.name)
      }
      Problem(problem) => draft.error = "Refused: {problem.message}."
    }

    draft.brief_error = drafts.abridged_error(app, draft)
    return false
  }

  true
}
