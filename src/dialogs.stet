// The program's questions, its forms and its help.
import extra/term_ui as ui
import extra/tui
import ./app { AfterSave, App }
import ./design { Problem }
import ./drafts { Draft }
import ./form { BadField, Field }
import ./list_trouble { ListTrouble }
import ./saving
import ./storage { Files }
import ./styles

// `screen` is the screen's columns and rows.
pub fn show(edit app: App, files: Files, screen: (Size, Size)) {
  match app.dialog {
    none => {}
    some(:quit) => confirm_quit(edit app, files)
    some(:overwrite(after)) => confirm_overwrite(edit app, files, after)
    some(:overwrite_list(after)) => confirm_overwrite_list(edit app, files, after)
    some(:help) => help(edit app)
    some(:form(draft)) => fill_in(edit app, draft, screen)
  }
}

fn confirm_quit(edit app: App, files: Files) {
  claim before ui.quit() {
    last saving.save returned true
      or last saving.save_copy returned true
      or last ui.is_pressed(key: :char('d')) returned true
  }

  (situation, leaving) = if app.lacks_only_list() {
    (ListTrouble.out_of_date.sentence(files.list), "quit anyway")
  } else {
    ("Your latest changes aren't saved.", "discard")
  }

  ui.dialog("quit", "Save before quitting?", width: :fixed(56), () => {
    ui.text(situation)
    if ui.is_pressed(:char('s'), help: "save") and saving.save(edit app, files, :quit) { ui.quit() }
    if ui.is_pressed(:char('c'), help: "save a copy") and saving.save_copy(edit app, files, :quit) {
      ui.quit()
    }

    if ui.is_pressed(:char('d'), help: leaving) { ui.quit() }
    if ui.is_pressed(:escape, help: "stay") { app.dialog = none }
    ui.key_help()
  })
}

fn confirm_overwrite(edit app: App, files: Files, after: AfterSave) {
  claim before saving.overwrite(_, _) { last ui.is_pressed(key: :char('o')) returned true }
  claim before ui.quit() { after is :quit and last saving.save returned true }

  ui.dialog("overwrite", "Overwrite the file?", () => {
    ui.text("Something else has changed {files.robot.display()} since you opened or saved it.")
    if ui.is_pressed(:char('o'), help: "overwrite")
        and saving.overwrite(edit app, files, after)
        and after is :quit {
      ui.quit()
    }

    if ui.is_pressed(:char('c'), help: "save a copy") {
      _ = saving.save_copy(edit app, files, :stay)
    }

    if ui.is_pressed(:escape, help: "cancel") { app.dialog = none }
    ui.key_help()
  })
}

fn confirm_overwrite_list(edit app: App, files: Files, after: AfterSave) {
  claim before saving.overwrite_list(_, _) { last ui.is_pressed(key: :char('o')) returned true }
  claim before ui.quit() { after is :quit and last saving.save returned true }

  ui.dialog("overwrite list", "Overwrite the wiring list?", width: :fixed(56), () => {
    ui.text(ListTrouble.changed.sentence(files.list))

    var is_saved = false
    if ui.is_pressed(:char('k'), help: "keep a copy") {
      is_saved = saving.keep_list(edit app, files, after)
    }

    if ui.is_pressed(:char('o'), help: "overwrite") {
      is_saved = saving.overwrite_list(edit app, files, after)
    }

    if is_saved and after is :quit { ui.quit() }
    if ui.is_pressed(:escape, help: "leave it") { saving.leave_list(edit app, files) }
    ui.key_help()
  })
}

const form_columns = 56

// Only the fields scroll, so that a refusal's reason stays in view. On a short screen one field
// comes first, then the reason, then the keys, and then the other fields.
fn fill_in(edit app: App, take opened: Draft, screen: (Size, Size)) {
  var draft = opened, is_open = true

  // This is the room inside the dialog's border and padding, less a row for one field.
  (columns, rows) = (max(min(screen.0, form_columns) - 4, 1), screen.1 - 3)
  reason = if rows_for(draft.error, columns) <= rows { draft.error } else { draft.brief_error }
  spare = rows - rows_for(reason, columns)

  ui.dialog("form", copy draft.title, width: :fixed(form_columns), () => {
    var is_submitted = false
    height = spare.clamp(1, draft.form.values.size)
    ui.scroll("fields", takes_focus: false, height: :fixed(height), children: () => {
      for field, edit value in draft.form.values {
        if field_row(field, edit value) { is_submitted = true }
      }
    })

    if is_submitted { is_open = not try_submit(edit app, edit draft) }
    if ui.is_pressed(:escape) { is_open = false }
    if not reason.is_empty() { ui.text(reason, style: styles.broken) }
    if spare > 0 {
      ui.label("↑↓ field  ctrl-u clear  enter apply  escape cancel", style: styles.muted)
    }
  })

  app.dialog = if is_open { :form(draft) } else { none }
}

fn rows_for(text: Str, columns: Size) -> Size {
  if text.is_empty() { 0 } else { tui.wrap([tui.Run { text }], columns).size }
}

const label_columns = 17
const least_value_columns = 4

// Returns true at Enter. An input shows what fits with no sign of the rest, so this adds one.
fn field_row(field: Field, edit value: Text) -> Bool {
  var is_submitted = false
  ui.with_size(height: :fixed(1), children: (columns, _) => ui.row(() => {
    has_focus = ui.has_focus(field.name)
    label_width = (columns - least_value_columns).clamp(0, label_columns)
    style = if has_focus { styles.strong } else { styles.muted }
    ui.label(field.label, style: style, width: :fixed(label_width))
    is_submitted = ui.text_input(field.name, edit value, placeholder: field.hint)

    // The cursor needs a column of its own after the value.
    needed = tui.display_width(value) + if has_focus { 1 } else { 0 }
    if needed > columns - label_width { ui.label("…", width: :fixed(1)) }
  }))

  is_submitted
}

// Returns false if the form is refused, and then the draft says why.
fn try_submit(edit app: App, edit draft: Draft) -> Bool {
  drafts.submit(edit app, draft) catch e {
    match e {
      BadField(bad) => {
        draft.error = "{bad.field.label} {bad.reason}."
        ui.focus(bad.field.name)
      }
      Problem(problem) => draft.error = "Refused: {problem.message}."
    }

    draft.brief_error = drafts.abridged_error(app, draft)
    return false
  }

  true
}

const help_text = """
  arrows  select a controller, a link or a device (or h j k l)
  pgdn    scroll the details of what's selected (pgup goes back)
  space   pick a device up, carry it with the arrows, put it down
  e       edit the selected device, chain or limb (or Enter)
  a c     add a device or a limb, add a chain
  d       delete a device, an empty chain or a bare limb
  u U     undo, redo
  s       save the robot and its wiring list
  tab     turn to Chains, Skeleton or Warnings
  q       quit

  ■ controller   ● device   ─2A─ a link, with its current
  ╳ the selected link, as if it broke   ○ what that silences
  ! apart from its group, too slow, short of volts, or over a limit
  """

fn help(edit app: App) {
  ui.dialog("help", "Keys and marks", width: :fixed(72), () => {
    for line in help_text.lines() { ui.label(line) }
    if ui.is_pressed(:escape, help: "close") or ui.is_pressed(:char('?')) { app.dialog = none }
    ui.key_help()
  })
}
