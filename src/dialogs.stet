// The questions that the program asks, and its help.
import extra/term_ui as ui
import ./app { App }
import ./saving
import ./storage { Files }

pub fn show(edit app: App, files: Files) {
  match app.dialog {
    none => {}
    some(:quit) => confirm_quit(edit app, files)
    some(:overwrite) => confirm_overwrite(edit app, files)
    some(:help) => help(edit app)
  }
}

fn confirm_quit(edit app: App, files: Files) {
  ui.dialog("quit", "Save before quitting?", () => {
    ui.text("Your latest changes aren't saved.")
    if ui.is_pressed(:char('s'), help: "save") and saving.save(edit app, files) { ui.quit() }
    if ui.is_pressed(:char('d'), help: "discard") { ui.quit() }
    if ui.is_pressed(:escape, help: "stay") { app.dialog = none }
    ui.key_help()
  })
}

fn confirm_overwrite(edit app: App, files: Files) {
  ui.dialog("overwrite", "Overwrite the file?", () => {
    ui.text("Something else has changed {files.robot.display()} since you opened or saved it.")
    if ui.is_pressed(:char('o'), help: "overwrite") { saving.overwrite(edit app, files) }
    if ui.is_pressed(:char('c'), help: "save a copy") { saving.save_copy(edit app, files) }
    if ui.is_pressed(:escape, help: "cancel") { app.dialog = none }
    ui.key_help()
  })
}

const help_text = """
  arrows  select a controller, a link or a device (or h j k l)
  space   pick a device up, carry it with the arrows, put it down
  d       delete a device, an empty chain or a bare limb
  u U     undo, redo
  s       save the robot and its wiring list
  tab     turn to Chains, Skeleton or Warnings
  q       quit

  ■ controller   ● device   ─2A─ a link, with its current
  ╳ the selected link, as if it broke   ○ what that silences
  ! apart from its group, too slow, or over a limit
  """

fn help(edit app: App) {
  ui.dialog("help", "Keys and marks", width: :fixed(72), () => {
    for line in help_text.lines() { ui.label(line) }
    if ui.is_pressed(:escape, help: "close") or ui.is_pressed(:char('?')) { app.dialog = none }
    ui.key_help()
  })
}
