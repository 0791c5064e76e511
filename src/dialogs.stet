// The questions that the program asks.
import extra/term_ui as ui
import ./app { App }
import ./saving
import ./storage { Files }

pub fn show(edit app: App, files: Files) {
  match app.dialog {
    none => {}
    some(:quit) => confirm_quit(edit app, files)
    some(:overwrite) => confirm_overwrite(edit app, files)
  }
}

fn confirm_quit(edit app: App, files: Files) {
  ui.dialog("quit", "Save before quitting?", () => {
    ui.text("Your latest changes aren't saved.")
    if ui.is_pressed(:char('s'), help: "save") and saving.save(edit app, files) { ui.quit() }
    if ui.is_pressed(:char('d'), help: "discard") { ui.quit() }
    if ui.is_pressed(:escape, help: "stay") { app.dialog = none }
    ui.key_help()
  })
}

fn confirm_overwrite(edit app: App, files: Files) {
  ui.dialog("overwrite", "Overwrite the file?", () => {
    ui.text("Something else has changed {files.robot.display()} since you opened or saved it.")
    if ui.is_pressed(:char('o'), help: "overwrite") { saving.overwrite(edit app, files) }
    if ui.is_pressed(:char('c'), help: "save a copy") { saving.save_copy(edit app, files) }
    if ui.is_pressed(:escape, help: "cancel") { app.dialog = none }
    ui.key_help()
  })
}
