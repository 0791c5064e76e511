// The questions that a save or q can bring up.
import extra/term_ui as ui
import ./app { AfterSave, App }
import ./list_trouble { ListTrouble }
import ./saving
import ./storage { Files }

pub fn confirm_quit(edit app: App, files: Files) {
  claim before ui.quit() {
    last saving.save returned true
      or last saving.save_copy returned true
      or last ui.is_pressed(key: :char('d')) returned true
  }

  (situation, leaving) = if app.lacks_only_list() {
    (ListTrouble.out_of_date.sentence(files.list), "quit anyway")
  } else {
    ("Your latest changes aren't saved.", "discard")
  }

  ui.dialog("quit", "Save before quitting?", width: :fixed(56), () => {
    ui.text(situation)
    if ui.is_pressed(:char('s'), help: "save") and saving.save(edit app, files, :quit) { ui.quit() }
    if ui.is_pressed(:char('c'), help: "save a copy") and saving.save_copy(edit app, files, :quit) {
      ui.quit()
    }

    if ui.is_pressed(:char('d'), help: leaving) { ui.quit() }
    if ui.is_pressed(:escape, help: "stay") { app.dialog = none }
    ui.key_help()
  })
}

pub fn confirm_overwrite(edit app: App, files: Files, after: AfterSave) {
  claim before saving.overwrite(_, _) { last ui.is_pressed(key: :char('o')) returned true }
  claim before ui.quit() { after is :quit and last saving.save returned true }

  ui.dialog("overwrite", "Overwrite the file?", () => {
    ui.text("Something else has changed {files.robot.display()} since you opened or saved it.")
    if ui.is_pressed(:char('o'), help: "overwrite")
        and saving.overwrite(edit app, files, after)
        and after is :quit {
      ui.quit()
    }

    if ui.is_pressed(:char('c'), help: "save a copy") {
      _ = saving.save_copy(edit app, files, :stay)
    }

    if ui.is_pressed(:escape, help: "cancel") { app.dialog = none }
    ui.key_help()
  })
}

pub fn confirm_overwrite_list(edit app: App, files: Files, after: AfterSave) {
  claim before saving.overwrite_list(_, _) { last ui.is_pressed(key: :char('o')) returned true }
  claim before ui.quit() { after is :quit and last saving.save returned true }

  ui.dialog("overwrite list", "Overwrite the wiring list?", width: :fixed(56), () => {
    ui.text(ListTrouble.changed.sentence(files.list))

    var is_saved = false
    if ui.is_pressed(:char('k'), help: "keep a copy") {
      is_saved = saving.keep_list(edit app, files, after)
    }

    if ui.is_pressed(:char('o'), help: "overwrite") {
      is_saved = saving.overwrite_list(edit app, files, after)
    }

    if is_saved and after is :quit { ui.quit() }
    if ui.is_pressed(:escape, help: "leave it") { saving.leave_list(edit app, files) }
    ui.key_help()
  })
}
