// What the screen shows, and what each key does.
import extra/term_ui as ui
import ./app { App, Page }
import ./cursor { Direction }
import ./details
import ./questions
import ./drafts
import ./form_screen
import ./help
import ./joints
import ./lanes
import ./outline
import ./saving
import ./storage { Files }
import ./styles

const least_panel_rows = 9

// This runs again after every key, so it changes the state only inside a handler.
pub fn show(edit app: App, files: Files) {
  ui.intercept_keys(_ => {
    app.notice.clear()
    false
  })

  ui.with_size((columns, rows) => {
    current_page(edit app, files)
    match app.dialog {
      none => {}
      some(:quit) => questions.confirm_quit(edit app, files)
      some(:overwrite(after)) => questions.confirm_overwrite(edit app, files, after)
      some(:overwrite_list(after)) => questions.confirm_overwrite_list(edit app, files, after)
      some(:help) => help.show(edit app)
      some(:form(draft)) => form_screen.show(edit app, draft, columns, rows)
    }
  })
}

fn current_page(edit app: App, files: Files) {
  title(app, files)
  match app.page {
    :chains => ui.with_size((_, rows) => lanes_and_panels(app, rows))
    :skeleton => outline.show(edit app)
    :warnings => warning_list(app.warnings.value)
  }

  status_line(app)
  if app.is_carrying() { carrying_keys(edit app) } else { browsing_keys(edit app, files) }
  ui.key_help()
}

fn title(app: App, files: Files) {
  ui.row(() => {
    for page in Page.all {
      ui.label(
        " {page.title} ",
        style: if page == app.page { styles.current_page } else { styles.muted },
      )
    }

    ui.label("{files.robot.display()}", style: styles.muted, align: :right, width: :fill)
    if app.has_unsaved_changes() { ui.label(" (unsaved changes)", style: styles.muted) }
  })
}

fn warning_list(warnings: [Text]) {
  ui.scroll_list("warnings", warnings.size, at => ui.text("! {warnings[at]}"))
}

fn browsing_keys(edit app: App, files: Files) {
  claim if ui.quit called { not app.has_unsaved_changes() }

  if pressed_direction() is some(direction) {
    if app.page is :warnings {
      ui.scroll_by("warnings", direction.across)
    } else {
      app.go(direction)
    }
  }

  if app.page is not :warnings { editing_keys(edit app) }
  if ui.is_pressed(:char('u'), help: "undo") { app.undo() }
  if ui.is_pressed(:char('U')) { app.redo() }
  if ui.is_pressed(:char('s'), help: "save") { _ = saving.save(edit app, files) }
  if ui.is_pressed(:tab, help: "page") { app.page = Page.all[(Int(app.page) + 1) % Page.all.size] }
  if ui.is_pressed(:char('?'), help: "help") { app.dialog = :help }
  if ui.is_pressed(:char('q'), help: "quit") {
    if app.has_unsaved_changes() { app.dialog = :quit } else { ui.quit() }
  }
}

fn editing_keys(edit app: App) {
  is_on_chains = app.page is :chains
  if is_on_chains and ui.is_pressed(:char(' '), help: "move") { app.pick_up() }
  if ui.is_pressed(:char('e'), help: "edit") or ui.is_pressed(:enter) {
    app.dialog = :form(drafts.edit_selection(app))
  }

  if ui.is_pressed(:char('a'), help: "add") {
    app.dialog = :form(if is_on_chains { drafts.add_device(app) } else { drafts.add_limb(app) })
  }

  if is_on_chains and ui.is_pressed(:char('c')) { app.dialog = :form(drafts.add_chain(app)) }
  if ui.is_pressed(:char('d'), help: "delete") { app.delete() }
}

fn carrying_keys(edit app: App) {
  if pressed_direction() is some(direction) { app.carry(direction) }
  if ui.is_pressed(:char(' '), help: "put it down") or ui.is_pressed(:enter) { app.put_down() }
  if ui.is_pressed(:escape, help: "put it back") { app.put_back() }
}

// Shows the answer to the last key if it had one, and otherwise the first warning.
fn status_line(app: App) {
  if not app.notice.is_empty() { return ui.text(app.notice, style: styles.strong) }
  first = app.warnings.value.first() else return ui.label("No warnings", style: styles.good)
  ui.label(
    "! {app.warnings.value.size.with_noun("warning", "warnings")}: {first}",
    style: styles.caution,
  )
}

// The lanes take the rows that they need, if that leaves enough for the panels. On a very short
// screen, they take them all.
fn lanes_and_panels(app: App, rows: Size) {
  spare = rows - least_panel_rows
  if spare < lanes.rows_per_lane { return lanes.show(app, rows) }

  lanes.show(app, min(spare, app.harness.cables.size * (lanes.rows_per_lane + 1)))
  ui.row(height: :fill, () => {
    details.show(app)
    joints.show(app)
  })
}

fn pressed_direction() -> Direction? {
  if ui.is_pressed(:up) or ui.is_pressed(:char('k')) { return :up }
  if ui.is_pressed(:down) or ui.is_pressed(:char('j')) { return :down }
  if ui.is_pressed(:left) or ui.is_pressed(:char('h')) { return :left }
  if ui.is_pressed(:right) or ui.is_pressed(:char('l')) { return :right }
  none
}
