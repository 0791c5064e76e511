// What the screen shows, and what each key does.
import extra/term_ui as ui
import ./app { App }
import ./cursor { Direction }
import ./details
import ./joints
import ./lanes

const least_panel_rows = 9

// This runs again after every key, so it changes the state only inside a handler.
pub fn show(edit app: App) {
  ui.with_size((_, rows) => lanes_and_panels(app, rows))
  if pressed_direction() is some(direction) { app.go(direction) }
  if ui.is_pressed(:char('q'), help: "quit") { ui.quit() }
  ui.key_help()
}

// The lanes take the rows that they need, if that leaves enough for the panels. On a very short
// screen, they take them all.
fn lanes_and_panels(app: App, rows: Size) {
  spare = rows - least_panel_rows
  if spare < lanes.rows_per_lane { return lanes.show(app, rows) }

  lanes.show(app, min(spare, app.harness.cables.size * (lanes.rows_per_lane + 1)))
  ui.row(height: :fill, () => {
    details.show(app)
    joints.show(app)
  })
}

fn pressed_direction() -> Direction? {
  if ui.is_pressed(:up) or ui.is_pressed(:char('k')) { return :up }
  if ui.is_pressed(:down) or ui.is_pressed(:char('j')) { return :down }
  if ui.is_pressed(:left) or ui.is_pressed(:char('h')) { return :left }
  if ui.is_pressed(:right) or ui.is_pressed(:char('l')) { return :right }
  none
}
