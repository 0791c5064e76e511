// A Desk runs the view with no terminal, for other modules' tests.
import extra/term_ui as ui
import extra/tui
import ./app { App }
import ./design { Design }
import ./saving
import ./storage { Files }
import ./view

pub data Desk { app: App, session: ui.Session, files: Files }

pub fn robot_files() -> Files {
  Files { robot: "robot.json", list: "list.csv", stem: "robot" }
}

pub fn Desk.new(take robot: Design = Design.humanoid(), size: (Int, Int) = (80, 24)) -> Desk {
  Desk { app: App.new(robot), session: ui.Session.new(size), files: robot_files() }
}

// Starts a run, as main does for a robot whose file is named `stem`.json.
pub fn Desk.open(robot: Path, stem: Str) -> Desk {
  files = Files { robot, list: "./{stem}-wiring.csv", stem }
  Desk { app: saving.open(files, Design.humanoid()), session: ui.Session.new((80, 24)), files }
}

pub fn Desk.frame(edit self, keys: Str) -> tui.Frame {
  @session.send_keys(keys, uses_alt: false)
  edit state = @app
  files = @files
  @session.render((edit provider) => with ui.View = edit provider { view.show(edit state, files) })
}

// Types the keys, and returns what's on the screen.
pub fn Desk.press(edit self, keys: Str) -> Text { @frame(keys).text() }

// Types the keys, and returns what's selected.
pub fn Desk.selected(edit self, keys: Str) -> Text {
  ui.highlighted_text(@frame(keys)).replace("\n", " ").trim()
}
