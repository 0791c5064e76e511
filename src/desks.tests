// A Desk runs the view with no terminal, for other modules' tests.
import io
import extra/term_ui as ui
import extra/tui
import ./app { App }
import ./design { Chain, Design }
import ./model
import ./saving
import ./storage { Files }
import ./view

pub data Desk { app: App, session: ui.Session, files: Files }

pub fn robot_files() -> Files {
  Files { robot: "robot.json", list: "list.csv", stem: "robot" }
}

pub fn Desk.new(take robot: Design = Design.humanoid(), size: (Int, Int) = (80, 24)) -> Desk {
  Desk { app: App.new(robot), session: ui.Session.new(size), files: robot_files() }
}

// Starts a run, as main does for a robot whose file is named `stem`.json.
pub fn Desk.open(robot: Path, stem: Str, take if_new: Design = Design.humanoid()) -> Desk {
  files = Files { robot, list: "./{stem}-wiring.csv", stem }
  Desk { app: saving.open(files, if_new), session: ui.Session.new((80, 24)), files }
}

// Puts the robot in r.json, and starts a run on that.
pub fn Desk.open_saved(robot: Design = Design.humanoid()) -> Desk {
  io.save("r.json", robot.to_json())
  Desk.open("r.json", "r")
}

pub fn Desk.frame(edit self, keys: Str) -> tui.Frame {
  @session.send_keys(keys, uses_alt: false)
  edit state = @app
  files = @files
  @session.render((edit provider) => with ui.View = edit provider { view.show(edit state, files) })
}

// Types the keys, and returns what's on the screen.
pub fn Desk.press(edit self, keys: Str) -> Text { @frame(keys).text() }

// Types the keys, and returns what's selected.
pub fn Desk.selected(edit self, keys: Str) -> Text {
  ui.highlighted_text(@frame(keys)).replace("\n", " ").trim()
}

// Selects a device with the arrows, and returns its chain and its position.
pub fn Desk.find_device(edit self, choice: u8) -> (Size, Size)? {
  chains = copy @app.harness.design.chains
  var slots = List<(Size, Size)>()
  for number, chain in chains {
    for at in 0..chain.devices.size { slots.push((number, at)) }
  }

  if slots.is_empty() { return none }
  (chain, at) = slots[choice % slots.size]
  to_lane = "k".repeat(chains.size) + "j".repeat(chain)
  _ = @press(to_lane + "h".repeat(2 * chains[chain].devices.size) + "l".repeat(2 * at + 2))
  (chain, at)
}

// The sample's screen, after these keys.
pub fn screen_after(keys: Str) -> Text {
  var desk = Desk.new()
  desk.press(keys)
}

// Nothing that a sketch makes has to scroll or wrap on a screen of this size.
pub const large_screen = (180, 36)

// Selects each controller and each link in turn. `check` gets the screen, the selected chain, and
// what the model says of the selected link, which is none on a controller.
pub fn visit_links(robot: Design, check: fn(Str, Chain, model.Link?)) {
  for number, chain in robot.chains {
    var desk = Desk.new(robot, large_screen)
    check(desk.press("j".repeat(number)), chain, none)
    for at, link in model.links(robot, chain) {
      check(desk.press(if at == 0 { "l" } else { "ll" }), chain, link)
    }
  }
}
