// A Session runs the view with no terminal.
import ./design { Design }

test "the screen lists each chain's devices" {
  var app = App.new(Design.humanoid()), session = ui.Session.new((80, 24))
  frame = session.render((edit provider) => with ui.View = edit provider { show(edit app) })
  expect frame.text().contains("trunk: imu waist neck-pan neck-tilt l-sole")
}
