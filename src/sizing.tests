// Slack, supplies and gauges, as the engineer meets them: by key, on the sample, at 80x24.
import io
import system { FakeDisk }
import ./design { Design }
import ./desks { Desk, filled_last, squeezed }

with Fs, Disk, FileInfo, FileControl = FakeDisk.new()

fn open(robot: Design = Design.humanoid()) -> Desk {
  io.save("r.json", robot.to_json())
  Desk.open("r.json", "r")
}

// The keys that select a lane's controller from anywhere on the Chains page.
fn to_chain(chain: Size) -> Text { "kkkk" + "j".repeat(chain) + "h".repeat(12) }

fn to_link(chain: Size, link: Size) -> Text { to_chain(chain) + "l".repeat(2 * link + 1) }

fn to_device(chain: Size, device: Size) -> Text { to_link(chain, device) + "l" }

// The keys that open the form of the limb on this row of the Skeleton page.
fn limb_form(row: Size) -> Text { "\t" + "k".repeat(15) + "j".repeat(row) + "e" }

fn give_slack(row: Size, mm: Str) -> Text { limb_form(row) + filled_last([mm]) + "\t\t" }

const left_leg = 0
const right_leg = 1
const r_shin = 13

// Picks r-knee up and carries it to before r-ankle.
const carry_knee = to_device(right_leg, 4) + " h"

fn Desk.lane(edit self, chain: Size) -> Text { @press("").lines()[1 + 3 * chain] }

test "a joint's slack lengthens each link that goes through it, and is saved" {
  var desk = open()
  expect desk.press(give_slack(r_shin, "40")).contains("r-knee     12/8!")
  expect desk.lane(right_leg).ends_with("2020 mm")
  for (link, mm) in [(3, 650), (4, 390), (5, 560)] {
    screen = desk.press(to_link(right_leg, link))
    expect screen.contains("{mm} mm, carrying") and screen.contains("Includes 40 mm of slack")
  }

  expect not desk.press(to_link(right_leg, 2)).contains("slack")
  expect desk.press("{carry_knee} s").contains("Saved r.json")
  expect desk.lane(right_leg).ends_with("1240 mm")
  expect io.read_text("r-wiring.csv").lines()[0].split(',').count() == 11

  var reopened = Desk.open("r.json", "r")
  expect reopened.app.harness.design.limbs[r_shin].joint?.slack_mm == 40
  expect reopened.lane(right_leg).ends_with("1240 mm")
}

fn check_refused(keys: Str, reason: Str) {
  var desk = open()
  expect squeezed(desk.press(keys)).contains(reason)
  expect desk.app.dialog is some(:form(_)) and desk.app.harness.design == Design.humanoid()
}

test "a form refuses a bad slack" {
  check_refused(limb_form(r_shin) + filled_last([each("-1", "1.5")]), "Slack (mm) must be a whole")
}
