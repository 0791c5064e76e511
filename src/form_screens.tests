// What the forms show, on screens of any size.
import system { FakeDisk }
import ./design { Design }
import ./desks { Desk }

with Fs, Disk, FileInfo, FileControl = FakeDisk.new()

const down = "\x1b[B"

// The rows inside the form's border, without the scrollbar or what's on either side of the form.
fn form_rows(screen: Str, columns: Int) -> List<Text> {
  left = max(columns - 56, 0) / 2
  rows = screen.lines().map(line => line.char_list().map(char => "{char}"))
  cut = rows.map(row => row[min(left, row.size)..].join(""))
  top = cut.find_where(row => row.starts_with("╭ Edit") or row.starts_with("╭ Add")) else return []
  bottom = cut[top..].find_where(row => row.starts_with("╰")) else panic("it has a border")
  cut[top + 1..top + bottom].map(row => {
    Text(row.trim_prefix("│").replace("┃", "│").cut_text("│").0.trim())
  })
}

// What's beside the label, if that's in view.
fn field_text(screen: Str, columns: Int, label: Str) -> Text? {
  rows = form_rows(screen, columns)
  Text((try rows.first_where(row => row.starts_with(label))).trim_prefix(label).trim())
}

test "a value that's cut short is marked, also while it's being typed in" {
  var robot = Design.humanoid()
  robot.chains[0].devices[0].groups = ["balance control loop", "left cluster", "left step"]
  var desk = Desk.new(robot)
  screen = desk.press("lle")
  expect field_text(screen, 80, "Update groups") == "balance control loop, left cluste…"
  expect field_text(screen, 80, "Name") == "l-hip-yaw"
  expect field_text(desk.press(down.repeat(5)), 80, "Update groups")
    == "ol loop, left cluster, left step …"

  _ = desk.press("\rs")
  expect Design.from_json(Fs.files["robot.json"]) == robot
}

test "a narrow screen doesn't turn 100000 into 1000" {
  var robot = Design.humanoid()
  robot.chains[0].bus.kbit_per_s = 100_000
  var desk = Desk.new(robot, (26, 30))
  expect field_text(desk.press("e"), 26, "Speed (kbit/s)") == "100…"
}
