// What the panel of joints shows.
import system { FakeDisk }
import ./design { Design }
import ./desks { Desk, screen_after, visit_links }
import ./model
import ./robots { Sketch }
import ./screens { panel_text, squeezed_rows }

with Fs, Disk, FileInfo, FileControl = FakeDisk.new()

test "the joints show their wires, and which of them the selected link goes through" {
  screen = screen_after("l")
  expect screen.contains("▸waist      12/16") and screen.contains("Through waist")
  expect screen.contains(" r-knee     12/8!") and screen.contains(" r-ankle     4/4 ")
}

test "joints that don't fit are counted" {
  var desk = Desk.new(size: (44, 24))
  expect desk.press("").contains("and 8 more")
}

test "a long name doesn't cut off the joints' counts" {
  var robot = Design.humanoid()
  if edit robot.limbs[3].joint is some(joint) { joint.name = "left_shoulder_pitch_actuator_joint1" }
  var desk = Desk.new(robot)
  expect squeezed_rows(desk.press(""), :joints)[..2] == ["waist 12/16", "neck 8/8"]
}

fn joint_rows(robot: Design, marked: [Text]) -> List<Text> {
  counts = model.wires(robot)
  robot.limbs.filter_map(limb => {
    joint = try limb.joint
    count = counts[joint.name]
    room = if joint.max_wires is some(limit) {
      "/{limit}{if count > limit { "!" } else { "" }}"
    } else {
      ""
    }

    "{if marked.has(joint.name) { "▸" } else { "" }}{joint.name} {count}{room}"
  })
}

test "the joints agree with the model, whichever link is selected" (sketch: Sketch) {
  robot = sketch.build()
  visit_links(robot, (screen, _, selected) => {
    expect squeezed_rows(screen, :joints).sorted()
      == joint_rows(robot, selected?.joints else []).sorted()
  })
}

// The sample, with five fingers at the far end of each hand.
fn with_fingers() -> Design {
  var robot = Design.humanoid()
  for side in ["l", "r"] {
    for at in 0..5 {
      place = design.Place { limb: "{side}-hand", mm: 120 }
      joint = design.Joint { name: "{side}-knuckle{at}", place }
      robot.limbs.push(design.Limb { name: "{side}-finger{at}", length_mm: 60, joint })
    }
  }

  robot
}

// What the joints panel lists, down one column after another. The last may be such as "and 3".
fn listed_joints(screen: Str) -> List<Text> {
  rows = squeezed_rows(screen, :joints)
    .map(row => row.trim_suffix(" more").words().map(word => Text(word)))
  columns = List.filled_by(rows[0].size / 2, at => at)
  columns.flat_map(column => rows.filter_map(words => {
    "{try words.get(2 * column)} {words[2 * column + 1]}"
  }))
}

test "fingers hide neither an overfull knee nor the selected link's joints" {
  var desk = Desk.new(with_fingers())
  shown = panel_text(desk.press(""), :joints)
  expect shown.contains("r-knee 12/8!") and shown.ends_with("and 11 more")

  on_link = panel_text(desk.press("j" + "l".repeat(11)), :joints)
  expect on_link.contains("▸r-knee 12/8!") and on_link.contains("▸r-ankle 4/4")
}

test "if even the link's joints don't fit, an overfull one is among those shown" {
  var robot = with_fingers()
  robot.chains[1].controller = design.Place { limb: "l-finger0", mm: 0 }
  robot.chains[1].devices[0].place = design.Place { limb: "r-foot", mm: 0 }
  var desk = Desk.new(robot, (44, 24))
  shown = listed_joints(desk.press("jl"))
  expect shown[..6].all(joint => joint.starts_with("▸")) and shown[6..] == ["and 18"]
  expect shown.has("▸r-knee 20/8!")
}

test "a full joints panel chooses the link's, then the overfull, then the rest, and keeps their order" (
  limits: List<robots.Small?>,
  size: (u8, u8),
  chain: u8,
  item: u8,
) {
  var robot = with_fingers()
  for at, limit in limits.first_items(robot.limbs.size) {
    if edit robot.limbs[at].joint is some(joint) { joint.max_wires = limit }
  }

  keys = "j".repeat(chain % 4) + "l".repeat(item % 12)
  var small = Desk.new(robot, (40 + size.0 % 100, 15 + size.1 % 20))
  var large = Desk.new(robot, (180, 50))
  screen = small.press(keys)

  // On 15 rows, the panels are left out if the help for the keys takes two of them.
  if size.1 % 20 == 0 and not screen.lines()[14].starts_with("space move") {
    expect squeezed_rows(screen, :joints).is_empty()
    return
  }

  (shown, all) = (listed_joints(screen), listed_joints(large.press(keys)))
  expect all.size == 24
  if shown == all { return }

  by_need =
    all.filter(joint => joint.ends_with("!")) + all.filter(joint => not joint.ends_with("!"))
  on_link = by_need.filter(joint => joint.starts_with("▸"))
  chosen = (on_link + by_need.filter(joint => not on_link.has(joint)))[..shown.size - 1]
  expect shown == all.filter(joint => chosen.has(joint)) + ["and {all.size - chosen.size}"]
}
