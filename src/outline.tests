// What the Skeleton page shows.
import system { FakeDisk }
import ./design { Design, Device, Name, Place }
import ./desks { Desk, screen_after }
import ./keystrokes { down, page_down, page_up }
import ./screens { panel_rows, squeezed }

with Fs, Disk, FileInfo, FileControl = FakeDisk.new()

test "the skeleton's page says whose cables go through each joint" {
  screen = squeezed(screen_after("\t"))
  expect screen.contains("· torso 400 mm waist 12/16 left leg, right leg, trunk")
  expect screen.contains("· · r-shin 400 mm r-knee 12/8! right leg ×3")
}

test "a limb says where it hangs from, and what's on it" {
  screen = screen_after("\tj{down}")
  expect screen.contains("Hangs from neck, 400 mm along torso")
    and screen.contains("Devices: neck-tilt")
  expect screen_after("\tk").contains("The root of the skeleton")
}

// The sample, with this many touch sensors on the limb.
fn with_sensors(limb: Name, count: Size) -> Design {
  var robot = Design.humanoid()
  for at in 0..count {
    place = Place { limb, mm: 60 }
    robot.chains[2].devices.push(Device { name: "r-tactile-{at}", place, bytes: 2, amps: 0.01 })
  }

  robot
}

// Turns to the Skeleton page, and returns the screen with this limb selected.
fn Desk.select_limb(edit self, limb: Str) -> Text {
  at = @app.harness.skeleton.bones.find_where(bone => bone.limb.name == limb)
  @press("\t" + "j".repeat(at else panic("there's such a limb")))
}

test "Page Down brings each of a limb's devices into view, and Page Up goes back" {
  var desk = Desk.new(with_sensors("l-hand", 16), (80, each(24, 50)))
  var seen = desk.select_limb("l-hand")
  for _ in 0..5 {
    screen = desk.press(page_down)
    expect screen.contains("Limb l-hand")
    seen.add(screen)
  }

  expect seen.contains("l-grip,") and seen.contains("r-tactile-15")
  for at in 0..15 { expect seen.contains("r-tactile-{at},") }
  expect desk.press(page_up.repeat(5)).contains("Hangs from l-wrist")
}

test "a newly selected limb's panel starts at its top" {
  var desk = Desk.new(with_sensors("l-hand", 16))
  _ = desk.select_limb("l-hand")
  expect not desk.press(page_down).contains("Hangs from l-wrist")

  // The keys may come one at a time, or together.
  if each(false, true) { expect desk.press("k").contains("Limb l-forearm") }
  screen = desk.press(if desk.app.limb().name == "l-hand" { "kj" } else { "j" })
  expect screen.contains("Limb l-hand") and screen.contains("Hangs from l-wrist")
}

type Key = up | down | page_up | page_down

test "on any screen, paging shows all of any limb's devices, and never selects another limb" (
  choice: u8,
  count: u8,
  size: (u8, u8),
  keys: List<Key>,
) {
  limbs = Design.humanoid().limbs
  limb = limbs[choice % limbs.size].name
  robot = with_sensors(limb, count % 30)
  var desk = Desk.new(robot, (30 + size.0 % 70, 7 + size.1 % 24))
  var seen = panel_rows(desk.select_limb(limb), :limb)
  for _ in 0..30 {
    rows = panel_rows(desk.press(page_down), :limb)
    expect desk.app.limb().name == limb
    if seen.last_items(rows.size) == rows { break }
    for row in rows { seen.push_unique(row) }
  }

  names = robot.chains.flat_map(chain => chain.devices).filter_map(device => {
    if device.place.limb == limb { device.name } else { none }
  })

  listed = if names.is_empty() { "none" } else { names.join(",") }
  expect seen[1..].join("").replace(" ", "") == "Devices:{listed}"

  for key in keys.first_items(8) {
    before = copy desk.app.bone
    rows = panel_rows(desk.press(["k", "j", page_up, page_down][Int(key)]), :limb)
    if desk.app.bone == before { continue }
    expect key is :up | :down
    expect rows[0].starts_with(if desk.app.bone == 0 { "The root" } else { "Hangs from" })
  }
}

test "Page Down scrolls a dialog that's open, and not the panel behind it" {
  var desk = Desk.new(with_sensors("l-hand", 16), (80, 12))
  before = desk.select_limb("l-hand")
  expect not desk.press("?").contains("escape close")
  expect desk.press(page_down).contains("escape close")
  expect desk.press("\x1b") == before
}
