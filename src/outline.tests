import system { FakeDisk }
import ./design { Design, Device, Name, Place }
import ./desks { Desk }

with Fs, Disk, FileInfo, FileControl = FakeDisk.new()

const page_up = "\x1b[5~"
const page_down = "\x1b[6~"

// The sample, with this many touch sensors on the limb.
fn with_sensors(limb: Name, count: Size) -> Design {
  var robot = Design.humanoid()
  for at in 0..count {
    place = Place { limb, mm: 60 }
    robot.chains[2].devices.push(Device { name: "r-tactile-{at}", place, bytes: 2, amps: 0.01 })
  }

  robot
}

// Turns to the Skeleton page, and returns the screen with this limb selected.
fn Desk.select_limb(edit self, limb: Str) -> Text {
  at = @app.harness.skeleton.bones.find_where(bone => bone.limb.name == limb)
  @press("\t" + "j".repeat(at else panic("there's such a limb")))
}

test "Page Down brings each of a limb's devices into view, and Page Up goes back" {
  var desk = Desk.new(with_sensors("l-hand", 16), (80, each(24, 50)))
  var seen = desk.select_limb("l-hand")
  for _ in 0..5 {
    screen = desk.press(page_down)
    expect screen.contains("Limb l-hand")
    seen.add(screen)
  }

  expect seen.contains("l-grip,") and seen.contains("r-tactile-15")
  for at in 0..15 { expect seen.contains("r-tactile-{at},") }
  expect desk.press(page_up.repeat(5)).contains("Hangs from l-wrist")
}

test "a newly selected limb's panel starts at its top" {
  var desk = Desk.new(with_sensors("l-hand", 16))
  _ = desk.select_limb("l-hand")
  expect not desk.press(page_down).contains("Hangs from l-wrist")

  // The keys may come one at a time, or together.
  if each(false, true) { expect desk.press("k").contains("Limb l-forearm") }
  screen = desk.press(if desk.app.limb().name == "l-hand" { "kj" } else { "j" })
  expect screen.contains("Limb l-hand") and screen.contains("Hangs from l-wrist")
}
