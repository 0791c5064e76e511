import ./design { Design }

// The warnings that begin with `start`, after a change to the sample humanoid.
fn warnings_after(start: Str, change: fn(edit Design)) -> List<Text> {
  var robot = Design.humanoid()
  change(edit robot)
  find(Harness.new(robot)).filter(warning => warning.starts_with(start))
}

test "the sample has a few things to mend" {
  expect find(Harness.new(Design.humanoid())) == [
    "Group left step is split among chains: left leg, trunk",
    "Joint r-knee has 12 wires, and room for 8",
  ]
}

test "a rate that's just enough isn't a warning" {
  expect warnings_after("Chain", robot => robot.chains[2].bus.min_hz = 543).is_empty()
  expect warnings_after("Chain", robot => robot.chains[2].bus.min_hz = 544)
    == ["Chain arms updates at 543 Hz, and needs 544 Hz"]
}

test "a current that's just within the rating isn't a warning" {
  expect warnings_after("Chain", robot => robot.chains[2].bus.max_amps = 8.2).is_empty()
  expect warnings_after("Chain", robot => robot.chains[2].bus.max_amps = 8.199)
    == ["Chain arms draws 8.2 A, and is rated for 8.199 A"]
}

test "an empty chain is never too slow or overloaded" {
  expect warnings_after("Chain", robot => robot.chains[2].devices = []).is_empty()
}

test "a joint that's just full, or has no limit, isn't a warning" {
  room: design.Quantity? = each(12, none)
  expect warnings_after(
    "Joint",
    robot => for edit limb in robot.limbs {
      if edit limb.joint is some(joint) { joint.max_wires = room }
    },
  ).is_empty()
}

test "a group of one is pointed out, even if its device lists it twice" {
  expect warnings_after("Group gase", robot => robot.chains[3].devices[0].groups = ["gase", "gase"])
    == ["Group gase has only imu in it. Is it misspelled?"]
}
