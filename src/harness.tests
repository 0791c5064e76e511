import ./model
import ./robots { Sketch }

fn wires(harness: Harness, joint: Str) -> Int {
  at = harness.skeleton.bones.find_where(bone => bone.limb.joint?.name == joint)
    else panic("no such joint")
  harness.wires_through(at)
}

fn refusal(change: fn(edit Design)) -> Text {
  var changed = Design.humanoid()
  change(edit changed)
  _ = Harness.new(changed) catch problem { return problem.message }
  "accepted"
}

test "a cable that doubles back through a joint counts twice" {
  harness = Harness.new(Design.humanoid())

  // The arms' cable goes out to the left hand and back, and then ends at the right hand.
  expect wires(harness, "l-wrist") == 8 and wires(harness, "r-wrist") == 4

  // The right leg's goes down to the ankle's motor, up to the knee's, and down again.
  expect wires(harness, "r-knee") == 12
}

test "the wires of different chains add up" {
  harness = Harness.new(Design.humanoid())
  expect wires(harness, "waist") == 12 and wires(harness, "l-hip") == 8
}

test "a cable's length is that of its links" {
  left_leg = Harness.new(Design.humanoid()).cables[0]
  expect left_leg.links.map(link => link.route.length_mm) == [280, 60, 80, 260, 350]
  expect left_leg.length_mm() == 1030
}

test "a cable to fit is its link rounded up to the step, which changes no route" {
  var robot = Design.humanoid()
  robot.chains[0].bus.step_mm = 50
  (stepped, plain) = (Harness.new(robot), Harness.new(Design.humanoid()))
  left_leg = stepped.cables[0]
  expect left_leg.links.map(link => link.fit_mm) == [300, 100, 100, 300, 350]
  expect left_leg.fitted_mm() == 1150 and left_leg.passes == plain.cables[0].passes
  expect left_leg.links.map(link => link.route) == plain.cables[0].links.map(link => link.route)
  expect stepped.cables[1..] == plain.cables[1..]
}

test "a link of 0 mm gets one step" {
  var robot = robots.on_a_rod(none, 1)
  robot.chains[0].devices[0].place.mm = 0
  step = each(1, 300, 1_000_000)
  robot.chains[0].bus.step_mm = step
  expect Harness.new(robot).cables[0].links[0].fit_mm == step
}

test "a design that couldn't be built is refused" {
  expect refusal(robot => robot.chains = []) == "a robot needs at least one chain"
  expect refusal(robot => robot.chains[1].name = "arms") == "two chains are named arms"
  expect refusal(robot => robot.chains[0].devices[0].name = "imu") == "two devices are named imu"
  expect refusal(robot => robot.limbs[2].joint = robot.limbs[1].joint)
    == "two joints are named waist"
  expect refusal(robot => robot.chains[2].controller.limb = "tail")
    == "the controller of arms is on tail, but no limb has that name"
  expect refusal(robot => robot.chains[3].devices[0].place.mm = 401)
    == "imu is 401 mm along torso, which is only 400 mm long"
}

test "routes, cables to fit and wire counts agree with a search of the skeleton" (sketch: Sketch) {
  robot = sketch.build()
  harness = Harness.new(robot)
  for number, chain in robot.chains {
    expected = model.links(robot, chain)
    expect harness.cables[number].links.size == chain.devices.size
    for at, link in harness.cables[number].links {
      expect link.route.length_mm == expected[at].length_mm
      expect link.route.slack_mm == expected[at].slack_mm
      expect link.fit_mm == expected[at].fit_mm
      expect link.route.joints.map(joint => Text(harness.skeleton.joint_name(joint)))
        == expected[at].joints
    }
  }

  for joint, count in model.wires(robot) { expect wires(harness, joint) == count }
}

test "a device is flagged just when a partner is on another chain" (sketch: Sketch) {
  harness = Harness.new(sketch.build())
  chains = harness.design.chains
  for number, chain in chains {
    for device in chain.devices {
      elsewhere = (chains[..number] + chains[number + 1..]).flat_map(other => other.devices)
      expect harness.is_apart_from_its_group(device)
        == elsewhere.any(other => other.groups.any(group => device.groups.has(group)))
    }
  }
}
