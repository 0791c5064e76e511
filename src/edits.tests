import ./harness { Harness }

fn with_limb_changed(name: Str, change: fn(edit Limb)) -> Design {
  var robot = Design.humanoid()
  var limb = copy robot.limbs[position(robot, name)]
  change(edit limb)
  replace_limb(edit robot, name, limb)
  robot
}

test "a renamed limb keeps its joints, controllers and devices" {
  renamed = with_limb_changed("torso", limb => limb.name = "chest")
  expect renamed.to_json() == Design.humanoid().to_json().replace("torso", "chest")
}

test "a longer thigh takes the knee with it, but not the motor above the knee" {
  left_leg = Harness.new(with_limb_changed("l-thigh", limb => limb.length_mm = 450)).cables[0]
  expect left_leg.links.map(link => link.route.length_mm) == [280, 60, 80, 260, 350 + 50]
}

test "only a bare limb can be removed" {
  var robot = Design.humanoid()
  expect remove_limb(edit robot, "l-forearm") fails Problem {
    message: "l-wrist is still on l-forearm",
  }

  expect remove_limb(edit robot, "head") fails Problem { message: "neck-tilt is still on head" }
  expect robot == Design.humanoid()

  robot.chains[3].devices.clear()
  remove_limb(edit robot, "head")
  expect robot.limbs == Design.humanoid().limbs.filter(limb => limb.name != "head")
}
