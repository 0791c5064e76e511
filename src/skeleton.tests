import ./design { Design, Joint }

fn limb(name: Str, parent: Str, mm: Millimeters = 0) -> Limb {
  Limb {
    name,
    length_mm: 100,
    joint: Joint { name: "{name}-joint", place: Place { limb: parent, mm } },
  }
}

const body = Limb { name: "body", length_mm: 100 }

fn refusal(limbs: [Limb]) -> Text {
  _ = Skeleton.new(limbs) catch problem { return problem.message }
  "accepted"
}

// Returns the length and the joints of a cable on the sample humanoid.
fn cable(from: (Str, Millimeters), to: (Str, Millimeters)) -> (Int, Text) {
  skeleton = Skeleton.new(Design.humanoid().limbs)
  route = skeleton.route(
    skeleton.locate("a", Place { limb: from.0, mm: from.1 }),
    skeleton.locate("b", Place { limb: to.0, mm: to.1 }),
  )
  (route.length_mm, route.joints.map(joint => skeleton.joint_name(joint)).join(" "))
}

test "a cable on one limb goes through no joint, in either direction" {
  expect cable(("torso", 50), ("torso", 320)) == (270, "")
  expect cable(("torso", 320), ("torso", 50)) == (270, "")
  expect cable(("torso", 50), ("torso", 50)) == (0, "")
}

test "a cable between two branches turns where they meet" {
  expect cable(("l-shin", 10), ("r-thigh", 30)) == (10 + 400 + 200 + 30, "l-knee l-hip r-hip")
  expect cable(("l-hand", 5), ("head", 7))
    == (5 + 250 + 280 + 40 + 7, "l-wrist l-elbow l-shoulder neck")
  expect cable(("torso", 200), ("l-foot", 0))
    == (200 + 100 + 400 + 400, "waist l-hip l-knee l-ankle")
}

test "the two sides of a joint are no distance apart, but the cable goes through it" {
  expect cable(("l-thigh", 400), ("l-shin", 0)) == (0, "l-knee")
}

test "limbs can be listed in any order, and come out as an outline" {
  skeleton = Skeleton.new([limb("hand", "arm"), limb("arm", "body"), limb("leg", "body"), body])
  expect skeleton.bones.map(bone => "{bone.depth} {bone.limb.name}")
    == ["0 body", "1 arm", "2 hand", "1 leg"]
}

test "limbs that aren't one tree are refused" {
  expect refusal([]) == "one limb, the root, must have no joint, but 0 have none"
  expect refusal([body, Limb { ..body, name: "other" }]).ends_with("but 2 have none")
  expect refusal([body, limb("body", "body")]) == "two limbs are named body"
  expect refusal([body, limb("arm", "bod")]) == "arm-joint is on bod, but no limb has that name"
  expect refusal([body, limb("a", "a")]) == "a hangs from a loop of limbs, and not from body"
  expect refusal([body, limb("a", "b"), limb("b", "a")]).contains("a loop of limbs")
}

test "a joint can be at the very end of a limb, but not past it" {
  expect refusal([body, limb("arm", "body", 100)]) == "accepted"
  expect refusal([body, limb("arm", "body", 101)])
    == "arm-joint is 101 mm along body, which is only 100 mm long"
}
