// The limbs as a tree, and the way that a cable takes along them.
import ./design { Limb, Millimeters, Place, Problem }

// A Place whose limb has been looked up. `bone` is a position in `Skeleton.bones`.
pub data Spot { bone: Size, mm: Millimeters }

// A limb in the tree. `mount` is where its joint sits, and is none for the root. A joint is known
// by the position of the bone that hangs from it.
pub data Bone { limb: Limb, mount: Spot?, depth: Size }

// Each bone comes straight before those that hang from it, as in an outline.
pub type Skeleton { pub readonly bones: List<Bone>, positions: Map<Text, Size> }
  where every at, bone in bones {
    if bone.mount is some(mount) { mount.bone < at } else { at == 0 }
  }
  claim @bones.size > 0
  claim every name, at in @positions { at < @bones.size and @bones[at].limb.name == name }
  claim every at, bone in @bones { @positions.get(bone.limb.name) == at }
  claim every bone in @bones { is_mounted(bone, @bones) }

// Whether a bone hangs where its limb's joint says that it does.
spec fn is_mounted(bone: Bone, bones: [Bone]) -> Bool {
  joint = bone.limb.joint else return bone.mount is none
  mount = bone.mount else return false
  mount.bone < bones.size
    and bones[mount.bone].limb.name == joint.place.limb
    and mount.mm == joint.place.mm <= bones[mount.bone].limb.length_mm
}

// Whether the bones are just these limbs: none is left out, doubled, changed or made up.
pub spec fn Skeleton.is_made_of(self, limbs: [Limb]) -> Bool {
  has_unique_names(limbs)
    and (every bone in @bones { limbs.has(bone.limb) })
    and (every limb in limbs {
      any bone in @bones { bone.limb == limb }
    })
    and every a, one in @bones {
      every b, other in @bones { a == b or one.limb.name != other.limb.name }
    }
}

spec fn has_unique_names(limbs: [Limb]) -> Bool {
  every a, one in limbs {
    every b, other in limbs { a == b or one.name != other.name }
  }
}

// Whether the limbs make one tree, with each joint on the limb that it names.
pub spec fn is_tree(limbs: [Limb]) -> Bool {
  limbs.count(limb => limb.joint is none) == 1
    and has_unique_names(limbs)
    and (every limb in limbs {
      if limb.joint is some(joint) { lies_on(limbs, joint.place) }
    })
    and every limb in limbs {
      any steps: Size { reaches_root(limbs, limb, steps) }
    }
}

pub spec fn lies_on(limbs: [Limb], place: Place) -> Bool {
  any limb in limbs { limb.name == place.limb and place.mm <= limb.length_mm }
}

// Whether the root is this many joints above the limb.
spec fn reaches_root(limbs: [Limb], limb: Limb, steps: Int) -> Bool {
  decreases steps

  joint = limb.joint else return steps == 0
  steps > 0 and any parent in limbs {
    parent.name == joint.place.limb and reaches_root(limbs, parent, steps - 1)
  }
}

// `joints` are in the order that the cable meets them. `length_mm` includes `slack_mm`.
pub data Route { joints: List<Size>, length_mm: Int, slack_mm: Int }

pub fn Skeleton.new(limbs: [Limb]) -> Skeleton {
  claim succeeds == is_tree(limbs)
  claim if succeeds { result.is_made_of(limbs) }

  roots = limbs.filter(limb => limb.joint is none)
  [root] = roots else fail Problem {
    message: "one limb, the root, must have no joint, but {roots.size} have none",
  }

  children = children_by_parent(limbs, lengths_by_name(limbs))
  var bones = List<Bone>(), positions = Map<Text, Size>()
  var waiting: List<Bone> = [Bone { limb: root, mount: none, depth: 0 }]
  while waiting.pop() is some(bone) {
    invariant every name, at in positions { at < bones.size and bones[at].limb.name == name }
    invariant every at, each in bones { positions.get(each.limb.name) == at }
    invariant every each in bones { is_mounted(each, bones) and limbs.has(each.limb) }
    invariant every each in waiting { is_mounted(each, bones) and limbs.has(each.limb) }

    invariant every each in bones { reaches_root(limbs, each.limb, each.depth) }
    invariant every each in waiting { reaches_root(limbs, each.limb, each.depth) }

    // No limb that's due is passed over.
    invariant every limb in limbs {
      if is_due(limb, positions) {
        positions.has(limb.name) or waiting.any(each => each.limb == limb)
      }
    }

    // A limb waits only once, when its parent is placed, and so is placed only once.
    invariant every each in waiting { not positions.has(each.limb.name) }
    invariant every a, one in waiting {
      every b, other in waiting { a == b or one.limb.name != other.limb.name }
    }

    position = bones.size
    positions[bone.limb.name] = position
    bones.push(bone)
    hanging = children.get(bone.limb.name) else continue
    for left, child in reverse hanging {
      invariant every each in waiting { reaches_root(limbs, each.limb, each.depth) }
      invariant every limb in limbs {
        if is_due(limb, positions) {
          positions.has(limb.name)
            or waiting.any(each => each.limb == limb)
            or hanging[..left].has(limb)
        }
      }

      invariant every each in waiting { is_mounted(each, bones) and limbs.has(each.limb) }
      invariant every each in waiting { not positions.has(each.limb.name) }
      invariant every each in waiting {
        every at in 0..left { each.limb.name != hanging[at].name }
      }

      invariant every a, one in waiting {
        every b, other in waiting { a == b or one.limb.name != other.limb.name }
      }

      joint = child.joint else panic("a child has a joint")
      mount = Spot { bone: position, mm: joint.place.mm }
      waiting.push(Bone { limb: child, mount, depth: bone.depth + 1 })
    }
  }

  if limbs.first_where(limb => not positions.has(limb.name)) is some(stray) {
    prove every steps: Size { not reaches_root(limbs, stray, steps) } by {
      all_are_placed(limbs, positions, stray, steps)
    }

    fail Problem { message: "{stray.name} hangs from a loop of limbs, and not from {root.name}" }
  }

  Skeleton { bones, positions }
}

// Whether a limb is the root, or its parent has been placed.
spec fn is_due(limb: Limb, positions: Map<Text, Size>) -> Bool {
  joint = limb.joint else return true
  positions.has(joint.place.limb)
}

proof fn all_are_placed(limbs: [Limb], positions: Map<Text, Size>, limb: Limb, steps: Int) {
  require every each in limbs {
    if is_due(each, positions) { positions.has(each.name) }
  }

  require limbs.has(limb)
  decreases steps
  claim if reaches_root(limbs, limb, steps) { positions.has(limb.name) }

  if steps > 0 {
    prove every parent in limbs {
      if reaches_root(limbs, parent, steps - 1) { positions.has(parent.name) }
    } by {
      all_are_placed(limbs, positions, parent, steps - 1)
    }
  }
}

// Fails if two limbs have the same name.
fn lengths_by_name(limbs: [Limb]) -> Map<Text, Millimeters> {
  claim succeeds == has_unique_names(limbs)
  claim if succeeds {
    every limb in limbs { result.get(limb.name) == limb.length_mm }
  }

  var lengths = Map<Text, Millimeters>()
  for at, limb in limbs {
    invariant every each in limbs[..at] { lengths.get(each.name) == each.length_mm }
    invariant every name, _ in lengths {
      any each in limbs[..at] { each.name == name }
    }

    if lengths.has(limb.name) { fail Problem { message: "two limbs are named {limb.name}" } }
    lengths[limb.name] = limb.length_mm
  }

  lengths
}

// Returns the limbs that hang from each limb. Fails if a joint isn't on the limb that it names.
fn children_by_parent(limbs: [Limb], lengths: Map<Text, Millimeters>) -> Map<Text, List<Limb>> {
  proved require has_unique_names(limbs)
  claim succeeds == every limb in limbs {
    if limb.joint is some(joint) {
      lengths.get(joint.place.limb) is some(length) and joint.place.mm <= length
    }
  }

  claim if succeeds {
    every limb in limbs { is_listed(limb, result) }
  }

  claim if succeeds {
    every parent, hanging in result { are_children(hanging, parent, limbs, lengths) }
  }

  var children = Map<Text, List<Limb>>()
  for at, limb in limbs {
    invariant every parent, hanging in children {
      are_children(hanging, parent, limbs[..at], lengths)
    }

    invariant every each in limbs[..at] { is_listed(each, children) }

    joint = limb.joint else continue
    check_place(joint.name, joint.place, lengths.get(joint.place.limb))
    children.get_or_insert(joint.place.limb, []).push(limb)
  }

  children
}

spec fn is_listed(limb: Limb, children: Map<Text, List<Limb>>) -> Bool {
  joint = limb.joint else return true
  children.get(joint.place.limb) is some(hanging) and hanging.has(limb)
}

// Whether these are some of the limbs, each once, whose joints are all on the parent.
spec fn are_children(
  hanging: [Limb],
  parent: Text,
  limbs: [Limb],
  lengths: Map<Text, Millimeters>,
) -> Bool {
  has_unique_names(hanging) and every child in hanging {
    limbs.has(child)
      and child.joint is some(joint)
      and joint.place.limb == parent
      and lengths.get(parent) is some(length)
      and joint.place.mm <= length
  }
}

fn check_place(owner: Str, place: Place, limb_length: Millimeters?) {
  length = limb_length
    else fail Problem { message: "{owner} is on {place.limb}, but no limb has that name" }

  if place.mm > length {
    fail Problem {
      message: "{owner} is {place.mm} mm along {place.limb}, which is only {length} mm long",
    }
  }
}

pub spec fn Skeleton.is_at(self, spot: Spot, place: Place) -> Bool {
  spot.bone < @bones.size
    and @bones[spot.bone].limb.name == place.limb
    and spot.mm == place.mm <= @bones[spot.bone].limb.length_mm
}

pub spec fn Skeleton.has(self, place: Place) -> Bool {
  any bone in @bones {
    bone.limb.name == place.limb and place.mm <= bone.limb.length_mm
  }
}

// Fails unless the place is on the robot. `owner` names what's there, for the message.
pub fn Skeleton.locate(self, owner: Str, place: Place) -> Spot {
  claim if succeeds { @is_at(result, place) }
  claim succeeds == @has(place)

  bone = @positions.get(place.limb)
  check_place(owner, place, bone.map(at => @bones[at].limb.length_mm))
  Spot { bone: bone else panic("the place was checked"), mm: place.mm }
}

pub fn Skeleton.joint_name(self, joint: Size) -> Str {
  @bones[joint].limb.joint?.name else panic("the root has no joint")
}

// Whether taking this joint apart would leave the bone off the robot.
pub spec fn Skeleton.hangs_from(self, bone: Int, joint: Int) -> Bool {
  decreases bone
  claim if result { joint <= bone }

  if not 0 <= bone < @bones.size { return false }
  mount = @bones[bone].mount else return false
  bone == joint or @hangs_from(mount.bone, joint)
}

// Whether two spots are on opposite sides of a joint.
pub spec fn Skeleton.separates(self, joint: Int, a: Spot, b: Spot) -> Bool {
  @hangs_from(a.bone, joint) != @hangs_from(b.bone, joint)
}

// How far the way from the root to a spot runs along one bone.
spec fn Skeleton.run_along(self, bone: Int, spot: Spot) -> Int {
  decreases spot.bone
  claim if spot.bone < bone { result == 0 }

  if spot.bone == bone { return spot.mm }
  if spot.bone >= @bones.size { return 0 }
  mount = @bones[spot.bone].mount else return 0
  @run_along(bone, mount)
}

// The length of one bone that lies on the way from the root to one spot, but not to the other.
spec fn Skeleton.stretch(self, bone: Int, a: Spot, b: Spot) -> Int {
  (@run_along(bone, a) - @run_along(bone, b)).abs()
}

pub spec fn Skeleton.distance(self, a: Spot, b: Spot) -> Int {
  range_list(0, @bones.size).sum(bone => @stretch(bone, a, b))
}

// The slack that one joint adds to a cable between two spots.
spec fn Skeleton.slack_at(self, joint: Int, a: Spot, b: Spot) -> Int {
  if not 0 <= joint < @bones.size or not @separates(joint, a, b) { return 0 }
  @bones[joint].limb.joint?.slack_mm else 0
}

pub spec fn Skeleton.slack(self, a: Spot, b: Spot) -> Int {
  claim result >= 0

  range_list(0, @bones.size).sum(joint => @slack_at(joint, a, b))
}

// Returns the only way between two spots that stays on the limbs and never turns back.
pub fn Skeleton.route(self, from: Spot, to: Spot) -> Route {
  require from.bone < @bones.size and to.bone < @bones.size
  claim every joint: Size {
    result.joints.count_of(joint) == Int(@separates(joint, from, to))
  }

  claim result.slack_mm == @slack(from, to)
  claim result.length_mm == @distance(from, to) + @slack(from, to)

  // Both ends climb toward the root until they meet. A later bone is never above an earlier one,
  // so the later end is the one that has to climb.
  var start = from, end = to, length_mm = 0, slack_mm = 0
  var climbed = List<Size>(), descended = List<Size>()
  while start.bone != end.bone {
    invariant start.bone < @bones.size and end.bone < @bones.size
    invariant every joint: Size {
      climbed.count_of(joint) + descended.count_of(joint) + Int(@separates(joint, start, end))
        == Int(@separates(joint, from, to))
    }

    invariant length_mm + @distance(start, end) == @distance(from, to)
    invariant slack_mm + @slack(start, end) == @slack(from, to)

    if start.bone > end.bone {
      // The distance that's left shrinks by just the stretch that's climbed.
      proof climbing_shortens(self, start, end)
      proof climbing_passes_slack(self, start, end)
      climbed.push(start.bone)
      length_mm += start.mm
      slack_mm += @bones[start.bone].slack_mm()
      start = @bones[start.bone].mount else panic("only the first bone is the root")
    } else {
      proof climbing_shortens(self, end, start)
      proof climbing_passes_slack(self, end, start)
      descended.push(end.bone)
      length_mm += end.mm
      slack_mm += @bones[end.bone].slack_mm()
      end = @bones[end.bone].mount else panic("only the first bone is the root")
    }
  }

  proof distance_on_one_bone(self, start, end)
  length_mm += (start.mm - end.mm).abs() + slack_mm
  Route { joints: climbed + descended.reversed(), length_mm, slack_mm }
}

fn Bone.slack_mm(self) -> Millimeters { @limb.joint?.slack_mm else panic("the root has no joint") }

pub proof fn no_detour_is_shorter(skeleton: Skeleton, from: Spot, via: Spot, to: Spot) {
  claim 0 <= skeleton.distance(via, to)
  claim skeleton.distance(from, to) <= skeleton.distance(from, via) + skeleton.distance(via, to)
}

proof fn climbing_shortens(skeleton: Skeleton, later: Spot, earlier: Spot) {
  require earlier.bone < later.bone < skeleton.bones.size
  claim if skeleton.bones[later.bone].mount is some(mount) {
    skeleton.distance(later, earlier) == later.mm + skeleton.distance(mount, earlier)
      and skeleton.distance(earlier, later) == later.mm + skeleton.distance(earlier, mount)
  }

  mount = skeleton.bones[later.bone].mount else return
  bones = range_list(0, skeleton.bones.size)
  sum_differs_at(
    bones,
    later.bone,
    bone => skeleton.stretch(bone, later, earlier),
    bone => skeleton.stretch(bone, mount, earlier),
  )
  sum_differs_at(
    bones,
    later.bone,
    bone => skeleton.stretch(bone, earlier, later),
    bone => skeleton.stretch(bone, earlier, mount),
  )
}

proof fn climbing_passes_slack(skeleton: Skeleton, later: Spot, earlier: Spot) {
  require earlier.bone < later.bone < skeleton.bones.size

  spec bone = skeleton.bones[later.bone]
  claim if bone.mount is some(mount) and bone.limb.joint is some(joint) {
    skeleton.slack(later, earlier) == joint.slack_mm + skeleton.slack(mount, earlier)
      and skeleton.slack(earlier, later) == joint.slack_mm + skeleton.slack(earlier, mount)
  }

  mount = bone.mount else return
  joints = range_list(0, skeleton.bones.size)
  sum_differs_at(
    joints,
    later.bone,
    joint => skeleton.slack_at(joint, later, earlier),
    joint => skeleton.slack_at(joint, mount, earlier),
  )
  sum_differs_at(
    joints,
    later.bone,
    joint => skeleton.slack_at(joint, earlier, later),
    joint => skeleton.slack_at(joint, earlier, mount),
  )
}

proof fn distance_on_one_bone(skeleton: Skeleton, a: Spot, b: Spot) {
  require a.bone == b.bone < skeleton.bones.size
  claim skeleton.distance(a, b) == (a.mm - b.mm).abs()

  sum_differs_at(
    range_list(0, skeleton.bones.size),
    a.bone,
    bone => skeleton.stretch(bone, a, b),
    _ => 0,
  )
}
