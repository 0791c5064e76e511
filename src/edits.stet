// Changes to a design that reach beyond one record. `Harness.new` checks what comes of them.
import ./design { Design, Limb, Place, Problem }

// Calls `visit` with each joint's, controller's and device's name and place.
fn each_place(edit robot: Design, visit: fn(Str, edit Place)) {
  for edit limb in robot.limbs {
    if edit limb.joint is some(joint) { visit(joint.name, edit joint.place) }
  }

  for edit chain in robot.chains {
    visit("the controller of {chain.name}", edit chain.controller)
    for edit device in chain.devices { visit(device.name, edit device.place) }
  }
}

fn position(robot: Design, name: Str) -> Size {
  robot.limbs.find_where(limb => limb.name == name) else panic("the limb is in the design")
}

// What's on the limb stays on it under its new name, and what's at its far end stays at that end.
pub fn replace_limb(edit robot: Design, name: Str, limb: Limb) {
  at = position(robot, name)
  old_length = robot.limbs[at].length_mm
  robot.limbs[at] = limb
  each_place(edit robot, (_, edit place) => if place.limb == name {
    place.limb = limb.name
    if place.mm == old_length > 0 { place.mm = limb.length_mm }
  })
}

// Fails if anything is on the limb.
pub fn remove_limb(edit robot: Design, name: Str) {
  var occupant: Text? = none
  each_place(edit robot, (owner, edit place) => if place.limb == name { occupant = owner })
  if occupant is some(owner) { fail Problem { message: "{owner} is still on {name}" } }

  _ = robot.limbs.remove(position(robot, name))
}

// Fails if the chain has devices, which would be lost with it.
pub fn remove_chain(edit robot: Design, chain: Size) {
  if not robot.chains[chain].devices.is_empty() {
    fail Problem { message: "{robot.chains[chain].name} still has devices" }
  }

  _ = robot.chains.remove(chain)
}
