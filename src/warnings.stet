// What's wrong with a harness that could be built, but wouldn't do what the engineer asked.
import unicode
import ./design { Amps, Bus, Chain, Name }
import ./bus { Timing }
import ./cable { Cable }
import ./groups
import ./harness { Harness }
import ./units

pub fn is_too_slow(bus: Bus, timing: Timing?) -> Bool {
  bus.min_hz is some(wanted) and timing is some(pace) and pace.hz < wanted
}

pub fn is_overloaded(bus: Bus, current: Amps) -> Bool {
  bus.max_amps is some(limit) and current > limit
}

pub fn is_crowded(harness: Harness, joint: Size) -> Bool {
  harness.skeleton.bones[joint].limb.joint?.max_wires is some(limit)
    and harness.wires_through(joint) > limit
}

// Whether the chain updates as often as it needs to, and no link carries more than its rating.
spec fn is_within_limits(bus: Bus, cable: Cable) -> Bool {
  (if bus.min_hz is some(wanted) and cable.timing is some(pace) { pace.hz >= wanted })
    and if bus.max_amps is some(limit) {
      every link in cable.links { link.amps <= limit }
    }
}

spec fn has_room(harness: Harness, joint: Size) -> Bool {
  limit = harness.skeleton.bones[joint].limb.joint?.max_wires else return true
  harness.wires_through(joint) <= limit
}

spec fn has_no_look_alikes(chains: [Chain]) -> Bool {
  every one: Name, other: Name {
    if chains.any(chain => groups.has_member(chain.devices, one))
        and chains.any(chain => groups.has_member(chain.devices, other))
        and unicode.name_key(one) == unicode.name_key(other) {
      one == other
    }
  }
}

// Returns a sentence for each thing that's wrong.
pub fn find(harness: Harness) -> List<Text> {
  // The engineer is never told that all is well when it isn't.
  claim if result.is_empty() {
    (every group: Name { not groups.is_split(harness.design.chains, group) })
      and (every at, cable in harness.cables {
        is_within_limits(harness.design.chains[at].bus, cable)
      })
      and every joint in 0..harness.skeleton.bones.size { has_room(harness, joint) }
  }

  // Nor while two groups' names differ only in case or encoding.
  claim if result.is_empty() { has_no_look_alikes(harness.design.chains) }

  about_groups(harness) + about_chains(harness) + about_joints(harness)
}

fn about_groups(harness: Harness) -> List<Text> {
  claim if result.is_empty() {
    every group: Name { not harness.split_groups.has(group) }
  }

  claim if result.is_empty() { has_no_look_alikes(harness.design.chains) }

  members_of = groups.members(harness.design.chains)
  homes = groups.homes(harness.design.chains)
  var found = List<Text>()
  for group, members in members_of {
    invariant if found.is_empty() {
      every done, _ in members_of { _rest.has(done) or not harness.split_groups.has(done) }
    }

    if harness.split_groups.has(group) {
      found.push("Group {group} is split among chains: {homes[group].join(", ")}")
    }

    // A misspelled group would otherwise hide a split.
    if members is [only] {
      found.push("Group {group} has only {only} in it. Is it misspelled?")
    }
  }

  found + about_spellings(members_of)
}

fn about_spellings(members_of: Map<Name, List<Name>>) -> List<Text> {
  claim if result.is_empty() {
    every one: Name, other: Name {
      if members_of.has(one)
          and members_of.has(other)
          and unicode.name_key(one) == unicode.name_key(other) {
        one == other
      }
    }
  }

  var spellings = Map<Text, List<Name>>()
  for group, _ in members_of {
    invariant every done: Name {
      if members_of.has(done) and not _rest.has(done) {
        spellings.get(unicode.name_key(done)) is some(names) and names.has(done)
      }
    }

    spellings.get_or_insert(unicode.name_key(group), []).push(group)
  }

  var found = List<Text>()
  for _, names in spellings {
    invariant if found.is_empty() {
      every key, done in spellings { _rest.has(key) or done.size < 2 }
    }

    if names.size < 2 { continue }

    // Two encodings look the same on the screen, so this names a device that has each.
    examples = names.map(group => members_of[group][0])
    found.push(
      "Groups {names.join(", ")} differ only in case or encoding (see {examples.join(", ")})"
    )
  }

  found
}

fn about_chains(harness: Harness) -> List<Text> {
  claim result.is_empty()
    == every at, cable in harness.cables { is_within_limits(harness.design.chains[at].bus, cable) }

  var found = List<Text>()
  for at, chain in harness.design.chains {
    cable = harness.cables[at]
    if is_too_slow(chain.bus, cable.timing) and chain.bus.min_hz is some(wanted) {
      found.push("Chain {chain.name} updates at {units.rate(cable.timing)}, and needs {wanted} Hz")
    }

    // No link carries more than the first.
    first = cable.links.first() else continue
    if is_overloaded(chain.bus, first.amps) and chain.bus.max_amps is some(limit) {
      found.push(
        "Chain {chain.name} draws {units.amps(first.amps)}, and is rated for {units.amps(limit)}"
      )
    }
  }

  found
}

fn about_joints(harness: Harness) -> List<Text> {
  claim result.is_empty()
    == every joint in 0..harness.skeleton.bones.size { has_room(harness, joint) }

  var found = List<Text>()
  for at, bone in harness.skeleton.bones {
    joint = bone.limb.joint else continue
    if is_crowded(harness, at) and joint.max_wires is some(limit) {
      found.push(
        "Joint {joint.name} has {harness.wires_through(at).with_noun("wire", "wires")}, and room for {limit}"
      )
    }
  }

  found
}
