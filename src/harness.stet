// A design that has been checked, with all of its cables laid.
import ./bus
import ./cable { Cable }
import ./design { Design, Device, Name, Problem }
import ./groups
import ./skeleton { Skeleton, is_tree, lies_on }

// `cables` has one for each of the design's chains.
pub type Harness {
  pub readonly design: Design,
  pub readonly skeleton: Skeleton,
  pub readonly cables: List<Cable>,
  pub readonly split_groups: Set<Name>,
}
  claim is_buildable(@design) and @skeleton.is_made_of(@design.limbs)
  claim @cables.size == @design.chains.size > 0
  claim every at, laid in @cables { laid.is_laid_for(@skeleton, @design.chains[at]) }
  claim every group: Name {
    @split_groups.has(group) == groups.is_split(@design.chains, group)
  }

// Whether the limbs make one tree, everything is on one of them, and no name is given twice.
pub spec fn is_buildable(design: Design) -> Bool {
  design.chains.size > 0
    and is_tree(design.limbs)
    and (every chain in design.chains {
      lies_on(design.limbs, chain.controller)
        and every device in chain.devices { lies_on(design.limbs, device.place) }
    })
    and has_unique_names(design)
}

spec fn has_unique_names(design: Design) -> Bool {
  every name: Text {
    design.limbs.count(limb => limb.joint?.name == name) <= 1
      and design.chains.count(chain => chain.name == name) <= 1
      and design.chains.sum(chain => chain.devices.count(device => device.name == name)) <= 1
  }
}

pub fn Harness.new(take design: Design) -> Harness {
  claim succeeds == is_buildable(design)
  claim if succeeds { result.design == design }

  if design.chains.is_empty() { fail Problem { message: "a robot needs at least one chain" } }
  check_names(design)

  skeleton = Skeleton.new(design.limbs)
  var cables = List<Cable>()
  for chain in design.chains { cables.push(Cable.lay(skeleton, chain)) }
  split_groups = groups.split_groups(design.chains)
  Harness { design, skeleton, cables, split_groups }
}

fn check_names(design: Design) {
  claim succeeds == has_unique_names(design)

  joints: List<Text> = design.limbs.filter_map(limb => limb.joint?.name)
  chains: List<Text> = design.chains.map(chain => chain.name)
  devices: List<Text> = design.chains.flat_map(chain => chain.devices.map(device => device.name))
  prove every name: Text {
    joints.count_of(name) == design.limbs.count(limb => limb.joint?.name == name)
  }

  prove every name: Text {
    chains.count_of(name) == design.chains.count(chain => chain.name == name)
  }

  prove every name: Text {
    devices.count_of(name)
      == design.chains.sum(chain => chain.devices.count(device => device.name == name))
  }

  check_unique("joints", joints)
  check_unique("chains", chains)
  check_unique("devices", devices)
}

fn check_unique(kind: Str, names: [Text]) {
  claim succeeds == every name: Text { names.count_of(name) <= 1 }

  var seen = Set<Text>()
  for at, name in names {
    invariant every each: Text { names[..at].count_of(each) == Int(seen.has(each)) }

    if seen.has(name) { fail Problem { message: "two {kind} are named {name}" } }
    seen.add(name)
  }
}

// Every wire of every cable is counted each time that it goes through.
pub fn Harness.wires_through(self, joint: Size) -> Int {
  require joint < @skeleton.bones.size
  claim result == range_list(0, @cables.size).sum(chain => {
    @design.chains[chain].bus.wires * cable.crossings(@cables[chain].links, @skeleton, joint)
  })

  var wires = 0
  for at, laid in @cables { wires += @design.chains[at].bus.wires * laid.passes[joint] }
  wires
}

// Whether the device is apart from one that it must update together with.
pub fn Harness.is_apart_from_its_group(self, device: Device) -> Bool {
  claim result == device.groups.any(group => groups.is_split(@design.chains, group))

  device.groups.any(group => @split_groups.has(group))
}

// Two devices that share a group are never on different chains without a flag.
pub proof fn partners_apart_are_flagged(
  harness: Harness,
  a: Size,
  b: Size,
  one: Device,
  other: Device,
  group: Name,
) {
  require a != b, a < harness.design.chains.size, b < harness.design.chains.size
  require harness.design.chains[a].devices.has(one), harness.design.chains[b].devices.has(other)
  require one.groups.has(group), other.groups.has(group)
  claim harness.is_apart_from_its_group(one) and harness.is_apart_from_its_group(other)
}

// The lane, which asks about each device, and the panel and the list, which take them all at once,
// have the same devices go silent. And the link's current is the total of just those.
pub proof fn a_link_feeds_what_it_silences(harness: Harness, chain: Size, link: Size) {
  require chain < harness.cables.size and link < harness.cables[chain].links.size

  spec devices = harness.design.chains[chain].devices
  claim bus.beyond(devices, link)
    == range_list(0, devices.size).filter(at => bus.is_silenced(at, link)).map(at => devices[at])
  claim harness.cables[chain].links[link].amps.units
    == bus.beyond(devices, link).sum(device => device.amps.units)
}
