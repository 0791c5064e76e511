// Devices that must update together.
import unicode
import ./design { Chain, Device, Name }

pub spec fn has_member(devices: [Device], group: Name) -> Bool {
  devices.any(device => device.groups.has(group))
}

// Whether the group has members on more than one chain.
pub spec fn is_split(chains: [Chain], group: Name) -> Bool {
  chains.count(chain => has_member(chain.devices, group)) > 1
}

// Returns the groups that any of these devices is in.
pub fn groups_of(devices: [Device]) -> Set<Name> {
  claim every group: Name { result.has(group) == has_member(devices, group) }

  var groups = Set<Name>()
  for device in devices { groups.extend(device.groups) }

  groups
}

pub fn split_groups(chains: [Chain]) -> Set<Name> {
  claim every group: Name { result.has(group) == is_split(chains, group) }

  var seen = Set<Name>(), split = Set<Name>()
  for at, chain in chains {
    invariant every group: Name {
      seen.has(group) == (chains[..at].count(each => has_member(each.devices, group)) > 0)
        and split.has(group) == is_split(chains[..at], group)
    }

    groups = groups_of(chain.devices)
    split.add_all(groups.intersection(seen))
    seen.add_all(groups)
  }

  split
}

// Returns the names of each group's devices.
pub fn members(chains: [Chain]) -> Map<Name, List<Name>> {
  claim every group: Name {
    result.has(group) == chains.any(chain => has_member(chain.devices, group))
  }

  var names = Map<Name, List<Name>>()
  for chain in chains {
    for device in chain.devices {
      for group in Set.of(device.groups) { names.get_or_insert(group, []).push(device.name) }
    }
  }

  names
}

// Returns the names of the chains that each group is on.
pub fn homes(chains: [Chain]) -> Map<Name, List<Name>> {
  var names = Map<Name, List<Name>>()
  for chain in chains {
    for group in groups_of(chain.devices) { names.get_or_insert(group, []).push(chain.name) }
  }

  names
}

// What names that differ only in case, spacing, invisible characters or encoding have in common.
pub fn likeness(name: Str) -> Text {
  // These go first, since one could stand between a letter and its accent.
  var visible = ""
  for char in name.chars {
    if not char.is_space() and not unicode.is_default_ignorable(char) { visible.push_char(char) }
  }

  unicode.name_key(visible)
}

pub spec fn has_no_look_alikes(chains: [Chain]) -> Bool {
  every one: Name, other: Name {
    if chains.any(chain => has_member(chain.devices, one))
        and chains.any(chain => has_member(chain.devices, other))
        and likeness(one) == likeness(other) {
      one == other
    }
  }
}
