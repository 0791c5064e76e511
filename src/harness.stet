// A design that has been checked, with all of its cables laid.
import ./cable { Cable }
import ./design { Design, Problem }
import ./skeleton { Skeleton }

// `cables` has one for each of the design's chains.
pub type Harness {
  pub readonly design: Design,
  pub readonly skeleton: Skeleton,
  pub readonly cables: List<Cable>,
}
  claim @cables.size == @design.chains.size > 0
  claim every at, laid in @cables { laid.is_laid_for(@skeleton, @design.chains[at]) }

// Fails if the design doesn't describe a robot that could be built.
pub fn Harness.new(take design: Design) -> Harness {
  claim if succeeds { result.design == design }

  if design.chains.is_empty() { fail Problem { message: "a robot needs at least one chain" } }
  check_unique("joints", design.limbs.filter_map(limb => limb.joint?.name))
  check_unique("chains", design.chains.map(chain => chain.name))
  check_unique("devices", design.chains.flat_map(chain => chain.devices.map(device => device.name)))

  skeleton = Skeleton.new(design.limbs)
  var cables = List<Cable>()
  for chain in design.chains { cables.push(Cable.lay(skeleton, chain)) }
  Harness { design, skeleton, cables }
}

fn check_unique(kind: Str, names: [Text]) {
  var seen = Set<Text>()
  for name in names {
    if seen.has(name) { fail Problem { message: "two {kind} are named {name}" } }
    seen.add(name)
  }
}

// Every wire of every cable is counted each time that it goes through.
pub fn Harness.wires_through(self, joint: Size) -> Int {
  require joint < @skeleton.bones.size
  claim result == range_list(0, @cables.size).sum(chain => {
    @design.chains[chain].bus.wires * cable.crossings(@cables[chain].links, @skeleton, joint)
  })

  var wires = 0
  for at, laid in @cables { wires += @design.chains[at].bus.wires * laid.passes[joint] }
  wires
}
