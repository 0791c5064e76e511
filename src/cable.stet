// One chain's cable, laid along the skeleton.
import ./bus { Timing }
import ./design { Amps, Chain, Positive }
import ./power { Power }
import ./skeleton { Route, Skeleton, Spot, no_detour_is_shorter }

// The stretch of cable that leads to one device, from the device before it or from the controller.
// On a chain with a step, `fit_mm` is the length of the ready-made cable to fit there.
pub data Link { from: Spot, to: Spot, route: Route, amps: Amps, fit_mm: Int? }

// `passes` says how many times the cable goes through each joint.
pub data Cable { links: List<Link>, passes: List<Int>, timing: Timing?, power: Power? }

// Whether the links join the controller to each device in turn.
pub spec fn visits_in_order(links: [Link], skeleton: Skeleton, chain: Chain) -> Bool {
  links.size <= chain.devices.size and every at, link in links {
    skeleton.is_at(link.to, chain.devices[at].place)
      and if at == 0 {
        skeleton.is_at(link.from, chain.controller)
      } else {
        link.from == links[at - 1].to
      }
  }
}

// The number of links whose ends are on opposite sides of a joint.
pub spec fn crossings(links: [Link], skeleton: Skeleton, joint: Int) -> Int {
  links.count(link => skeleton.separates(joint, link.from, link.to))
}

// Whether a link is as long as the way between its ends and the slack on that way, and lists just
// the joints on it.
pub spec fn Link.follows(self, skeleton: Skeleton) -> Bool {
  @route.slack_mm == skeleton.slack(@from, @to)
    and @route.length_mm == skeleton.distance(@from, @to) + skeleton.slack(@from, @to)
    and every joint: Size {
      @route.joints.count_of(joint) == Int(skeleton.separates(joint, @from, @to))
    }
}

// Whether a link has a cable to fit just if there's a step. It's one or more whole steps, it
// reaches, and with a step less it either wouldn't reach or would be no cable at all.
pub spec fn Link.is_fitted(self, step_mm: Positive?) -> Bool {
  step = step_mm else return @fit_mm is none
  @fit_mm is some(fit)
    and fit >= step
    and fit % step == 0
    and fit >= @route.length_mm
    and (fit - step < @route.length_mm or fit == step)
}

// Whether this is the right cable for the chain.
pub spec fn Cable.is_laid_for(self, skeleton: Skeleton, chain: Chain) -> Bool {
  @links.size == chain.devices.size
    and visits_in_order(@links, skeleton, chain)
    and (every link in @links { link.follows(skeleton) and link.is_fitted(chain.bus.step_mm) })
    and (every at, link in @links {
      link.amps.units == chain.devices[at..].sum(device => device.amps.units)
    })
    and bus.is_pace_of(@timing, chain.bus, chain.devices)
    and power.is_power_of(@power, chain, @links)
    and @passes.size == skeleton.bones.size
    and every joint, count in @passes { count == crossings(@links, skeleton, joint) }
}

// Fails if the controller or a device isn't on the robot.
pub fn Cable.lay(skeleton: Skeleton, chain: Chain) -> Cable {
  claim if succeeds { result.is_laid_for(skeleton, chain) }
  claim succeeds
    == (skeleton.has(chain.controller)
      and every device in chain.devices { skeleton.has(device.place) })

  currents = bus.link_currents(chain.devices)
  var from = skeleton.locate("the controller of {chain.name}", chain.controller)
  var links = List<Link>(), passes = List.filled(skeleton.bones.size, 0)
  for at, device in chain.devices {
    invariant if at == 0 {
      skeleton.is_at(from, chain.controller)
    } else {
      from == links[at - 1].to
    }

    invariant every joint, count in passes { count == crossings(links, skeleton, joint) }

    to = skeleton.locate(device.name, device.place)
    route = skeleton.route(from, to)
    count_passes(edit passes, route.joints)
    fit_mm = chain.bus.step_mm.map(step => cable_to_fit(route.length_mm, step))
    links.push(Link { from, to, route, amps: currents[at], fit_mm })
    from = to
  }

  Cable {
    links,
    passes,
    timing: bus.timing(chain.bus, chain.devices),
    power: power.feed(chain, links),
  }
}

// A link of 0 mm still needs a cable.
fn cable_to_fit(length_mm: Int, step_mm: Positive) -> Int { max(length_mm, 1).round_up(step_mm) }

fn count_passes(edit passes: [Int], joints: [Size]) {
  claim every joint, count in passes { count == (old passes)[joint] + joints.count_of(joint) }

  for joint in joints { passes[joint] += 1 }
}

pub fn Cable.length_mm(self) -> Int { @links.sum(link => link.route.length_mm) }

// The whole chain's current. The first link carries all of it, and no other carries more.
pub fn Cable.draw(self) -> Amps { @links.first()?.amps else 0 }

// The length that's really there. A cable to fit goes in whole, with its spare coiled.
pub fn Link.fitted_mm(self) -> Int { @fit_mm else @route.length_mm }

pub fn Cable.fitted_mm(self) -> Int { @links.sum(link => link.fitted_mm()) }

// The length on a lane is the way along the limbs from the controller to each device in turn, and
// the slack on that way.
pub proof fn length_follows_the_skeleton(cable: Cable, skeleton: Skeleton, chain: Chain) {
  require cable.is_laid_for(skeleton, chain)
  claim cable.length_mm() == cable.links.sum(
    link => skeleton.distance(link.from, link.to) + skeleton.slack(link.from, link.to)
  )

  // However it wanders, it's never too short to reach one of its devices.
  claim every link in cable.links {
    cable.length_mm() >= skeleton.distance(cable.links[0].from, link.to)
  }

  sum_le(cable.links, link => skeleton.distance(link.from, link.to), link => link.route.length_mm)
  if cable.links.size > 0 { reaches_every_device(cable.links, skeleton) }
}

// The engineer never orders a cable that won't reach, or a longer one when `steps` steps would do.
pub proof fn the_shortest_that_reaches_is_fitted(
  cable: Cable,
  skeleton: Skeleton,
  chain: Chain,
  at: Size,
  step_mm: Positive,
  steps: Int,
) {
  require cable.is_laid_for(skeleton, chain), at < cable.links.size, chain.bus.step_mm == step_mm

  spec link = cable.links[at]
  spec needed = skeleton.distance(link.from, link.to) + skeleton.slack(link.from, link.to)
  claim link.fit_mm is some(fit)
    and fit >= needed
    and if steps >= 1 and steps * step_mm >= needed { fit <= steps * step_mm }
}

// The total that's ordered is that of the cables to fit, and is never less than the lane's length.
// With no step, each link is just as long as its route, so no voltage is affected.
pub proof fn the_total_covers_the_lane(cable: Cable, skeleton: Skeleton, chain: Chain) {
  require cable.is_laid_for(skeleton, chain)
  claim cable.fitted_mm() >= cable.length_mm()
  claim if chain.bus.step_mm is none {
    every link in cable.links {
      link.fit_mm is none and link.fitted_mm() == link.route.length_mm
    }
  } else {
    cable.fitted_mm() == cable.links.sum(link => link.fit_mm else 0)
  }
}

proof fn reaches_every_device(links: [Link], skeleton: Skeleton) {
  require links.size > 0, every at in 1..links.size { links[at].from == links[at - 1].to }
  decreases links.size
  claim every link in links {
    skeleton.distance(links[0].from, link.to)
      <= links.sum(each => skeleton.distance(each.from, each.to))
  }

  last = links[links.size - 1]
  no_detour_is_shorter(skeleton, links[0].from, last.from, last.to)
  if links.size > 1 { reaches_every_device(links[..links.size - 1], skeleton) }
}

// No device is reached by magic: a cable goes through every joint between its start and any of its
// devices. And it can't come back for free: if it ends on the side where it began, each pass out
// has a pass back.
pub proof fn no_pass_is_missed(links: [Link], skeleton: Skeleton, joint: Int) {
  require links.size > 0, every at in 1..links.size { links[at].from == links[at - 1].to }
  decreases links.size

  spec passes = crossings(links, skeleton, joint)
  claim every link in links {
    if skeleton.separates(joint, links[0].from, link.to) { passes >= 1 }
  }

  claim passes % 2 == Int(skeleton.separates(joint, links[0].from, links[links.size - 1].to))

  if links.size > 1 { no_pass_is_missed(links[..links.size - 1], skeleton, joint) }
}
