import ./cursor { Direction }
import ./design { Design, Device }
import ./robots { Sketch }

fn after_going(robot: Design, page: app.Page, directions: [Direction]) -> App {
  var state = App.new(robot)
  state.page = page
  for direction in directions { state.go(direction) }
  state
}

// Types a name, and any other field that starts blank, and applies the form.
fn App.submit_as(edit self, name: Str, take opened: Draft) {
  var draft = opened
  draft.form.values[:called] = name
  for field in [form.Field.joint, :bytes, :amps] {
    if draft.form.values.get(field) == "" { draft.form.values[field] = "7" }
  }

  submit(edit self, draft)
}

// A form lists each group once.
fn named(name: Name, device: Device) -> Device {
  Device { ..device, name, groups: Set.of(device.groups).keys() }
}

test "an edit changes the selected chain or device, and nothing else" (
  sketch: Sketch,
  directions: List<Direction>,
) {
  var robot = sketch.build(), state = after_going(robot, :chains, directions)
  edit chain = robot.chains[state.cursor.chain]
  if state.cursor.item is :device(at) {
    chain.devices[at] = named("new", chain.devices[at])
  } else {
    chain.name = "new"
  }

  state.submit_as("new", edit_selection(state))
  expect state.harness.design == robot
}

test "a new device goes just after the selection, and changes nothing else" (
  sketch: Sketch,
  directions: List<Direction>,
) {
  var robot = sketch.build(), state = after_going(robot, :chains, directions)
  edit chain = robot.chains[state.cursor.chain]
  count_before = match state.cursor.item {
    :controller => 0
    :link(at) => at
    :device(at) => at + 1
  }

  first = Device { name: "new", place: chain.controller, bytes: 7, amps: 7 }
  added = named("new", chain.devices[..count_before].last() else first)
  chain.devices.insert(count_before, added)

  state.submit_as("new", add_device(state))
  expect state.harness.design == robot
}

test "a new chain goes below the selected one, and deleting it deletes nothing else" (
  sketch: Sketch,
  directions: List<Direction>,
) {
  var robot = sketch.build(), state = after_going(robot, :chains, directions)
  robot.chains.insert(state.cursor.chain + 1, Chain { ..state.chain(), name: "new", devices: [] })

  state.submit_as("new", add_chain(state))
  expect state.harness.design == robot
  state.delete()
  expect state.harness.design == sketch.build()
}

test "a limb can be renamed, and another added to it and deleted, and nothing else changes" (
  sketch: Sketch,
  directions: List<Direction>,
) {
  var state = after_going(sketch.build(), :skeleton, directions)
  json = sketch.build().to_json().replace("\"{state.limb().name}\"", "\"new\"")
  renamed = Design.from_json(json)
  state.submit_as("new", edit_selection(state))
  expect state.harness.design == renamed

  length_mm = state.limb().length_mm
  joint = Joint { name: "7", place: Place { limb: "new", mm: length_mm } }
  state.submit_as("tip", add_limb(state))
  expect state.harness.design
    == Design { ..renamed, limbs: renamed.limbs + [Limb { name: "tip", length_mm, joint }] }

  state.delete()
  expect state.harness.design == renamed
}
