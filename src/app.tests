import ./design { Device }
import ./robots { Sketch }

fn App.move_by(edit self, directions: [Direction]) {
  @pick_up()
  if not @is_carrying() { return }
  for direction in directions { @carry(direction) }
  @put_down()
}

fn App.order(self, chain: Size) -> Text {
  @harness.design.chains[chain].devices.map(device => device.name).join(" ")
}

fn on_first_device() -> App {
  var app = App.new(Design.humanoid())
  app.go(:right)
  app.go(:right)
  app
}

test "a device passes through other chains without disturbing them" {
  var app = on_first_device()
  app.move_by([:right, :down, :down])
  expect app.order(0) == "l-hip-roll l-hip-lift l-knee l-ankle"
  expect app.harness.design.chains[1] == Design.humanoid().chains[1]
  expect app.order(2) == "l-shoulder l-hip-yaw l-elbow l-grip r-shoulder r-elbow r-grip"
}

test "a move of several steps is undone and redone as one" {
  var app = on_first_device()
  app.move_by([:right, :down])
  moved = copy app.harness.design
  app.undo()
  expect app.harness.design == Design.humanoid() and app.cursor == on_first_device().cursor
  app.redo()
  expect app.harness.design == moved
}

test "a move that ends where it began leaves nothing to undo" {
  var app = on_first_device()
  app.move_by([:up, :left, :down, :up])
  app.undo()
  expect app.notice == "Nothing to undo."
}

test "a new move can't be overwritten by redoing an old one" {
  var app = on_first_device()
  app.move_by([:down])
  app.undo()
  app.move_by([:right])
  app.redo()
  expect app.notice == "Nothing to redo."
}

test "a deleted device can be brought back" {
  var app = on_first_device()
  app.delete()
  expect app.notice == "Deleted l-hip-yaw. Press u to undo."
  expect app.order(0) == "l-hip-roll l-hip-lift l-knee l-ankle"
  app.undo()
  expect app.harness.design == Design.humanoid()
}

test "a chain can be deleted only once it's empty" {
  var app = App.new(Design.humanoid())
  app.delete()
  expect app.notice == "Not deleted: left leg still has devices."

  app = on_first_device()
  for _ in 0..6 { app.delete() }
  expect app.harness.design.chains == Design.humanoid().chains[1..]
}

test "the last chain stays" {
  var robot = Design.humanoid()
  robot.chains = [Chain { ..robot.chains[0], devices: [] }]
  var app = App.new(robot)
  app.delete()
  expect app.notice == "Not deleted: a robot needs at least one chain."
}

type Step = go(Direction) | move(List<Direction>) | undo | redo

fn all_devices(robot: Design) -> List<Device> {
  robot.chains.flat_map(chain => chain.devices).sorted_by(device => device.name[..])
}

test "any moves keep every device, and can all be undone" (sketch: Sketch, steps: List<Step>) {
  robot = sketch.build()
  var app = App.new(robot)
  app.go(:right)
  app.go(:right)
  for step in steps {
    match step {
      :go(direction) => app.go(direction)
      :move(directions) => app.move_by(directions.first_items(6))
      :undo => app.undo()
      :redo => app.redo()
    }

    expect all_devices(app.harness.design) == all_devices(robot)
    expect app.warnings.value == warnings.find(app.harness.value)
  }

  for _ in steps { app.undo() }
  expect app.harness.design == robot
}
