// Moves, deletions, undo and redo by key, against a model of the history.
import system { FakeDisk }
import ./design { Design }
import ./desks { Desk }
import ./harness { Harness }
import ./robots { Sketch }
import ./wiring_list

with Fs, Disk, FileInfo, FileControl = FakeDisk.new()

// `ignored` is a key that would do something if no device were being carried.
type Nudge = up | down | left | right | ignored(u8)
type Ending = space | enter | escape
type Action = move(u8, List<Nudge>, Ending) | delete(u8) | undo | redo | save

// Every design that undo and redo can reach, and which of them is shown.
type Timeline { designs: List<Design>, now: Size = 0 }

fn Timeline.record(edit self, robot: Design) {
  if robot == @designs[@now] { return }
  @designs = @designs[..@now + 1] + [robot]
  @now += 1
}

// Carries a device by keys, and returns the design that should come of that.
fn Desk.carry(edit self, take before: Design, from: (Size, Size), nudges: [Nudge]) -> Design {
  var robot = before, chain: Int = from.0, at: Int = from.1, keys = " "
  device = robot.chains[chain].devices.remove(at)
  for nudge in nudges {
    match nudge {
      :up => {
        keys.add("k")
        chain -= 1
      }
      :down => {
        keys.add("j")
        chain += 1
      }
      :left => {
        keys.add("h")
        at -= 1
      }
      :right => {
        keys.add("l")
        at += 1
      }
      :ignored(choice) => keys.push("uUdeacsq\t?".bytes[choice % 10])
    }

    chain = chain.clamp(0, robot.chains.size - 1)
    at = at.clamp(0, robot.chains[chain].devices.size)
  }

  _ = @press(keys)
  robot.chains[chain].devices.insert(at, device)
  robot
}

test "moves, undo, redo and saves by key agree with a plain list of designs" (
  sketch: Sketch,
  actions: List<Action>,
) {
  var timeline = Timeline { designs: [sketch.build()] }, saved = sketch.build()
  var desk = Desk.new(sketch.build(), (80, 8))
  for action in actions.first_items(12) {
    var robot = copy timeline.designs[timeline.now]
    match action {
      :move(choice, nudges, ending) => if desk.find_device(choice) is some(from) {
        moved = desk.carry(robot, from, nudges.first_items(8))
        expect desk.app.harness.design == moved
        _ = desk.press(match ending {
          :space => " "
          :enter => "\r"
          :escape => "\x1b"
        })

        if ending is not :escape { timeline.record(moved) }
      }
      :delete(choice) => if desk.find_device(choice) is some((chain, at)) {
        _ = desk.press("d")
        _ = robot.chains[chain].devices.remove(at)
        timeline.record(robot)
      }
      :undo => {
        _ = desk.press("u")
        timeline.now = max(timeline.now - 1, 0)
      }
      :redo => {
        _ = desk.press("U")
        timeline.now = min(timeline.now + 1, timeline.designs.size - 1)
      }
      :save => {
        _ = desk.press("s")
        expect Design.from_json(Fs.files["robot.json"]) == robot
        expect Fs.files["list.csv"] == wiring_list.to_csv(Harness.new(robot))
        saved = robot
      }
    }

    shown = timeline.designs[timeline.now]
    expect desk.app.harness.design == shown
    expect desk.press("").contains("(unsaved changes)") == (shown != saved)
  }
}
