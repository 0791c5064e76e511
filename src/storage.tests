import system { FakeDisk }
import tasks
import ./desks { robot_files }

with Fs, Disk, FileInfo, FileControl = FakeDisk.new()

fn with_chains(count: Size) -> Harness {
  var robot = Design.humanoid()
  robot.chains.truncate(count)
  Harness.new(robot)
}

expect stem_of("a/b.c/atlas.json") == "atlas" and stem_of("atlas") == "atlas"

test "a power cut leaves each file whole, and a save that finished is kept" {
  files = robot_files()
  (earlier, later) = (with_chains(1), with_chains(2))
  var known = files.read(), own = OwnLists { opened: Frozen.of(earlier) }, is_finished = true
  files.save(earlier, edit known, edit own)

  Disk.power_loss_after = each(0..20)
  files.save(later, edit known, edit own) catch _ { is_finished = false }
  Disk.restart(each(0..4))

  (robot, list) = (Design.from_json(io.read("robot.json")), io.read_text("list.csv"))
  expect robot == later.design or (robot == earlier.design and not is_finished)
  expect list == wiring_list.to_csv(later)
    or (list == wiring_list.to_csv(earlier) and not is_finished)
}

test "of two runs that save at the same time, one wins and the other is told" {
  files = robot_files()
  opened = files.read()
  outcomes = simulate(only: [], () => tasks.map([1, 2], count => {
    var known = copy opened, own = OwnLists { opened: Frozen.of(with_chains(count)) }
    files.save(with_chains(count), edit known, edit own) catch ChangedOnDisk(_) { return false }
    true
  }))

  expect outcomes.count(has_won => has_won) == 1
  winner = with_chains(if outcomes[0] { 1 } else { 2 })
  expect Design.from_json(io.read("robot.json")) == winner.design
  expect io.read_text("list.csv") == wiring_list.to_csv(winner)
}

test "a copy of the list doesn't allow for notes that were added after it" {
  files = robot_files()
  var own = OwnLists { opened: Frozen.of(with_chains(1)) }
  theirs = wiring_list.to_csv(with_chains(2))
  io.save("list.csv", theirs)
  (_, copied) = files.copy_list() else panic("there's a list to copy")
  io.save("list.csv", "{theirs}crimped")
  expect files.save_list(with_chains(1), edit own, :kept(copied)) fails ListTrouble.changed
  expect io.read_text("list.csv") == "{theirs}crimped"
}

test "of two robots that are saved to one list at the same time, one wins and the other is told" {
  outcomes = simulate(only: [], () => tasks.map([1, 2], count => {
    files = Files { ..robot_files(), robot: "robot{count}.json" }
    var known = files.read(), own = OwnLists { opened: Frozen.of(with_chains(count)) }
    files.save(with_chains(count), edit known, edit own) catch ListTrouble.changed { return false }
    true
  }))

  expect outcomes.count(has_won => has_won) == 1
  expect io.read_text("list.csv")
    == wiring_list.to_csv(with_chains(if outcomes[0] { 1 } else { 2 }))
}
