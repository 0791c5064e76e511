// These tests run the real main on a fake terminal. Time is simulated, so waiting takes no time.
import sockets { FakeSignals }
import system { FakeDisk, FakeEnv, FakeLog, FakeStdin, FakeStdout }
import tasks
import unix { FakeTerminal }
import ./harness { Harness }
import ./keystrokes { a_move, delete_hip, down, mend_knee }
import ./robots { with_knee_mended }
import ./wiring_list

with Env = FakeEnv { vars: Map(), arguments: ["robot.json"] },
  Fs, Disk, FileInfo, FileControl = FakeDisk.new(),
  Log = FakeLog.new(),
  Signals = FakeSignals.new(),
  Stdin = FakeStdin { input: [], stays_open: true },
  Stdout, Console = FakeStdout.new(),
  Terminal = FakeTerminal.new()

test "q quits, and the terminal is put back" {
  // If the q were lost, the program would rightly keep running.
  run_as_written()
  Stdin.after(2s, "q")
  expect main() == 0 and Terminal.mode is :normal
  expect Stdout.out.contains("l-hip-yaw")
}

test "Ctrl-C isn't a success" {
  run_as_written()
  Stdin.after(1s, "\x03")
  expect main() == 130
}

test "the terminal is put back after SIGTERM" {
  run_as_written()  // If the signal were lost, the program would rightly keep running.
  Signals.after(1s, :term)
  _ = main()
  expect Terminal.mode is :normal and Signals.exit_signal == :term
}

test "it says so if there's no terminal" {
  Terminal.attached = false
  expect main() == 1 and Log.lines.any(line => line.contains("can't use the terminal"))
}

test "a file that isn't a robot is refused, and left alone" {
  run_as_written()
  Fs.files["robot.json"] = copy `{"limbs": []}`.bytes
  expect main() == 1 and Fs.files["robot.json"] == `{"limbs": []}`
  expect Log.lines == [`wiring: robot.json: line 1: "chains": is needed`]
}

// Each row is some of the sample's file, what to put in its place, and part of the refusal.
const bad_fields: List<(Text, Text, Text)> = [
  (`"max_wires":16`, `"slack_mm":-1`, "slack_mm"),
  (`"max_wires":16`, `"slack_mm":1.5`, "slack_mm"),
  (`"wires":4`, `"wires":4,"volts":24,"awg":19`, "must be an even number from 10 to 28"),
  (`"wires":4`, `"wires":4,"volts":24,"awg":8`, "must be an even number from 10 to 28"),
  (`"wires":4`, `"wires":4,"volts":24,"awg":30`, "must be an even number from 10 to 28"),
  (`"wires":4`, `"wires":4,"awg":18`, "awg needs volts"),
  (`"wires":4`, `"wires":4,"volts":0`, "bus.volts"),
  (`"wires":4`, `"wires":4,"volts":12.345`, "bus.volts"),
  (`"wires":4`, `"wires":1,"volts":24`, "volts needs at least 2 wires"),
  (`"bytes":36`, `"bytes":36,"min_volts":6,"max_volts":5`, "min_volts can't be above max_volts"),
  (`"bytes":36`, `"bytes":36,"min_volts":0`, "min_volts"),
  (`"bytes":36`, `"bytes":36,"max_volts":5.001`, "max_volts"),
  (`"wires":4`, `"wires":4,"step_mm":0`, "bus.step_mm"),
  (`"wires":4`, `"wires":4,"step_mm":-50`, "bus.step_mm"),
  (`"wires":4`, `"wires":4,"step_mm":12.5`, "bus.step_mm"),
  (`"wires":4`, `"wires":4,"step_mm":1000001`, "bus.step_mm"),
]

test "a file with a bad slack, supply, limit or step is refused, and left alone" {
  run_as_written()
  (good, bad, reason) = bad_fields[each(0..bad_fields.size)]
  source = Design.humanoid().to_json().replace(good, bad)
  Fs.files["robot.json"] = copy source.bytes
  expect main() == 1 and Fs.files["robot.json"] == source
  expect Log.lines is [line] and line.contains(reason)
}

// What `a_move` makes of the sample.
fn after_the_move() -> Design {
  var robot = Design.humanoid()
  robot.chains[0].devices.swap(0, 1)
  robot
}

fn run_with_keys(keys: Str) -> u8 {
  run_as_written()
  Stdin.after(1s, keys)
  main()
}

test "a save writes the robot and its list, and the next run carries on from them" {
  expect run_with_keys("{a_move}sq") == 0
  expect Design.from_json(Fs.files["robot.json"]) == after_the_move()
  expect Fs.files["robot-wiring.csv"] == wiring_list.to_csv(Harness.new(after_the_move()))

  expect run_with_keys("{a_move}qs") == 0
  expect Design.from_json(Fs.files["robot.json"]) == Design.humanoid()
}

test "a list that's kept on the way out is named once the screen has gone" {
  notes = wiring_list.to_csv(Harness.new(Design.humanoid())) + "crimped"
  Fs.files["robot-wiring.csv"] = copy notes.bytes
  expect run_with_keys("{a_move}qsk") == 0 and Fs.files["robot-wiring-kept-1.csv"] == notes
  expect Log.lines == ["wiring: the old list is in robot-wiring-kept-1.csv"]
}

test "a new file isn't made by quitting, even after a deletion that was refused" {
  Env.arguments = ["new.json", "--bare"]
  expect run_with_keys("\tdq\x03") == 0 and Fs.files.is_empty() and Log.lines.is_empty()
}

test "discarding writes nothing" {
  expect run_with_keys("{a_move}qd") == 0 and Fs.files.is_empty()
}

test "q and c keep the work if the robot's folder is missing" {
  Env.arguments = ["nope/r.json"]
  expect run_with_keys("{mend_knee}qc\x03") == 0  // Ctrl-C would end a run that hadn't quit.
  expect Log.lines == ["wiring: your unsaved changes are in r-unsaved-1.json"]
  expect Fs.files.keys() == ["r-unsaved-1.json"] and Terminal.mode is :normal
  expect Design.from_json(Fs.files["r-unsaved-1.json"]) == with_knee_mended()
}

test "the list can go elsewhere, but not over the robot" {
  Env.arguments = ["robot.json", "--list", each("links.csv", "robot.json")]
  expect run_with_keys("sq") == 0
  expect Design.from_json(Fs.files["robot.json"]) == Design.humanoid()
  expect Fs.files.has("links.csv") == (Env.arguments[2] == "links.csv")
}

test "Ctrl-C keeps unsaved changes in a file that's new" {
  Fs.files["robot-unsaved-1.json"] = copy "earlier".bytes
  expect run_with_keys("{a_move}\x03") == 130
  expect Design.from_json(Fs.files["robot-unsaved-2.json"]) == after_the_move()
  expect Fs.files["robot-unsaved-1.json"] == "earlier" and not Fs.files.has("robot.json")
}

// Runs on the sample as r.json. Between the two runs of keys, someone else changes a file.
fn run_with_change(earlier: Str, change: fn(), later: Str) -> u8 {
  run_as_written()
  Env.arguments = ["r.json"]
  io.save("r.json", Design.humanoid().to_json())
  Stdin.after(1s, earlier)
  Stdin.after(3s, later)
  (_, exit_code) = tasks.all(
    () => {
      _ = tasks.sleep(2s)
      change()
    },
    () => main(),
  )

  exit_code
}

test "only the copy that's made on the way out is named once the screen has gone" {
  expect run_with_change(delete_hip, () => io.save("r.json", "theirs"), "qscqc\x03") == 0
  expect Log.lines == ["wiring: your unsaved changes are in r-unsaved-2.json"]
  expect Fs.files["r.json"] == "theirs"
  expect Fs.files.keys().sorted() == ["r-unsaved-1.json", "r-unsaved-2.json", "r.json"]
}

test "Ctrl-C copies a robot that was saved without its list" {
  noted = wiring_list.to_csv(Harness.new(Design.humanoid())) + "crimped\r\n"
  expect run_with_change(
    "s{delete_hip}",
    () => io.append_lines("r-wiring.csv", "crimped\r\n"),
    "s\x1b\x03",
  ) == 130
  expect not io.read_text("r.json").contains("l-hip-yaw")
  expect Fs.files["r-unsaved-1.json"] == Fs.files["r.json"] and Fs.files["r-wiring.csv"] == noted
}

test "a hangup keeps unsaved changes too" {
  Signals.after(2s, :hup)
  _ = run_with_keys(a_move)
  expect Design.from_json(Fs.files["robot-unsaved-1.json"]) == after_the_move()
}

test "unsaved changes are printed if the disk is full" {
  Fs.free_bytes = 0
  expect run_with_keys("{a_move}\x03") == 130 and Stdout.out.contains(after_the_move().to_json())
}

test "a robot can be described from nothing, with keys alone" {
  Env.arguments = ["robot.json", "--bare"]
  add_arm = "\taarm{down}{down}shoulder\r\t\t"
  add_motor = "amotor{down}\x15arm{down}\x1540{down}10{down}1.5\r"
  expect run_with_keys("{add_arm}{add_motor}sq") == 0
  expect io.read_text("robot-wiring.csv").lines()[1]
    == "main,1,controller,motor,540,4,1.500,shoulder,1,12500,"
}

test "--bare never replaces a robot that exists" {
  Fs.files["robot.json"] = after_the_move().to_json().into_bytes()
  Env.arguments = ["robot.json", "--bare"]
  expect run_with_keys("sq") == 0 and Design.from_json(Fs.files["robot.json"]) == after_the_move()
}
