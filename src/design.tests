const small = """
  \{"limbs": [\{"name": "body", "length_mm": 100}],
   "chains": [\{"name": "main", "controller": \{"limb": "body", "mm": 0},
     "bus": \{"kbit_per_s": 1000, "wires": 4},
     "devices": [\{"name": "imu", "place": \{"limb": "body", "mm": 5}, "bytes": 6, "amps": 0.25}]}]}
  """

fn refusal(source: Str) -> Text {
  _ = Design.from_json(source) catch problem { return problem.message }
  "accepted"
}

test "a description is read, and what it leaves out takes its default" {
  chain = Design.from_json(small).chains[0]
  expect chain.bus
    == Bus { kbit_per_s: 1000, bits_per_byte: 8, overhead_bits: 0, gap_us: 0, wires: 4 }
  expect chain.devices
    == [Device { name: "imu", place: Place { limb: "body", mm: 5 }, bytes: 6, amps: 0.25 }]
}

test "a refusal says which field is wrong" {
  expect refusal(small.replace("0.25", "-1")).contains("chains[0].devices[0].amps")
  expect refusal(small.replace("0.25", "0.0001")).contains("chains[0].devices[0].amps")
  expect refusal(small.replace("1000", "0")).contains("chains[0].bus.kbit_per_s")
  expect refusal(small.replace("imu", " ")).contains("can't be blank")
  expect refusal(small.replace(`"bytes"`, `"group": ["a"], "bytes"`)).contains("group")
}

test "a refusal says which line to look at" {
  expect refusal(small.replace("1000,", "1000,,")).starts_with("line 3: ")
  expect refusal(small.replace("0.25", "-1")).starts_with("line 4: ")
}

test "a name is safe to show, and to list with commas" {
  expect is_name("left knee") and is_name("膝")
  expect not is_name(each("", " a", "a ", "a,b", "a\nb", "\x1b[2J"))
}

test "the sample humanoid can be read" {
  expect Design.humanoid().chains.sum(chain => chain.devices.size) == 22
}

test "any design reads back as it was written" (robot: Design) {
  expect Design.from_json(robot.to_json()) == robot
}

test "each device is written on a line of its own" {
  expect Design.from_json(small)
    .to_json()
    .lines()
    .has(`        {"name":"imu","place":{"limb":"body","mm":5},"bytes":6,"amps":0.250,"groups":[]}`)
}

test "a joint with no slack is written without that field" {
  expect Design.humanoid()
    .to_json()
    .contains(`{"name":"r-knee","place":{"limb":"r-thigh","mm":400},"max_wires":8}`)
}
