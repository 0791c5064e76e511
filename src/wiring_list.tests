import ./design { Design }
import ./robots { Sketch }

test "a row says how to make one link" {
  lines = to_csv(Harness.new(Design.humanoid())).lines().map(line => Text(line))
  expect lines.size == 1 + 22 and is_wiring_list(lines[0])
  expect lines[1] == "left leg,1,controller,l-hip-yaw,280,4,16.000,waist,5,1666,left step"
  expect lines[10] == "right leg,5,r-ankle,r-knee,350,4,4.550,r-knee,2,1339,"
  expect lines[22]
    == `trunk,5,neck-tilt,l-sole,1440,4,0.050,"neck, waist, l-hip, l-knee, l-ankle",1,555,left step`
}

test "a name can't run as a formula in a spreadsheet" {
  var robot = Design.humanoid()
  robot.chains[0].devices[0].name = "=1+1"
  expect csv.rows(to_csv(Harness.new(robot)), ',')[1][3] == "'=1+1"
}

test "the list has each device once, and adds up to the joints' counts" (sketch: Sketch) {
  harness = Harness.new(sketch.build())
  rows = csv.rows(to_csv(harness), ',')[1..]
  expect rows.map(row => row[3])
    == harness.design.chains.flat_map(chain => chain.devices.map(device => Text(device.name)))

  for joint in 1..harness.skeleton.bones.size {
    through = rows.filter(row => row[7].split_text(", ").has(harness.skeleton.joint_name(joint)))
    expect through.sum(row => row[5].to_int() else panic("not a number"))
      == harness.wires_through(joint)
  }
}
