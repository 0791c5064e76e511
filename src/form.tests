import ./design { Design }

fn motor_with(field: Field, text: Str) -> Device {
  var form = Form.of_device(Design.humanoid().chains[0].devices[0])
  form.values[field] = text
  form.device()
}

test "an untouched form gives its record back" (device: Device, chain: Chain, limb: Limb) {
  expect Form.of_chain(chain).chain(chain.devices) == chain
  expect Form.of_limb(limb).limb() == limb

  // A group that's listed twice comes back once.
  expect Form.of_device(device).device()
    == Device { ..device, groups: Set.of(device.groups).keys() }
}

test "spaces around a value, and blank or repeated groups, are dropped" {
  expect motor_with(:called, " knee ").name == "knee" and motor_with(:bytes, " 7 ").bytes == 7
  expect motor_with(:groups, "a b,, c ,a b,").groups == ["a b", "c"]
  expect motor_with(:groups, " ").groups.is_empty()
}

test "a value that doesn't fit is refused, and never rounded" {
  expect motor_with(:called, each("", "a,b")) fails BadField { field: :called, .. }
  expect motor_with(:bytes, each("", "-1", "1.5", "1000001", "9".repeat(30))) fails BadField {
    field: :bytes,
    ..,
  }

  expect motor_with(:amps, each("", "-0.001", "0.0005", "2A", "1000000.001")) fails BadField {
    field: :amps,
    ..,
  }
}

test "a chain needs a speed and a wire" {
  var form = Form.of_chain(Design.humanoid().chains[0])
  field: Field = each(:kbit_per_s, :wires)
  form.values[field] = "0"
  expect form.chain([]) fails BadField { reason: "must be a whole number from 1 to 1000000", .. }
}
