import ./fixtures { device, rig_of, scan_of }

fn setting_of(text: Str) -> Setting? {
  if text.is_empty() { none } else { device(text).setting() }
}

// Each change is a setting, or "" to leave that device alone.
fn is_safe(devices: [Str], links: [(Size, Size)], changes: [Str]) -> Bool {
  Plan.checked(rig_of(devices, links), changes.map(text => setting_of(text))) is not none
}

test "a change is made to the rig" {
  rig = rig_of(["10.0.0.1/8", "10.0.1.002/24"], [(0, 1)])
  plan = Plan.checked(rig, [none, Setting { address: 0x0a00_0102, prefix: 8 }]) else panic("safe")
  after = plan.after()
  expect after.verdict(after.links[0]) == :passes
  expect after.devices[0] == rig.devices[0] and after.devices[1].address.written == "10.0.1.002"
}

test "a device that's locked or in doubt can't be changed" {
  expect is_safe(["10.0.0.1/8"], [], ["10.0.0.2/8"])
  expect not is_safe([each("10.0.0.1/8 locked", "010.0.0.1/8", "DHCP/8")], [], ["10.0.0.2/8"])
}

test "a working connection can't be broken" {
  pair = ["10.0.0.1/8", "10.0.1.2/8"]
  expect not is_safe(pair, [(0, 1)], [each("2.0.0.1/8", "10.0.0.1/24"), ""])
  expect is_safe(pair, [(0, 1)], ["2.0.0.1/8", "2.0.0.2/8"])
}

test "a connection that may be working can't be broken" {
  peer = each("010.0.0.2/8", "DHCP/8", "10.0.0.2/")
  expect not is_safe(["8.0.0.1/16", peer], [(0, 1)], ["10.0.0.1/16", ""])
  expect is_safe(["8.0.0.1/16", peer], [(0, 1)], ["8.0.0.1/8", ""])
  expect is_safe(["8.0.0.1/16", "{peer} @pit"], [(0, 1)], ["10.0.0.1/16", ""])
}

test "an address can't be given out twice" {
  holder = each("10.0.0.8/8", "10.0.0.010/8", "10.8/8", "10.0.0.8/8 @pit")
  expect not is_safe(["10.0.0.1/8", holder], [], ["10.0.0.8/8", ""])
  expect not is_safe(["10.0.0.1/8", "10.0.0.2/8"], [], ["10.0.0.3/8", "10.0.0.3/8"])
  expect not is_safe(["10.0.0.1/8", "10.0.0.2/8"], [], ["10.0.0.2/8", "10.0.0.3/8"])
}

test "an address that answered a scan can't be given out, on any run" {
  listed = rig_of(["10.0.0.1/8", "10.0.0.2/8 @pit"], [])
  rig = Rig { ..listed, scan: scan_of(listed, ["10.0.0.1", each("", "run: pit"), "10.0.0.8"]) }
  expect Plan.checked(rig, [setting_of("10.0.0.8/8"), none]) is none
  expect Plan.checked(rig, [setting_of(each("10.0.0.9/8", "10.0.0.1/16")), none]) is not none
}

fn is_safe_from_floor(devices: [Str], links: [(Size, Size)], changes: [Str]) -> Bool {
  usual = Plan.checked(rig_of(devices, links), devices.map(_ => none)) else panic("safe")
  Plan.checked_for_floor(usual, changes.map(text => setting_of(text))) is not none
}

test "with no ladder, only a device on the floor can be changed" {
  pair = ["10.0.0.1/24", "10.0.0.2/24 ladder"]
  expect is_safe_from_floor(pair, [(0, 1)], ["10.0.0.3/16", ""])
  expect not is_safe_from_floor(pair, [(0, 1)], [each("10.0.0.3/16", ""), "10.0.0.2/16"])
}

test "a change on the floor can't cut off a device up a ladder" {
  pair = ["2.0.0.1/8", "2.0.0.2/8 ladder"]
  expect not is_safe_from_floor(pair, [each((0, 1), (1, 0))], ["10.0.0.1/8", ""])

  failing = ["2.0.0.1/8", each("3.0.0.2/8 ladder", "2.0.0.2/8 ladder @pit")]
  expect is_safe_from_floor(failing, [(0, 1)], ["10.0.0.1/8", ""])
}
