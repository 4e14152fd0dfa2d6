import ./fixtures { rig_of, scan_of }
import ./readings { dotted }

// The settled devices, such as "d1 10.0.0.8".
fn settled_in(devices: [Str], lines: [Str]) -> List<Text> {
  rig = rig_of(devices, [])
  settle(rig, scan_of(rig, lines)).devices.filter_map(device => {
    :settled(found, _) = device.address.reading else return none
    some("{device.name} {dotted(found)}")
  })
}

test "a padded address settles if just one of its readings answered" {
  found = each("2.0.0.21", "2.0.0.17")
  devices = [each("2.0.0.021/8", "2.0.0.021/ locked")]
  expect settled_in(devices, [found]) == ["d0 {found}"]
  expect settled_in(devices, []).is_empty()
  expect settled_in(devices, ["2.0.0.21", "2.0.0.17"]).is_empty()
}

test "addresses that share a reading settle together, or not at all" {
  devices = ["2.0.0.021/8", "2.0.0.017/8"]
  expect settled_in(devices, ["2.0.0.21", "2.0.0.17"]) == ["d0 2.0.0.21", "d1 2.0.0.17"]
  expect settled_in(devices, ["2.0.0.17", "2.0.0.15"]) == ["d0 2.0.0.17", "d1 2.0.0.15"]
  expect settled_in(devices, ["2.0.0.21", "2.0.0.17", "2.0.0.15"]).is_empty()
  expect settled_in(devices, ["2.0.0.17"]).is_empty()
}

test "an answer that another device explains settles nothing, unless that's on another run" {
  other = each("2.0.0.17/8", "2.0.000.17/8", "2.17/8", "2.0.0.021:6454/8", "2.0.0.021/8")
  expect settled_in(["2.0.0.021/8", other], ["2.0.0.17"]).is_empty()
  expect settled_in(["2.0.0.021/8", "{other} @pit"], ["2.0.0.17"]) == ["d0 2.0.0.17"]
}

test "a scan settles no mask, and no address that could be anything" {
  rig = rig_of([each("2.0.0.021:6454/8", "2.021/8", "DHCP/8", "2.0.0.17/024")], [])
  expect settle(rig, scan_of(rig, ["2.0.0.17", "255.255.255.0"])).devices == rig.devices
}

test "both readings of a settled address stay taken" {
  rig = rig_of(["2.0.0.021/8"], [])
  scan = scan_of(rig, [each("2.0.0.21", "2.0.0.17")])
  expect settle(rig, scan).taken().keys().sorted() == [0x0200_0011, 0x0200_0015]
}
