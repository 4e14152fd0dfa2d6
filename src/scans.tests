import ./fixtures { rig_of, scan_of }
import ./readings { dotted }

fn unlisted_in(devices: [Str], lines: [Str]) -> List<Text> {
  rig = rig_of(devices, [])
  scan_of(rig, lines).unlisted(rig.devices).map(answer => "{dotted(answer.address)} @{answer.run}")
}

fn silent_in(devices: [Str], lines: [Str]) -> List<Text> {
  rig = rig_of(devices, [])
  scan_of(rig, lines).silent(rig.devices).map(device => device.name)
}

test "any reading accounts for an answer, but only on its own run" {
  holder = each("10.0.0.8/8", "10.0.0.010/8", "10.0.0.008/", "10.8/8", "10.0.0.010:6454/8")
  expect unlisted_in(["DHCP/8", holder], ["10.0.0.8"]).is_empty()
  expect unlisted_in(["DHCP/8", "{holder} @pit"], ["10.0.0.8"]) == ["10.0.0.8 @stage"]
}

test "unlisted addresses go by run in sheet order, and then by number" {
  lines = ["10.0.0.100", "10.0.0.9", "200.0.0.1", "2.0.0.1", "run: truss", "10.0.0.200"]
  expect unlisted_in(["DHCP/8 @truss", "DHCP/8", "DHCP/8 @truss"], lines) == [
    "10.0.0.200 @truss", "2.0.0.1 @stage", "10.0.0.9 @stage", "10.0.0.100 @stage",
    "200.0.0.1 @stage",
  ]
}

test "a device is silent if none of its readings answered on its run" {
  devices = ["10.0.0.1/", "10.0.0.010/8", "10.0.0.2/8 @pit", "10.0.0.3/8 @truss"]
  expect silent_in(devices, ["run: pit", "10.0.0.1", "10.0.0.2"]) == ["d0", "d1"]
  expect silent_in(devices, ["10.0.0.1", each("10.0.0.8", "10.0.0.10")]).is_empty()
}

test "an address that could be anything is never silent" {
  expect silent_in(["DHCP/8", "/8", "10.8/8", "10.0.0.4-6/8"], []).is_empty()
}
