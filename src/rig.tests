import ./fixtures { rig_of }

// The verdict on a connection between the first two devices.
fn verdict_of(devices: [Str]) -> Verdict {
  rig = rig_of(devices, [(0, 1)])
  rig.verdict(rig.links[0])
}

expect verdict_of(["10.0.0.1/8", "10.0.0.2/24"]) == :passes
expect verdict_of(["10.0.0.1/8", "10.0.0.2/8 @grid"]) == :separate_runs
expect verdict_of(["10.0.0.1/8", "10.0.1.2/24"]) == :one_way
expect verdict_of(["10.0.1.2/24", "10.0.0.1/8"]) == :one_way
expect verdict_of(["10.0.0.1/8", "2.0.0.2/8"]) == :neither_way

test "a queried address counts only where its readings differ" {
  expect verdict_of(["10.0.0.1/8", "10.0.0.020/8"]) == :passes
  expect verdict_of(["10.0.0.1/8", "010.0.0.20/8"]) == :unsure
  expect verdict_of(["2.0.0.1/8", "010.0.0.20/8"]) == :neither_way
  expect verdict_of(["010.0.0.1/8", "010.0.0.2/8"]) == :unsure
}

test "an unknown address or mask never passes" {
  unknown = each("10.0.2/8", "DHCP/8", "10.0.0.2/255.0.255.0")
  expect verdict_of(["10.0.0.1/8", unknown]) == :unsure
  expect verdict_of(["10.0.0.1/8 @grid", unknown]) == :separate_runs
}

test "a duplicate on the same run stops a connection" {
  expect verdict_of(["10.0.0.1/8", "10.0.0.1/8"]) == :duplicate
  expect verdict_of(["10.0.0.1/8", "10.0.0.2/8", each("10.0.0.1/24", "10.0.0.002/")]) == :duplicate
  expect verdict_of(["10.0.0.1/8", "10.0.0.8/8", each("10.0.0.010/8", "10.8/8")]) == :unsure
  expect verdict_of(["10.0.0.1/8", "10.0.0.2/8", "10.0.0.2/8 @grid"]) == :passes
}

test "duplicates are found under every reading, within each run" {
  rig = rig_of(["10.0.0.8/8", "10.0.0.010/8", "10.0.0.10/8", "10.8/8", "10.0.0.8/8 @grid"], [])
  expect rig.duplicates() == [
    Duplicate { run: "stage", address: 0x0a00_0008, holders: [0, 1, 3] },
    Duplicate { run: "stage", address: 0x0a00_000a, holders: [1, 2] },
  ]
}

expect rig_of(["DHCP/8", "DHCP/8", "10.0.0.001/8"], []).duplicates().is_empty()
