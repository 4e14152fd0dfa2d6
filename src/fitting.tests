import ./fixtures { rig_of }

// A draft in which the first device needs each of the others.
fn star(devices: [Str]) -> Draft {
  Draft(rig_of(devices, List.filled_by(devices.size - 1, index => (0, index + 1))))
}

fn shown(setting: Setting?) -> Text { setting.map(found => "{found}") else "none" }
fn fitted(devices: [Str]) -> Text { shown(fit_to(star(devices), 0, 1)) }

test "only the mask changes, if that's enough" {
  expect fitted(["10.101.50.20/24", "10.101.1.10/16"]) == "10.101.50.20/16"
}

test "a new address keeps its last number if it can, and takes the anchor's mask" {
  expect fitted(["2.0.0.20/8", "10.101.1.10/16"]) == "10.101.1.20/16"
  expect fitted(["2.0.0.10/8", "10.101.1.10/16"]) == "10.101.1.11/16"
  expect fitted(["2.0.0.254/8", "10.101.1.254/16"]) == "10.101.2.1/16"
  expect fitted(["2.0.0.254/8", "10.101.1.254/24"]) == "10.101.1.1/24"
  expect fitted(["2.0.0.20/8", "10.101.1.10/0"]) == "10.101.1.20/8"
}

test "it suits other peers too" {
  expect fitted(["2.0.0.20/8", "10.1.1.1/16 locked", "10.1.7.1/24 locked"]) == "10.1.7.20/16"
}

test "a duplicate address is given up" {
  expect fitted(["10.0.1.5/24", "10.0.0.1/8", "10.0.1.5/8"]) == "10.0.0.5/8"
}

test "there's no fit to a subnet that's full, unusable or unknown" {
  expect fitted(["2.0.0.20/8", "10.0.0.1/30", "10.0.0.2/30"]) == "none"
  expect fitted(["2.0.0.20/8", each("0.0.0.0/8", "10.0.0.1/32", "DHCP/8")]) == "none"
}

expect shown(widen_to(star(["10.1.0.1/24", "10.1.9.1/24"]), 0, 1)) == "10.1.0.1/16"
expect shown(widen_to(star(["10.1.0.1/24", "11.1.0.1/24"]), 0, 1)) == "none"

test "a renumbered device stays within its narrowest peer's subnet" {
  expect shown(renumber(star(["10.0.0.254/8", "10.0.0.1/24"]), 0)) == "10.0.0.2/8"
}

test "a renumbered device leaves a full subnet, or a reserved address" {
  expect shown(renumber(star(["10.0.0.2/30", "10.0.0.1/8"]), 0)) == "10.0.0.3/24"
  expect shown(renumber(star(["10.0.0.255/24", "10.0.0.1/24"]), 0)) == "10.0.0.2/24"
}
