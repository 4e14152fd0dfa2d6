import random
import ./fixtures { rig_of, star_of }

fn shown(setting: Setting?) -> Text { setting.map(found => "{found}") else "none" }
fn fitted(devices: [Str]) -> Text { shown(fit_to(Draft(star_of(devices)), 0, 1)) }

test "only the mask changes, if that's enough" {
  expect fitted(["10.101.50.20/24", "10.101.1.10/16"]) == "10.101.50.20/16"
}

test "a new address keeps its last number if it can, and takes the anchor's mask" {
  expect fitted(["2.0.0.20/8", "10.101.1.10/16"]) == "10.101.1.20/16"
  expect fitted(["2.0.0.10/8", "10.101.1.10/16"]) == "10.101.1.11/16"
  expect fitted(["2.0.0.254/8", "10.101.1.254/16"]) == "10.101.2.1/16"
  expect fitted(["2.0.0.254/8", "10.101.1.254/24"]) == "10.101.1.1/24"
  expect fitted(["2.0.0.20/8", "10.101.1.10/0"]) == "10.101.1.20/8"
}

test "a new address suits the device's other peers too" {
  expect fitted(["2.0.0.20/8", "10.1.1.1/16 locked", "10.1.7.1/24 locked"]) == "10.1.7.20/16"
}

test "a duplicate address is given up" {
  expect fitted(["10.0.1.5/24", "10.0.0.1/8", "10.0.1.5/8"]) == "10.0.0.5/8"
}

test "there's no fit to a subnet that's full, unusable or unknown" {
  expect fitted(["2.0.0.20/8", "10.0.0.1/30", "10.0.0.2/30"]) == "none"
  expect fitted(["2.0.0.20/8", each("0.0.0.0/8", "10.0.0.1/32", "DHCP/8")]) == "none"
}

expect shown(widen_to(Draft(star_of(["10.1.0.1/24", "10.1.9.1/24"])), 0, 1)) == "10.1.0.1/16"
expect shown(widen_to(Draft(star_of(["10.1.0.1/24", "11.1.0.1/24"])), 0, 1)) == "none"

test "a renumbered device stays within its narrowest peer's subnet" {
  expect shown(renumber(Draft(star_of(["10.0.0.254/8", "10.0.0.1/24"])), 0)) == "10.0.0.2/8"
}

test "a renumbered device leaves a full subnet, or a reserved address" {
  expect shown(renumber(Draft(star_of(["10.0.0.2/30", "10.0.0.1/8"])), 0)) == "10.0.0.3/24"
  expect shown(renumber(Draft(star_of(["10.0.0.255/24", "10.0.0.1/24"])), 0)) == "10.0.0.2/24"
}

test "in a crowded subnet, the next free address is found, going round at the end" {
  prefix = each(23, 24, 26, 27, 30)
  size = 1 << (32 - prefix)
  var rng = random.new(6)
  for _ in 0..10 {
    odds = 2.pow(rng.below(10))
    hosts = List.filled_by(512, host => host).filter(_ => rng.below(odds) > 0)
    rows = hosts.map(host => "10.0.{host / 256}.{host % 256}/8")
    draft = Draft(rig_of(rows, []))
    taken = Set.of(hosts + [0, 255, 256, size - 1])
    for own in 0..256 {
      free =
        List.filled_by(size, step => (own + step) % size).first_where(host => not taken.has(host))
      expect free_address(draft, Setting { address: 0x0a00_0001, prefix }, u32(own))
        == free.map(host => u32(0x0a00_0000 + host))
    }
  }
}
