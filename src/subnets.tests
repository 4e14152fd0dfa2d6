import ./readings { Reading }

fn ip(text: Str) -> u32 {
  Reading.of(text).only() else panic("a test's address is plain")
}

fn at(text: Str, prefix: Prefix) -> Setting { Setting { address: ip(text), prefix } }

expect mask_of(0) == 0 and mask_of(20) == 0xffff_f000 and mask_of(32) == 0xffff_ffff
expect prefix_of(0xff00_ff00) is none and prefix_of(0x0000_00ff) is none

test "every prefix is found from its mask" {
  for prefix in 0..=32 { expect prefix_of(mask_of(prefix)) == prefix }
}

test "a wide mask sees a device whose narrow mask doesn't see it" {
  wide = at("10.101.1.10", 16)
  narrow = at("10.101.50.20", 24)
  expect wide.sees(narrow.address) and not narrow.sees(wide.address)
  expect not see_each_other(wide, narrow) and not see_each_other(narrow, wide)
}

test "masks needn't match" { expect see_each_other(at("10.0.0.1", 8), at("10.0.0.2", 24)) }

test "a device sees its subnet's first and last hosts, and nothing beyond them" {
  console = at("10.0.0.70", 26)
  expect console.sees(ip(each("10.0.0.65", "10.0.0.126")))
  expect not console.sees(ip(each("10.0.0.63", "10.0.0.64", "10.0.0.127", "10.0.0.128")))
}

test "an address ending in 0 or 255 is fine inside a wider subnet" {
  expect see_each_other(at("10.0.0.255", 16), at("10.0.1.0", 16))
}

test "a /31 has two devices" {
  expect see_each_other(at("10.0.0.0", 31), at("10.0.0.1", 31))
}

test "a device with an unusable address neither sees nor is seen" {
  unusable = at(each("0.0.0.0", "0.1.2.3", "127.0.0.1", "224.0.0.1", "239.255.0.1"), 0)
  console = at("10.0.0.1", 0)
  expect not unusable.sees(console.address) and not console.sees(unusable.address)
  expect not at("10.0.0.255", 24).sees(console.address)
}
