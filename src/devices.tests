import ./fixtures { device }

fn settings_of(text: Str) -> List<Text> { device(text).settings().map(setting => "{setting}") }

test "a mask may be dotted, or be a length" {
  node = device("10.0.0.1/" + each("255.255.255.0", "24", "/24"))
  expect node.prefix() == 24 and not node.is_queried()
}

test "every padded length is queried, and is used unless octal makes another number of it" {
  length = each(0..=32)
  zeros = each("", "0", "00", "0".repeat(30))
  node = device("10.0.0.1/{each("", "/")}{zeros}{length}")
  expect node.is_mask_queried() == (zeros != "") and not node.is_address_queried()

  // Octal has no digit 8 or 9.
  is_known = zeros == "" or length < 8 or length % 10 >= 8
  expect node.prefix() == if is_known { some(length) } else { none }
}

test "a padded mask is queried, and used" {
  node = device("10.0.0.1/255.255.000.000")
  expect node.prefix() == 16 and node.is_mask_queried() and not node.is_address_queried()
}

test "a mask that's missing, has a gap, is shortened or has two readings is unknown" {
  node = device("10.0.0.1/" + each("", "33", "/33", "255.0.255.0", "255.255.0", "0255.0.0.0"))
  expect node.settings().is_empty() and node.is_mask_queried()
}

expect settings_of("10.0.0.1/8") == ["10.0.0.1/8"]
expect settings_of("10.0.0.001/8") == ["10.0.0.1/8"]
expect settings_of("10.0.0.010/8") == ["10.0.0.10/8", "10.0.0.8/8"]
expect settings_of("10.0.1/8").is_empty()
expect device("10.0.0.010/8").setting() is none

test "any address but a plain one is queried" {
  expect device(each("10.0.0.001/8", "10.0.0.010/8", "10.0.1/8", "DHCP/8")).is_address_queried()
}
