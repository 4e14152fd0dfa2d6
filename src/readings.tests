// These tests call the real glibc.

expect Reading.of("10.101.50.20") == :plain(0x0a65_3214)
expect Reading.of("0.0.0.0") == :plain(0)
expect Reading.of("255.255.255.255") == :plain(0xffff_ffff)
expect dotted(0x0a65_3214) == "10.101.50.20"

test "padding that octal changes gives two readings" {
  reading = Reading.of("010.101.050.020")
  expect reading.candidates().map(dotted) == ["10.101.50.20", "8.101.40.16"]
  expect reading.is_known() and reading.only() is none
}

test "padding that octal leaves alone, or can't read, gives one reading" {
  expect Reading.of("192.168.001.000") == :padded(0xc0a8_0100, 0xc0a8_0100)
  expect Reading.of("192.168.001.000").only() == 0xc0a8_0100
  expect Reading.of("10.0.0.089") == :padded(0x0a00_0059, none)
  expect Reading.of("10.0.0.089").only() == 0x0a00_0059
}

test "what only inet_aton takes isn't trusted" {
  reading = Reading.of(each("10.1.5", "10.65541", "167837701", "0xa.1.0.5", "10.1.0.5 or 6"))
  expect reading == :irregular(0x0a01_0005)
  expect not reading.is_known() and reading.only() is none
}

test "an address among other text is kept, and isn't trusted" {
  reading = Reading.of(
    each("10.0.0.1/24", "IP: 10.0.0.1", "10.0.0.1.", "10.0.0.1\u{a0}(10.0.0.1)", "10.0.0.1\0x")
  )
  expect reading == :annotated([0x0a00_0001])
  expect not reading.is_known() and reading.only() is none
}

expect Reading.of("10.0.0.010 (old)") == :annotated([0x0a00_000a, 0x0a00_0008])
expect Reading.of("10.0.0.1 or 10.0.0.2") == :annotated([0x0a00_0001, 0x0a00_0002])
expect Reading.of("10.1 or 10.0.0.2") == :annotated([0x0a00_0002, 0x0a00_0001])
expect Reading.of("10.0.0.1.2") == :annotated([0x0a00_0001, 0x0000_0102])
expect Reading.of("010.005") == :annotated([0x0a00_0005, 0x0800_0005])

// A number that's beside an address, or a part of one, doesn't make another.
expect Reading.of("eth0 192.168.  1.  5/24") == :annotated([0xc0a8_0105])

test "text with no address in it is unreadable" {
  written = each("", "DHCP", "10.0.0.256", "10..0.1", "1O.0.0.1", "::1")
  expect Reading.of(written) == :unreadable
}

test "any address reads back as it's printed" (address: u32) {
  expect Reading.of(dotted(address)) == :plain(address)
}

// An address with any of the things that a panel or a person puts around one.
fn labeled(address: Str) -> Text {
  label = each("", "IP", "ip.", "IP: ", "eth0 ", "1. ", "2.0.0.1, ", "2.0.0.1 or ", "(")
  label + address + each("", "A", ".", "/24", " 24", ":6454", ".6454", " (port 2)", "?")
}

test "an address that a person can read is kept, however it's padded, spaced or labeled" {
  fill = each("", "0", " ", "_")
  numbers = ["10", "101", "7", "25"].map(number => fill.repeat(3 - number.size) + number)
  written = labeled(numbers.join(each(".", ",", " ", " . ", ".\u{a0}", "\u{200b}.", "\u{ff0e}")))
  reading = Reading.of(written)
  expect reading.may_be(0x0a65_0719)
  expect reading.may_be(0x0865_0715) == (fill == "0")
  expect reading.is_known() == ["10.101.7.25", "010.101.007.025"].has(written)
}

test "a shortened or hexadecimal address is kept, however it's labeled" {
  address = each("10.5", "10.0.5", "010.005", "0xa.0.0.5")
  reading = Reading.of(each("", "IP ", "(") + address + each("", "/24", ":6454", " (old)", "."))
  expect reading.may_be(0x0a00_0005) and not reading.is_known()
}

test "a panel's three digits are read in decimal, and in octal where they can be" {
  for number in 0..100 {
    decimal = u32(0x0a00_0000 + number)
    is_octal = number / 10 < 8 and number % 10 < 8
    octal: u32? = if is_octal { u32(0x0a00_0000 + number / 10 * 8 + number % 10) } else { none }
    expect Reading.of("10.0.0.{number.zero_pad(3)}") == :padded(decimal, octal)
  }
}
