// One row of an address sheet: a device, or one port of a device that has several.
import ./readings { Reading, dotted }
import ./subnets { Prefix, Setting, mask_of, prefix_of }
import ./glibc { Glibc }

// An address or a mask.
pub data Entry { written: Text, reading: Reading }

pub data Device {
  name: Text,
  address: Entry,
  mask: Entry,
  run: Text,  // the cable run, which is one physical network
  needs_ladder: Bool,
  is_locked: Bool,
}

pub fn Entry.of_address(written: Str) -> Entry {
  // It's plain only if both parsers read this very text as that address.
  claim if result.reading is :plain(address) {
    Glibc.inet_pton(written) returned some(address)
      and Glibc.inet_aton(written) returned some(address)
  }

  Entry { written, reading: Reading.of(written) }
}

// Some panels show a mask as its length, such as 24 or /24.
pub fn Entry.of_mask(written: Str) -> Entry {
  spec digits = written.trim_prefix("/")
  spec is_length = digits.parse_digits(10) is some(length) and length <= 32
  spec is_padded = digits.starts_with("0") and digits != "0"

  // It's plain only if it's a length with no padding, or is plain as an address would be.
  claim if result.reading is :plain(mask) {
    (is_length and not is_padded)
      or (Glibc.inet_pton(written) returned some(mask)
        and Glibc.inet_aton(written) returned some(mask))
  }

  // A length is used only if no device could read it as another.
  claim if is_length and result.reading.only() is some(mask) {
    digits.parse_digits(10) is some(decimal)
      and mask == mask_of(decimal)
      and (not is_padded or (digits.parse_digits(8) else decimal) == decimal)
  }

  Entry { written, reading: read_length(written) else Reading.of(written) }
}

pub fn Entry.is_length(self) -> Bool { read_length(@written) is not none }

fn read_length(written: Str) -> Reading? {
  digits = written.trim_prefix("/")
  decimal = try Prefix.of(try digits.parse_digits(10))
  if digits.size == 1 or not digits.starts_with("0") { return :plain(mask_of(decimal)) }

  // The same digits are never more in octal, so that's a length too.
  :padded(mask_of(decimal), digits.parse_digits(8).map(octal => mask_of(octal)))
}

pub fn Device.prefix(self) -> Prefix? {
  // A mask is unknown only if it's in doubt or has a gap in its ones.
  claim if result is none {
    every prefix in 0..33 { @mask.reading.only() != mask_of(prefix) }
  }

  prefix_of(try @mask.reading.only())
}

// Every setting that the device may have. It's empty if the sheet doesn't tell, and the device may
// then have any.
pub fn Device.settings(self) -> List<Setting> {
  // No reading of the address is left out, and each has the sheet's mask.
  claim if not result.is_empty() {
    result.map(setting => setting.address) == @address.reading.candidates()
  }

  claim result.is_empty() == (not @address.reading.is_known() or @prefix() is none)
  claim every setting in result { @mask.reading.only() == mask_of(setting.prefix) }

  prefix = @prefix() else return []
  if not @address.reading.is_known() { return [] }
  @address.reading.candidates().map(address => Setting { address, prefix })
}

// The setting, if there's only one that the device can have.
pub fn Device.setting(self) -> Setting? {
  if @settings() is [setting] { setting } else { none }
}

pub fn Device.is_address_queried(self) -> Bool {
  claim if @address.reading.candidates().size > 1 { result }

  @address.reading is not :plain(_)
}

pub fn Device.is_mask_queried(self) -> Bool {
  claim if @mask.reading.candidates().size > 1 { result }

  @mask.reading is not :plain(_) or @prefix() is none
}

pub fn Device.is_queried(self) -> Bool {
  // Nothing is left in doubt without a query.
  claim if @settings().size != 1 { result }

  @is_address_queried() or @is_mask_queried()
}

// An entry that already has the right value stays as it was written, and so does any query on it.
pub fn Device.with_setting(self, setting: Setting) -> Device {
  claim result.settings() == [setting]
  claim result == Device { ..self, address: result.address, mask: result.mask }

  Device {
    ..self,
    address: @address.with_value(setting.address),
    mask: @mask.with_value(mask_of(setting.prefix)),
  }
}

fn Entry.with_value(self, value: u32) -> Entry {
  if @reading.only() == value {
    self
  } else {
    Entry { written: dotted(value), reading: :plain(value) }
  }
}
