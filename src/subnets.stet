// Which addresses a device takes to be on its own wire.
import ./readings { dotted }

// The number of leading ones in a mask.
pub type Prefix = Int where 0 <= it <= 32

// What's set on a device's panel.
pub data Setting { address: u32, prefix: Prefix }

Setting is Shown {
  fn text(self) -> Text { "{dotted(@address)}/{@prefix}" }
}

pub fn mask_of(prefix: Prefix) -> u32 { u32((1 << 32) - (1 << (32 - prefix))) }

// Returns none for a mask that has a gap in its ones, since devices differ on what that means.
pub fn prefix_of(mask: u32) -> Prefix? {
  claim if result is some(prefix) { mask_of(prefix) == mask }
  claim if result is none {
    every prefix in 0..33 { mask_of(prefix) != mask }
  }

  for prefix in 0..=32 {
    if mask_of(prefix) == mask { return prefix }
  }

  none
}

pub fn Setting.network(self) -> u32 { @address & mask_of(@prefix) }
pub fn Setting.broadcast(self) -> u32 { @address | ~mask_of(@prefix) }

pub fn Setting.covers(self, address: u32) -> Bool {
  claim result == is_local(self, address)

  (address & mask_of(@prefix)) == @network()
}

// No device can have an address in 0.x.x.x or 127.x.x.x, or a multicast one or any above those.
pub fn is_assignable(address: u32) -> Bool { (address >> 24) is 1..=126 | 128..=223 }

// A subnet's first and last addresses stand for all of it, unless it has no others (RFC 3021).
pub fn Setting.reserves(self, address: u32) -> Bool {
  @prefix < 31 and (address == @network() or address == @broadcast())
}

pub fn Setting.is_usable(self) -> Bool { is_assignable(@address) and not @reserves(@address) }

// Two addresses are on one subnet if they begin with the same `prefix` bits.
pub spec fn is_local(setting: Setting, address: u32) -> Bool {
  host_bits = 32 - setting.prefix
  (u64(setting.address) >> host_bits) == (u64(address) >> host_bits)
}

// Whether a device can have this address, in a subnet of this size.
spec fn is_host(address: u32, prefix: Prefix) -> Bool {
  last = (u64(1) << (32 - prefix)) - 1
  (0x0100_0000 <= address < 0x7f00_0000 or 0x8000_0000 <= address < 0xe000_0000)
    and (prefix >= 31 or 0 < (u64(address) & last) < last)
}

// Whether this device would send straight to that address, as to another device.
pub fn Setting.sees(self, address: u32) -> Bool {
  claim result
    == (is_local(self, address) and is_host(@address, @prefix) and is_host(address, @prefix))

  @covers(address) and @is_usable() and is_assignable(address) and not @reserves(address)
}

pub fn see_each_other(first: Setting, second: Setting) -> Bool {
  claim if result {
    is_local(first, second.address) and is_local(second, first.address)
  }

  first.sees(second.address) and second.sees(first.address)
}

// A /31 can't be widened safely, since one of its two addresses may then be reserved.
pub fn Setting.is_widening_of(self, narrow: Setting) -> Bool {
  claim if result {
    every address: u32 {
      if narrow.sees(address) { @sees(address) }
    }
  }

  prove every address: u32 {
    if @address == narrow.address and @prefix <= narrow.prefix < 31 and narrow.sees(address) {
      @sees(address)
    }
  } by {
    widening_keeps_hosts(narrow, @prefix, address)
  }

  @address == narrow.address and @prefix <= narrow.prefix < 31
}

proof fn widening_keeps_hosts(narrow: Setting, prefix: Prefix, address: u32) {
  require prefix <= narrow.prefix < 31
  claim if is_local(narrow, address) { is_local(Setting { ..narrow, prefix }, address) } by bits
  claim if is_host(address, narrow.prefix) { is_host(address, prefix) } by bits
  claim if is_host(narrow.address, narrow.prefix) { is_host(narrow.address, prefix) } by bits
}
