// A set of addresses that can say where the next gap is, without trying each address in turn.

// Each block of 64 addresses has a bit for each.
pub type AddressSet { blocks: Map<u32, u64> }

pub fn AddressSet.of(addresses: Set<u32>) -> AddressSet {
  var set = AddressSet { blocks: Map() }
  for address in addresses { set.mark(address, is_member: true) }
  set
}

pub fn AddressSet.mark(edit self, address: u32, is_member: Bool) {
  bit = u64(1) << (address % 64)
  edit block = @blocks.get_or_insert(address / 64, 0)
  block = if is_member { block | bit } else { block & ~bit }
}

// How many addresses in a row are in the set, from this one to no further than the end of its
// block.
pub fn AddressSet.streak_from(self, address: u32) -> Int {
  block = @blocks.get(address / 64) else return 0
  (~(block >> (address % 64))).trailing_zeros()
}
