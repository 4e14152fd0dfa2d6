// Chooses a new setting for one device in a draft.
import ./drafts { Draft }
import ./subnets { Prefix, Setting, is_assignable, mask_of }

// The masks that a crew expects to see, from the narrowest. Nothing wider is ever introduced.
pub const usual_prefixes: List<Prefix> = [24, 16, 8]
pub const widest_prefix = 8

// Returns a setting with which the device and the anchor see each other. Of those that reach the
// most other peers, it's the one with the least to type.
pub fn fit_to(draft: Draft, index: Size, anchor: Size) -> Setting? {
  own = draft.original(index)
  target = try draft.settings(anchor).first()
  subnet = Setting { ..target, prefix: max(target.prefix, widest_prefix) }
  kept = with_prefixes(own.address, [own.prefix, subnet.prefix])

  var options = List<Setting>()
  if not draft.is_contested(index) { options.extend(kept) }
  for address in new_addresses(draft, index, subnet) {
    options.append(with_prefixes(address, [subnet.prefix]))
  }

  if draft.is_contested(index) { options.extend(kept) }
  options.retain(setting => draft.reaches(setting, anchor))

  // A peer that can't follow this device matters more than any that can.
  var best: Setting? = none, fewest = (0, 0)
  for setting in options {
    missed = count_missed(draft, index, setting)
    if missed == (0, 0) { return setting }
    if best is none or missed < fewest {
      best = setting
      fewest = missed
    }
  }

  best
}

// Of the peers that a device wouldn't reach, how many can't follow it, and how many there are.
fn count_missed(draft: Draft, index: Size, setting: Setting) -> (Int, Int) {
  var fixed = 0, total = 0
  for peer in draft.peers(index) {
    if draft.reaches(setting, peer) { continue }
    total += 1
    if not draft.can_move(peer) { fixed += 1 }
  }

  (fixed, total)
}

fn with_prefixes(address: u32, preferred: [Prefix]) -> List<Setting> {
  var settings = List<Setting>()
  for prefix in preferred { settings.push_unique(Setting { address, prefix }) }
  for prefix in usual_prefixes { settings.push_unique(Setting { address, prefix }) }
  settings
}

// Addresses to try other than the sheet's: one that the draft has already given the device, a free
// one in the subnet, and a free one in the narrowest part of it that a peer is confined to.
fn new_addresses(draft: Draft, index: Size, subnet: Setting) -> List<u32> {
  own = draft.original(index).address
  current = draft.current(index).address
  confined = draft.peers(index)
    .filter(peer => not draft.can_move(peer))
    .flat_map(peer => draft.settings(peer))
    .filter(setting => setting.prefix > subnet.prefix and subnet.covers(setting.address))

  var addresses = List<u32>()
  if current != own { addresses.push(current) }
  if free_address(draft, subnet, own) is some(free) { addresses.push(free) }
  if confined.max_by(setting => setting.prefix) is some(narrowest)
      and free_address(draft, narrowest, own) is some(free) {
    addresses.push(free)
  }

  addresses
}

// Returns the device's setting with a mask that's wide enough to see the peer.
pub fn widen_to(draft: Draft, index: Size, peer: Size) -> Setting? {
  own = draft.current(index)
  address = draft.current(peer).address
  usual_prefixes
    .map(prefix => Setting { ..own, prefix })
    .first_where(wide => wide.prefix < own.prefix and wide.sees(address))
}

// Returns a setting with a free address, which is seen by every peer that sees the present one. The
// mask is widened only if the device's own subnet is full.
pub fn renumber(draft: Draft, index: Size) -> Setting? {
  own = draft.current(index)
  var narrowest = widest_prefix
  for peer in draft.peers(index) {
    for setting in draft.settings(peer) {
      if setting.sees(own.address) { narrowest = max(narrowest, setting.prefix) }
    }
  }

  for option in with_prefixes(own.address, [own.prefix]) {
    subnet = Setting { ..own, prefix: max(option.prefix, narrowest) }
    if option.prefix <= own.prefix and free_address(draft, subnet, own.address) is some(address) {
      return Setting { ..option, address }
    }
  }

  none
}

// Looks upward from the neighbor's first three numbers and the device's own last one, which crews
// often use as a unit's number. An address that ends in 0 or 255 is skipped even where it's legal.
fn free_address(draft: Draft, neighbor: Setting, own: u32) -> u32? {
  if not is_assignable(neighbor.address) { return none }
  start = (neighbor.address & 0xffff_ff00) | (own & 0xff)
  host_mask = ~mask_of(neighbor.prefix)
  var step = 0
  while step <= host_mask {
    // This wraps around to the start of the subnet.
    address = neighbor.network() | ((start +% u32(step)) & host_mask)
    taken = draft.taken.streak_from(address)
    if taken > 0 {
      step += min(taken, Int(neighbor.broadcast() - address) + 1)
    } else if (address & 0xff) is 1..=254 and not neighbor.reserves(address) {
      return address
    } else {
      step += 1
    }
  }

  none
}
