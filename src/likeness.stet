// Tells which changed devices are alike, so that one trial of taking back a change prices them all.
import ./drafts { Draft }
import ./fitting { usual_prefixes }
import ./subnets { Prefix, Setting }

// All that tells one device from another when its change is taken back. Its addresses count only as
// far as a usual mask, its own or a peer's can tell them apart.
pub data Likeness {
  peers: List<Size>,
  effort: Int,
  first_twin: Size?,  // stands for all the devices that share its address on the sheets
  keeps_address: Bool,
  original: Setting,
  current: Setting,
}

pub fn Likeness.of(draft: Draft, index: Size) -> Likeness {
  var narrowest = usual_prefixes[0]
  for device in draft.peers(index) + [index] {
    for setting in draft.original_settings(device) + draft.settings(device) {
      narrowest = max(narrowest, setting.prefix)
    }
  }

  Likeness {
    peers: draft.peers(index),
    effort: draft.effort(index),
    first_twin: draft.twins(index).first(),
    keeps_address: draft.keeps_address(index),
    original: as_first_host(draft.original(index), narrowest),
    current: as_first_host(draft.current(index), narrowest),
  }
}

// The ends of the block stay as they are, since a mask may reserve them.
fn as_first_host(setting: Setting, prefix: Prefix) -> Setting {
  block = Setting { ..setting, prefix }
  if not (block.network() < setting.address < block.broadcast()) { return setting }
  Setting { ..setting, address: block.network() + 1 }
}
