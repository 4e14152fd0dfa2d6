// What would happen if the crew joined the runs that required connections have to cross.
import ./rig { Duplicate, Rig }

// Two devices that may have the same address, and are kept apart only by their runs.
pub data Clash { address: u32, first: Size, second: Size }

// The rig with all of the cables laid. Two that are each harmless may not be so together.
pub data Cabled { rig: Rig, clashes: List<Clash> }

pub fn Cabled.of(rig: Rig) -> Cabled {
  var devices = copy rig.devices
  for link in rig.links {
    kept = devices[link.first].run
    lost = devices[link.second].run
    if kept == lost { continue }
    for edit device in devices {
      if device.run == lost { device.run = kept }
    }
  }

  joined = Rig { devices, links: rig.links }
  clashes = joined.duplicates().filter_map(duplicate => clash_across_runs(rig, duplicate))
  Cabled { rig: joined, clashes }
}

fn clash_across_runs(apart: Rig, duplicate: Duplicate) -> Clash? {
  first = duplicate.holders[0]
  run = apart.devices[first].run
  second = try duplicate.holders.first_where(holder => apart.devices[holder].run != run)
  Clash { address: duplicate.address, first, second }
}

// One of the clashes that the cables would bring to this device's network.
pub fn Cabled.clash_near(self, index: Size) -> Clash? {
  @clashes.first_where(clash => @rig.devices[clash.first].run == @rig.devices[index].run)
}
