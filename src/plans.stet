// A set of changes that's safe to suggest. The search for one isn't proved, so its answer is
// checked here, and the claims say that no Plan can skip the check.
import ./devices { Device }
import ./rig { Link, Rig }
import ./subnets { Setting, see_each_other }

// `changes` has an item for each device, which is its new setting, or none if it's left alone.
pub type Plan {
  pub readonly rig: Rig,
  pub readonly changes: List<Setting?>,
  pub readonly is_floor_only: Bool,
  usual_changes: List<Setting?>,  // the list without --no-ladder, which may be this very one
}
  claim @changes.size == @rig.devices.size

  // Locked equipment is never touched.
  claim every index, device in @rig.devices {
    if device.is_locked { @changes[index] is none }
  }

  // Without a ladder, nor is any that takes one.
  claim every index, device in @rig.devices {
    if @is_floor_only and device.needs_ladder { @changes[index] is none }
  }

  // Nor is a device whose setting is in doubt.
  claim every index, device in @rig.devices {
    if device.settings().size != 1 { @changes[index] is none }
  }

  // A connection that passed still passes.
  claim every link in @rig.links {
    if @rig.verdict(link) is :passes { changed(@rig, @changes).verdict(link) is :passes }
  }

  // However the queries are answered, ends that saw each other still do.
  claim every link in @rig.links {
    if @rig.devices[link.first].run == @rig.devices[link.second].run {
      still_works(
        @rig.devices[link.first].settings(),
        @rig.devices[link.second].settings(),
        @changes[link.first],
        @changes[link.second],
      )
    }
  }

  // A new address is no reading of one on the sheets, settled or not, and no other is given it.
  claim every index, change in @changes {
    if change is some(setting) and @rig.devices[index].address.reading.only() != setting.address {
      every other, device in @rig.devices {
        not device.address.reading.on_sheet().has(setting.address)
          and (other == index or @changes[other]?.address != setting.address)
      }
    }
  }

  // Nor did it answer a scan, on any run.
  claim every index, change in @changes {
    if change is some(setting) and @rig.devices[index].address.reading.only() != setting.address {
      not @rig.has_answered(setting.address)
    }
  }

// Returns none unless the changes are safe.
pub fn Plan.checked(rig: Rig, changes: [Setting?]) -> Plan? {
  claim if result is some(plan) {
    plan.rig == rig and plan.changes == changes and not plan.is_floor_only
  }

  if changes.size != rig.devices.size { return none }
  taken = rig.taken()
  for index, change in changes {
    setting = change else continue
    if not may_change(rig.devices[index]) { return none }
    is_new = rig.devices[index].address.reading.only() != setting.address
    if is_new and not is_free(taken, changes, index, setting.address) { return none }
  }

  after = changed(rig, changes)
  for link in rig.links {
    if rig.verdict(link) is :passes and after.verdict(link) is not :passes { return none }
    if may_break(rig, changes, link) { return none }
  }

  Plan { rig, changes, is_floor_only: false, usual_changes: changes }
}

// The plan that takes the usual one's place with --no-ladder. Returns none unless its changes are
// safe, and all on the floor.
pub fn Plan.checked_for_floor(usual: Plan, changes: [Setting?]) -> Plan? {
  claim if result is some(plan) {
    plan.rig == usual.rig and plan.changes == changes and plan.is_floor_only
  }

  safe = try Plan.checked(usual.rig, changes)
  for index, device in usual.rig.devices {
    if device.needs_ladder and changes[index] is not none { return none }
  }

  Plan { ..safe, is_floor_only: true, usual_changes: usual.changes }
}

fn may_break(rig: Rig, changes: [Setting?], link: Link) -> Bool {
  first = rig.devices[link.first]
  second = rig.devices[link.second]
  first.run == second.run
    and not survives(first.settings(), second.settings(), changes[link.first], changes[link.second])
}

// The rig as it will be once the changes are made. It has no scan, since they'd put it out of date.
pub fn Plan.after(self) -> Rig { changed(@rig, @changes) }

// The rig as the usual list would leave it, though the crew may have no ladder.
pub fn Plan.after_usual(self) -> Rig { changed(@rig, @usual_changes) }

fn changed(rig: Rig, changes: [Setting?]) -> Rig {
  require changes.size == rig.devices.size
  claim result.devices.size == rig.devices.size and result.links == rig.links
  claim every index, device in rig.devices {
    after = result.devices[index]
    match changes[index] {
      some(setting) => after.settings() == [setting] and after.run == device.run
      none => after == device
    }
  }

  devices = List.filled_by(changes.size, index => {
    device = rig.devices[index]
    if changes[index] is some(setting) { device.with_setting(setting) } else { device }
  })

  Rig { devices, links: rig.links }
}

// A device whose setting is in doubt is left until its query is answered, since it may be right.
pub fn may_change(device: Device) -> Bool { not device.is_locked and device.setting() is not none }

fn is_free(taken: Set<u32>, changes: [Setting?], index: Size, address: u32) -> Bool {
  claim if result {
    not taken.has(address)
      and every other, change in changes { other == index or change?.address != address }
  }

  for other, change in changes {
    if other != index and change?.address == address { return false }
  }

  not taken.has(address)
}

// A device with no known settings may have any.
spec fn still_works(
  firsts: [Setting],
  seconds: [Setting],
  new_first: Setting?,
  new_second: Setting?,
) -> Bool {
  every a: Setting {
    every b: Setting {
      if (firsts.is_empty() or firsts.has(a))
          and (seconds.is_empty() or seconds.has(b))
          and see_each_other(a, b) {
        see_each_other(new_first else a, new_second else b)
      }
    }
  }
}

// Whether a connection is sure to work after these changes if it does now, given the settings that
// each end may have.
pub fn survives(
  firsts: [Setting],
  seconds: [Setting],
  new_first: Setting?,
  new_second: Setting?,
) -> Bool {
  claim if result { still_works(firsts, seconds, new_first, new_second) }
  claim if not result and firsts.size == 1 and seconds.size == 1 {
    not still_works(firsts, seconds, new_first, new_second)
  }

  if firsts.is_empty() or seconds.is_empty() {
    return loses_no_peer(firsts, new_first) and loses_no_peer(seconds, new_second)
  }

  firsts.all(a => seconds.all(b => {
    not see_each_other(a, b) or see_each_other(new_first else a, new_second else b)
  }))
}

fn loses_no_peer(settings: [Setting], change: Setting?) -> Bool {
  new = change else return true
  settings is [setting] and new.is_widening_of(setting)
}
