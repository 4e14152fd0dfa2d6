// The terms that the claims in report.stet use.
part of report

spec fn Report.under(self, heading: Heading) -> [Text] {
  @sections.flat_map(section => if section.heading == heading { section.lines } else { [] })
}

// An address or a mask that isn't plain has a line of its own, whatever else is queried.
spec fn has_every_query(rig: Rig, lines: [Text]) -> Bool {
  every device in rig.devices {
    address = Query { name: device.name, column: :address, entry: device.address }
    mask = Query { name: device.name, column: :mask, entry: device.mask }
    (device.address.reading is :plain(_) or lines.has(describe_query(address)))
      and ((device.mask.reading is :plain(_) and device.prefix() is not none)
        or lines.has(describe_query(mask)))
  }
}

// Each of the plan's changes has a line, since some work only together. Every line is one of them,
// to a device that isn't locked and is within the crew's reach.
spec fn are_changes_in(plan: Plan, lines: [Text]) -> Bool {
  every index, device in plan.rig.devices {
    if plan.changes[index] is some(setting) { lines.has(describe_change(device, setting)) }
  } and every line in lines { is_allowed_change(plan, line) }
}

spec fn is_allowed_change(plan: Plan, line: Text) -> Bool {
  any index, device in plan.rig.devices {
    not device.is_locked
      and not (plan.is_floor_only and device.needs_ladder)
      and plan.changes[index] is some(setting)
      and line == describe_change(device, setting)
  }
}

// As far as its sheet tells, the device could have this address.
spec fn could_have(device: Device, address: u32) -> Bool {
  device.address.reading is not :plain(_) | :padded(_, _) | :settled(_, _)
    or device.address.reading.on_sheet().has(address)
}

// The device could already have a new address that the plan gives out on its run.
spec fn is_at_risk(plan: Plan, device: Device) -> Bool {
  any index, changed in plan.rig.devices {
    changed.run == device.run
      and plan.changes[index] is some(setting)
      and changed.address.reading.only() != setting.address
      and could_have(device, setting.address)
  }
}
