// What it means for a rig to be well. Only claims use these, to judge findings.stet and the exit
// code.
import ./devices { Device }
import ./rig { Rig }
import ./scans { is_on_sheets }

// There's nothing for the crew to query or mend.
pub spec fn is_all_well(rig: Rig) -> Bool {
  is_well_on_paper(rig) and rig.duplicates().is_empty() and agrees_with_scan(rig)
}

// Every entry is plain, no address is shared, and every required connection works.
pub spec fn is_well_on_paper(rig: Rig) -> Bool {
  every device in rig.devices { is_plain(device) }
    and every index in 0..rig.devices.size { not rig.may_clash(index) }
    and every link in rig.links { rig.is_sure_to_work(link) }
}

pub spec fn is_plain(device: Device) -> Bool {
  device.address.reading is :plain(_)
    and device.mask.reading is :plain(_)
    and device.prefix() is not none
}

// If there's a scan, all that answered is on the sheets, and all that should have answered did.
pub spec fn agrees_with_scan(rig: Rig) -> Bool {
  scan = rig.scan else return true
  every answer in scan.answers { is_on_sheets(rig.devices, answer) }
    and every device in rig.devices { not scan.has_missed(device) }
}
