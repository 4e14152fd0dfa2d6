// Finds the padded addresses that have one reading in all the ways that best explain a scan.
//
// Trying every way would take too long. Instead, a device is assigned to an answer that no other
// can explain, which may leave its other reading with just one holder, and so on. A device that's
// never assigned can go either way at no loss, since others can stand in for it.
import ./devices { Device, Entry }
import ./rig { Holders, Rig }
import ./scans { Answer, Scan, is_reading_of }

// Nothing differs, but that an address with two readings may be settled at one of them.
pub spec fn is_settling_of(rig: Rig, after: Rig) -> Bool {
  after.links == rig.links
    and after.devices.size == rig.devices.size
    and every index, device in rig.devices {
      after.devices[index] == device or is_settled_as(device, after.devices[index])
    }
}

spec fn is_settled_as(device: Device, after: Device) -> Bool {
  after == Device { ..device, address: after.address }
    and after.address.written == device.address.written
    and device.address.reading is :padded(decimal, some(octal))
    and decimal != octal
    and (after.address.reading == :settled(decimal, octal)
      or after.address.reading == :settled(octal, decimal))
}

// `actual` has the address that each device really has. Each answer came from a device on that run
// whose sheet shows it as a reading. The other devices may be off, and may have any address.
spec fn accounts_for(rig: Rig, actual: [u32], answers: [Answer]) -> Bool {
  actual.size == rig.devices.size and every answer in answers {
    any index, device in rig.devices {
      is_reading_of(device, answer) and actual[index] == answer.address
    }
  }
}

spec fn agrees_with(assigned: [u32?], actual: [u32]) -> Bool {
  every index, address in assigned { address is none or address == actual.get(index) }
}

// Returns the rig with this scan, and with each address that it settles.
pub fn settle(rig: Rig, scan: Scan) -> Rig {
  claim result.scan == scan and is_settling_of(rig, result)

  // Both readings stay on the sheet, and so no plan can give out either.
  claim every index, device in rig.devices {
    every address in device.address.reading.candidates() {
      result.devices[index].address.reading.on_sheet().has(address)
    }
  }

  // If only listed devices answered, none is settled at an address that it doesn't have.
  claim every actual: List<u32> {
    if accounts_for(rig, actual, scan.answers) {
      every index, device in result.devices {
        device == rig.devices[index] or device.address.reading.only() == actual[index]
      }
    }
  }

  holders = rig.holders_by_address()
  var assigned = assign(rig, holders, scan.answers)
  release_ties(holders, scan.answers, edit assigned)
  devices = List.filled_by(assigned.size, index => {
    if assigned[index] is some(found) {
      settled_at(rig.devices[index], found)
    } else {
      rig.devices[index]
    }
  })

  Rig { devices, links: rig.links, scan }
}

fn settled_at(device: Device, found: u32) -> Device {
  other = device.address.reading.other_than(found) else panic("only two readings can be settled")
  Device { ..device, address: Entry { ..device.address, reading: :settled(found, other) } }
}

fn holders_of(holders: Holders, answer: Answer) -> [Size] {
  if holders.get((answer.run, answer.address)) is some(indexes) { indexes } else { [] }
}

// The devices that have this answer as a reading, and haven't been assigned their other one.
fn explainers(holders: Holders, assigned: [u32?], answer: Answer) -> List<Size> {
  holders_of(holders, answer)
    .filter(index => assigned[index] is none or assigned[index] == answer.address)
}

// Returns the address that each device is needed for, if any.
fn assign(rig: Rig, holders: Holders, answers: [Answer]) -> List<u32?> {
  proved require rig.is_listed_up_to(holders, rig.devices.size)
  claim result.size == rig.devices.size
  claim every actual: List<u32> {
    if accounts_for(rig, actual, answers) { agrees_with(result, actual) }
  }

  answered = Set.of(answers)
  var assigned: List<u32?> = rig.devices.map(_ => none), pending = copy answers
  while pending.pop() is some(answer) {
    invariant assigned.size == rig.devices.size
    invariant every waiting in pending { answers.has(waiting) }
    invariant every actual: List<u32> {
      if accounts_for(rig, actual, answers) { agrees_with(assigned, actual) }
    }

    [index] = explainers(holders, assigned, answer) else continue
    other = rig.devices[index].address.reading.other_than(answer.address) else continue
    if assigned[index] is not none { continue }
    assigned[index] = answer.address
    vacated = Answer { ..answer, address: other }
    if answered.has(vacated) { pending.push(vacated) }
  }

  assigned
}

// If an answer is left unexplained, a device that has it as a reading could as well explain it.
// That would leave the device's own answer unexplained, and so on, so none of those is settled.
fn release_ties(holders: Holders, answers: [Answer], edit assigned: List<u32?>) {
  claim assigned.size == (old assigned).size
  claim every index, address in assigned { address is none or address == (old assigned)[index] }

  var unexplained = answers.filter(answer => explainers(holders, assigned, answer).is_empty())
  while unexplained.pop() is some(answer) {
    for index in holders_of(holders, answer) {
      if assigned[index].take() is some(address) { unexplained.push(Answer { ..answer, address }) }
    }
  }
}
