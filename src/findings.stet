// All that the check finds in one rig, before any of it is put into words.
import ./devices { Device, Entry }
import ./rig { Duplicate, Rig, Verdict }
import ./scans { Answer }
import ./wellness { agrees_with_scan, is_plain }

pub type Column = address | mask

// An entry that the crew has to check on the panel of the device with this name.
pub data Query { name: Text, column: Column, entry: Entry }

pub data Findings {
  rig: read Rig,
  queries: List<Query>,
  duplicates: List<Duplicate>,
  settled: Int,
  unlisted: List<Answer>,
  silent: List<Device>,
  verdicts: List<Verdict>,  // one for each of the rig's links
}

// An address or a mask that isn't plain has a query of its own, whatever else is queried.
pub spec fn has_queries_on(device: Device, queries: [Query]) -> Bool {
  name = device.name
  (device.address.reading is :plain(_)
      or queries.has(Query { name, column: :address, entry: device.address }))
    and ((device.mask.reading is :plain(_) and device.prefix() is not none)
      or queries.has(Query { name, column: :mask, entry: device.mask }))
}

pub spec fn are_verdicts_on(rig: Rig, verdicts: [Verdict]) -> Bool {
  verdicts.size == rig.links.size
    and every index, link in rig.links { (verdicts[index] is :passes) == rig.is_sure_to_work(link) }
}

pub fn Findings.of(rig: Rig) -> Findings {
  claim result.rig == rig
  claim every device in rig.devices { has_queries_on(device, result.queries) }
  claim result.queries.is_empty() or any device in rig.devices { not is_plain(device) }
  claim result.duplicates == rig.duplicates()
  claim result.unlisted == rig.unlisted()
  claim result.silent == rig.silent()
  claim (result.unlisted.is_empty() and result.silent.is_empty()) == agrees_with_scan(rig)
  claim are_verdicts_on(rig, result.verdicts)

  Findings {
    rig,
    queries: rig.devices.flat_map(device => queries_on(device)),
    duplicates: rig.duplicates(),
    settled: rig.devices.count(device => device.address.reading is :settled(_, _)),
    unlisted: rig.unlisted(),
    silent: rig.silent(),
    verdicts: rig.links.map(link => rig.verdict(link)),
  }
}

pub fn Findings.is_clear(self) -> Bool {
  @queries.is_empty()
    and @duplicates.is_empty()
    and @unlisted.is_empty()
    and @silent.is_empty()
    and @verdicts.all(verdict => verdict is :passes)
}

fn queries_on(device: Device) -> List<Query> {
  claim result.is_empty() == not device.is_queried()
  claim result.is_empty() == is_plain(device)
  claim has_queries_on(device, result)

  name = device.name
  var queries = List<Query>()
  if device.is_address_queried() {
    queries.push(Query { name, column: :address, entry: device.address })
  }

  if device.is_mask_queried() {
    queries.push(Query { name, column: :mask, entry: device.mask })
  }

  queries
}
