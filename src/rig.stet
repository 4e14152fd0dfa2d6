// All the devices in the building, and whether each required connection will work.
import ./devices { Device }
import ./scans { Answer, Scan, is_on_sheets }
import ./subnets { Setting, is_local, see_each_other }

// A required connection, between two positions in the list of devices.
pub data Link { first: Size, second: Size }

pub data Rig { devices: List<Device>, links: List<Link>, scan: Scan? = none }
  where links.all(link => link.first < devices.size and link.second < devices.size)

pub fn Rig.unlisted(self) -> List<Answer> {
  claim every answer in result {
    @scan is some(scan) and scan.answers.has(answer) and not is_on_sheets(@devices, answer)
  }

  @scan?.unlisted(@devices) else []
}

pub fn Rig.silent(self) -> List<Device> {
  claim every device in result {
    @devices.has(device) and @scan is some(scan) and scan.has_missed(device)
  }

  @scan?.silent(@devices) else []
}

pub spec fn Rig.has_answered(self, address: u32) -> Bool {
  @scan is some(scan) and any answer in scan.answers { answer.address == address }
}

// The addresses that no change may give out, on any run.
pub fn Rig.taken(self) -> Set<u32> {
  claim every device in @devices {
    every address in device.address.reading.on_sheet() { result.has(address) }
  }

  claim every address: u32 {
    if @has_answered(address) { result.has(address) }
  }

  written = @devices.flat_map(device => device.address.reading.on_sheet())
  answered = @scan.map(scan => scan.answers.map(answer => answer.address)) else []
  Set.of(written + answered)
}

// Which ends of a connection see the other as local.
pub type Sight = both | only_first | only_second | neither

pub fn sight(first: Setting, second: Setting) -> Sight {
  match (first.sees(second.address), second.sees(first.address)) {
    (true, true) => :both
    (true, false) => :only_first
    (false, true) => :only_second
    (false, false) => :neither
  }
}

pub type Verdict =
  | passes
  | separate_runs
  | one_way
  | neither_way
  | duplicate  // the ends see each other, but another device answers to the address of one
  | unsure     // it depends on the answer to a query

// The sight between two devices, if it's the same however their addresses are read.
pub fn certain_sight(first: Device, second: Device) -> Sight? {
  claim if result is some(seen) {
    not first.settings().is_empty()
      and not second.settings().is_empty()
      and every a in first.settings() {
        every b in second.settings() { sight(a, b) == seen }
      }
  }

  firsts = first.settings()
  seconds = second.settings()
  seen = sight(try firsts.first(), try seconds.first())
  if firsts.all(a => seconds.all(b => sight(a, b) == seen)) { seen } else { none }
}

// Whether another device on this one's run may have the same address.
pub spec fn Rig.may_clash(self, index: Size) -> Bool {
  any other_index, other in @devices {
    other_index != index
      and other.run == @devices[index].run
      and any address in @devices[index].address.reading.candidates() {
        other.address.reading.candidates().has(address)
      }
  }
}

// Whether a connection works, however the addresses at its ends are read.
pub spec fn Rig.is_sure_to_work(self, link: Link) -> Bool {
  one = @devices[link.first]
  other = @devices[link.second]
  one.run == other.run
    and not one.settings().is_empty()
    and not other.settings().is_empty()
    and every a in one.settings() {
      every b in other.settings() { see_each_other(a, b) }
    }
    and not @may_clash(link.first)
    and not @may_clash(link.second)
}

pub fn Rig.verdict(self, link: Link) -> Verdict {
  require link.first < @devices.size and link.second < @devices.size
  spec one = @devices[link.first]
  spec other = @devices[link.second]

  claim if result is :passes {
    one.run == other.run
      and not one.settings().is_empty()
      and not other.settings().is_empty()
      and every a in one.settings() {
        every b in other.settings() { is_local(a, b.address) and is_local(b, a.address) }
      }
  }

  // A good connection does pass, and one whose address may be in use twice doesn't.
  claim (result is :passes) == @is_sure_to_work(link)

  first = @devices[link.first]
  second = @devices[link.second]
  if first.run != second.run { return :separate_runs }
  match certain_sight(first, second) else return :unsure {
    :only_first | :only_second => :one_way
    :neither => :neither_way
    :both => {
      // Each of these looks at every device, so a good connection is spared the second pair.
      if not @may_be_duplicated(link.first) and not @may_be_duplicated(link.second) {
        return :passes
      }

      if @is_duplicated(link.first) or @is_duplicated(link.second) { :duplicate } else { :unsure }
    }
  }
}

fn Rig.may_be_duplicated(self, index: Size) -> Bool {
  require index < @devices.size
  claim result == @may_clash(index)

  device = @devices[index]
  for address in device.address.reading.candidates() {
    for other_index, other in @devices {
      if other.address.reading.may_be(address)
          and other_index != index
          and other.run == device.run {
        return true
      }
    }
  }

  false
}

fn Rig.is_duplicated(self, index: Size) -> Bool {
  require index < @devices.size
  claim if result { @may_clash(index) }

  device = @devices[index]
  address = device.address.reading.only() else return false
  @devices.count(other => other.address.reading.only() == address and other.run == device.run) > 1
}

// An address that several devices on one run have, or may have.
pub data Duplicate { run: Text, address: u32, holders: List<Size> }

// Any two devices on one run that may have the same address are listed together, with that address.
pub spec fn Rig.has_every_clash_in(self, duplicates: [Duplicate]) -> Bool {
  every a, one in @devices {
    every b, other in @devices {
      every address in one.address.reading.candidates() {
        if a != b and one.run == other.run and other.address.reading.candidates().has(address) {
          any found in duplicates {
            found.run == one.run
              and found.address == address
              and found.holders.has(a)
              and found.holders.has(b)
          }
        }
      }
    }
  }
}

pub fn Rig.duplicates(self) -> List<Duplicate> {
  claim @has_every_clash_in(result)

  // No device is blamed for an address that it can't have.
  claim every found in result {
    every holder in found.holders { @may_hold(holder, found.run, found.address) }
  }

  var duplicates = List<Duplicate>()
  holders = @holders_by_address()
  for (run, address), indexes in holders {
    invariant every key, listed in holders {
      if listed.size > 1 and not _rest.has(key) {
        any found in duplicates {
          found.run == key.0 and found.address == key.1 and found.holders == listed
        }
      }
    }

    invariant every found in duplicates {
      every holder in found.holders { @may_hold(holder, found.run, found.address) }
    }

    if indexes.size > 1 {
      duplicates.push(Duplicate { run, address, holders: indexes })
    }
  }

  duplicates
}

spec fn Rig.may_hold(self, index: Size, run: Str, address: u32) -> Bool {
  index < @devices.size
    and @devices[index].run == run
    and @devices[index].address.reading.candidates().has(address)
}

// The devices that may have each address on each run.
pub type Holders = Map<(Text, u32), List<Size>>

spec fn is_listed(holders: Holders, index: Size, run: Text, address: u32) -> Bool {
  holders.get((run, address)) is some(listed) and listed.has(index)
}

pub spec fn Rig.is_listed_up_to(self, holders: Holders, end: Int) -> Bool {
  every index, device in @devices {
    every address in device.address.reading.candidates() {
      if index < end { is_listed(holders, index, device.run, address) }
    }
  }
}

spec fn Rig.has_only_holders_in(self, holders: Holders) -> Bool {
  every key, listed in holders {
    every holder in listed { @may_hold(holder, key.0, key.1) }
  }
}

pub fn Rig.holders_by_address(self) -> Holders {
  claim @is_listed_up_to(result, @devices.size) and @has_only_holders_in(result)

  var holders = Holders()
  for index, device in @devices {
    invariant @is_listed_up_to(holders, index) and @has_only_holders_in(holders)

    addresses = device.address.reading.candidates()
    for done, address in addresses {
      invariant @is_listed_up_to(holders, index) and @has_only_holders_in(holders)
      invariant every earlier in 0..done {
        is_listed(holders, index, device.run, addresses[earlier])
      }

      holders.get_or_insert((device.run, address), []).push(index)
    }
  }

  holders
}
