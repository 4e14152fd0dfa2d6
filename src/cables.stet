// What would happen if the crew joined the runs that required connections have to cross.
import ./rig { Duplicate, Link, Rig }
import ./scans { Answer }

// Two devices that may have the same address, and are kept apart only by their runs.
pub data Clash { address: u32, first: Size, second: Size }

// What the crew should do about a connection whose ends are on separate runs. `is_enough` says
// whether it would pass once they're joined.
pub type CableAdvice =
  | unlisted_clash(Answer)
  | listed_clash(Clash)
  | lay_cable(is_enough: Bool)
  | already_joined(is_enough: Bool)

// The rig with all of the cables laid. Two that are each harmless may not be so together.
pub data Cabled {
  rig: Rig,
  cables: List<Link>,  // the connections that each need a cable of their own
  clashes: List<Clash>,
  unlisted_clashes: Map<Text, Answer>,  // the first on each joined run
}

// Whether two devices are on one run, or on runs that these cables join, directly or through
// others.
spec fn are_joined(rig: Rig, cables: [Link], a: Size, b: Size) -> Bool {
  last = cables.last() else return rig.devices.get(a)?.run == rig.devices.get(b)?.run
  earlier = cables[..cables.size - 1]
  are_joined(rig, earlier, a, b)
    or (are_joined(rig, earlier, a, last.first) and are_joined(rig, earlier, last.second, b))
    or (are_joined(rig, earlier, a, last.second) and are_joined(rig, earlier, last.first, b))
}

spec fn has_no_loop(rig: Rig, cables: [Link]) -> Bool {
  last = cables.last() else return true
  earlier = cables[..cables.size - 1]
  has_no_loop(rig, earlier) and not are_joined(rig, earlier, last.first, last.second)
}

// Each unlisted answer counts as a device on its run.
pub fn Cabled.of(rig: Rig, unlisted: [Answer]) -> Cabled {
  claim has_no_loop(rig, result.cables)
  claim every link in rig.links { are_joined(rig, result.cables, link.first, link.second) }

  var devices = copy rig.devices, cables = List<Link>()
  for done, link in rig.links {
    invariant every a, one in devices {
      every b, other in devices { (one.run == other.run) == are_joined(rig, cables, a, b) }
    }

    invariant every laid in rig.links[..done] {
      devices[laid.first].run == devices[laid.second].run
    }

    kept = devices[link.first].run
    lost = devices[link.second].run
    if kept == lost { continue }
    cables.push(link)
    for edit device in devices {
      if device.run == lost { device.run = kept }
    }
  }

  joined = Rig { devices, links: rig.links }
  clashes = joined.duplicates().filter_map(duplicate => clash_across_runs(rig, duplicate))
  Cabled {
    rig: joined,
    cables,
    clashes,
    unlisted_clashes: first_unlisted_clashes(rig, joined, unlisted),
  }
}

fn clash_across_runs(apart: Rig, duplicate: Duplicate) -> Clash? {
  first = duplicate.holders[0]
  run = apart.devices[first].run
  second = try duplicate.holders.first_where(holder => apart.devices[holder].run != run)
  Clash { address: duplicate.address, first, second }
}

fn first_unlisted_clashes(apart: Rig, joined: Rig, unlisted: [Answer]) -> Map<Text, Answer> {
  if unlisted.is_empty() { return Map() }
  var networks = Map<Text, Text>(), counts = Map<(Text, u32), Int>()
  for index, device in joined.devices {
    networks[apart.devices[index].run] = device.run
    for address in device.address.reading.candidates() { counts.increment((device.run, address)) }
  }

  places = unlisted.map(answer => {
    network: Text = networks.get(answer.run) else panic("a scanned run is on a sheet")
    (network, answer.address)
  })

  for place in places { counts.increment(place) }

  var firsts = Map<Text, Answer>()
  for index, place in places {
    if counts.get(place) != 1 { _ = firsts.get_or_insert(place.0, unlisted[index]) }
  }

  firsts
}

pub fn Cabled.advice_on(self, link: Link) -> CableAdvice {
  // This comes first, since giving the runs one name would drop that device from the report.
  if @unlisted_clash_near(link.first) is some(answer) { return :unlisted_clash(answer) }
  if @clash_near(link.first) is some(clash) { return :listed_clash(clash) }

  is_enough = @rig.verdict(link) is :passes
  if @cables.has(link) { :lay_cable(is_enough) } else { :already_joined(is_enough) }
}

// One of the clashes that the cables would bring to this device's network.
fn Cabled.clash_near(self, index: Size) -> Clash? {
  @clashes.first_where(clash => @rig.devices[clash.first].run == @rig.devices[index].run)
}

// The first unlisted address that would clash in this device's network.
fn Cabled.unlisted_clash_near(self, index: Size) -> Answer? {
  @unlisted_clashes.get(@rig.devices[index].run)
}
