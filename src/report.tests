import random
import ./fixtures { device, rig_of, scan_of }
import ./scans { Scan }
import ./search

fn report_on(rig: Rig, is_floor_only: Bool = false) -> Report {
  Report.of(search.suggest(rig, is_floor_only))
}

table Doubt    | device: Str            | query: Str {
  two_readings | "010.0.0.1/8"          | `the address "010.0.0.1" could be 10.0.0.1 or, as inet_aton reads it, 8.0.0.1. inet_pton refuses it.`
  same_number  | "10.0.0.001/8"         | `the address "10.0.0.001" is 10.0.0.1 to inet_aton, but inet_pton refuses it.`
  not_octal    | "10.0.0.090/8"         | `the address "10.0.0.090" looks like 10.0.0.90, but inet_aton and inet_pton refuse it.`
  shortened    | "10.1.5/8"             | `the address "10.1.5" isn't four decimal numbers. inet_aton reads it as 10.1.0.5, and inet_pton refuses it.`
  with_port    | "10.0.0.010:6454/8"    | `the address "10.0.0.010:6454" may mean 10.0.0.10 or 10.0.0.8, but inet_pton refuses it as it's written.`
  word         | "DHCP/8"               | `the address "DHCP" can't be read by inet_aton or inet_pton.`
  blank        | "10.0.0.1/"            | "the mask is blank."
  length       | "10.0.0.1//024"        | `the mask "/024" is a length with padding.`
  too_long     | "10.0.0.1/033"         | `the mask "033" isn't four decimal numbers. inet_aton reads it as 0.0.0.27, and inet_pton refuses it.`
  not_a_mask   | "024/8"                | `the address "024" isn't four decimal numbers. inet_aton reads it as 0.0.0.20, and inet_pton refuses it.`
  gap          | "10.0.0.1/255.0.255.0" | `the mask "255.0.255.0" isn't a row of ones and then zeros, so devices may treat it differently.`
}

test "a query says what each parser makes of the text" {
  doubt = each(Doubt.all)
  expect queries_on(device(doubt.device, "Node")) == ["Node: {doubt.query}"]
}

table Pair      | first: Str    | second: Str       | line: Str {
  forward       | "10.0.0.1/8"  | "10.0.1.2/24"     | "d0 (10.0.0.1/8) sees d1 (10.0.1.2/24), which doesn't see it back."
  backward      | "10.0.1.2/24" | "10.0.0.1/8"      | "d1 (10.0.0.1/8) sees d0 (10.0.1.2/24), which doesn't see it back."
  runs          | "10.0.0.1/8"  | "10.0.0.2/8 @pit" | "d0 and d1 are on separate cable runs, stage and pit."
  reserved      | "2.0.0.1/8"   | "0.0.0.0/8"       | "d0 (2.0.0.1/8) and d1 (0.0.0.0/8, a reserved address) don't see each other."
  both_readings | "2.0.0.1/8"   | "010.0.0.1/8"     | "d0 (2.0.0.1/8) and d1 (10.0.0.1/8 or 8.0.0.1/8) don't see each other."
  same          | "2.0.0.1/8"   | "2.0.0.1/8"       | "d0 and d1 see each other, but at least one has a duplicate address."
  maybe_same    | "2.0.0.8/8"   | "2.0.0.010/8"     | "d0 and d1: an address may be a duplicate."
  unknown       | "2.0.0.1/8"   | "2.2/8"           | "d0 and d1: the address or mask of d1 isn't known."
  unknown_first | "2.0.0.1/"    | "2.0.0.2/8"       | "d0 and d1: the address or mask of d0 isn't known."
  one_reading   | "10.0.0.1/8"  | "010.0.0.2/8"     | "d0 and d1: they see each other only as 10.0.0.1 and 10.0.0.2."
  no_reading    | "10.0.0.1/8"  | "010.0.1.2/24"    | "d0 and d1: it fails in one direction or both, depending on the reading."
}

test "a connection that doesn't pass says why" {
  pair = each(Pair.all)
  rig = rig_of([pair.first, pair.second], [(0, 1)])
  expect describe_link(rig, rig.links[0], rig.verdict(rig.links[0])) == pair.line
}

test "a query or a duplicate needs attention, even with no connection" {
  expect not report_on(rig_of(["10.0.0.001/8"], [])).is_clear
  report = report_on(rig_of(["10.0.0.8/8", "10.0.0.010/8"], []))
  expect report.text().contains("Duplicates\n  10.0.0.8 on stage: d0, possibly d1\n")
  expect not report_on(rig_of(["10.0.0.1/8", "10.0.0.1/8"], [])).is_clear
}

test "a panel that pads both its address and its mask gets both queries" {
  expect report_on(rig_of(["010.000.000.001/255.000.000.000"], [])).text().contains("""
      d0: the address "010.000.000.001" could be 10.0.0.1 or, as inet_aton reads it, 8.0.0.1. inet_pton refuses it.
      d0: the mask "255.000.000.000" is 255.0.0.0 to inet_aton, but inet_pton refuses it.
    """)
}

// The model's rigs are too small to show a list that's cut short.
test "every duplicate is printed, with every holder" {
  pairs = List.filled_by(100, index => "10.0.0.{index / 2 + 1}/8 locked")
  factory_set = List.filled(50, copy "2.0.0.1/8 locked")
  text = report_on(rig_of((pairs + factory_set).map(row => row[..]), [])).text()

  lines = List.filled_by(50, pair => "  10.0.0.{pair + 1} on stage: d{pair * 2}, d{pair * 2 + 1}\n")
  holders = List.filled_by(50, index => "d{100 + index}").join(", ")
  expect text.starts_with("Duplicates\n{lines.join("")}  2.0.0.1 on stage: {holders}\n\n")
}

test "a sheet can't control the terminal" {
  rig = Rig { devices: [device("DHCP/8", "\x1b[2J\nNode")], links: [] }
  expect report_on(rig).text().contains("  \u{fffd}[2J\u{fffd}Node: ")
}

test "changes on the floor are listed first" {
  rig = rig_of(["10.0.0.1/16 locked", "10.0.1.2/24 ladder", "2.0.0.3/255.0.0.0"], [(0, 1), (0, 2)])
  expect describe_changes(search.suggest(rig)) == [
    "d2 (floor): change the address from 2.0.0.3 to 10.0.0.3, and the mask from 255.0.0.0 to 255.255.0.0.",
    "d1 (ladder): change the mask from 24 to 255.255.0.0.",
  ]
}

table Leftover   | first: Str           | second: Str        | remedy: Str {
  runs           | "10.0.0.1/8"         | "10.0.0.2/8 @pit"  | "they need a cable between stage and pit"
  more_than_runs | "10.0.0.1/8"         | "2.0.0.2/8 @pit"   | "they need a cable between stage and pit, but wouldn't pass with that alone. Give the runs that you'd join one name, and check again"
  locked         | "10.0.0.1/8 locked"  | "2.0.0.2/8 locked" | "each is locked, so ask the house"
  query          | "10.0.0.1/8"         | "010.0.0.2/8"      | "answer the query, and check again"
  no_room        | "10.0.0.1/32 locked" | "2.0.0.2/8"        | "no safe change was found, though there may be one"
}

test "what the changes don't mend is listed, with what to do" {
  leftover = each(Leftover.all)
  text = report_on(rig_of([leftover.first, leftover.second], [(0, 1)])).text()
  expect text.contains("Left to sort out\n  d0 and d1: {leftover.remedy}.\n\n")
}

test "a duplicate between locked devices is left to sort out" {
  text = report_on(rig_of(["10.0.0.1/8 locked", "10.0.0.1/8 locked"], [(0, 1)])).text()
  expect text.contains("""
    Left to sort out
      10.0.0.1 on stage: d0, d1: each is locked, so ask the house.
      d0 and d1: sort out the duplicate address.
    """)
}

// The rig once the two runs are patched together, with all that's already patched to them.
fn patched(rig: Rig, link: Link) -> Rig {
  kept = rig.devices[link.first].run
  lost = rig.devices[link.second].run
  devices = rig.devices.map(one => if one.run == lost { Device { ..one, run: kept } } else { one })
  Rig { ..rig, devices }
}

fn random_rig_on_four_runs(seed: Int) -> Rig {
  addresses = ["10.0.0.1", "10.0.0.2", "10.0.0.3", "10.0.0.4", "10.0.0.8", "10.0.0.010", "2.0.0.1"]
  var rng = random.new(u64(seed)), rows = List<Text>(), links = List<(Size, Size)>()
  for index in 0..2 + rng.below(6) {
    lock = if rng.below(2) == 0 { "locked" } else { "" }
    rows.push("{addresses[rng.below(addresses.size)]}/8 @run{rng.below(4)} {lock}")
    if index > 0 and rng.below(3) > 0 { links.push((index, rng.below(index))) }
  }

  rig_of(rows.map(row => row[..]), links)
}

// How many pairs of devices may clash.
fn clash_count(rig: Rig) -> Int {
  rig.duplicates().sum(found => found.holders.size * (found.holders.size - 1) / 2)
}

test "the cables that are asked for do no harm, and a cable that's all that's asked for is enough" {
  for seed in 0..2000 {
    plan = search.suggest(random_rig_on_four_runs(seed))
    text = Report.of(plan).text()
    before = plan.after()
    var after = copy before, with_every_cable = copy before
    for link in before.links {
      with_every_cable = patched(with_every_cable, link)
      if text.contains("{names_of(before, link)}: they need a cable") {
        after = patched(after, link)
      }
    }

    expect clash_count(after) == clash_count(before)
    if clash_count(with_every_cable) == clash_count(before) { expect after == with_every_cable }
    for link in before.links {
      runs = "{before.devices[link.first].run} and {before.devices[link.second].run}"
      is_promised = text.contains("{names_of(before, link)}: they need a cable between {runs}.\n")
        or text.contains("{names_of(before, link)}: they'll be joined by the cabling above.\n")
      if is_promised or before.verdict(link) is :passes { expect after.verdict(link) == :passes }
    }
  }
}

fn run_count(rig: Rig) -> Int { Set.of(rig.devices.map(one => one.run)).size }

// A cable that doesn't leave one network fewer has made a loop.
test "a crew that lays the cables line by line makes no loop, and is never left short" {
  var spared = 0
  for seed in 0..2000 {
    plan = search.suggest(random_rig_on_four_runs(seed))
    var rig = plan.after()
    for line in Report.of(plan).text().lines() {
      (names, some(advice)) = line.trim().cut_text(": ") else continue
      link = rig.links.first_where(one => names_of(rig, one) == names) else continue
      if advice.starts_with("they need a cable") {
        expect run_count(patched(rig, link)) == run_count(rig) - 1
        rig = patched(rig, link)
      } else if advice.starts_with("they'll be joined by the cabling above") {
        expect rig.devices[link.first].run == rig.devices[link.second].run
        spared += 1
      }
    }
  }

  expect spared > 100
}

test "a pair with no room in either subnet is told just that no safe change was found" {
  text = report_on(rig_of(["10.0.0.1/32", "2.0.0.2/32"], [(0, 1)])).text()
  expect text.contains("  d0 and d1: no safe change was found, though there may be one.\n")
}

// The run that each of the runs is part of once every cable is laid.
fn networks_of(rig: Rig) -> Map<Text, Text> {
  var joined = copy rig, networks = Map<Text, Text>()
  for link in rig.links { joined = patched(joined, link) }
  for index, one in rig.devices { networks[one.run] = joined.devices[index].run }
  networks
}

fn with_random_scan(rig: Rig, seed: Int) -> Rig {
  var rng = random.new(~u64(seed))
  answers = List.filled_by(rng.below(8), _ => Answer {
    run: rig.devices[rng.below(rig.devices.size)].run,
    address: u32(0x0a00_0001 + rng.below(10)),
  })

  runs = Set.of(answers.map(answer => answer.run)).keys()
  Rig { ..rig, scan: Scan { runs, answers: Set.of(answers).keys() } }
}

test "a cable is refused for the first unlisted address that would clash, whatever else would" {
  var refused = 0
  for seed in 0..2000 {
    plan = search.suggest(with_random_scan(random_rig_on_four_runs(seed), seed))
    text = Report.of(plan).text()
    rig = plan.after()
    networks = networks_of(rig)
    everyone = plan.rig.unlisted() + rig.devices.flat_map(one => {
      one.address.reading.candidates().map(address => Answer { run: one.run, address })
    })

    for link in rig.links.filter(link => rig.verdict(link) is :separate_runs) {
      run = rig.devices[link.first].run
      near = everyone.filter(one => networks.get(one.run) == networks.get(run))
      clashing = plan.rig.unlisted().filter(one => {
        near.has(one) and near.any(other => other.address == one.address and other.run != one.run)
      })

      var advice = cable_advice(rig, Cabled.of(rig, []), link)
      if clashing.first() is some(first) {
        advice =
          "don't join {run} and {rig.devices[link.second].run} yet, since an unlisted device "
            + "on {first.run} could clash at {dotted(first.address)}. Put it on a sheet, and check again"
        refused += 1
      }

      expect text.contains("  {names_of(rig, link)}: {advice}.\n")
    }
  }

  expect refused > 400
}

// The rig and these answers, once the runs in this network have one name.
fn with_one_name(rig: Rig, heard: [Answer], network: Str) -> Rig {
  runs = networks_of(rig).filter((_, joined) => joined == network)
  devices =
    rig.devices.map(one => if runs.has(one.run) { Device { ..one, run: network } } else { one })
  answers = heard.map(one => if runs.has(one.run) { Answer { ..one, run: network } } else { one })
  Rig { ..rig, devices, scan: Scan { runs: [network], answers: Set.of(answers).keys() } }
}

test "making the changes and giving runs one name, as advised, hides no unlisted device" {
  var followed = 0
  for seed in 0..2000 {
    plan = search.suggest(with_random_scan(random_rig_on_four_runs(seed), seed))
    rig = plan.after()
    unlisted = plan.rig.unlisted()
    for line in Report.of(plan).text().lines().filter(line => line.contains("one name")) {
      link = rig.links.first_where(one => line.starts_with("  {names_of(rig, one)}: "))
        else panic("the line is about a connection")
      network: Text = networks_of(rig).get(rig.devices[link.first].run) else panic("a known run")
      expect with_one_name(rig, unlisted, network).unlisted().size == unlisted.size
      followed += 1
    }
  }

  expect followed > 400
}

test "an address that a change gives up isn't taken for an unlisted device's" {
  devices = ["2.0.0.5/8", "10.0.0.1/8 locked", "10.0.0.2/8 @pit", "2.0.0.5/8 @pit"]
  rig = rig_of(devices, [(0, 1), (1, 2)])
  text = report_on(Rig { ..rig, scan: scan_of(rig, ["2.0.0.5", "10.0.0.1"]) }).text()
  expect text.contains("  d1 and d2: they need a cable between stage and pit.\n")
}

test "an unlisted address needs attention, though nothing else is wrong" {
  rig = rig_of(["10.0.0.1/8"], [])
  expect not report_on(Rig { ..rig, scan: scan_of(rig, ["10.0.0.1", "10.0.0.2"]) }).is_clear
}

test "a ladder is offered only with --no-ladder, for a device that isn't locked" {
  no_change = "  d0 and d1: no safe change was found, though there may be one.\n"
  high = rig_of(["10.0.0.1/32 locked", "2.0.0.2/8 ladder"], [(0, 1)])
  expect report_on(high).text().contains(no_change)
  expect report_on(high, is_floor_only: true)
    .text()
    .contains("  d0 and d1: it may take a ladder.\n")

  locked = rig_of(["10.0.0.1/32 locked ladder", "2.0.0.2/8"], [(0, 1)])
  expect report_on(locked, is_floor_only: true).text().contains(no_change)
}

test "a ladder is offered for a connection on the floor only if the usual list makes it pass" {
  devices = ["10.0.0.1/8 locked", "2.0.0.2/8", "2.0.0.3/8 ladder", "10.0.0.1/8 locked"]
  expect report_on(rig_of(devices[..3], [(0, 1), (1, 2)]), is_floor_only: true)
    .text()
    .contains("  d0 and d1: it may take a ladder.\n")
  expect report_on(rig_of(devices, [(0, 1), (1, 2)]), is_floor_only: true)
    .text()
    .contains("  d0 and d1: no safe change was found, though there may be one.\n")
}
