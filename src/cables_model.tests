// Follows the report's advice on cables in a plain model, where laying one gives two runs one name.
import random
import ./cables { Cabled }
import ./devices { Device }
import ./fixtures { rig_of }
import ./readings { dotted }
import ./report { Report }
import ./rig { Link, Rig }
import ./scans { Answer, Scan }
import ./search
import ./wording { describe_cabling, names_of }

// The rig once the two runs are patched together, with all that's already patched to them.
fn patched(rig: Rig, link: Link) -> Rig {
  kept = rig.devices[link.first].run
  lost = rig.devices[link.second].run
  devices = rig.devices.map(one => if one.run == lost { Device { ..one, run: kept } } else { one })
  Rig { ..rig, devices }
}

fn random_rig_on_four_runs(seed: Int) -> Rig {
  addresses = ["10.0.0.1", "10.0.0.2", "10.0.0.3", "10.0.0.4", "10.0.0.8", "10.0.0.010", "2.0.0.1"]
  var rng = random.new(u64(seed)), rows = List<Text>(), links = List<(Size, Size)>()
  for index in 0..2 + rng.below(6) {
    lock = if rng.below(2) == 0 { "locked" } else { "" }
    rows.push("{addresses[rng.below(addresses.size)]}/8 @run{rng.below(4)} {lock}")
    if index > 0 and rng.below(3) > 0 { links.push((index, rng.below(index))) }
  }

  rig_of(rows, links)
}

// How many pairs of devices may clash.
fn clash_count(rig: Rig) -> Int {
  rig.duplicates().sum(found => found.holders.size * (found.holders.size - 1) / 2)
}

test "the cables that are asked for do no harm, and a cable that's all that's asked for is enough" {
  for seed in 0..2000 {
    plan = search.suggest(random_rig_on_four_runs(seed))
    text = Report.of(plan).text()
    before = plan.after()
    var after = copy before, with_every_cable = copy before
    for link in before.links {
      with_every_cable = patched(with_every_cable, link)
      if text.contains("{names_of(before, link)}: they need a cable") {
        after = patched(after, link)
      }
    }

    expect clash_count(after) == clash_count(before)
    if clash_count(with_every_cable) == clash_count(before) { expect after == with_every_cable }
    for link in before.links {
      runs = "{before.devices[link.first].run} and {before.devices[link.second].run}"
      is_promised = text.contains("{names_of(before, link)}: they need a cable between {runs}.\n")
        or text.contains("{names_of(before, link)}: they'll be joined by the cabling above.\n")
      if is_promised or before.verdict(link) is :passes { expect after.verdict(link) == :passes }
    }
  }
}

fn run_count(rig: Rig) -> Int { Set.of(rig.devices.map(one => one.run)).size }

// A cable that doesn't leave one network fewer has made a loop.
test "a crew that lays the cables line by line makes no loop, and is never left short" {
  var spared = 0
  for seed in 0..2000 {
    plan = search.suggest(random_rig_on_four_runs(seed))
    var rig = plan.after()
    for line in Report.of(plan).text().lines() {
      (names, some(advice)) = line.trim().cut_text(": ") else continue
      link = rig.links.first_where(one => names_of(rig, one) == names) else continue
      if advice.starts_with("they need a cable") {
        expect run_count(patched(rig, link)) == run_count(rig) - 1
        rig = patched(rig, link)
      } else if advice.starts_with("they'll be joined by the cabling above") {
        expect rig.devices[link.first].run == rig.devices[link.second].run
        spared += 1
      }
    }
  }

  expect spared > 100
}

// The run that each of the runs is part of once every cable is laid.
fn networks_of(rig: Rig) -> Map<Text, Text> {
  var joined = copy rig, networks = Map<Text, Text>()
  for link in rig.links { joined = patched(joined, link) }
  for index, one in rig.devices { networks[one.run] = joined.devices[index].run }
  networks
}

fn with_random_scan(rig: Rig, seed: Int) -> Rig {
  var rng = random.new(~u64(seed))
  answers = List.filled_by(rng.below(8), _ => Answer {
    run: rig.devices[rng.below(rig.devices.size)].run,
    address: u32(0x0a00_0001 + rng.below(10)),
  })

  runs = Set.of(answers.map(answer => answer.run)).keys()
  Rig { ..rig, scan: Scan { runs, answers: Set.of(answers).keys() } }
}

test "a cable is refused for the first unlisted address that would clash, whatever else would" {
  var refused = 0
  for seed in 0..2000 {
    plan = search.suggest(with_random_scan(random_rig_on_four_runs(seed), seed))
    text = Report.of(plan).text()
    rig = plan.after()
    networks = networks_of(rig)
    everyone = plan.rig.unlisted() + rig.devices.flat_map(one => {
      one.address.reading.candidates().map(address => Answer { run: one.run, address })
    })

    for link in rig.links.filter(link => rig.verdict(link) is :separate_runs) {
      run = rig.devices[link.first].run
      near = everyone.filter(one => networks.get(one.run) == networks.get(run))
      clashing = plan.rig.unlisted().filter(one => {
        near.has(one) and near.any(other => other.address == one.address and other.run != one.run)
      })

      var advice = describe_cabling(rig, link, Cabled.of(rig, []).advice_on(link))
      if clashing.first() is some(first) {
        advice =
          "don't join {run} and {rig.devices[link.second].run} yet, since an unlisted device "
            + "on {first.run} could clash at {dotted(first.address)}. Put it on a sheet, and check again"
        refused += 1
      }

      expect text.contains("  {names_of(rig, link)}: {advice}.\n")
    }
  }

  expect refused > 400
}

// The rig and these answers, once the runs in this network have one name.
fn with_one_name(rig: Rig, heard: [Answer], network: Str) -> Rig {
  runs = networks_of(rig).filter((_, joined) => joined == network)
  devices =
    rig.devices.map(one => if runs.has(one.run) { Device { ..one, run: network } } else { one })
  answers = heard.map(one => if runs.has(one.run) { Answer { ..one, run: network } } else { one })
  Rig { ..rig, devices, scan: Scan { runs: [network], answers: Set.of(answers).keys() } }
}

test "making the changes and giving runs one name, as advised, hides no unlisted device" {
  var followed = 0
  for seed in 0..2000 {
    plan = search.suggest(with_random_scan(random_rig_on_four_runs(seed), seed))
    rig = plan.after()
    unlisted = plan.rig.unlisted()
    for line in Report.of(plan).text().lines().filter(line => line.contains("one name")) {
      link = rig.links.first_where(one => line.starts_with("  {names_of(rig, one)}: "))
        else panic("the line is about a connection")
      network: Text = networks_of(rig).get(rig.devices[link.first].run) else panic("a known run")
      expect with_one_name(rig, unlisted, network).unlisted().size == unlisted.size
      followed += 1
    }
  }

  expect followed > 400
}
