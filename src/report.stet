// Puts what was found into words for the crew.
import printf
import ./devices { Device, Entry }
import ./readings { dotted }
import ./rig { Duplicate, Link, Rig, Verdict, certain_sight, sight }

pub data Report { text: Text, is_clear: Bool }

pub fn Report.of(rig: Rig) -> Report {
  verdicts = rig.links.map(link => rig.verdict(link))
  queries = rig.devices.flat_map(device => queries_on(device))
  duplicates = rig.duplicates().map(duplicate => describe_duplicate(rig, duplicate))
  passing = verdicts.count(verdict => verdict is :passes)
  totals = [
    queries.size.with_noun("query", "queries"),
    duplicates.size.with_noun("duplicate"),
    "{passing} of {rig.links.size.with_noun("required connection")} passing",
  ]

  sections = [
    connections(rig, verdicts, :passing),
    section("Queries: check each on its panel, and write it out with no padding", queries),
    section("Duplicates", duplicates),
    connections(rig, verdicts, :one_way),
    connections(rig, verdicts, :failing),
    connections(rig, verdicts, :waiting),
  ]

  Report {
    text: "{sections.join("")}As written: {totals.join(", ")}.\n",
    is_clear: queries.is_empty() and duplicates.is_empty() and passing == rig.links.size,
  }
}

// The lines hold text from the sheets, which mustn't be able to control the terminal.
fn section(title: Str, lines: [Text]) -> Text {
  if lines.is_empty() { return "" }
  "{title}\n{lines.map(line => "  {printf.replace_control_chars(line)}\n").join("")}\n"
}

fn queries_on(device: Device) -> List<Text> {
  claim result.is_empty() == not device.is_queried()

  var queries = List<Text>()
  if device.is_address_queried() { queries.push(query(device, "address", device.address)) }
  if device.is_mask_queried() { queries.push(query(device, "mask", device.mask)) }
  queries
}

fn query(device: Device, what: Str, entry: Entry) -> Text {
  if entry.written.is_empty() { return "{device.name}: the {what} is blank." }
  doubt = match entry.reading {
    // Only a mask can be plain and still be queried.
    :plain(_) => "isn't a row of ones and then zeros, so devices may treat it differently"
    :padded(decimal, some(octal)) if octal != decimal =>
      "could be {dotted(decimal)} or, as inet_aton reads it, {dotted(octal)}. inet_pton refuses it"
    :padded(decimal, some(_)) => "is {dotted(decimal)} to inet_aton, but inet_pton refuses it"
    :padded(decimal, none) => "looks like {dotted(decimal)}, but inet_aton and inet_pton refuse it"
    :irregular(aton) =>
      "isn't four decimal numbers. inet_aton reads it as {dotted(aton)}, and inet_pton refuses it"
    :unreadable => "can't be read by inet_aton or inet_pton"
  }

  "{device.name}: the {what} \"{entry.written}\" {doubt}."
}

fn describe_duplicate(rig: Rig, duplicate: Duplicate) -> Text {
  holders = duplicate.holders.map(index => {
    device = rig.devices[index]
    if device.address.reading.only() is none { "possibly {device.name}" } else { device.name }
  })

  "{dotted(duplicate.address)} on {duplicate.run}: {holders.join(", ")}"
}

table Group | title: Str {
  passing   | "Connections that pass"
  one_way   | "One-way pairs"
  failing   | "Connections that fail"
  waiting   | "Connections that wait on a query"
}

table group_of(verdict: Verdict) -> Group {
  :passes                                      => :passing
  :one_way                                     => :one_way
  :separate_runs or :neither_way or :duplicate => :failing
  :unsure                                      => :waiting
}

fn connections(rig: Rig, verdicts: [Verdict], group: Group) -> Text {
  var lines = List<Text>()
  for index, link in rig.links {
    if group_of(verdicts[index]) == group { lines.push(describe_link(rig, link, verdicts[index])) }
  }

  section(group.title, lines)
}

fn describe_link(rig: Rig, link: Link, verdict: Verdict) -> Text {
  first = rig.devices[link.first]
  second = rig.devices[link.second]
  names = "{first.name} and {second.name}"
  match verdict {
    :passes => names
    :separate_runs => "{names} are on separate cable runs, {first.run} and {second.run}."
    :one_way => {
      is_first_seeing = certain_sight(first, second) == :only_first
      if is_first_seeing { one_way(first, second) } else { one_way(second, first) }
    }
    :neither_way => "{labeled(first)} and {labeled(second)} don't see each other."
    :duplicate => "{names} see each other, but at least one has a duplicate address."
    :unsure => "{names}: {why_unsure(first, second)}."
  }
}

fn one_way(seeing: Device, blind: Device) -> Text {
  "{labeled(seeing)} sees {labeled(blind)}, which doesn't see it back."
}

fn labeled(device: Device) -> Text {
  settings = device.settings().map(setting => {
    if setting.is_usable() { "{setting}" } else { "{setting}, a reserved address" }
  })

  "{device.name} ({settings.join(" or ")})"
}

fn why_unsure(first: Device, second: Device) -> Text {
  if first.settings().is_empty() { return "the address or mask of {first.name} isn't known" }
  if second.settings().is_empty() { return "the address or mask of {second.name} isn't known" }
  if certain_sight(first, second) is not none { return "an address may be a duplicate" }

  var working = List<Text>()
  for a in first.settings() {
    for b in second.settings() {
      if sight(a, b) is :both {
        working.push("as {dotted(a.address)} and {dotted(b.address)}")
      }
    }
  }

  if working.is_empty() {
    return "it fails in one direction or both, depending on the reading"
  }

  "they see each other only {working.join(", or ")}"
}
