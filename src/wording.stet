// The words of each line in the report.
import ./cables { CableAdvice }
import ./devices { Device }
import ./findings { Findings, Query }
import ./leftovers { Leftover, Remedy }
import ./readings { dotted }
import ./rig { Duplicate, Link, Rig, Verdict, certain_sight, sight }
import ./scans { Answer }
import ./subnets { Setting, mask_of }

pub fn describe_query(query: Query) -> Text {
  entry = query.entry
  subject = "{query.name}: the {query.column.name}"
  if entry.written.is_empty() { return "{subject} is blank." }
  doubt = match entry.reading {
    // Only a mask can be plain and still be queried.
    :plain(_) => "isn't a row of ones and then zeros, so devices may treat it differently"
    :padded(_, _) if entry.is_length() => "is a length with padding"
    :padded(decimal, some(octal)) if octal != decimal => both_readings(decimal, octal)
    // The same digits are never more in octal.
    :settled(found, other) =>
      "{both_readings(max(found, other), min(found, other))}. The scan found {dotted(found)}"
    :padded(decimal, some(_)) => "is {dotted(decimal)} to inet_aton, but inet_pton refuses it"
    :padded(decimal, none) => "looks like {dotted(decimal)}, but inet_aton and inet_pton refuse it"
    :irregular(aton) =>
      "isn't four decimal numbers. inet_aton reads it as {dotted(aton)}, and inet_pton refuses it"
    :annotated(addresses) =>
      "may mean {addresses.map(dotted).join(" or ")}, but inet_pton refuses it as it's written"
    :unreadable => "can't be read by inet_aton or inet_pton"
  }

  "{subject} \"{entry.written}\" {doubt}."
}

fn both_readings(decimal: u32, octal: u32) -> Text {
  "could be {dotted(decimal)} or, as inet_aton reads it, {dotted(octal)}. inet_pton refuses it"
}

pub fn describe_duplicate(rig: Rig, duplicate: Duplicate) -> Text {
  holders = duplicate.holders.map(index => {
    device = rig.devices[index]
    if device.address.reading.only() is none { "possibly {device.name}" } else { device.name }
  })

  "{dotted(duplicate.address)} on {duplicate.run}: {holders.join(", ")}"
}

pub fn describe_answer(answer: Answer) -> Text { "{dotted(answer.address)} on {answer.run}" }

pub fn with_run(device: Device) -> Text { "{device.name} on {device.run}" }

pub fn names_of(rig: Rig, link: Link) -> Text {
  "{rig.devices[link.first].name} and {rig.devices[link.second].name}"
}

pub fn describe_link(rig: Rig, link: Link, verdict: Verdict) -> Text {
  claim if verdict is :passes { result == names_of(rig, link) }

  first = rig.devices[link.first]
  second = rig.devices[link.second]
  names = names_of(rig, link)
  match verdict {
    :passes => names
    :separate_runs => "{names} are on separate cable runs, {first.run} and {second.run}."
    :one_way => {
      is_first_seeing = certain_sight(first, second) == :only_first
      if is_first_seeing { one_way(first, second) } else { one_way(second, first) }
    }
    :neither_way => "{labeled(first)} and {labeled(second)} don't see each other."
    :duplicate => "{names} see each other, but at least one has a duplicate address."
    :unsure => "{names}: {why_unsure(first, second)}."
  }
}

fn one_way(seeing: Device, blind: Device) -> Text {
  "{labeled(seeing)} sees {labeled(blind)}, which doesn't see it back."
}

fn labeled(device: Device) -> Text {
  settings = device.settings().map(setting => {
    if setting.is_usable() { "{setting}" } else { "{setting}, a reserved address" }
  })

  "{device.name} ({settings.join(" or ")})"
}

fn why_unsure(first: Device, second: Device) -> Text {
  if first.settings().is_empty() { return "the address or mask of {first.name} isn't known" }
  if second.settings().is_empty() { return "the address or mask of {second.name} isn't known" }
  if certain_sight(first, second) is not none { return "an address may be a duplicate" }

  var working = List<Text>()
  for a in first.settings() {
    for b in second.settings() {
      if sight(a, b) is :both {
        working.push("as {dotted(a.address)} and {dotted(b.address)}")
      }
    }
  }

  if working.is_empty() {
    return "it fails in one direction or both, depending on the reading"
  }

  "they see each other only {working.join(", or ")}"
}

pub fn describe_change(device: Device, setting: Setting) -> Text {
  var steps = List<Text>()
  if device.address.reading.only() != setting.address {
    steps.push("address from {device.address.written} to {dotted(setting.address)}")
  }

  if device.prefix() != setting.prefix {
    steps.push("mask from {device.mask.written} to {dotted(mask_of(setting.prefix))}")
  }

  place = if device.needs_ladder { "ladder" } else { "floor" }
  "{device.name} ({place}): change the {steps.join(", and the ")}."
}

pub fn describe_leftover(rig: Rig, leftover: Leftover) -> Text {
  match leftover {
    :duplicate(found, remedy) => "{describe_duplicate(rig, found)}: {describe_remedy(remedy)}."
    :connection(link, remedy) => "{names_of(rig, link)}: {describe_remedy(remedy)}."
    :separate_runs(link, advice) => "{names_of(rig, link)}: {describe_cabling(rig, link, advice)}."
  }
}

table describe_remedy(remedy: Remedy) -> Str {
  :answer_query       => "answer the query, and check again"
  :ask_house          => "each is locked, so ask the house"
  :sort_out_duplicate => "sort out the duplicate address"
  :try_ladder         => "it may take a ladder"
  :none_found         => "no safe change was found, though there may be one"
}

const give_one_name = "Give the runs that you'd join one name, and check again"

pub fn describe_cabling(rig: Rig, link: Link, advice: CableAdvice) -> Text {
  runs = "{rig.devices[link.first].run} and {rig.devices[link.second].run}"
  match advice {
    :unlisted_clash(answer) => {
      reason = "an unlisted device on {answer.run} could clash at {dotted(answer.address)}"
      "don't join {runs} yet, since {reason}. Put it on a sheet, and check again"
    }
    :listed_clash(clash) => {
      pair = "{with_run(rig.devices[clash.first])} and {with_run(rig.devices[clash.second])}"
      "don't join {runs} yet, since {pair} could clash at {dotted(clash.address)}. {give_one_name}"
    }
    :lay_cable(is_enough) => with_caveat("they need a cable between {runs}", is_enough)
    :already_joined(is_enough) => with_caveat("they'll be joined by the cabling above", is_enough)
  }
}

fn with_caveat(cabling: Str, is_enough: Bool) -> Text {
  if is_enough {
    cabling
  } else {
    "{cabling}, but wouldn't pass with that alone. {give_one_name}"
  }
}

pub fn describe_scan_totals(found: Findings) -> Text {
  totals = [
    "{found.settled.with_commas()} settled",
    "{found.unlisted.size.with_commas()} not on the sheets",
    "{found.silent.size.with_commas()} silent",
  ]

  totals.join(", ")
}

pub fn describe_totals(found: Findings) -> Text {
  passing = found.verdicts.count(verdict => verdict is :passes)
  totals = [
    found.queries.size.with_noun("query", "queries"),
    found.duplicates.size.with_noun("duplicate"),
    "{passing.with_commas()} of {found.verdicts.size.with_noun("required connection")} passing",
  ]

  totals.join(", ")
}
