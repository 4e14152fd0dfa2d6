// Reads a printed report as a crew would, and holds each part of it against the model. It uses none
// of the program's code. The model has at most ten units, so no name is part of another.
import ./model { Mask, Model, Unit, ones, plain_spelling, written_out }
import ./settling_model { Pings, settled }

fn name_of(index: Size) -> Text { "Unit{index}" }

fn yes_or_no(is_so: Bool) -> Str {
  if is_so { "yes" } else { "no" }
}

pub fn rows_of(model: Model) -> List<Text> {
  List.filled_by(model.units.size, index => {
    unit = model.units[index]
    flags = "{yes_or_no(unit.needs_ladder)},{yes_or_no(unit.is_locked)}"
    needs = model.needs.filter(need => need.1 == index).map(need => name_of(need.0)).join(";")
    "{name_of(index)},{unit.address.text},{unit.mask.text},{unit.run},{flags},{needs}\n"
  })
}

// The lines under the heading that begins with these words.
fn under(report: Str, heading: Str) -> List<Text> {
  blocks = report.split_text("\n\n").filter(block => block.starts_with(heading))
  expect blocks.size <= 1
  blocks.flat_map(block => block.lines()[1..].map(line => copy line.trim()))
}

fn about_pair(lines: [Text], a: Size, b: Size) -> List<Text> {
  lines.filter(line => line.contains(name_of(a)) and line.contains(name_of(b)))
}

// How each query has to begin. Only what's written in the one plain way goes without a query.
fn queries(model: Model) -> List<Text> {
  var found = List<Text>()
  for index, unit in model.units {
    if not unit.address.meanings.any(address => unit.address.text == written_out(address)) {
      found.push(query_start(index, "address", unit.address.text))
    }

    if not (unit.mask.prefixes is [prefix]
        and ["{prefix}", "/{prefix}", written_out(ones(prefix))].has(unit.mask.text)) {
      found.push(query_start(index, "mask", unit.mask.text))
    }
  }

  found
}

fn query_start(index: Size, what: Str, text: Str) -> Text {
  "{name_of(index)}: the {what} " + if text.is_empty() { "is blank" } else { "\"{text}\"" }
}

fn duplicates(model: Model) -> List<Text> {
  var found = List<Text>()
  for unit in model.units {
    for address in unit.address.meanings {
      var holders = List<Text>()
      for index, other in model.units {
        if other.run != unit.run or not other.address.meanings.has(address) { continue }
        is_sure = other.address.meanings.size == 1 and other.address.guesses.is_empty()
        holders.push(if is_sure { name_of(index) } else { "possibly {name_of(index)}" })
      }

      if holders.size > 1 {
        found.push_unique("{written_out(address)} on {unit.run}: {holders.join(", ")}")
      }
    }
  }

  found
}

fn passing(model: Model) -> List<(Size, Size)> {
  worlds = model.worlds()
  model.needs.filter(((a, b)) => worlds.all(world => model.works(world, a, b)))
}

pub fn is_all_well(model: Model) -> Bool {
  queries(model).is_empty() and duplicates(model).is_empty() and passing(model) == model.needs
}

fn totals(model: Model) -> Text {
  "{queries(model).size.with_noun("query", "queries")}, "
    + "{duplicates(model).size.with_noun("duplicate")}, "
    + "{passing(model).size} of {model.needs.size.with_noun("required connection")} passing"
}

pub fn expect_true_of(model: Model, report: Str) {
  expect_queries(model, report)
  expect under(report, "Duplicates").sorted() == duplicates(model).sorted()
  expect_connections(model, report)

  changes = changes_in(report)
  after = typed_in(model, changes)
  worlds_after = after.worlds()
  for index, world in model.worlds() { model.expect_no_harm(world, worlds_after[index]) }
  expect_warnings(model, after, report)
  expect_leftovers(after, report)

  var ending = "As written: {totals(model)}.\n"
  if not changes.is_empty() {
    ending.add("After {changes.size.with_noun("change")}: {totals(after)}.\n")
  }

  expect report.ends_with(ending)
}

fn expect_queries(model: Model, report: Str) {
  lines = under(report, "Queries")
  starts = queries(model)
  expect lines.size == starts.size
  for index, start in starts { expect lines[index].starts_with(start) }
}

fn expect_connections(model: Model, report: Str) {
  passes = under(report, "Connections that pass")
  one_way = under(report, "One-way pairs")
  failing = under(report, "Connections that fail")
  waiting = under(report, "Connections that wait on a query")
  expect passes == passing(model).map(((a, b)) => "{name_of(b)} and {name_of(a)}")

  listed = passes + one_way + failing + waiting
  expect listed.size == model.needs.size
  worlds = model.worlds()
  for (a, b) in model.needs {
    expect about_pair(listed, a, b).size == 1
    for (from, to) in [(a, b), (b, a)] {
      expect about_pair(one_way, a, b).any(line => line.starts_with(name_of(from)))
        == model.is_one_way(worlds, from, to)
    }

    if not about_pair(failing, a, b).is_empty() {
      expect not worlds.any(world => model.works(world, a, b))
    }

    if not about_pair(waiting, a, b).is_empty() {
      expect worlds.size > 1 and model.units[a].run == model.units[b].run
    }
  }
}

// The rig once a crew has made the printed changes.
fn typed_in(model: Model, changes: [Text]) -> Model {
  var after = copy model, visited = 0
  for index, unit in model.units {
    place = if unit.needs_ladder { "ladder" } else { "floor" }
    for line in changes {
      steps = line.strip_prefix("{name_of(index)} ({place}): change the ") else continue
      expect not unit.is_locked and unit.actuals().size == 1 and after.units[index] == unit
      for step in steps.trim_suffix(".").split_text(", and the ") {
        type_in(edit after.units[index], step)
      }

      visited += 1
    }
  }

  expect visited == changes.size
  after
}

fn type_in(edit unit: Unit, step: Str) {
  [what, "from", former, "to", text] = step.words().list() else panic("can't follow {step}")
  var value = 0
  for part in text.split('.') {
    value = value * 256 + (part.to_int() else panic("not a number"))
  }

  expect text == written_out(value)

  if what == "address" {
    expect former == unit.address.text and not unit.address.meanings.has(value)
    unit.address = plain_spelling(value)
  } else {
    prefix = List.filled_by(33, length => ones(length)).find(value) else panic("not a mask")
    expect what == "mask" and former == unit.mask.text and not unit.mask.prefixes.has(prefix)
    unit.mask = Mask { text, prefixes: [prefix] }
  }
}

// A unit whose address could be anything is named just if a new address is typed in on its run.
fn expect_warnings(model: Model, after: Model, report: Str) {
  var runs = List<Text>(), names = List<Text>()
  for index, unit in model.units {
    if after.units[index].address != unit.address { runs.push(unit.run) }
  }

  for index, unit in model.units {
    if not unit.address.guesses.is_empty() and runs.has(unit.run) {
      names.push("{name_of(index)} on {unit.run}")
    }
  }

  expect under(report, "Check first") == names
  expect report.contains("Check first") == not names.is_empty()
  if names.last() is some(last) { expect report.contains("  {last}\n\nSuggested changes") }
}

fn expect_leftovers(after: Model, report: Str) {
  passes = passing(after)
  broken = after.needs.filter(need => not passes.has(need))
  subjects = duplicates(after) + broken.map(((a, b)) => "{name_of(b)} and {name_of(a)}")
  lines = under(report, "Left to sort out")
  expect lines.size == subjects.size
  for subject in subjects { expect lines.any(line => line.starts_with("{subject}: ")) }
}

fn unlisted(model: Model, pings: Pings) -> List<Text> {
  var lines = List<Text>()
  for first in model.units {
    for (run, address) in pings.replies.sorted() {
      is_listed = model.units.any(unit => unit.run == run and unit.address.meanings.has(address))
      if run == first.run and not is_listed { lines.push_unique("{written_out(address)} on {run}") }
    }
  }

  lines
}

fn silent(model: Model, pings: Pings) -> List<Text> {
  var lines = List<Text>()
  for index, unit in model.units {
    has_replied = unit.address.meanings.any(address => pings.replies.has((unit.run, address)))
    if pings.runs.has(unit.run) and unit.address.guesses.is_empty() and not has_replied {
      lines.push("{name_of(index)} on {unit.run}")
    }
  }

  lines
}

pub fn agrees_with_scan(model: Model, pings: Pings) -> Bool {
  unlisted(model, pings).is_empty() and silent(model, pings).is_empty()
}

// With a scan, the report is true of the settled model, and says where the scan and sheets differ.
pub fn expect_true_of_scan(written: Model, pings: Pings, report: Str) {
  model = settled(written, pings)
  expect_true_of(model, report)
  expect under(report, "Not on the sheets") == unlisted(written, pings)
  expect under(report, "Didn't answer the scan") == silent(written, pings)

  finds = under(report, "Queries").filter(line => line.contains("The scan found"))
  after = typed_in(model, changes_in(report))
  var count = 0
  for index, unit in model.units {
    if unit != written.units[index] {
      expect finds[count].starts_with(query_start(index, "address", unit.address.text))
      expect finds[count].ends_with(". The scan found {written_out(unit.address.meanings[0])}.")
      count += 1
    }

    if after.units[index].address != unit.address {
      new = after.units[index].address.meanings[0]
      expect not pings.replies.any(reply => reply.1 == new)
      expect not written.units.any(other => other.address.meanings.has(new))
    }
  }

  expect finds.size == count
  totals = "{count} settled, {unlisted(written, pings).size} not on the sheets"
  expect report.contains("Scan: {totals}, {silent(written, pings).size} silent.\nAs written: ")
}

// The report with --no-ladder, held against the usual one, and against the usual one for the same
// rig with all that takes a ladder locked. The model is already settled.
pub fn expect_true_from_floor(model: Model, usual: Str, when_locked: Str, report: Str) {
  expect_true_of(model, report)
  expect as_written(report) == as_written(usual)
  expect not usual.contains("may take a ladder")

  expect changes_in(report) == changes_in(when_locked)
  after = typed_in(model, changes_in(report))
  expect_ladder_endings(after, typed_in(model, changes_in(usual)), report)
}

pub fn changes_in(report: Str) -> List<Text> { under(report, "Suggested changes") }

fn as_written(report: Str) -> List<Text> {
  advice = ["Check first", "Suggested changes", "Left to sort out"]
  report.split_text("\n\n")
    .filter(block => not advice.any(heading => block.starts_with(heading)))
    .map(block => copy block.trim().cut_text("\nAfter ").0)
}

fn expect_ladder_endings(after: Model, with_ladder: Model, report: Str) {
  for line in under(report, "Left to sort out") {
    units = List
      .filled_by(after.units.size, index => index)
      .filter(index => line.contains(name_of(index)))
      .map(index => after.units[index])
    may_help = units.any(unit => unit.needs_ladder and not unit.is_locked)
      or passing(with_ladder).any(((a, b)) => line.starts_with("{name_of(b)} and {name_of(a)}: "))
    if line.ends_with("though there may be one.") { expect not may_help }
    if line.ends_with(": it may take a ladder.") {
      expect may_help and units.all(unit => unit.actuals().size == 1 and unit.run == units[0].run)
    }
  }
}
