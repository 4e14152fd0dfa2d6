// Puts the findings and the plan together into the report, and claims that it leaves nothing out.
part report_specs

import ./devices { Device }
import ./findings { Findings, Query, are_verdicts_on, has_queries_on }
import ./leftovers { leftovers_of }
import ./plans { Plan }
import ./rig { Rig, Verdict }
import ./scans { is_on_sheets }
import ./sections { Heading, Section, laid_out, lay_out }
import ./wellness { is_all_well }
import ./wording {
  describe_answer, describe_change, describe_duplicate, describe_leftover, describe_link,
  describe_query, describe_scan_totals, describe_totals, names_of, with_run,
}

pub data Report { sections: List<Section>, totals: Text, is_clear: Bool }

pub fn Report.of(plan: Plan) -> Report {
  spec rig = plan.rig
  claim result.is_clear == is_all_well(rig)

  // The connections that are listed as passing are just those that work.
  claim result.under(:passing)
    == rig.links.filter(link => rig.is_sure_to_work(link)).map(link => names_of(rig, link))

  claim has_every_query(rig, result.under(:queries))
  claim result.under(:duplicates) == rig.duplicates().map(found => describe_duplicate(rig, found))

  claim result.under(:unlisted) == rig.unlisted().map(answer => describe_answer(answer))
  claim result.under(:silent) == rig.silent().map(device => with_run(device))

  // No address that answered goes unnoticed, and nor does a device that didn't.
  claim if rig.scan is some(scan) {
    every answer in scan.answers {
      is_on_sheets(rig.devices, answer) or result.under(:unlisted).has(describe_answer(answer))
    }
      and every device in rig.devices {
        not scan.has_missed(device) or result.under(:silent).has(with_run(device))
      }
  }

  claim are_changes_in(plan, result.under(:changes))

  // Nobody is given a new address without being told of just those devices that could have it.
  claim result.under(:check_first)
    == rig.devices.filter(device => is_at_risk(plan, device)).map(device => with_run(device))

  found = Findings.of(plan.rig)
  after = plan.after()
  left = Findings.of(after)
  duplicates = found.duplicates.map(duplicate => describe_duplicate(plan.rig, duplicate))
  changes = describe_changes(plan)
  leftovers = leftovers_of(plan, left).map(leftover => describe_leftover(after, leftover))

  var totals = ""
  if plan.rig.scan is not none { totals.add("Scan: {describe_scan_totals(found)}.\n") }
  totals.add("As written: {describe_totals(found)}.\n")
  if not changes.is_empty() {
    totals.add("After {changes.size.with_noun("change")}: {describe_totals(left)}.\n")
  }

  Report {
    sections: [
      connections(found, :passing),
      Section { heading: :queries, lines: describe_queries(found) },
      Section { heading: :duplicates, lines: duplicates },
      Section { heading: :unlisted, lines: found.unlisted.map(answer => describe_answer(answer)) },
      Section { heading: :silent, lines: found.silent.map(device => with_run(device)) },
      connections(found, :one_way),
      connections(found, :failing),
      connections(found, :waiting),
      Section { heading: :check_first, lines: describe_risks(plan) },
      Section { heading: :changes, lines: changes },
      Section { heading: :leftovers, lines: leftovers },
    ],
    totals,
    is_clear: found.is_clear(),
  }
}

// Whatever is suggested, and with a ladder or without, the same is said of the rig as written.
pub proof fn plan_changes_only_advice(one: Plan, other: Plan) {
  require one.rig == other.rig

  claim if Report.of(one) returns first and Report.of(other) returns second {
    first.is_clear == second.is_clear
  }

  claim if Report.of(one) returns first and Report.of(other) returns second {
    every index, section in first.sections {
      section.heading is :check_first | :changes | :leftovers
        or second.sections.get(index) == section
    }
  }
}

pub fn Report.text(self) -> Text {
  claim result == @sections.flat_map(section => laid_out(section)) + @totals

  lay_out(@sections) + @totals
}

fn describe_queries(found: Findings) -> List<Text> {
  proved require every device in found.rig.devices { has_queries_on(device, found.queries) }
  claim has_every_query(found.rig, result)

  found.queries.map(query => describe_query(query))
}

table heading_of(verdict: Verdict) -> Heading {
  :passes                                      => :passing
  :one_way                                     => :one_way
  :separate_runs or :neither_way or :duplicate => :failing
  :unsure                                      => :waiting
}

fn connections(found: Findings, heading: Heading) -> Section {
  proved require are_verdicts_on(found.rig, found.verdicts)
  spec rig = found.rig
  claim result.heading == heading
  claim if heading is :passing {
    result.lines
      == rig.links.filter(link => rig.is_sure_to_work(link)).map(link => names_of(rig, link))
  }

  var lines = List<Text>()
  for index, link in found.rig.links {
    verdict = found.verdicts[index]
    if heading_of(verdict) == heading { lines.push(describe_link(found.rig, link, verdict)) }
  }

  Section { heading, lines }
}

// The plan avoids every address that the sheets show, but it can't avoid one that they don't.
fn describe_risks(plan: Plan) -> List<Text> {
  claim result
    == plan.rig.devices.filter(device => is_at_risk(plan, device)).map(device => with_run(device))

  var runs = Set<Text>()
  for index, device in plan.rig.devices {
    invariant every run: Text {
      runs.has(run) == any done in 0..index {
        plan.rig.devices[done].run == run
          and plan.changes[done] is some(change)
          and plan.rig.devices[done].address.reading.only() != change.address
      }
    }

    setting = plan.changes[index] else continue
    if device.address.reading.only() != setting.address { runs.add(device.run) }
  }

  prove every device in plan.rig.devices {
    is_at_risk(plan, device) == (not device.address.reading.is_known() and runs.has(device.run))
  }

  plan.rig.devices
    .filter(device => not device.address.reading.is_known() and runs.has(device.run))
    .map(device => with_run(device))
}

// Those on the floor come first, so that the ladder has to be fetched only once.
fn describe_changes(plan: Plan) -> List<Text> {
  claim are_changes_in(plan, result)

  var on_floor = List<Text>(), up_ladder = List<Text>()
  for index, device in plan.rig.devices {
    invariant every done in 0..index {
      if plan.changes[done] is some(change) {
        line = describe_change(plan.rig.devices[done], change)
        on_floor.has(line) or up_ladder.has(line)
      }
    }

    invariant every line in on_floor { is_allowed_change(plan, line) }
    invariant every line in up_ladder { is_allowed_change(plan, line) }

    setting = plan.changes[index] else continue
    edit lines = if device.needs_ladder { up_ladder } else { on_floor }
    lines.push(describe_change(device, setting))
  }

  on_floor + up_ladder
}
