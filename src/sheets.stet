// Joins the rows of the address sheets, which are CSV files, into one rig.
part sheets_rows, sheets_specs

import csv
import unicode
import ./devices { Device, Entry }
import ./matching { key_of }
import ./rig { Link, Rig }
import ./text_files { Mistake, TextFile }

pub fn load(sheets: [TextFile]) -> Rig {
  // Every device, lock and required connection on the sheets reaches the check.
  claim every sheet in sheets {
    if succeeds and csv.rows(sheet.text, ',') returns table { holds_all_of(result, table) }
  }

  // Text under a blank heading is never passed over.
  claim every sheet in sheets {
    if succeeds and csv.rows(sheet.text, ',') returns table {
      has_headings_up_to(table, table.size)
    }
  }

  claim if succeeds { has_one_spelling_per_run(result.devices) }

  // No device is on a run that's marked as unknown, so no connection can pass on one.
  claim if succeeds {
    every device in result.devices { not marks_unknown_run(key_of(device.run)) }
  }

  var rows = List<Row>()
  for done, sheet in sheets {
    invariant has_known_runs(rows)
    invariant every earlier in 0..done {
      if csv.rows(sheets[earlier].text, ',') returns table {
        has_rows_of(table, rows, table.size) and has_headings_up_to(table, table.size)
      }
    }

    rows.append(read_sheet(sheet))
  }

  rig = Rig { devices: devices_of(rows), links: links_of(rows) }

  // The rows hold all that's in each table, and the rig holds all that's in the rows.
  prove every sheet in sheets {
    if csv.rows(sheet.text, ',') returns table { holds_all_of(rig, table) }
  } by {
    // This joins those two facts, a sheet at a time.
    if csv.rows(sheet.text, ',') returns table { rows_reach_rig(table, rows, rig) }
  }

  rig
}

// Gives each run the spelling that it first had, so that "Stage" and "stage" compare equal.
fn devices_of(rows: [Row]) -> List<Device> {
  claim are_devices_of(rows, result)
  claim has_one_spelling_per_run(result)

  var spellings = Map<Text, Text>(), devices = List<Device>()
  for row in rows {
    invariant every key, run in spellings { key_of(run) == key }
    invariant every device in devices { spellings.get(key_of(device.run)) == device.run }

    run = spellings.get_or_insert(key_of(row.device.run), row.device.run)
    devices.push(Device { ..row.device, run })
  }

  devices
}

fn positions_by_name(rows: [Row]) -> Map<Text, Size> {
  claim if succeeds { are_positions_in(rows, result) }

  var positions = Map<Text, Size>()
  for index, row in rows {
    key = key_of(row.device.name)
    if positions.get(key) is some(earlier) {
      place = "{rows[earlier].sheet}, line {rows[earlier].line}"
      fail row.mistake("{row.device.name} is already the name of a device at {place}")
    }

    positions[key] = index
  }

  positions
}

fn links_of(rows: [Row]) -> List<Link> {
  claim if succeeds { has_links_up_to(rows, result, rows.size) }

  positions = positions_by_name(rows)
  var links = List<Link>(), pairs = Set<(Size, Size)>()
  for first, row in rows {
    invariant every pair in pairs { are_linked(links, pair.0, pair.1) }

    for done, name in row.needs {
      invariant has_links_up_to(rows, links, first)
      invariant every pair in pairs { are_linked(links, pair.0, pair.1) }
      invariant every earlier in 0..done { has_link_to(rows, links, first, row.needs[earlier]) }

      second = positions.get(key_of(name))
        else fail row.mistake("{row.device.name} needs {name}, which isn't on any sheet")
      if second == first { fail row.mistake("{row.device.name} needs itself") }
      if pairs.add((min(first, second), max(first, second))) { links.push(Link { first, second }) }
    }
  }

  links
}
