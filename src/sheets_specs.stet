// The terms that the claims in sheets.stet use. A table is a sheet's cells, with its header first.
part of sheets

// Each row that isn't empty has its device in the rig, with a connection to each that it needs.
spec fn holds_all_of(rig: Rig, table: [List<Text>]) -> Bool {
  every at, cells in table {
    at == 0 or is_empty_row(cells) or any index, device in rig.devices {
      is_device_in(table[0].map(key_of), cells, device)
        and every name in names_in(cell_under(table[0].map(key_of), cells, "needs")) {
          any second, other in rig.devices {
            key_of(other.name) == key_of(name) and are_linked(rig.links, index, second)
          }
        }
    }
  }
}

spec fn is_empty_row(cells: [Text]) -> Bool {
  every cell in cells { unicode.trim(cell).is_empty() }
}

// Each cell that isn't blank has a heading that isn't, in the rows between the header and `end`.
spec fn has_headings_up_to(table: [List<Text>], end: Int) -> Bool {
  every at, cells in table {
    if 0 < at < end { has_headings(table[0].map(key_of), cells) }
  }
}

spec fn has_headings(headings: [Text], cells: [Text]) -> Bool {
  every at, cell in cells {
    key_of(cell).is_empty() or (at < headings.size and not headings[at].is_empty())
  }
}

// The device is as these cells have it, apart from the spelling of its run.
spec fn is_device_in(headings: [Text], cells: [Text], device: Device) -> Bool {
  device.name == cell_under(headings, cells, "name")
    and device.address.written == cell_under(headings, cells, "address")
    and device.mask.written == cell_under(headings, cells, "mask")
    and key_of(device.run) == key_of(cell_under(headings, cells, "run"))
    and answer_in(cell_under(headings, cells, "ladder")) == device.needs_ladder
    and answer_in(cell_under(headings, cells, "locked")) == device.is_locked
}

spec fn cell_under(headings: [Text], cells: [Text], column: Str) -> Str {
  if headings.find(column) is some(at) and at < cells.size { unicode.trim(cells[at]) } else { "" }
}

spec fn are_linked(links: [Link], one: Size, other: Size) -> Bool {
  any link in links {
    (link.first == one and link.second == other) or (link.first == other and link.second == one)
  }
}

spec fn has_one_spelling_per_run(devices: [Device]) -> Bool {
  every one in devices {
    every other in devices {
      if key_of(one.run) == key_of(other.run) { one.run == other.run }
    }
  }
}

// Each row between the header and `end` has been read, unless all of its cells are empty.
spec fn has_rows_of(table: [List<Text>], rows: [Row], end: Int) -> Bool {
  every at, cells in table {
    if 0 < at < end {
      is_empty_row(cells) or any row in rows { is_row_in(table[0].map(key_of), cells, row) }
    }
  }
}

spec fn is_row_in(headings: [Text], cells: [Text], row: Row) -> Bool {
  is_device_in(headings, cells, row.device)
    and row.needs == names_in(cell_under(headings, cells, "needs"))
}

spec fn has_known_runs(rows: [Row]) -> Bool {
  every row in rows { not marks_unknown_run(key_of(row.device.run)) }
}

// Each row has its device, in which nothing has changed but the spelling of the run.
spec fn are_devices_of(rows: [Row], devices: [Device]) -> Bool {
  devices.size == rows.size and every index, device in devices {
    device == Device { ..rows[index].device, run: device.run }
      and key_of(device.run) == key_of(rows[index].device.run)
  }
}

spec fn are_positions_in(rows: [Row], positions: Map<Text, Size>) -> Bool {
  every key, index in positions { index < rows.size and key_of(rows[index].device.name) == key }
    and every index, row in rows { positions.get(key_of(row.device.name)) == index }
}

spec fn has_links_up_to(rows: [Row], links: [Link], end: Int) -> Bool {
  every first, row in rows {
    every name in row.needs {
      if first < end { has_link_to(rows, links, first, name) }
    }
  }
}

// The device at `first` has a connection to the one with this name.
spec fn has_link_to(rows: [Row], links: [Link], first: Size, name: Str) -> Bool {
  any second, row in rows {
    key_of(row.device.name) == key_of(name) and are_linked(links, first, second)
  }
}

proof fn rows_reach_rig(table: [List<Text>], rows: [Row], rig: Rig) {
  require has_rows_of(table, rows, table.size),
    are_devices_of(rows, rig.devices),
    has_links_up_to(rows, rig.links, rows.size)
  claim holds_all_of(rig, table)
}
