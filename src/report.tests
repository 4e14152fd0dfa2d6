import ./fixtures { device, rig_of, scan_of }
import ./search

fn report_on(rig: Rig, is_floor_only: Bool = false) -> Report {
  Report.of(search.suggest(rig, is_floor_only))
}

test "a query or a duplicate needs attention, even with no connection" {
  expect not report_on(rig_of(["10.0.0.001/8"], [])).is_clear
  report = report_on(rig_of(["10.0.0.8/8", "10.0.0.010/8"], []))
  expect report.text().contains("Duplicates\n  10.0.0.8 on stage: d0, possibly d1\n")
  expect not report_on(rig_of(["10.0.0.1/8", "10.0.0.1/8"], [])).is_clear
}

test "a panel that pads both its address and its mask gets both queries" {
  expect report_on(rig_of(["010.000.000.001/255.000.000.000"], [])).text().contains("""
      d0: the address "010.000.000.001" could be 10.0.0.1 or, as inet_aton reads it, 8.0.0.1. inet_pton refuses it.
      d0: the mask "255.000.000.000" is 255.0.0.0 to inet_aton, but inet_pton refuses it.
    """)
}

// The model's rigs are too small to show a list that's cut short.
test "every duplicate is printed, with every holder" {
  pairs = List.filled_by(100, index => "10.0.0.{index / 2 + 1}/8 locked")
  factory_set = List.filled(50, copy "2.0.0.1/8 locked")
  text = report_on(rig_of(pairs + factory_set, [])).text()

  lines = List.filled_by(50, pair => "  10.0.0.{pair + 1} on stage: d{pair * 2}, d{pair * 2 + 1}\n")
  holders = List.filled_by(50, index => "d{100 + index}").join(", ")
  expect text.starts_with("Duplicates\n{lines.join("")}  2.0.0.1 on stage: {holders}\n\n")
}

test "a sheet can't control the terminal" {
  rig = Rig { devices: [device("DHCP/8", "\x1b[2J\nNode")], links: [] }
  expect report_on(rig).text().contains("  \u{fffd}[2J\u{fffd}Node: ")
}

test "changes on the floor are listed first" {
  rig = rig_of(["10.0.0.1/16 locked", "10.0.1.2/24 ladder", "2.0.0.3/255.0.0.0"], [(0, 1), (0, 2)])
  expect describe_changes(search.suggest(rig)) == [
    "d2 (floor): change the address from 2.0.0.3 to 10.0.0.3, and the mask from 255.0.0.0 to 255.255.0.0.",
    "d1 (ladder): change the mask from 24 to 255.255.0.0.",
  ]
}

table Leftover   | first: Str           | second: Str        | remedy: Str {
  runs           | "10.0.0.1/8"         | "10.0.0.2/8 @pit"  | "they need a cable between stage and pit"
  more_than_runs | "10.0.0.1/8"         | "2.0.0.2/8 @pit"   | "they need a cable between stage and pit, but wouldn't pass with that alone. Give the runs that you'd join one name, and check again"
  locked         | "10.0.0.1/8 locked"  | "2.0.0.2/8 locked" | "each is locked, so ask the house"
  query          | "10.0.0.1/8"         | "010.0.0.2/8"      | "answer the query, and check again"
  no_room        | "10.0.0.1/32 locked" | "2.0.0.2/8"        | "no safe change was found, though there may be one"
}

test "what the changes don't mend is listed, with what to do" {
  leftover = each(Leftover.all)
  text = report_on(rig_of([leftover.first, leftover.second], [(0, 1)])).text()
  expect text.contains("Left to sort out\n  d0 and d1: {leftover.remedy}.\n\n")
}

test "a duplicate between locked devices is left to sort out" {
  text = report_on(rig_of(["10.0.0.1/8 locked", "10.0.0.1/8 locked"], [(0, 1)])).text()
  expect text.contains("""
    Left to sort out
      10.0.0.1 on stage: d0, d1: each is locked, so ask the house.
      d0 and d1: sort out the duplicate address.
    """)
}

test "a pair with no room in either subnet is told just that no safe change was found" {
  text = report_on(rig_of(["10.0.0.1/32", "2.0.0.2/32"], [(0, 1)])).text()
  expect text.contains("  d0 and d1: no safe change was found, though there may be one.\n")
}

test "an address that a change gives up isn't taken for an unlisted device's" {
  devices = ["2.0.0.5/8", "10.0.0.1/8 locked", "10.0.0.2/8 @pit", "2.0.0.5/8 @pit"]
  rig = rig_of(devices, [(0, 1), (1, 2)])
  text = report_on(Rig { ..rig, scan: scan_of(rig, ["2.0.0.5", "10.0.0.1"]) }).text()
  expect text.contains("  d1 and d2: they need a cable between stage and pit.\n")
}

test "an unlisted address needs attention, though nothing else is wrong" {
  rig = rig_of(["10.0.0.1/8"], [])
  expect not report_on(Rig { ..rig, scan: scan_of(rig, ["10.0.0.1", "10.0.0.2"]) }).is_clear
}

test "a ladder is offered only with --no-ladder, for a device that isn't locked" {
  no_change = "  d0 and d1: no safe change was found, though there may be one.\n"
  high = rig_of(["10.0.0.1/32 locked", "2.0.0.2/8 ladder"], [(0, 1)])
  expect report_on(high).text().contains(no_change)
  expect report_on(high, is_floor_only: true)
    .text()
    .contains("  d0 and d1: it may take a ladder.\n")

  locked = rig_of(["10.0.0.1/32 locked ladder", "2.0.0.2/8"], [(0, 1)])
  expect report_on(locked, is_floor_only: true).text().contains(no_change)
}

test "a ladder is offered for a connection on the floor only if the usual list makes it pass" {
  devices = ["10.0.0.1/8 locked", "2.0.0.2/8", "2.0.0.3/8 ladder", "10.0.0.1/8 locked"]
  expect report_on(rig_of(devices[..3], [(0, 1), (1, 2)]), is_floor_only: true)
    .text()
    .contains("  d0 and d1: it may take a ladder.\n")
  expect report_on(rig_of(devices, [(0, 1), (1, 2)]), is_floor_only: true)
    .text()
    .contains("  d0 and d1: no safe change was found, though there may be one.\n")
}
