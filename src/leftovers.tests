import ./fixtures { rig_of, scan_of }
import ./report { report_on }

table Unmended   | first: Str           | second: Str        | remedy: Str {
  runs           | "10.0.0.1/8"         | "10.0.0.2/8 @pit"  | "they need a cable between stage and pit"
  more_than_runs | "10.0.0.1/8"         | "2.0.0.2/8 @pit"   | "they need a cable between stage and pit, but wouldn't pass with that alone. Give the runs that you'd join one name, and check again"
  locked         | "10.0.0.1/8 locked"  | "2.0.0.2/8 locked" | "each is locked, so ask the house"
  query          | "10.0.0.1/8"         | "010.0.0.2/8"      | "answer the query, and check again"
  no_room        | "10.0.0.1/32 locked" | "2.0.0.2/8"        | "no safe change was found, though there may be one"
}

test "what the changes don't mend is listed, with what to do" {
  leftover = each(Unmended.all)
  text = report_on(rig_of([leftover.first, leftover.second], [(0, 1)])).text()
  expect text.contains("Left to sort out\n  d0 and d1: {leftover.remedy}.\n\n")
}

test "a duplicate between locked devices is left to sort out" {
  text = report_on(rig_of(["10.0.0.1/8 locked", "10.0.0.1/8 locked"], [(0, 1)])).text()
  expect text.contains("""
    Left to sort out
      10.0.0.1 on stage: d0, d1: each is locked, so ask the house.
      d0 and d1: sort out the duplicate address.
    """)
}

test "a pair with no room in either subnet is told just that no safe change was found" {
  text = report_on(rig_of(["10.0.0.1/32", "2.0.0.2/32"], [(0, 1)])).text()
  expect text.contains("  d0 and d1: no safe change was found, though there may be one.\n")
}

test "an address that a change gives up isn't taken for an unlisted device's" {
  devices = ["2.0.0.5/8", "10.0.0.1/8 locked", "10.0.0.2/8 @pit", "2.0.0.5/8 @pit"]
  rig = rig_of(devices, [(0, 1), (1, 2)])
  text = report_on(Rig { ..rig, scan: scan_of(rig, ["2.0.0.5", "10.0.0.1"]) }).text()
  expect text.contains("  d1 and d2: they need a cable between stage and pit.\n")
}

test "a ladder is offered only with --no-ladder, for a device that isn't locked" {
  no_change = "  d0 and d1: no safe change was found, though there may be one.\n"
  high = rig_of(["10.0.0.1/32 locked", "2.0.0.2/8 ladder"], [(0, 1)])
  expect report_on(high).text().contains(no_change)
  expect report_on(high, is_floor_only: true)
    .text()
    .contains("  d0 and d1: it may take a ladder.\n")

  locked = rig_of(["10.0.0.1/32 locked ladder", "2.0.0.2/8"], [(0, 1)])
  expect report_on(locked, is_floor_only: true).text().contains(no_change)
}

test "a ladder is offered for a connection on the floor only if the usual list makes it pass" {
  devices = ["10.0.0.1/8 locked", "2.0.0.2/8", "2.0.0.3/8 ladder", "10.0.0.1/8 locked"]
  expect report_on(rig_of(devices[..3], [(0, 1), (1, 2)]), is_floor_only: true)
    .text()
    .contains("  d0 and d1: it may take a ladder.\n")
  expect report_on(rig_of(devices, [(0, 1), (1, 2)]), is_floor_only: true)
    .text()
    .contains("  d0 and d1: no safe change was found, though there may be one.\n")
}
