import ./fixtures { device, rig_of, scan_of }
import ./search

pub fn report_on(rig: Rig, is_floor_only: Bool = false) -> Report {
  Report.of(search.suggest(rig, is_floor_only))
}

test "a query or a duplicate needs attention, even with no connection" {
  expect not report_on(rig_of(["10.0.0.001/8"], [])).is_clear
  report = report_on(rig_of(["10.0.0.8/8", "10.0.0.010/8"], []))
  expect report.text().contains("Duplicates\n  10.0.0.8 on stage: d0, possibly d1\n")
  expect not report_on(rig_of(["10.0.0.1/8", "10.0.0.1/8"], [])).is_clear
}

test "a panel that pads both its address and its mask gets both queries" {
  expect report_on(rig_of(["010.000.000.001/255.000.000.000"], [])).text().contains("""
      d0: the address "010.000.000.001" could be 10.0.0.1 or, as inet_aton reads it, 8.0.0.1. inet_pton refuses it.
      d0: the mask "255.000.000.000" is 255.0.0.0 to inet_aton, but inet_pton refuses it.
    """)
}

// The model's rigs are too small to show a list that's cut short.
test "every duplicate is printed, with every holder" {
  pairs = List.filled_by(100, index => "10.0.0.{index / 2 + 1}/8 locked")
  factory_set = List.filled(50, copy "2.0.0.1/8 locked")
  text = report_on(rig_of(pairs + factory_set, [])).text()

  lines = List.filled_by(50, pair => "  10.0.0.{pair + 1} on stage: d{pair * 2}, d{pair * 2 + 1}\n")
  holders = List.filled_by(50, index => "d{100 + index}").join(", ")
  expect text.starts_with("Duplicates\n{lines.join("")}  2.0.0.1 on stage: {holders}\n\n")
}

test "a sheet can't control the terminal" {
  rig = Rig { devices: [device("DHCP/8", "\x1b[2J\nNode")], links: [] }
  expect report_on(rig).text().contains("  \u{fffd}[2J\u{fffd}Node: ")
}

test "changes on the floor are listed first" {
  rig = rig_of(["10.0.0.1/16 locked", "10.0.1.2/24 ladder", "2.0.0.3/255.0.0.0"], [(0, 1), (0, 2)])
  expect describe_changes(search.suggest(rig)) == [
    "d2 (floor): change the address from 2.0.0.3 to 10.0.0.3, and the mask from 255.0.0.0 to 255.255.0.0.",
    "d1 (ladder): change the mask from 24 to 255.255.0.0.",
  ]
}

test "an unlisted address needs attention, though nothing else is wrong" {
  rig = rig_of(["10.0.0.1/8"], [])
  expect not report_on(Rig { ..rig, scan: scan_of(rig, ["10.0.0.1", "10.0.0.2"]) }).is_clear
}
