// These tests run the real main on a simulated machine.
import random
import server/scenarios { CommandResult, run_command, write_file }
import ./fixtures { header }
import ./model { Mix, random_model, written_out }
import ./pings { random_pings, settled }
import ./printouts

// Runs the command in a folder that has just these files, each a name and its text.
pub fn run_loadin(arguments: Str, files: [(Text, Text)]) -> CommandResult {
  var result = CommandResult {}
  scenarios.run(main, autostart: false, () => {
    for (name, text) in files { write_file(name, text) }
    result = run_command(arguments)
  })

  result
}

pub fn sheet(name: Str, rows: Str) -> (Text, Text) { (name, header + rows) }

// Runs the command on rig.csv, which has these rows, with the scans 0.txt, 1.txt and so on.
// --no-ladder is tried at each place on the command line.
pub fn run_on(rows: Str, scans: [Str] = [], is_floor_only: Bool = false) -> CommandResult {
  var files: List<(Text, Text)> = [sheet("rig.csv", rows)], words = List<Text>()
  for index, scan in scans {
    files.push(("{index}.txt", scan))
    words.push("--scan {index}.txt")
  }

  words.push("rig.csv")
  if is_floor_only { words.insert(each(0..=words.size), "--no-ladder") }
  run_loadin(words.join(" "), files)
}

// A desk that needs a node, and two sheets that have one. The narrow node doesn't see the desk.
pub const tour = sheet("tour.csv", "Desk,10.0.0.1,255.0.0.0,stage,no,no,Node\n")
pub const good = sheet("good.csv", "Node,10.0.0.2,255.255.255.0,stage,yes,no,\n")
pub const narrow = sheet("narrow.csv", "Node,10.0.1.2,255.255.255.0,stage,yes,no,\n")

test "a rig with nothing wrong exits with 0" with scenarios {
  stdout = """
    Connections that pass
      Desk and Node

    As written: 0 queries, 0 duplicates, 1 of 1 required connection passing.

    """
  expect run_loadin("tour.csv good.csv", [tour, good]) == CommandResult { stdout }
}

test "a one-way pair exits with 1" with scenarios {
  stdout = """
    One-way pairs
      Desk (10.0.0.1/8) sees Node (10.0.1.2/24), which doesn't see it back.

    Suggested changes: make all of them, since some work only together
      Desk (floor): change the address from 10.0.0.1 to 10.0.1.1, and the mask from 255.0.0.0 to 255.255.255.0.

    As written: 0 queries, 0 duplicates, 0 of 1 required connection passing.
    After 1 change: 0 queries, 0 duplicates, 1 of 1 required connection passing.

    """
  expect run_loadin("tour.csv narrow.csv", [tour, narrow]) == CommandResult { exit_code: 1, stdout }
}

test "a missing cable exits with 1, though nothing else is wrong" with scenarios {
  stdout = """
    Connections that fail
      Desk and Node are on separate cable runs, stage and pit.

    Left to sort out
      Desk and Node: they need a cable between stage and pit.

    As written: 0 queries, 0 duplicates, 0 of 1 required connection passing.

    """
  pit = sheet("pit.csv", "Node,10.0.0.2,255.255.255.0,pit,yes,no,\n")
  expect run_loadin("tour.csv pit.csv", [tour, pit]) == CommandResult { exit_code: 1, stdout }
}

test "a cable isn't asked for if it would make a duplicate" with scenarios {
  rows = "Node,10.0.0.2,8,stage,no,no,\n"
    + "Rack,10.0.0.3,8,pit,no,yes,Desk;Panel\n"
    + "Panel,10.0.0.1,8,pit,no,yes,\n"
  house = sheet("house.csv", rows)
  expect run_loadin("tour.csv house.csv", [tour, house]).stdout.contains("""
    Left to sort out
      Rack and Desk: don't join pit and stage yet, since Desk on stage and Panel on pit could clash at 10.0.0.1. Give the runs that you'd join one name, and check again.
    """)
}

test "a duplicate is found on the last of several sheets" with scenarios {
  rental = sheet("rental.csv", "Hazer,10.0.0.2,8,STAGE,no,no,\n")
  result = run_loadin("tour.csv good.csv rental.csv", [tour, good, rental])
  expect result.exit_code == 1
  expect result.stdout.starts_with("Duplicates\n  10.0.0.2 on stage: Node, Hazer\n")
}

test "a sheet that can't be used exits with 2" with scenarios {
  expect run_loadin("tour.csv", [tour]) == CommandResult {
    exit_code: 2,
    stderr: "loadin: tour.csv, line 2: Desk needs Node, which isn't on any sheet\n",
  }

  expect run_loadin("tour.csv lost.csv", [tour])
    == CommandResult { exit_code: 2, stderr: "loadin: lost.csv: no such file or folder\n" }
  expect run_loadin("", []).exit_code == 2
}

test "an address that's written with its mask isn't given to another device" with scenarios {
  rows = "Rack,10.0.0.5/24,24,stage,no,yes,\n"
    + "Node,10.0.0.1,24,stage,no,yes,\n"
    + "Desk,2.0.0.5,24,stage,no,no,Node\n"
  expect run_on(rows).stdout.contains("change the address from 2.0.0.5 to 10.0.0.6.\n")
}

test "nor is one that's spaced out, or that touches a word" with scenarios {
  address = each("10.  0.  0.  5", "IP10.0.0.5", "\"10,0,0,5\"", "10.5/24", "010.005")
  rows = "Rack,{address},24,stage,no,yes,Node\n"
    + "Node,10.0.0.1,24,stage,no,yes,\n"
    + "Desk,2.0.0.5,24,stage,no,no,Node\n"
  expect run_on(rows).stdout.contains("change the address from 2.0.0.5 to 10.0.0.6.\n")
}

test "the report and the exit code are what the model gives" with scenarios {
  mix = each(Mix.all)
  for seed in 0..300 {
    model = random_model(seed, 9, mix)
    rows = printouts.rows_of(model)
    touring = sheet("tour.csv", rows[..rows.size / 2].join(""))
    house = sheet("house.csv", rows[rows.size / 2..].join(""))
    result = run_loadin("tour.csv house.csv", [touring, house])
    expect result.stderr == ""
    expect result.exit_code == if printouts.is_all_well(model) { 0 } else { 1 }
    printouts.expect_true_of(model, result.stdout)
  }
}

test "a ditto mark for a run doesn't hide a duplicate" with scenarios {
  rows = "Console,10.0.0.5,24,Stage,no,no,Rack\n"
    + "Rack,10.0.0.1,24,Stage,no,yes,\n"
    + "Node,10.0.0.5,24,\"\"\"\",yes,no,\n"
  stderr = "loadin: rig.csv, line 4: the run isn't known\n"
  expect run_on(rows) == CommandResult { exit_code: 2, stderr }
}

test "two devices on TBD don't pass" with scenarios {
  rows = "Console,10.0.0.5,24,tbd,no,no,Rack\nRack,10.0.0.1,24,TBD,no,yes,\n"
  stderr = "loadin: rig.csv, line 2: the run isn't known\n"
  expect run_on(rows) == CommandResult { exit_code: 2, stderr }
}

test "a new address comes with the devices on its run that could already have it" with scenarios {
  rows = """
    Console,2.0.0.5,255.0.0.0,Stage,no,no,Rack
    Rack,10.0.0.1,24,Stage,no,yes,
    Gateways,10.0.0.4-6,24,Stage,yes,yes,Rack
    Printer,,24,Office,no,no,
    Tablet,DHCP,24,stage,no,no,

    """
  stdout = """
    Queries: check each on its panel, and write it out with no padding
      Gateways: the address "10.0.0.4-6" may mean 10.0.0.4, but inet_pton refuses it as it's written.
      Printer: the address is blank.
      Tablet: the address "DHCP" can't be read by inet_aton or inet_pton.

    Connections that fail
      Console (2.0.0.5/8) and Rack (10.0.0.1/24) don't see each other.

    Connections that wait on a query
      Gateways and Rack: the address or mask of Gateways isn't known.

    Check first: these devices could already have an address that's suggested below
      Gateways on Stage
      Tablet on Stage

    Suggested changes: make all of them, since some work only together
      Console (floor): change the address from 2.0.0.5 to 10.0.0.5, and the mask from 255.0.0.0 to 255.255.255.0.

    Left to sort out
      Gateways and Rack: answer the query, and check again.

    As written: 3 queries, 0 duplicates, 0 of 2 required connections passing.
    After 1 change: 3 queries, 0 duplicates, 1 of 2 required connections passing.

    """
  expect run_on(rows) == CommandResult { exit_code: 1, stdout }
}

test "a new mask, a padded address or an unknown mask brings no such warning" with scenarios {
  rows = """
    Console,10.0.1.5,24,Stage,no,no,Rack
    Rack,10.0.0.1,16,Stage,no,yes,
    Tablet,DHCP,24,Stage,no,no,
    Desk,2.0.0.7,24,Studio 2,no,no,Gateway
    Gateway,192.168.1.1,24,Studio 2,yes,yes,
    Hazer,192.168.1.020,24,Studio 2,no,no,
    Clock,192.168.1.30,,Studio 2,no,no,

    """
  stdout = """
    Queries: check each on its panel, and write it out with no padding
      Tablet: the address "DHCP" can't be read by inet_aton or inet_pton.
      Hazer: the address "192.168.1.020" could be 192.168.1.20 or, as inet_aton reads it, 192.168.1.16. inet_pton refuses it.
      Clock: the mask is blank.

    One-way pairs
      Rack (10.0.0.1/16) sees Console (10.0.1.5/24), which doesn't see it back.

    Connections that fail
      Desk (2.0.0.7/24) and Gateway (192.168.1.1/24) don't see each other.

    Suggested changes: make all of them, since some work only together
      Console (floor): change the mask from 24 to 255.255.0.0.
      Desk (floor): change the address from 2.0.0.7 to 192.168.1.7.

    As written: 3 queries, 0 duplicates, 0 of 2 required connections passing.
    After 2 changes: 3 queries, 0 duplicates, 2 of 2 required connections passing.

    """
  expect run_on(rows) == CommandResult { exit_code: 1, stdout }
}

test "a padded mask length is queried, and is unknown if octal changes it" with scenarios {
  rows = """
    Console,10.0.0.5,/08,Stage,no,no,Rack;Node
    Rack,10.0.0.1,/8,Stage,no,yes,
    Node,10.0.1.2,024,Stage,yes,no,

    """
  stdout = """
    Connections that pass
      Console and Rack

    Queries: check each on its panel, and write it out with no padding
      Console: the mask "/08" is a length with padding.
      Node: the mask "024" is a length with padding.

    Connections that wait on a query
      Console and Node: the address or mask of Node isn't known.

    Left to sort out
      Console and Node: answer the query, and check again.

    As written: 2 queries, 0 duplicates, 1 of 2 required connections passing.

    """
  expect run_on(rows) == CommandResult { exit_code: 1, stdout }
}

test "the thirteenth connection on a row is checked" with scenarios {
  rows = """
    Console,10.0.0.100,24,Stage,no,no,Node 1;Node 2;Node 3;Node 4;Node 5;Node 6;Node 7;Node 8;Node 9;Node 10;Node 11;Node 12;Node 13
    Node 1,10.0.0.1,24,Stage,yes,no,
    Node 2,10.0.0.2,24,Stage,yes,no,
    Node 3,10.0.0.3,24,Stage,yes,no,
    Node 4,10.0.0.4,24,Stage,yes,no,
    Node 5,10.0.0.5,24,Stage,yes,no,
    Node 6,10.0.0.6,24,Stage,yes,no,
    Node 7,10.0.0.7,24,Stage,yes,no,
    Node 8,10.0.0.8,24,Stage,yes,no,
    Node 9,10.0.0.9,24,Stage,yes,no,
    Node 10,10.0.0.10,24,Stage,yes,no,
    Node 11,10.0.0.11,24,Stage,yes,no,
    Node 12,10.0.0.12,24,Stage,yes,no,
    Node 13,2.0.0.13,24,Stage,no,no,

    """
  stdout = """
    Connections that pass
      Console and Node 1
      Console and Node 2
      Console and Node 3
      Console and Node 4
      Console and Node 5
      Console and Node 6
      Console and Node 7
      Console and Node 8
      Console and Node 9
      Console and Node 10
      Console and Node 11
      Console and Node 12

    Connections that fail
      Console (10.0.0.100/24) and Node 13 (2.0.0.13/24) don't see each other.

    Suggested changes: make all of them, since some work only together
      Node 13 (floor): change the address from 2.0.0.13 to 10.0.0.13.

    As written: 0 queries, 0 duplicates, 12 of 13 required connections passing.
    After 1 change: 0 queries, 0 duplicates, 13 of 13 required connections passing.

    """
  expect run_on(rows) == CommandResult { exit_code: 1, stdout }
}

test "a device below an empty row is read" with scenarios {
  rows = """
    Console,10.0.0.5,24,Stage,no,no,Rack
    Rack,10.0.0.1,24,Stage,no,yes,
    ,,,,,,
    House desk,10.0.0.5,24,Stage,no,yes,

    """
  stdout = """
    Duplicates
      10.0.0.5 on Stage: Console, House desk

    Connections that fail
      Console and Rack see each other, but at least one has a duplicate address.

    Suggested changes: make all of them, since some work only together
      Console (floor): change the address from 10.0.0.5 to 10.0.0.6.

    As written: 0 queries, 1 duplicate, 0 of 1 required connection passing.
    After 1 change: 0 queries, 0 duplicates, 1 of 1 required connection passing.

    """
  expect run_on(rows) == CommandResult { exit_code: 1, stdout }
}

test "a device stays locked when its run is spelled another way" with scenarios {
  stdout = """
    Connections that fail
      Node (2.0.0.5/24) and Rack (10.0.0.1/24) don't see each other.

    Suggested changes: make all of them, since some work only together
      Node (ladder): change the address from 2.0.0.5 to 10.0.0.5.

    As written: 0 queries, 0 duplicates, 0 of 1 required connection passing.
    After 1 change: 0 queries, 0 duplicates, 1 of 1 required connection passing.

    """
  touring = sheet("tour.csv", "Node,2.0.0.5,24,Stage,yes,no,Rack\n")
  house = sheet("house.csv", "Rack,10.0.0.1,24,STAGE,no,yes,\n")
  expect run_loadin("tour.csv house.csv", [touring, house])
    == CommandResult { exit_code: 1, stdout }
}

table BadScan | text: Str                                         | message: Str {
  chatter     | "run: Stage\n10.0.0.5\n10.0.0.1 is unreachable\n" | `line 3: "10.0.0.1 is unreachable" isn't a plain address`
  other_run   | "run: Pit\n"                                      | `line 1: the run "Pit" isn't on any sheet`
  no_run      | "10.0.0.5\n"                                      | "line 1: no run is named above this address"
}

test "a mistake in a scan exits with 2" with scenarios {
  rows = """
    Console,10.0.0.5,24,Stage,no,no,Rack
    Rack,10.0.0.1,24,Stage,no,yes,
    Printer,10.0.0.200,24,Office,no,yes,

    """
  scan = each(BadScan.all)
  stderr = "loadin: 0.txt, {scan.message}\n"
  expect run_on(rows, [scan.text]) == CommandResult { exit_code: 2, stderr }
}

test "so does a scan that can't be read" with scenarios {
  expect run_loadin("tour.csv good.csv --scan lost.txt", [tour, good])
    == CommandResult { exit_code: 2, stderr: "loadin: lost.txt: no such file or folder\n" }
}

test "a scan that agrees with the sheets exits with 0, though it leaves out a run" with scenarios {
  rows = """
    Console,10.0.0.5,24,Stage,no,no,Rack
    Rack,10.0.0.1,24,Stage,no,yes,
    Printer,10.0.0.200,24,Office,no,yes,

    """
  scans = ["run: Stage\n10.0.0.1\n10.0.0.5\n"]
  stdout = """
    Connections that pass
      Console and Rack

    Scan: 0 settled, 0 not on the sheets, 0 silent.
    As written: 0 queries, 0 duplicates, 1 of 1 required connection passing.

    """
  expect run_on(rows, scans) == CommandResult { stdout }
}

test "a run on which nothing answered is scanned, and silence changes no verdict" with scenarios {
  rows = """
    Console,10.0.0.5,24,Stage,no,no,Rack
    Rack,10.0.0.1,24,Stage,no,yes,
    Printer,10.0.0.200,24,Office,no,yes,

    """
  scans = ["run: Office\nrun: Stage\n10.0.0.5\n"]
  stdout = """
    Connections that pass
      Console and Rack

    Didn't answer the scan
      Rack on Stage
      Printer on Office

    Scan: 0 settled, 0 not on the sheets, 2 silent.
    As written: 0 queries, 0 duplicates, 1 of 1 required connection passing.

    """
  expect run_on(rows, scans) == CommandResult { exit_code: 1, stdout }
}

test "a cable isn't asked for if an unlisted device would clash" with scenarios {
  rows = """
    Console,10.0.0.5,24,Stage,no,no,Balcony node
    Balcony node,10.0.0.60,24,FOH,yes,yes,

    """
  scans = ["run: Stage\n10.0.0.5\nrun: foh\n10.0.0.5\n10.0.0.60\n"]
  stdout = """
    Not on the sheets: these addresses answered the scan
      10.0.0.5 on FOH

    Connections that fail
      Console and Balcony node are on separate cable runs, Stage and FOH.

    Left to sort out
      Console and Balcony node: don't join Stage and FOH yet, since an unlisted device on FOH could clash at 10.0.0.5. Put it on a sheet, and check again.

    Scan: 0 settled, 1 not on the sheets, 0 silent.
    As written: 0 queries, 0 duplicates, 0 of 1 required connection passing.

    """
  expect run_on(rows, scans) == CommandResult { exit_code: 1, stdout }
}

test "settled nodes can follow their console" with scenarios {
  rows = """
    Console,2.0.0.100,255.0.0.0,Stage,no,no,Rack;Node 21;Node 17
    Node 21,002.000.000.021,255.0.0.0,Stage,yes,no,
    Node 17,002.000.000.017,255.0.0.0,Stage,no,no,
    Rack,10.0.0.1,255.0.0.0,Stage,no,yes,

    """
  scans = ["run: Stage\n2.0.0.17\n2.0.0.21\n2.0.0.100\n10.0.0.1\n"]
  stdout = """
    Connections that pass
      Console and Node 21
      Console and Node 17

    Queries: check each on its panel, and write it out with no padding
      Node 21: the address "002.000.000.021" could be 2.0.0.21 or, as inet_aton reads it, 2.0.0.17. inet_pton refuses it. The scan found 2.0.0.21.
      Node 17: the address "002.000.000.017" could be 2.0.0.17 or, as inet_aton reads it, 2.0.0.15. inet_pton refuses it. The scan found 2.0.0.17.

    Connections that fail
      Console (2.0.0.100/8) and Rack (10.0.0.1/8) don't see each other.

    Suggested changes: make all of them, since some work only together
      Console (floor): change the address from 2.0.0.100 to 10.0.0.100.
      Node 17 (floor): change the address from 002.000.000.017 to 10.0.0.17.
      Node 21 (ladder): change the address from 002.000.000.021 to 10.0.0.21.

    Scan: 2 settled, 0 not on the sheets, 0 silent.
    As written: 2 queries, 0 duplicates, 2 of 3 required connections passing.
    After 3 changes: 0 queries, 0 duplicates, 3 of 3 required connections passing.

    """
  expect run_on(rows, scans) == CommandResult { exit_code: 1, stdout }
}

test "nothing settles if the scan fits several ways equally" with scenarios {
  rows = """
    Console,2.0.0.100,255.0.0.0,Stage,no,no,Rack;Node 21;Node 17
    Node 21,002.000.000.021,255.0.0.0,Stage,yes,no,
    Node 17,002.000.000.017,255.0.0.0,Stage,no,no,
    Rack,10.0.0.1,255.0.0.0,Stage,no,yes,

    """
  scans = ["run: Stage\n2.0.0.17\n2.0.0.21\n2.0.0.100\n10.0.0.1\n2.0.0.15\n"]
  stdout = """
    Queries: check each on its panel, and write it out with no padding
      Node 21: the address "002.000.000.021" could be 2.0.0.21 or, as inet_aton reads it, 2.0.0.17. inet_pton refuses it.
      Node 17: the address "002.000.000.017" could be 2.0.0.17 or, as inet_aton reads it, 2.0.0.15. inet_pton refuses it.

    Duplicates
      2.0.0.17 on Stage: possibly Node 21, possibly Node 17

    Connections that fail
      Console (2.0.0.100/8) and Rack (10.0.0.1/8) don't see each other.

    Connections that wait on a query
      Console and Node 21: an address may be a duplicate.
      Console and Node 17: an address may be a duplicate.

    Left to sort out
      2.0.0.17 on Stage: possibly Node 21, possibly Node 17: answer the query, and check again.
      Console and Rack: no safe change was found, though there may be one.
      Console and Node 21: answer the query, and check again.
      Console and Node 17: answer the query, and check again.

    Scan: 0 settled, 0 not on the sheets, 0 silent.
    As written: 2 queries, 1 duplicate, 0 of 3 required connections passing.

    """
  expect run_on(rows, scans) == CommandResult { exit_code: 1, stdout }
}

test "two untidy scans settle an address at its octal reading" with scenarios {
  rows = """
    Console,10.101.1.10,16,Stage,no,no,Rack;Gateway
    Rack,10.101.100.1,16,Stage,no,yes,
    Gateway,010.101.050.030,16,Stage,yes,no,

    """
  scans = [
    "run: STAGE\r\n 10.101.1.10 \r\n\r\n10.101.100.1\r\n",
    "run: stage\n8.101.40.24\n10.101.1.10",
  ]
  stdout = """
    Connections that pass
      Console and Rack

    Queries: check each on its panel, and write it out with no padding
      Gateway: the address "010.101.050.030" could be 10.101.50.30 or, as inet_aton reads it, 8.101.40.24. inet_pton refuses it. The scan found 8.101.40.24.

    Connections that fail
      Console (10.101.1.10/16) and Gateway (8.101.40.24/16) don't see each other.

    Suggested changes: make all of them, since some work only together
      Gateway (ladder): change the address from 010.101.050.030 to 10.101.1.24.

    Scan: 1 settled, 0 not on the sheets, 0 silent.
    As written: 1 query, 0 duplicates, 1 of 2 required connections passing.
    After 1 change: 0 queries, 0 duplicates, 2 of 2 required connections passing.

    """
  expect run_on(rows, scans) == CommandResult { exit_code: 1, stdout }
}

test "a new address avoids every scan, and a reading that was ruled out" with scenarios {
  rows = """
    Console,2.0.0.15,24,Stage,no,no,Rack
    Rack,10.0.0.1,24,Stage,no,yes,
    Gateway,10.0.0.020,24,Stage,yes,yes,
    Hazer,10.0.0.040,24,Stage,no,no,
    Tablet,DHCP,24,Stage,no,no,
    Printer,10.0.0.200,24,Office,no,yes,

    """
  scans = [
    "run: Office\n10.0.0.200\n10.0.0.17\nrun: Stage\n10.0.0.100\n10.0.0.15\n10.0.0.15\n10.0.0.20\n10.0.0.1\n2.0.0.15\n",
  ]
  stdout = """
    Queries: check each on its panel, and write it out with no padding
      Gateway: the address "10.0.0.020" could be 10.0.0.20 or, as inet_aton reads it, 10.0.0.16. inet_pton refuses it. The scan found 10.0.0.20.
      Hazer: the address "10.0.0.040" could be 10.0.0.40 or, as inet_aton reads it, 10.0.0.32. inet_pton refuses it.
      Tablet: the address "DHCP" can't be read by inet_aton or inet_pton.

    Not on the sheets: these addresses answered the scan
      10.0.0.15 on Stage
      10.0.0.100 on Stage
      10.0.0.17 on Office

    Didn't answer the scan
      Hazer on Stage

    Connections that fail
      Console (2.0.0.15/24) and Rack (10.0.0.1/24) don't see each other.

    Check first: these devices could already have an address that's suggested below
      Tablet on Stage

    Suggested changes: make all of them, since some work only together
      Console (floor): change the address from 2.0.0.15 to 10.0.0.18.

    Scan: 1 settled, 3 not on the sheets, 1 silent.
    As written: 3 queries, 0 duplicates, 0 of 1 required connection passing.
    After 1 change: 3 queries, 0 duplicates, 1 of 1 required connection passing.

    """
  expect run_on(rows, scans) == CommandResult { exit_code: 1, stdout }
}

test "the scan's sections come between the duplicates and the one-way pairs" with scenarios {
  rental = sheet("rental.csv", "Hazer,10.0.1.2,8,stage,no,no,\n")
  scan: (Text, Text) = ("scan.txt", "run: stage\n10.0.1.2\n10.0.0.9\n")
  arguments = "tour.csv narrow.csv rental.csv --scan scan.txt"
  expect run_loadin(arguments, [tour, narrow, rental, scan]).stdout.starts_with("""
    Duplicates
      10.0.1.2 on stage: Node, Hazer

    Not on the sheets: these addresses answered the scan
      10.0.0.9 on stage

    Didn't answer the scan
      Desk on stage

    One-way pairs
    """)
}

test "with scans too, the report and the exit code are what the model gives" with scenarios {
  mix = each(Mix.all)
  var rng = random.new(3)
  for seed in 0..300 {
    model = random_model(seed, 9, mix)
    heard = random_pings(edit rng, model)
    var scans: List<Text> = [heard.runs.map(run => "run: {run}\n").join(""), ""]
    for (run, address) in heard.replies + heard.replies.first_items(2) {
      scans[rng.below(2)].add("run: {run.upper_ascii()}\n{written_out(address)}\n")
    }

    rig = sheet("rig.csv", printouts.rows_of(model).join(""))
    result = run_loadin("--scan 0.txt rig.csv --scan 1.txt", [
      rig,
      ("0.txt", scans[0]),
      ("1.txt", scans[1]),
    ])
    is_clear = printouts.is_all_well(model) and printouts.agrees_with_scan(model, heard)
    expect result.stderr == "" and result.exit_code == if is_clear { 0 } else { 1 }
    printouts.expect_true_of_scan(model, heard, result.stdout)
  }
}

test "a change up a ladder is left out only with --no-ladder" with scenarios {
  rows = """
    Truss node,10.101.50.21,255.255.255.0,Stage,yes,no,Rack
    Floor node,10.101.50.22,255.255.255.0,Stage,no,no,Rack

    """
  from_floor = """
    One-way pairs
      Rack (10.101.100.1/16) sees Truss node (10.101.50.21/24), which doesn't see it back.
      Rack (10.101.100.1/16) sees Floor node (10.101.50.22/24), which doesn't see it back.

    Suggested changes: make all of them, since some work only together
      Floor node (floor): change the mask from 255.255.255.0 to 255.255.0.0.

    Left to sort out
      Truss node and Rack: it may take a ladder.

    As written: 0 queries, 0 duplicates, 0 of 2 required connections passing.
    After 1 change: 0 queries, 0 duplicates, 1 of 2 required connections passing.

    """
  in_full = """
    One-way pairs
      Rack (10.101.100.1/16) sees Truss node (10.101.50.21/24), which doesn't see it back.
      Rack (10.101.100.1/16) sees Floor node (10.101.50.22/24), which doesn't see it back.

    Suggested changes: make all of them, since some work only together
      Floor node (floor): change the mask from 255.255.255.0 to 255.255.0.0.
      Truss node (ladder): change the mask from 255.255.255.0 to 255.255.0.0.

    As written: 0 queries, 0 duplicates, 0 of 2 required connections passing.
    After 2 changes: 0 queries, 0 duplicates, 2 of 2 required connections passing.

    """
  touring = sheet("tour.csv", rows)
  house = sheet("house.csv", "Rack,10.101.100.1,255.255.0.0,Stage,no,yes,\n")
  expect run_loadin("--no-ladder tour.csv house.csv", [touring, house])
    == CommandResult { exit_code: 1, stdout: from_floor }
  expect run_loadin("tour.csv house.csv", [touring, house])
    == CommandResult { exit_code: 1, stdout: in_full }
}

test "with no change left to list, there's no After line, and other endings stay" with scenarios {
  rows = """
    Rack,10.101.100.1,255.255.0.0,Stage,no,yes,
    Truss node,10.101.50.21,255.255.255.0,Stage,yes,no,Rack
    Grid gateway,10.101.50.30,255.255.255.0,Stage,yes,yes,Rack
    Balcony node,10.101.60.5,255.255.0.0,FOH,yes,no,Rack

    """
  stdout = """
    One-way pairs
      Rack (10.101.100.1/16) sees Truss node (10.101.50.21/24), which doesn't see it back.
      Rack (10.101.100.1/16) sees Grid gateway (10.101.50.30/24), which doesn't see it back.

    Connections that fail
      Balcony node and Rack are on separate cable runs, FOH and Stage.

    Left to sort out
      Truss node and Rack: it may take a ladder.
      Grid gateway and Rack: each is locked, so ask the house.
      Balcony node and Rack: they need a cable between FOH and Stage.

    As written: 0 queries, 0 duplicates, 0 of 3 required connections passing.

    """
  expect run_on(rows, is_floor_only: true) == CommandResult { exit_code: 1, stdout }
}

test "a duplicate may take a ladder" with scenarios {
  rows = """
    Console,10.0.0.1,/24,Stage,no,no,Spot 1
    Spot 1,10.0.0.5,/24,Stage,yes,no,
    Spot 2,10.0.0.5,/24,Stage,yes,no,

    """
  stdout = """
    Duplicates
      10.0.0.5 on Stage: Spot 1, Spot 2

    Connections that fail
      Console and Spot 1 see each other, but at least one has a duplicate address.

    Left to sort out
      10.0.0.5 on Stage: Spot 1, Spot 2: it may take a ladder.
      Console and Spot 1: sort out the duplicate address.

    As written: 0 queries, 1 duplicate, 0 of 1 required connection passing.

    """
  expect run_on(rows, is_floor_only: true) == CommandResult { exit_code: 1, stdout }
}

test "nothing is checked first for an address that's left out" with scenarios {
  rows = """
    Rack,10.101.100.1,255.255.0.0,Stage,no,yes,
    Truss node,2.0.0.21,255.0.0.0,Stage,yes,no,Rack
    Floor node,10.101.50.22,255.255.255.0,Stage,no,no,Rack
    Tablet,DHCP,255.255.0.0,Stage,no,no,

    """
  stdout = """
    Queries: check each on its panel, and write it out with no padding
      Tablet: the address "DHCP" can't be read by inet_aton or inet_pton.

    One-way pairs
      Rack (10.101.100.1/16) sees Floor node (10.101.50.22/24), which doesn't see it back.

    Connections that fail
      Truss node (2.0.0.21/8) and Rack (10.101.100.1/16) don't see each other.

    Suggested changes: make all of them, since some work only together
      Floor node (floor): change the mask from 255.255.255.0 to 255.255.0.0.

    Left to sort out
      Truss node and Rack: it may take a ladder.

    As written: 1 query, 0 duplicates, 0 of 2 required connections passing.
    After 1 change: 1 query, 0 duplicates, 1 of 2 required connections passing.

    """
  expect run_on(rows, is_floor_only: true) == CommandResult { exit_code: 1, stdout }
}

test "a rig with nothing wrong needs no ladder" with scenarios {
  rows = """
    Rack,10.101.100.1,255.255.0.0,Stage,no,yes,
    Truss node,10.101.50.21,255.255.0.0,Stage,yes,no,Rack

    """
  stdout = """
    Connections that pass
      Truss node and Rack

    As written: 0 queries, 0 duplicates, 1 of 1 required connection passing.

    """
  expect run_on(rows, is_floor_only: true) == CommandResult { stdout }
}

test "a settled device may take a ladder, but not one whose readings both answered" with scenarios {
  rows = """
    Rack,10.101.100.1,255.255.0.0,Stage,no,yes,
    Truss node,002.000.000.021,255.0.0.0,Stage,yes,no,Rack
    Boom node,002.000.000.030,255.0.0.0,Stage,yes,no,Rack

    """
  stdout = """
    Queries: check each on its panel, and write it out with no padding
      Truss node: the address "002.000.000.021" could be 2.0.0.21 or, as inet_aton reads it, 2.0.0.17. inet_pton refuses it. The scan found 2.0.0.21.
      Boom node: the address "002.000.000.030" could be 2.0.0.30 or, as inet_aton reads it, 2.0.0.24. inet_pton refuses it.

    Connections that fail
      Truss node (2.0.0.21/8) and Rack (10.101.100.1/16) don't see each other.
      Boom node (2.0.0.30/8 or 2.0.0.24/8) and Rack (10.101.100.1/16) don't see each other.

    Left to sort out
      Truss node and Rack: it may take a ladder.
      Boom node and Rack: answer the query, and check again.

    Scan: 1 settled, 0 not on the sheets, 0 silent.
    As written: 2 queries, 0 duplicates, 0 of 2 required connections passing.

    """
  scan = "run: Stage\n2.0.0.21\n2.0.0.24\n2.0.0.30\n10.101.100.1\n"
  expect run_on(rows, [scan], is_floor_only: true) == CommandResult { exit_code: 1, stdout }
}

test "a console isn't moved away from a truss node that can't follow it" with scenarios {
  rows = """
    Rack,10.101.100.1,255.255.0.0,Stage,no,yes,
    Console,2.0.0.1,255.0.0.0,Stage,no,no,Rack
    Truss node,2.0.0.21,255.0.0.0,Stage,yes,no,Console
    Floor node,10.101.50.22,255.255.255.0,Stage,no,no,Rack

    """
  stdout = """
    Connections that pass
      Truss node and Console

    One-way pairs
      Rack (10.101.100.1/16) sees Floor node (10.101.50.22/24), which doesn't see it back.

    Connections that fail
      Console (2.0.0.1/8) and Rack (10.101.100.1/16) don't see each other.

    Suggested changes: make all of them, since some work only together
      Floor node (floor): change the mask from 255.255.255.0 to 255.255.0.0.

    Left to sort out
      Console and Rack: it may take a ladder.

    As written: 0 queries, 0 duplicates, 1 of 3 required connections passing.
    After 1 change: 0 queries, 0 duplicates, 2 of 3 required connections passing.

    """
  expect run_on(rows, is_floor_only: true) == CommandResult { exit_code: 1, stdout }
}

test "--no-ladder is in the help, and takes no value" with scenarios {
  expect run_loadin("--help", []).stdout.contains("  --no-ladder  leave out changes")
  expect run_loadin("--no-ladder=yes tour.csv good.csv", [tour, good]).exit_code == 2
}

test "with --no-ladder, the report and the exit code are what the model gives" with scenarios {
  mix = each(Mix.all)
  is_scanned = each(false, true)
  options = if is_scanned { "--scan scan.txt " } else { "" }
  var rng = random.new(4), held_back = 0
  for seed in 0..500 {
    drawn = random_model(seed, 9, mix)
    written = if seed < 250 { drawn } else { drawn.on_tour(edit rng) }
    heard = random_pings(edit rng, written)
    lines = heard.runs.map(run => "run: {run}\n")
      + heard.replies.map(((run, address)) => "run: {run}\n{written_out(address)}\n")
    files: List<(Text, Text)> = [
      sheet("rig.csv", printouts.rows_of(written).join("")),
      sheet("locked.csv", printouts.rows_of(written.with_ladders_locked()).join("")),
      ("scan.txt", lines.join("")),
    ]

    usual = run_loadin("{options}rig.csv", files)
    when_locked = run_loadin("{options}locked.csv", files)
    result = run_loadin("--no-ladder {options}rig.csv", files)
    expect result.stderr == "" and result.exit_code == usual.exit_code
    model = if is_scanned { settled(written, heard) } else { written }
    printouts.expect_true_from_floor(model, usual.stdout, when_locked.stdout, result.stdout)
    held_back += printouts.changes_in(usual.stdout)
      .count(line => line.contains("(floor)") and not result.stdout.contains(line))
  }

  expect held_back > 40
}

test "three runs that all need each other get two cables" with scenarios {
  rows = """
    Console,10.0.0.1,24,FOH,no,no,Rack;Node
    Rack,10.0.0.2,24,Stage,no,yes,Node
    Node,10.0.0.3,24,Truss,yes,no,

    """
  stdout = """
    Connections that fail
      Console and Rack are on separate cable runs, FOH and Stage.
      Console and Node are on separate cable runs, FOH and Truss.
      Rack and Node are on separate cable runs, Stage and Truss.

    Left to sort out
      Console and Rack: they need a cable between FOH and Stage.
      Console and Node: they need a cable between FOH and Truss.
      Rack and Node: they'll be joined by the cabling above.

    As written: 0 queries, 0 duplicates, 0 of 3 required connections passing.

    """
  expect run_on(rows) == CommandResult { exit_code: 1, stdout }
}

test "no cable is asked for between runs that are joined through two others" with scenarios {
  rows = """
    Console,10.0.0.1,24,FOH,no,no,Rack
    Node,10.0.0.3,24,Truss,yes,no,Gateway
    Rack,10.0.0.2,24,Stage,no,yes,Node
    Gateway,10.0.0.4,24,Grid,yes,yes,Console
    Hazer,2.0.0.5,8,Stage,no,no,Console

    """
  stdout = """
    Connections that fail
      Console and Rack are on separate cable runs, FOH and Stage.
      Node and Gateway are on separate cable runs, Truss and Grid.
      Rack and Node are on separate cable runs, Stage and Truss.
      Gateway and Console are on separate cable runs, Grid and FOH.
      Hazer and Console are on separate cable runs, Stage and FOH.

    Left to sort out
      Console and Rack: they need a cable between FOH and Stage.
      Node and Gateway: they need a cable between Truss and Grid.
      Rack and Node: they need a cable between Stage and Truss.
      Gateway and Console: they'll be joined by the cabling above.
      Hazer and Console: they'll be joined by the cabling above, but wouldn't pass with that alone. Give the runs that you'd join one name, and check again.

    As written: 0 queries, 0 duplicates, 0 of 5 required connections passing.

    """
  expect run_on(rows) == CommandResult { exit_code: 1, stdout }
}

test "a needed name under a blank heading isn't lost" with scenarios {
  text = """
    name,address,mask,run,ladder,locked,needs,
    Console,10.0.0.5,24,Stage,no,no,Rack,Node
    Node,2.0.0.1,24,Stage,no,no,,
    Rack,10.0.0.1,24,Stage,no,yes,,

    """
  stderr = "loadin: rig.csv, line 2: column 8 has text in it, but no heading\n"
  expect run_loadin("rig.csv", [("rig.csv", text)]) == CommandResult { exit_code: 2, stderr }
}

test "blank cells under blank headings are ignored, and so are notes" with scenarios {
  text = "name,address,mask,run,ladder,locked,needs,notes,, \n"
    + "Console,10.0.0.5,24,Stage,no,no,Rack,Node, ,\n"
    + "Node,2.0.0.1,24,Stage,no,no,,spare,, \n"
    + "Rack,10.0.0.1,24,Stage,no,yes,,,,\n"
  stdout = """
    Connections that pass
      Console and Rack

    As written: 0 queries, 0 duplicates, 1 of 1 required connection passing.

    """
  expect run_loadin("rig.csv", [("rig.csv", text)]) == CommandResult { stdout }
}

test "of two clashes, the warning names the unlisted device's" with scenarios {
  rows = """
    Console,10.0.0.5,24,Stage,no,no,Rack
    Node,10.0.0.1,24,Stage,no,no,
    Rack,10.0.0.1,24,FOH,no,yes,

    """
  scans = ["run: Stage\n10.0.0.1\n10.0.0.5\nrun: FOH\n10.0.0.1\n10.0.0.5\n"]
  stdout = """
    Not on the sheets: these addresses answered the scan
      10.0.0.5 on FOH

    Connections that fail
      Console and Rack are on separate cable runs, Stage and FOH.

    Left to sort out
      Console and Rack: don't join Stage and FOH yet, since an unlisted device on FOH could clash at 10.0.0.5. Put it on a sheet, and check again.

    Scan: 0 settled, 1 not on the sheets, 0 silent.
    As written: 0 queries, 0 duplicates, 0 of 1 required connection passing.

    """
  expect run_on(rows, scans) == CommandResult { exit_code: 1, stdout }
}

test "with no ladder, a device is sent to where its console stays" with scenarios {
  rows = """
    Rack,10.0.0.1,24,Stage,no,yes,
    Console,2.0.0.2,8,Stage,no,no,Rack;Node;Hazer
    Node,2.0.0.3,8,Stage,yes,no,
    Hazer,192.168.1.4,24,Stage,no,no,

    """
  stdout = """
    Connections that pass
      Console and Node

    Connections that fail
      Console (2.0.0.2/8) and Rack (10.0.0.1/24) don't see each other.
      Console (2.0.0.2/8) and Hazer (192.168.1.4/24) don't see each other.

    Suggested changes: make all of them, since some work only together
      Hazer (floor): change the address from 192.168.1.4 to 2.0.0.4, and the mask from 24 to 255.0.0.0.

    Left to sort out
      Console and Rack: it may take a ladder.

    As written: 0 queries, 0 duplicates, 1 of 3 required connections passing.
    After 1 change: 0 queries, 0 duplicates, 2 of 3 required connections passing.

    """
  expect run_on(rows, is_floor_only: true) == CommandResult { exit_code: 1, stdout }
}

// The report begins with the forty connections that pass, and goes on with `rest`.
fn expect_with_forty_nodes(more_rows: Str, rest: Str) {
  floor = """
    Console,2.1.0.245,24,Stage,no,no,
    Hazer,2.0.0.246,16,Stage,no,no,
    Backup,10.0.0.247,24,Stage,no,no,Console;Hazer
    Rack,2.0.0.248,24,Stage,no,yes,Backup

    """
  nodes = List.filled_by(40, at => "Node {at + 1},2.1.0.{at + 1},24,Stage,yes,no,Console\n")
  passing = List.filled_by(40, at => "  Node {at + 1} and Console\n")
  stdout = "Connections that pass\n{passing.join("")}\n{rest}"
  expect run_on(floor + nodes.join("") + more_rows) == CommandResult { exit_code: 1, stdout }
}

test "forty working nodes are left alone where two changes on the floor will do" with scenarios {
  rest = """
    Connections that fail
      Backup (10.0.0.247/24) and Console (2.1.0.245/24) don't see each other.
      Backup (10.0.0.247/24) and Hazer (2.0.0.246/16) don't see each other.
      Rack (2.0.0.248/24) and Backup (10.0.0.247/24) don't see each other.

    Suggested changes: make all of them, since some work only together
      Console (floor): change the mask from 24 to 255.0.0.0.
      Backup (floor): change the address from 10.0.0.247 to 2.0.0.247, and the mask from 24 to 255.0.0.0.

    As written: 0 queries, 0 duplicates, 40 of 43 required connections passing.
    After 2 changes: 0 queries, 0 duplicates, 43 of 43 required connections passing.

    """
  expect_with_forty_nodes("", rest)
}

test "and one device that does need a climb doesn't bring them back" with scenarios {
  rest = """
    One-way pairs
      Rack (2.0.0.248/24) sees Spot (2.0.0.50/28), which doesn't see it back.

    Connections that fail
      Backup (10.0.0.247/24) and Console (2.1.0.245/24) don't see each other.
      Backup (10.0.0.247/24) and Hazer (2.0.0.246/16) don't see each other.
      Rack (2.0.0.248/24) and Backup (10.0.0.247/24) don't see each other.

    Suggested changes: make all of them, since some work only together
      Console (floor): change the mask from 24 to 255.0.0.0.
      Backup (floor): change the address from 10.0.0.247 to 2.0.0.247, and the mask from 24 to 255.0.0.0.
      Spot (ladder): change the mask from 28 to 255.255.255.0.

    As written: 0 queries, 0 duplicates, 40 of 44 required connections passing.
    After 3 changes: 0 queries, 0 duplicates, 44 of 44 required connections passing.

    """
  expect_with_forty_nodes("Spot,2.0.0.50,28,Stage,yes,no,Rack\n", rest)
}
