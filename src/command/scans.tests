// The command with --scan.
import server/scenarios { CommandResult }
import ../main { good, narrow, run_loadin, run_on, sheet, tour }

table BadScan | text: Str                                         | message: Str {
  chatter     | "run: Stage\n10.0.0.5\n10.0.0.1 is unreachable\n" | `line 3: "10.0.0.1 is unreachable" isn't a plain address`
  other_run   | "run: Pit\n"                                      | `line 1: the run "Pit" isn't on any sheet`
  no_run      | "10.0.0.5\n"                                      | "line 1: no run is named above this address"
}

test "a mistake in a scan exits with 2" with scenarios {
  rows = """
    Console,10.0.0.5,24,Stage,no,no,Rack
    Rack,10.0.0.1,24,Stage,no,yes,
    Printer,10.0.0.200,24,Office,no,yes,

    """
  scan = each(BadScan.all)
  stderr = "loadin: 0.txt, {scan.message}\n"
  expect run_on(rows, [scan.text]) == CommandResult { exit_code: 2, stderr }
}

test "a scan that can't be read exits with 2" with scenarios {
  expect run_loadin("tour.csv good.csv --scan lost.txt", [tour, good])
    == CommandResult { exit_code: 2, stderr: "loadin: lost.txt: no such file or folder\n" }
}

test "a scan that agrees with the sheets exits with 0, though it leaves out a run" with scenarios {
  rows = """
    Console,10.0.0.5,24,Stage,no,no,Rack
    Rack,10.0.0.1,24,Stage,no,yes,
    Printer,10.0.0.200,24,Office,no,yes,

    """
  scans = ["run: Stage\n10.0.0.1\n10.0.0.5\n"]
  stdout = """
    Connections that pass
      Console and Rack

    Scan: 0 settled, 0 not on the sheets, 0 silent.
    As written: 0 queries, 0 duplicates, 1 of 1 required connection passing.

    """
  expect run_on(rows, scans) == CommandResult { stdout }
}

test "a run on which nothing answered is scanned, and silence changes no verdict" with scenarios {
  rows = """
    Console,10.0.0.5,24,Stage,no,no,Rack
    Rack,10.0.0.1,24,Stage,no,yes,
    Printer,10.0.0.200,24,Office,no,yes,

    """
  scans = ["run: Office\nrun: Stage\n10.0.0.5\n"]
  stdout = """
    Connections that pass
      Console and Rack

    Didn't answer the scan
      Rack on Stage
      Printer on Office

    Scan: 0 settled, 0 not on the sheets, 2 silent.
    As written: 0 queries, 0 duplicates, 1 of 1 required connection passing.

    """
  expect run_on(rows, scans) == CommandResult { exit_code: 1, stdout }
}

test "the scan's sections come between the duplicates and the one-way pairs" with scenarios {
  rental = sheet("rental.csv", "Hazer,10.0.1.2,8,stage,no,no,\n")
  scan: (Text, Text) = ("scan.txt", "run: stage\n10.0.1.2\n10.0.0.9\n")
  arguments = "tour.csv narrow.csv rental.csv --scan scan.txt"
  expect run_loadin(arguments, [tour, narrow, rental, scan]).stdout.starts_with("""
    Duplicates
      10.0.1.2 on stage: Node, Hazer

    Not on the sheets: these addresses answered the scan
      10.0.0.9 on stage

    Didn't answer the scan
      Desk on stage

    One-way pairs
    """)
}

test "settled nodes can follow their console" with scenarios {
  rows = """
    Console,2.0.0.100,255.0.0.0,Stage,no,no,Rack;Node 21;Node 17
    Node 21,002.000.000.021,255.0.0.0,Stage,yes,no,
    Node 17,002.000.000.017,255.0.0.0,Stage,no,no,
    Rack,10.0.0.1,255.0.0.0,Stage,no,yes,

    """
  scans = ["run: Stage\n2.0.0.17\n2.0.0.21\n2.0.0.100\n10.0.0.1\n"]
  stdout = """
    Connections that pass
      Console and Node 21
      Console and Node 17

    Queries: check each on its panel, and write it out with no padding
      Node 21: the address "002.000.000.021" could be 2.0.0.21 or, as inet_aton reads it, 2.0.0.17. inet_pton refuses it. The scan found 2.0.0.21.
      Node 17: the address "002.000.000.017" could be 2.0.0.17 or, as inet_aton reads it, 2.0.0.15. inet_pton refuses it. The scan found 2.0.0.17.

    Connections that fail
      Console (2.0.0.100/8) and Rack (10.0.0.1/8) don't see each other.

    Suggested changes: make all of them, since some work only together
      Console (floor): change the address from 2.0.0.100 to 10.0.0.100.
      Node 17 (floor): change the address from 002.000.000.017 to 10.0.0.17.
      Node 21 (ladder): change the address from 002.000.000.021 to 10.0.0.21.

    Scan: 2 settled, 0 not on the sheets, 0 silent.
    As written: 2 queries, 0 duplicates, 2 of 3 required connections passing.
    After 3 changes: 0 queries, 0 duplicates, 3 of 3 required connections passing.

    """
  expect run_on(rows, scans) == CommandResult { exit_code: 1, stdout }
}

test "nothing settles if the scan fits several ways equally" with scenarios {
  rows = """
    Console,2.0.0.100,255.0.0.0,Stage,no,no,Rack;Node 21;Node 17
    Node 21,002.000.000.021,255.0.0.0,Stage,yes,no,
    Node 17,002.000.000.017,255.0.0.0,Stage,no,no,
    Rack,10.0.0.1,255.0.0.0,Stage,no,yes,

    """
  scans = ["run: Stage\n2.0.0.17\n2.0.0.21\n2.0.0.100\n10.0.0.1\n2.0.0.15\n"]
  stdout = """
    Queries: check each on its panel, and write it out with no padding
      Node 21: the address "002.000.000.021" could be 2.0.0.21 or, as inet_aton reads it, 2.0.0.17. inet_pton refuses it.
      Node 17: the address "002.000.000.017" could be 2.0.0.17 or, as inet_aton reads it, 2.0.0.15. inet_pton refuses it.

    Duplicates
      2.0.0.17 on Stage: possibly Node 21, possibly Node 17

    Connections that fail
      Console (2.0.0.100/8) and Rack (10.0.0.1/8) don't see each other.

    Connections that wait on a query
      Console and Node 21: an address may be a duplicate.
      Console and Node 17: an address may be a duplicate.

    Left to sort out
      2.0.0.17 on Stage: possibly Node 21, possibly Node 17: answer the query, and check again.
      Console and Rack: no safe change was found, though there may be one.
      Console and Node 21: answer the query, and check again.
      Console and Node 17: answer the query, and check again.

    Scan: 0 settled, 0 not on the sheets, 0 silent.
    As written: 2 queries, 1 duplicate, 0 of 3 required connections passing.

    """
  expect run_on(rows, scans) == CommandResult { exit_code: 1, stdout }
}

test "two untidy scans settle an address at its octal reading" with scenarios {
  rows = """
    Console,10.101.1.10,16,Stage,no,no,Rack;Gateway
    Rack,10.101.100.1,16,Stage,no,yes,
    Gateway,010.101.050.030,16,Stage,yes,no,

    """
  scans = [
    "run: STAGE\r\n 10.101.1.10 \r\n\r\n10.101.100.1\r\n",
    "run: stage\n8.101.40.24\n10.101.1.10",
  ]
  stdout = """
    Connections that pass
      Console and Rack

    Queries: check each on its panel, and write it out with no padding
      Gateway: the address "010.101.050.030" could be 10.101.50.30 or, as inet_aton reads it, 8.101.40.24. inet_pton refuses it. The scan found 8.101.40.24.

    Connections that fail
      Console (10.101.1.10/16) and Gateway (8.101.40.24/16) don't see each other.

    Suggested changes: make all of them, since some work only together
      Gateway (ladder): change the address from 010.101.050.030 to 10.101.1.24.

    Scan: 1 settled, 0 not on the sheets, 0 silent.
    As written: 1 query, 0 duplicates, 1 of 2 required connections passing.
    After 1 change: 0 queries, 0 duplicates, 2 of 2 required connections passing.

    """
  expect run_on(rows, scans) == CommandResult { exit_code: 1, stdout }
}

test "a new address avoids every scan, and a reading that was ruled out" with scenarios {
  rows = """
    Console,2.0.0.15,24,Stage,no,no,Rack
    Rack,10.0.0.1,24,Stage,no,yes,
    Gateway,10.0.0.020,24,Stage,yes,yes,
    Hazer,10.0.0.040,24,Stage,no,no,
    Tablet,DHCP,24,Stage,no,no,
    Printer,10.0.0.200,24,Office,no,yes,

    """
  scans = [
    "run: Office\n10.0.0.200\n10.0.0.17\nrun: Stage\n10.0.0.100\n10.0.0.15\n10.0.0.15\n10.0.0.20\n10.0.0.1\n2.0.0.15\n",
  ]
  stdout = """
    Queries: check each on its panel, and write it out with no padding
      Gateway: the address "10.0.0.020" could be 10.0.0.20 or, as inet_aton reads it, 10.0.0.16. inet_pton refuses it. The scan found 10.0.0.20.
      Hazer: the address "10.0.0.040" could be 10.0.0.40 or, as inet_aton reads it, 10.0.0.32. inet_pton refuses it.
      Tablet: the address "DHCP" can't be read by inet_aton or inet_pton.

    Not on the sheets: these addresses answered the scan
      10.0.0.15 on Stage
      10.0.0.100 on Stage
      10.0.0.17 on Office

    Didn't answer the scan
      Hazer on Stage

    Connections that fail
      Console (2.0.0.15/24) and Rack (10.0.0.1/24) don't see each other.

    Check first: these devices could already have an address that's suggested below
      Tablet on Stage

    Suggested changes: make all of them, since some work only together
      Console (floor): change the address from 2.0.0.15 to 10.0.0.18.

    Scan: 1 settled, 3 not on the sheets, 1 silent.
    As written: 3 queries, 0 duplicates, 0 of 1 required connection passing.
    After 1 change: 3 queries, 0 duplicates, 1 of 1 required connection passing.

    """
  expect run_on(rows, scans) == CommandResult { exit_code: 1, stdout }
}
