// The cables that the command asks for, and those that it warns against.
import server/scenarios { CommandResult }
import ../main { run_loadin, run_on, sheet, tour }

test "a missing cable exits with 1, though nothing else is wrong" with scenarios {
  stdout = """
    Connections that fail
      Desk and Node are on separate cable runs, stage and pit.

    Left to sort out
      Desk and Node: they need a cable between stage and pit.

    As written: 0 queries, 0 duplicates, 0 of 1 required connection passing.

    """
  pit = sheet("pit.csv", "Node,10.0.0.2,255.255.255.0,pit,yes,no,\n")
  expect run_loadin("tour.csv pit.csv", [tour, pit]) == CommandResult { exit_code: 1, stdout }
}

test "three runs that all need each other get two cables" with scenarios {
  rows = """
    Console,10.0.0.1,24,FOH,no,no,Rack;Node
    Rack,10.0.0.2,24,Stage,no,yes,Node
    Node,10.0.0.3,24,Truss,yes,no,

    """
  stdout = """
    Connections that fail
      Console and Rack are on separate cable runs, FOH and Stage.
      Console and Node are on separate cable runs, FOH and Truss.
      Rack and Node are on separate cable runs, Stage and Truss.

    Left to sort out
      Console and Rack: they need a cable between FOH and Stage.
      Console and Node: they need a cable between FOH and Truss.
      Rack and Node: they'll be joined by the cabling above.

    As written: 0 queries, 0 duplicates, 0 of 3 required connections passing.

    """
  expect run_on(rows) == CommandResult { exit_code: 1, stdout }
}

test "no cable is asked for between runs that are joined through two others" with scenarios {
  rows = """
    Console,10.0.0.1,24,FOH,no,no,Rack
    Node,10.0.0.3,24,Truss,yes,no,Gateway
    Rack,10.0.0.2,24,Stage,no,yes,Node
    Gateway,10.0.0.4,24,Grid,yes,yes,Console
    Hazer,2.0.0.5,8,Stage,no,no,Console

    """
  stdout = """
    Connections that fail
      Console and Rack are on separate cable runs, FOH and Stage.
      Node and Gateway are on separate cable runs, Truss and Grid.
      Rack and Node are on separate cable runs, Stage and Truss.
      Gateway and Console are on separate cable runs, Grid and FOH.
      Hazer and Console are on separate cable runs, Stage and FOH.

    Left to sort out
      Console and Rack: they need a cable between FOH and Stage.
      Node and Gateway: they need a cable between Truss and Grid.
      Rack and Node: they need a cable between Stage and Truss.
      Gateway and Console: they'll be joined by the cabling above.
      Hazer and Console: they'll be joined by the cabling above, but wouldn't pass with that alone. Give the runs that you'd join one name, and check again.

    As written: 0 queries, 0 duplicates, 0 of 5 required connections passing.

    """
  expect run_on(rows) == CommandResult { exit_code: 1, stdout }
}

test "a cable isn't asked for if it would make a duplicate" with scenarios {
  rows = "Node,10.0.0.2,8,stage,no,no,\n"
    + "Rack,10.0.0.3,8,pit,no,yes,Desk;Panel\n"
    + "Panel,10.0.0.1,8,pit,no,yes,\n"
  house = sheet("house.csv", rows)
  expect run_loadin("tour.csv house.csv", [tour, house]).stdout.contains("""
    Left to sort out
      Rack and Desk: don't join pit and stage yet, since Desk on stage and Panel on pit could clash at 10.0.0.1. Give the runs that you'd join one name, and check again.
    """)
}

test "a cable isn't asked for if an unlisted device would clash" with scenarios {
  rows = """
    Console,10.0.0.5,24,Stage,no,no,Balcony node
    Balcony node,10.0.0.60,24,FOH,yes,yes,

    """
  scans = ["run: Stage\n10.0.0.5\nrun: foh\n10.0.0.5\n10.0.0.60\n"]
  stdout = """
    Not on the sheets: these addresses answered the scan
      10.0.0.5 on FOH

    Connections that fail
      Console and Balcony node are on separate cable runs, Stage and FOH.

    Left to sort out
      Console and Balcony node: don't join Stage and FOH yet, since an unlisted device on FOH could clash at 10.0.0.5. Put it on a sheet, and check again.

    Scan: 0 settled, 1 not on the sheets, 0 silent.
    As written: 0 queries, 0 duplicates, 0 of 1 required connection passing.

    """
  expect run_on(rows, scans) == CommandResult { exit_code: 1, stdout }
}

test "of two clashes, the warning names the unlisted device's" with scenarios {
  rows = """
    Console,10.0.0.5,24,Stage,no,no,Rack
    Node,10.0.0.1,24,Stage,no,no,
    Rack,10.0.0.1,24,FOH,no,yes,

    """
  scans = ["run: Stage\n10.0.0.1\n10.0.0.5\nrun: FOH\n10.0.0.1\n10.0.0.5\n"]
  stdout = """
    Not on the sheets: these addresses answered the scan
      10.0.0.5 on FOH

    Connections that fail
      Console and Rack are on separate cable runs, Stage and FOH.

    Left to sort out
      Console and Rack: don't join Stage and FOH yet, since an unlisted device on FOH could clash at 10.0.0.5. Put it on a sheet, and check again.

    Scan: 0 settled, 1 not on the sheets, 0 silent.
    As written: 0 queries, 0 duplicates, 0 of 1 required connection passing.

    """
  expect run_on(rows, scans) == CommandResult { exit_code: 1, stdout }
}

test "a cable's clash is found behind three other duplicates" with scenarios {
  rows = """
    Rack 1,10.0.0.1,24,Stage,no,yes,
    Rack 2,10.0.0.1,24,Stage,no,yes,
    Relay 1,10.0.0.2,24,Stage,no,yes,
    Relay 2,10.0.0.2,24,Stage,no,yes,
    Panel 1,10.0.0.3,24,Stage,no,yes,
    Panel 2,10.0.0.3,24,Stage,no,yes,
    Console,10.0.0.5,24,Stage,no,no,Balcony node
    Balcony node,10.0.0.60,24,FOH,yes,yes,
    House desk,10.0.0.5,24,FOH,no,yes,

    """
  stdout = """
    Duplicates
      10.0.0.1 on Stage: Rack 1, Rack 2
      10.0.0.2 on Stage: Relay 1, Relay 2
      10.0.0.3 on Stage: Panel 1, Panel 2

    Connections that fail
      Console and Balcony node are on separate cable runs, Stage and FOH.

    Left to sort out
      10.0.0.1 on Stage: Rack 1, Rack 2: each is locked, so ask the house.
      10.0.0.2 on Stage: Relay 1, Relay 2: each is locked, so ask the house.
      10.0.0.3 on Stage: Panel 1, Panel 2: each is locked, so ask the house.
      Console and Balcony node: don't join Stage and FOH yet, since Console on Stage and House desk on FOH could clash at 10.0.0.5. Give the runs that you'd join one name, and check again.

    As written: 0 queries, 3 duplicates, 0 of 1 required connection passing.

    """
  expect run_on(rows) == CommandResult { exit_code: 1, stdout }
}

test "a cable is asked for if an unlisted device clashes only until the changes" with scenarios {
  rows = """
    Console,2.0.0.5,24,Stage,no,no,Rack
    Rack,10.0.0.1,24,Stage,no,yes,Balcony node
    Balcony node,10.0.0.60,24,FOH,yes,yes,

    """
  scans = ["run: Stage\n2.0.0.5\n10.0.0.1\nrun: FOH\n2.0.0.5\n10.0.0.60\n"]
  stdout = """
    Not on the sheets: these addresses answered the scan
      2.0.0.5 on FOH

    Connections that fail
      Console (2.0.0.5/24) and Rack (10.0.0.1/24) don't see each other.
      Rack and Balcony node are on separate cable runs, Stage and FOH.

    Suggested changes: make all of them, since some work only together
      Console (floor): change the address from 2.0.0.5 to 10.0.0.5.

    Left to sort out
      Rack and Balcony node: they need a cable between Stage and FOH.

    Scan: 0 settled, 1 not on the sheets, 0 silent.
    As written: 0 queries, 0 duplicates, 0 of 2 required connections passing.
    After 1 change: 0 queries, 0 duplicates, 1 of 2 required connections passing.

    """
  expect run_on(rows, scans) == CommandResult { exit_code: 1, stdout }
}
