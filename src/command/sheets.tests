// How the command reads its sheets, and which it refuses.
import server/scenarios { CommandResult }
import ../main { good, run_loadin, run_on, sheet, tour }

test "a sheet that can't be used exits with 2" with scenarios {
  expect run_loadin("tour.csv", [tour]) == CommandResult {
    exit_code: 2,
    stderr: "loadin: tour.csv, line 2: Desk needs Node, which isn't on any sheet\n",
  }

  expect run_loadin("tour.csv lost.csv", [tour])
    == CommandResult { exit_code: 2, stderr: "loadin: lost.csv: no such file or folder\n" }
  expect run_loadin("", []).exit_code == 2
}

test "a duplicate is found on the last of several sheets" with scenarios {
  rental = sheet("rental.csv", "Hazer,10.0.0.2,8,STAGE,no,no,\n")
  result = run_loadin("tour.csv good.csv rental.csv", [tour, good, rental])
  expect result.exit_code == 1
  expect result.stdout.starts_with("Duplicates\n  10.0.0.2 on stage: Node, Hazer\n")
}

test "a device below an empty row is read" with scenarios {
  rows = """
    Console,10.0.0.5,24,Stage,no,no,Rack
    Rack,10.0.0.1,24,Stage,no,yes,
    ,,,,,,
    House desk,10.0.0.5,24,Stage,no,yes,

    """
  stdout = """
    Duplicates
      10.0.0.5 on Stage: Console, House desk

    Connections that fail
      Console and Rack see each other, but at least one has a duplicate address.

    Suggested changes: make all of them, since some work only together
      Console (floor): change the address from 10.0.0.5 to 10.0.0.6.

    As written: 0 queries, 1 duplicate, 0 of 1 required connection passing.
    After 1 change: 0 queries, 0 duplicates, 1 of 1 required connection passing.

    """
  expect run_on(rows) == CommandResult { exit_code: 1, stdout }
}

test "the thirteenth connection on a row is checked" with scenarios {
  rows = """
    Console,10.0.0.100,24,Stage,no,no,Node 1;Node 2;Node 3;Node 4;Node 5;Node 6;Node 7;Node 8;Node 9;Node 10;Node 11;Node 12;Node 13
    Node 1,10.0.0.1,24,Stage,yes,no,
    Node 2,10.0.0.2,24,Stage,yes,no,
    Node 3,10.0.0.3,24,Stage,yes,no,
    Node 4,10.0.0.4,24,Stage,yes,no,
    Node 5,10.0.0.5,24,Stage,yes,no,
    Node 6,10.0.0.6,24,Stage,yes,no,
    Node 7,10.0.0.7,24,Stage,yes,no,
    Node 8,10.0.0.8,24,Stage,yes,no,
    Node 9,10.0.0.9,24,Stage,yes,no,
    Node 10,10.0.0.10,24,Stage,yes,no,
    Node 11,10.0.0.11,24,Stage,yes,no,
    Node 12,10.0.0.12,24,Stage,yes,no,
    Node 13,2.0.0.13,24,Stage,no,no,

    """
  stdout = """
    Connections that pass
      Console and Node 1
      Console and Node 2
      Console and Node 3
      Console and Node 4
      Console and Node 5
      Console and Node 6
      Console and Node 7
      Console and Node 8
      Console and Node 9
      Console and Node 10
      Console and Node 11
      Console and Node 12

    Connections that fail
      Console (10.0.0.100/24) and Node 13 (2.0.0.13/24) don't see each other.

    Suggested changes: make all of them, since some work only together
      Node 13 (floor): change the address from 2.0.0.13 to 10.0.0.13.

    As written: 0 queries, 0 duplicates, 12 of 13 required connections passing.
    After 1 change: 0 queries, 0 duplicates, 13 of 13 required connections passing.

    """
  expect run_on(rows) == CommandResult { exit_code: 1, stdout }
}

test "a device stays locked when its run is spelled another way" with scenarios {
  stdout = """
    Connections that fail
      Node (2.0.0.5/24) and Rack (10.0.0.1/24) don't see each other.

    Suggested changes: make all of them, since some work only together
      Node (ladder): change the address from 2.0.0.5 to 10.0.0.5.

    As written: 0 queries, 0 duplicates, 0 of 1 required connection passing.
    After 1 change: 0 queries, 0 duplicates, 1 of 1 required connection passing.

    """
  touring = sheet("tour.csv", "Node,2.0.0.5,24,Stage,yes,no,Rack\n")
  house = sheet("house.csv", "Rack,10.0.0.1,24,STAGE,no,yes,\n")
  expect run_loadin("tour.csv house.csv", [touring, house])
    == CommandResult { exit_code: 1, stdout }
}

test "a ditto mark for a run doesn't hide a duplicate" with scenarios {
  rows = "Console,10.0.0.5,24,Stage,no,no,Rack\n"
    + "Rack,10.0.0.1,24,Stage,no,yes,\n"
    + "Node,10.0.0.5,24,\"\"\"\",yes,no,\n"
  stderr = "loadin: rig.csv, line 4: the run isn't known\n"
  expect run_on(rows) == CommandResult { exit_code: 2, stderr }
}

test "two devices on TBD don't pass" with scenarios {
  rows = "Console,10.0.0.5,24,tbd,no,no,Rack\nRack,10.0.0.1,24,TBD,no,yes,\n"
  stderr = "loadin: rig.csv, line 2: the run isn't known\n"
  expect run_on(rows) == CommandResult { exit_code: 2, stderr }
}

test "a needed name under a blank heading isn't lost" with scenarios {
  text = """
    name,address,mask,run,ladder,locked,needs,
    Console,10.0.0.5,24,Stage,no,no,Rack,Node
    Node,2.0.0.1,24,Stage,no,no,,
    Rack,10.0.0.1,24,Stage,no,yes,,

    """
  stderr = "loadin: rig.csv, line 2: column 8 has text in it, but no heading\n"
  expect run_loadin("rig.csv", [("rig.csv", text)]) == CommandResult { exit_code: 2, stderr }
}

test "blank cells under blank headings are ignored, and so are notes" with scenarios {
  text = "name,address,mask,run,ladder,locked,needs,notes,, \n"
    + "Console,10.0.0.5,24,Stage,no,no,Rack,Node, ,\n"
    + "Node,2.0.0.1,24,Stage,no,no,,spare,, \n"
    + "Rack,10.0.0.1,24,Stage,no,yes,,,,\n"
  stdout = """
    Connections that pass
      Console and Rack

    As written: 0 queries, 0 duplicates, 1 of 1 required connection passing.

    """
  expect run_loadin("rig.csv", [("rig.csv", text)]) == CommandResult { stdout }
}

test "a name that's on two sheets is refused, with both places" with scenarios {
  touring = sheet("tour.csv", "Console,10.0.0.5,24,Stage,no,no,Rack\n")
  house = sheet("house.csv", "Rack,10.0.0.1,24,Stage,no,yes,\nCONSOLE,10.0.0.6,24,FOH,no,yes,\n")
  stderr =
    "loadin: house.csv, line 3: CONSOLE is already the name of a device at tour.csv, line 2\n"
  expect run_loadin("tour.csv house.csv", [touring, house])
    == CommandResult { exit_code: 2, stderr }
}
