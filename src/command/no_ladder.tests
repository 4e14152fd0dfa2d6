// The command with --no-ladder.
import server/scenarios { CommandResult }
import ../main { good, run_loadin, run_on, sheet, tour }

test "--no-ladder is in the help, and takes no value" with scenarios {
  expect run_loadin("--help", []).stdout.contains("  --no-ladder  leave out changes")
  expect run_loadin("--no-ladder=yes tour.csv good.csv", [tour, good]).exit_code == 2
}

test "a rig with nothing wrong needs no ladder" with scenarios {
  rows = """
    Rack,10.101.100.1,255.255.0.0,Stage,no,yes,
    Truss node,10.101.50.21,255.255.0.0,Stage,yes,no,Rack

    """
  stdout = """
    Connections that pass
      Truss node and Rack

    As written: 0 queries, 0 duplicates, 1 of 1 required connection passing.

    """
  expect run_on(rows, is_floor_only: true) == CommandResult { stdout }
}

test "a change up a ladder is left out only with --no-ladder" with scenarios {
  rows = """
    Truss node,10.101.50.21,255.255.255.0,Stage,yes,no,Rack
    Floor node,10.101.50.22,255.255.255.0,Stage,no,no,Rack

    """
  from_floor = """
    One-way pairs
      Rack (10.101.100.1/16) sees Truss node (10.101.50.21/24), which doesn't see it back.
      Rack (10.101.100.1/16) sees Floor node (10.101.50.22/24), which doesn't see it back.

    Suggested changes: make all of them, since some work only together
      Floor node (floor): change the mask from 255.255.255.0 to 255.255.0.0.

    Left to sort out
      Truss node and Rack: it may take a ladder.

    As written: 0 queries, 0 duplicates, 0 of 2 required connections passing.
    After 1 change: 0 queries, 0 duplicates, 1 of 2 required connections passing.

    """
  in_full = """
    One-way pairs
      Rack (10.101.100.1/16) sees Truss node (10.101.50.21/24), which doesn't see it back.
      Rack (10.101.100.1/16) sees Floor node (10.101.50.22/24), which doesn't see it back.

    Suggested changes: make all of them, since some work only together
      Floor node (floor): change the mask from 255.255.255.0 to 255.255.0.0.
      Truss node (ladder): change the mask from 255.255.255.0 to 255.255.0.0.

    As written: 0 queries, 0 duplicates, 0 of 2 required connections passing.
    After 2 changes: 0 queries, 0 duplicates, 2 of 2 required connections passing.

    """
  touring = sheet("tour.csv", rows)
  house = sheet("house.csv", "Rack,10.101.100.1,255.255.0.0,Stage,no,yes,\n")
  expect run_loadin("--no-ladder tour.csv house.csv", [touring, house])
    == CommandResult { exit_code: 1, stdout: from_floor }
  expect run_loadin("tour.csv house.csv", [touring, house])
    == CommandResult { exit_code: 1, stdout: in_full }
}

test "one climb beats six changes on the floor, unless there's no ladder" with scenarios {
  rows = """
    Console,2.0.0.1,8,Stage,no,no,Truss node
    Truss node,10.0.0.9,8,Stage,yes,no,
    Node 2,2.0.0.2,8,Stage,no,no,Console
    Node 3,2.0.0.3,8,Stage,no,no,Console
    Node 4,2.0.0.4,8,Stage,no,no,Console
    Node 5,2.0.0.5,8,Stage,no,no,Console
    Node 6,2.0.0.6,8,Stage,no,no,Console

    """
  usual = """
    Connections that pass
      Node 2 and Console
      Node 3 and Console
      Node 4 and Console
      Node 5 and Console
      Node 6 and Console

    Connections that fail
      Console (2.0.0.1/8) and Truss node (10.0.0.9/8) don't see each other.

    Suggested changes: make all of them, since some work only together
      Truss node (ladder): change the address from 10.0.0.9 to 2.0.0.9.

    As written: 0 queries, 0 duplicates, 5 of 6 required connections passing.
    After 1 change: 0 queries, 0 duplicates, 6 of 6 required connections passing.

    """
  from_floor = """
    Connections that pass
      Node 2 and Console
      Node 3 and Console
      Node 4 and Console
      Node 5 and Console
      Node 6 and Console

    Connections that fail
      Console (2.0.0.1/8) and Truss node (10.0.0.9/8) don't see each other.

    Suggested changes: make all of them, since some work only together
      Console (floor): change the address from 2.0.0.1 to 10.0.0.1.
      Node 2 (floor): change the address from 2.0.0.2 to 10.0.0.2.
      Node 3 (floor): change the address from 2.0.0.3 to 10.0.0.3.
      Node 4 (floor): change the address from 2.0.0.4 to 10.0.0.4.
      Node 5 (floor): change the address from 2.0.0.5 to 10.0.0.5.
      Node 6 (floor): change the address from 2.0.0.6 to 10.0.0.6.

    As written: 0 queries, 0 duplicates, 5 of 6 required connections passing.
    After 6 changes: 0 queries, 0 duplicates, 6 of 6 required connections passing.

    """
  expect run_on(rows) == CommandResult { exit_code: 1, stdout: usual }
  expect run_on(rows, is_floor_only: true) == CommandResult { exit_code: 1, stdout: from_floor }
}

test "with no change left to list, there's no After line, and other endings stay" with scenarios {
  rows = """
    Rack,10.101.100.1,255.255.0.0,Stage,no,yes,
    Truss node,10.101.50.21,255.255.255.0,Stage,yes,no,Rack
    Grid gateway,10.101.50.30,255.255.255.0,Stage,yes,yes,Rack
    Balcony node,10.101.60.5,255.255.0.0,FOH,yes,no,Rack

    """
  stdout = """
    One-way pairs
      Rack (10.101.100.1/16) sees Truss node (10.101.50.21/24), which doesn't see it back.
      Rack (10.101.100.1/16) sees Grid gateway (10.101.50.30/24), which doesn't see it back.

    Connections that fail
      Balcony node and Rack are on separate cable runs, FOH and Stage.

    Left to sort out
      Truss node and Rack: it may take a ladder.
      Grid gateway and Rack: each is locked, so ask the house.
      Balcony node and Rack: they need a cable between FOH and Stage.

    As written: 0 queries, 0 duplicates, 0 of 3 required connections passing.

    """
  expect run_on(rows, is_floor_only: true) == CommandResult { exit_code: 1, stdout }
}

test "nothing is checked first for an address that's left out" with scenarios {
  rows = """
    Rack,10.101.100.1,255.255.0.0,Stage,no,yes,
    Truss node,2.0.0.21,255.0.0.0,Stage,yes,no,Rack
    Floor node,10.101.50.22,255.255.255.0,Stage,no,no,Rack
    Tablet,DHCP,255.255.0.0,Stage,no,no,

    """
  stdout = """
    Queries: check each on its panel, and write it out with no padding
      Tablet: the address "DHCP" can't be read by inet_aton or inet_pton.

    One-way pairs
      Rack (10.101.100.1/16) sees Floor node (10.101.50.22/24), which doesn't see it back.

    Connections that fail
      Truss node (2.0.0.21/8) and Rack (10.101.100.1/16) don't see each other.

    Suggested changes: make all of them, since some work only together
      Floor node (floor): change the mask from 255.255.255.0 to 255.255.0.0.

    Left to sort out
      Truss node and Rack: it may take a ladder.

    As written: 1 query, 0 duplicates, 0 of 2 required connections passing.
    After 1 change: 1 query, 0 duplicates, 1 of 2 required connections passing.

    """
  expect run_on(rows, is_floor_only: true) == CommandResult { exit_code: 1, stdout }
}

test "a console isn't moved away from a truss node that can't follow it" with scenarios {
  rows = """
    Rack,10.101.100.1,255.255.0.0,Stage,no,yes,
    Console,2.0.0.1,255.0.0.0,Stage,no,no,Rack
    Truss node,2.0.0.21,255.0.0.0,Stage,yes,no,Console
    Floor node,10.101.50.22,255.255.255.0,Stage,no,no,Rack

    """
  stdout = """
    Connections that pass
      Truss node and Console

    One-way pairs
      Rack (10.101.100.1/16) sees Floor node (10.101.50.22/24), which doesn't see it back.

    Connections that fail
      Console (2.0.0.1/8) and Rack (10.101.100.1/16) don't see each other.

    Suggested changes: make all of them, since some work only together
      Floor node (floor): change the mask from 255.255.255.0 to 255.255.0.0.

    Left to sort out
      Console and Rack: it may take a ladder.

    As written: 0 queries, 0 duplicates, 1 of 3 required connections passing.
    After 1 change: 0 queries, 0 duplicates, 2 of 3 required connections passing.

    """
  expect run_on(rows, is_floor_only: true) == CommandResult { exit_code: 1, stdout }
}

test "with no ladder, a device is sent to where its console stays" with scenarios {
  rows = """
    Rack,10.0.0.1,24,Stage,no,yes,
    Console,2.0.0.2,8,Stage,no,no,Rack;Node;Hazer
    Node,2.0.0.3,8,Stage,yes,no,
    Hazer,192.168.1.4,24,Stage,no,no,

    """
  stdout = """
    Connections that pass
      Console and Node

    Connections that fail
      Console (2.0.0.2/8) and Rack (10.0.0.1/24) don't see each other.
      Console (2.0.0.2/8) and Hazer (192.168.1.4/24) don't see each other.

    Suggested changes: make all of them, since some work only together
      Hazer (floor): change the address from 192.168.1.4 to 2.0.0.4, and the mask from 24 to 255.0.0.0.

    Left to sort out
      Console and Rack: it may take a ladder.

    As written: 0 queries, 0 duplicates, 1 of 3 required connections passing.
    After 1 change: 0 queries, 0 duplicates, 2 of 3 required connections passing.

    """
  expect run_on(rows, is_floor_only: true) == CommandResult { exit_code: 1, stdout }
}

test "a duplicate may take a ladder" with scenarios {
  rows = """
    Console,10.0.0.1,/24,Stage,no,no,Spot 1
    Spot 1,10.0.0.5,/24,Stage,yes,no,
    Spot 2,10.0.0.5,/24,Stage,yes,no,

    """
  stdout = """
    Duplicates
      10.0.0.5 on Stage: Spot 1, Spot 2

    Connections that fail
      Console and Spot 1 see each other, but at least one has a duplicate address.

    Left to sort out
      10.0.0.5 on Stage: Spot 1, Spot 2: it may take a ladder.
      Console and Spot 1: sort out the duplicate address.

    As written: 0 queries, 1 duplicate, 0 of 1 required connection passing.

    """
  expect run_on(rows, is_floor_only: true) == CommandResult { exit_code: 1, stdout }
}

test "a settled device may take a ladder, but not one whose readings both answered" with scenarios {
  rows = """
    Rack,10.101.100.1,255.255.0.0,Stage,no,yes,
    Truss node,002.000.000.021,255.0.0.0,Stage,yes,no,Rack
    Boom node,002.000.000.030,255.0.0.0,Stage,yes,no,Rack

    """
  stdout = """
    Queries: check each on its panel, and write it out with no padding
      Truss node: the address "002.000.000.021" could be 2.0.0.21 or, as inet_aton reads it, 2.0.0.17. inet_pton refuses it. The scan found 2.0.0.21.
      Boom node: the address "002.000.000.030" could be 2.0.0.30 or, as inet_aton reads it, 2.0.0.24. inet_pton refuses it.

    Connections that fail
      Truss node (2.0.0.21/8) and Rack (10.101.100.1/16) don't see each other.
      Boom node (2.0.0.30/8 or 2.0.0.24/8) and Rack (10.101.100.1/16) don't see each other.

    Left to sort out
      Truss node and Rack: it may take a ladder.
      Boom node and Rack: answer the query, and check again.

    Scan: 1 settled, 0 not on the sheets, 0 silent.
    As written: 2 queries, 0 duplicates, 0 of 2 required connections passing.

    """
  scan = "run: Stage\n2.0.0.21\n2.0.0.24\n2.0.0.30\n10.101.100.1\n"
  expect run_on(rows, [scan], is_floor_only: true) == CommandResult { exit_code: 1, stdout }
}

test "no ladder is offered for a connection that a duplicate would still stop" with scenarios {
  rows = """
    Rack,10.0.0.1,8,Stage,no,yes,Console
    Console,2.0.0.2,8,Stage,no,no,Node
    Node,2.0.0.3,8,Stage,yes,no,
    Spare rack,10.0.0.1,8,Stage,no,yes,

    """
  stdout = """
    Connections that pass
      Console and Node

    Duplicates
      10.0.0.1 on Stage: Rack, Spare rack

    Connections that fail
      Rack (10.0.0.1/8) and Console (2.0.0.2/8) don't see each other.

    Left to sort out
      10.0.0.1 on Stage: Rack, Spare rack: each is locked, so ask the house.
      Rack and Console: no safe change was found, though there may be one.

    As written: 0 queries, 1 duplicate, 1 of 2 required connections passing.

    """
  expect run_on(rows, is_floor_only: true) == CommandResult { exit_code: 1, stdout }
}
