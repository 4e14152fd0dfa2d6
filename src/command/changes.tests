// The changes that the command suggests, and the devices that it says to check first.
import server/scenarios { CommandResult }
import ../main { run_on }

test "an address that's written with its mask isn't given to another device" with scenarios {
  rows = "Rack,10.0.0.5/24,24,stage,no,yes,\n"
    + "Node,10.0.0.1,24,stage,no,yes,\n"
    + "Desk,2.0.0.5,24,stage,no,no,Node\n"
  expect run_on(rows).stdout.contains("change the address from 2.0.0.5 to 10.0.0.6.\n")
}

test "an address that's spaced out or touches a word isn't given out" with scenarios {
  address = each("10.  0.  0.  5", "IP10.0.0.5", "\"10,0,0,5\"", "10.5/24", "010.005")
  rows = "Rack,{address},24,stage,no,yes,Node\n"
    + "Node,10.0.0.1,24,stage,no,yes,\n"
    + "Desk,2.0.0.5,24,stage,no,no,Node\n"
  expect run_on(rows).stdout.contains("change the address from 2.0.0.5 to 10.0.0.6.\n")
}

test "a last number that's taken gives way to the next free one, going round" with scenarios {
  rows = """
    Rack 1,10.0.0.1,24,Stage,no,yes,Hazer;Fan
    Rack 2,10.0.0.63,24,Stage,no,yes,
    Rack 3,10.0.0.64,24,Stage,no,yes,
    Router,10.0.0.254,24,Stage,no,yes,
    Hazer,2.0.0.63,24,Stage,no,no,
    Fan,2.0.0.254,24,Stage,no,no,

    """
  stdout = """
    Connections that fail
      Rack 1 (10.0.0.1/24) and Hazer (2.0.0.63/24) don't see each other.
      Rack 1 (10.0.0.1/24) and Fan (2.0.0.254/24) don't see each other.

    Suggested changes: make all of them, since some work only together
      Hazer (floor): change the address from 2.0.0.63 to 10.0.0.65.
      Fan (floor): change the address from 2.0.0.254 to 10.0.0.2.

    As written: 0 queries, 0 duplicates, 0 of 2 required connections passing.
    After 2 changes: 0 queries, 0 duplicates, 2 of 2 required connections passing.

    """
  expect run_on(rows) == CommandResult { exit_code: 1, stdout }
}

test "a new address comes with the devices on its run that could already have it" with scenarios {
  rows = """
    Console,2.0.0.5,255.0.0.0,Stage,no,no,Rack
    Rack,10.0.0.1,24,Stage,no,yes,
    Gateways,10.0.0.4-6,24,Stage,yes,yes,Rack
    Printer,,24,Office,no,no,
    Tablet,DHCP,24,stage,no,no,

    """
  stdout = """
    Queries: check each on its panel, and write it out with no padding
      Gateways: the address "10.0.0.4-6" may mean 10.0.0.4, but inet_pton refuses it as it's written.
      Printer: the address is blank.
      Tablet: the address "DHCP" can't be read by inet_aton or inet_pton.

    Connections that fail
      Console (2.0.0.5/8) and Rack (10.0.0.1/24) don't see each other.

    Connections that wait on a query
      Gateways and Rack: the address or mask of Gateways isn't known.

    Check first: these devices could already have an address that's suggested below
      Gateways on Stage
      Tablet on Stage

    Suggested changes: make all of them, since some work only together
      Console (floor): change the address from 2.0.0.5 to 10.0.0.5, and the mask from 255.0.0.0 to 255.255.255.0.

    Left to sort out
      Gateways and Rack: answer the query, and check again.

    As written: 3 queries, 0 duplicates, 0 of 2 required connections passing.
    After 1 change: 3 queries, 0 duplicates, 1 of 2 required connections passing.

    """
  expect run_on(rows) == CommandResult { exit_code: 1, stdout }
}

test "nothing is checked first for a new mask, a padded address or an unknown mask" with scenarios {
  rows = """
    Console,10.0.1.5,24,Stage,no,no,Rack
    Rack,10.0.0.1,16,Stage,no,yes,
    Tablet,DHCP,24,Stage,no,no,
    Desk,2.0.0.7,24,Studio 2,no,no,Gateway
    Gateway,192.168.1.1,24,Studio 2,yes,yes,
    Hazer,192.168.1.020,24,Studio 2,no,no,
    Clock,192.168.1.30,,Studio 2,no,no,

    """
  stdout = """
    Queries: check each on its panel, and write it out with no padding
      Tablet: the address "DHCP" can't be read by inet_aton or inet_pton.
      Hazer: the address "192.168.1.020" could be 192.168.1.20 or, as inet_aton reads it, 192.168.1.16. inet_pton refuses it.
      Clock: the mask is blank.

    One-way pairs
      Rack (10.0.0.1/16) sees Console (10.0.1.5/24), which doesn't see it back.

    Connections that fail
      Desk (2.0.0.7/24) and Gateway (192.168.1.1/24) don't see each other.

    Suggested changes: make all of them, since some work only together
      Console (floor): change the mask from 24 to 255.255.0.0.
      Desk (floor): change the address from 2.0.0.7 to 192.168.1.7.

    As written: 3 queries, 0 duplicates, 0 of 2 required connections passing.
    After 2 changes: 3 queries, 0 duplicates, 2 of 2 required connections passing.

    """
  expect run_on(rows) == CommandResult { exit_code: 1, stdout }
}

// The report begins with the forty connections that pass, and goes on with `rest`.
fn expect_with_forty_nodes(more_rows: Str, rest: Str) {
  floor = """
    Console,2.1.0.245,24,Stage,no,no,
    Hazer,2.0.0.246,16,Stage,no,no,
    Backup,10.0.0.247,24,Stage,no,no,Console;Hazer
    Rack,2.0.0.248,24,Stage,no,yes,Backup

    """
  nodes = List.filled_by(40, at => "Node {at + 1},2.1.0.{at + 1},24,Stage,yes,no,Console\n")
  passing = List.filled_by(40, at => "  Node {at + 1} and Console\n")
  stdout = "Connections that pass\n{passing.join("")}\n{rest}"
  expect run_on(floor + nodes.join("") + more_rows) == CommandResult { exit_code: 1, stdout }
}

test "forty working nodes are left alone where two changes on the floor will do" with scenarios {
  rest = """
    Connections that fail
      Backup (10.0.0.247/24) and Console (2.1.0.245/24) don't see each other.
      Backup (10.0.0.247/24) and Hazer (2.0.0.246/16) don't see each other.
      Rack (2.0.0.248/24) and Backup (10.0.0.247/24) don't see each other.

    Suggested changes: make all of them, since some work only together
      Console (floor): change the mask from 24 to 255.0.0.0.
      Backup (floor): change the address from 10.0.0.247 to 2.0.0.247, and the mask from 24 to 255.0.0.0.

    As written: 0 queries, 0 duplicates, 40 of 43 required connections passing.
    After 2 changes: 0 queries, 0 duplicates, 43 of 43 required connections passing.

    """
  expect_with_forty_nodes("", rest)
}

test "forty working nodes are left alone though another device needs a climb" with scenarios {
  rest = """
    One-way pairs
      Rack (2.0.0.248/24) sees Spot (2.0.0.50/28), which doesn't see it back.

    Connections that fail
      Backup (10.0.0.247/24) and Console (2.1.0.245/24) don't see each other.
      Backup (10.0.0.247/24) and Hazer (2.0.0.246/16) don't see each other.
      Rack (2.0.0.248/24) and Backup (10.0.0.247/24) don't see each other.

    Suggested changes: make all of them, since some work only together
      Console (floor): change the mask from 24 to 255.0.0.0.
      Backup (floor): change the address from 10.0.0.247 to 2.0.0.247, and the mask from 24 to 255.0.0.0.
      Spot (ladder): change the mask from 28 to 255.255.255.0.

    As written: 0 queries, 0 duplicates, 40 of 44 required connections passing.
    After 3 changes: 0 queries, 0 duplicates, 44 of 44 required connections passing.

    """
  expect_with_forty_nodes("Spot,2.0.0.50,28,Stage,yes,no,Rack\n", rest)
}
