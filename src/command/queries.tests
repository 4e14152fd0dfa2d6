// The queries that the command prints, and the connections that wait on them.
import server/scenarios { CommandResult }
import ../main { run_on }

test "a padded mask length is queried, and is unknown if octal changes it" with scenarios {
  rows = """
    Console,10.0.0.5,/08,Stage,no,no,Rack;Node
    Rack,10.0.0.1,/8,Stage,no,yes,
    Node,10.0.1.2,024,Stage,yes,no,

    """
  stdout = """
    Connections that pass
      Console and Rack

    Queries: check each on its panel, and write it out with no padding
      Console: the mask "/08" is a length with padding.
      Node: the mask "024" is a length with padding.

    Connections that wait on a query
      Console and Node: the address or mask of Node isn't known.

    Left to sort out
      Console and Node: answer the query, and check again.

    As written: 2 queries, 0 duplicates, 1 of 2 required connections passing.

    """
  expect run_on(rows) == CommandResult { exit_code: 1, stdout }
}

test "each doubt has its own query, and each connection says why it waits" with scenarios {
  rows = """
    Console,10.0.0.1,8,Stage,no,no,Node 1;Node 2;Node 3;Node 4;Node 5;Node 6
    Node 1,10.0.0.090,8,Stage,yes,no,
    Node 2,010.0.0.2,8,Stage,yes,no,
    Node 3,010.0.1.3,24,Stage,yes,no,
    Node 4,10.1.4,8,Stage,yes,no,
    Node 5,10.0.0.5,255.0.255.0,Stage,yes,no,
    Node 6,0.0.0.0,8,Stage,yes,yes,

    """
  stdout = """
    Connections that pass
      Console and Node 1

    Queries: check each on its panel, and write it out with no padding
      Node 1: the address "10.0.0.090" looks like 10.0.0.90, but inet_aton and inet_pton refuse it.
      Node 2: the address "010.0.0.2" could be 10.0.0.2 or, as inet_aton reads it, 8.0.0.2. inet_pton refuses it.
      Node 3: the address "010.0.1.3" could be 10.0.1.3 or, as inet_aton reads it, 8.0.1.3. inet_pton refuses it.
      Node 4: the address "10.1.4" isn't four decimal numbers. inet_aton reads it as 10.1.0.4, and inet_pton refuses it.
      Node 5: the mask "255.0.255.0" isn't a row of ones and then zeros, so devices may treat it differently.

    Connections that fail
      Console (10.0.0.1/8) and Node 6 (0.0.0.0/8, a reserved address) don't see each other.

    Connections that wait on a query
      Console and Node 2: they see each other only as 10.0.0.1 and 10.0.0.2.
      Console and Node 3: it fails in one direction or both, depending on the reading.
      Console and Node 4: the address or mask of Node 4 isn't known.
      Console and Node 5: the address or mask of Node 5 isn't known.

    Left to sort out
      Console and Node 2: answer the query, and check again.
      Console and Node 3: answer the query, and check again.
      Console and Node 4: answer the query, and check again.
      Console and Node 5: answer the query, and check again.
      Console and Node 6: no safe change was found, though there may be one.

    As written: 5 queries, 0 duplicates, 1 of 6 required connections passing.

    """
  expect run_on(rows) == CommandResult { exit_code: 1, stdout }
}
