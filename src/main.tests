// Runs the real main on a simulated machine. The tests of each topic are in command/.
import server/scenarios { CommandResult, run_command, write_file }
import ./fixtures { header }

// Runs the command in a folder that has just these files, each a name and its text.
pub fn run_loadin(arguments: Str, files: [(Text, Text)]) -> CommandResult {
  var result = CommandResult {}
  scenarios.run(main, autostart: false, () => {
    for (name, text) in files { write_file(name, text) }
    result = run_command(arguments)
  })

  result
}

pub fn sheet(name: Str, rows: Str) -> (Text, Text) { (name, header + rows) }

// Runs the command on rig.csv, which has these rows, with the scans 0.txt, 1.txt and so on.
// --no-ladder is tried at each place on the command line.
pub fn run_on(rows: Str, scans: [Str] = [], is_floor_only: Bool = false) -> CommandResult {
  var files: List<(Text, Text)> = [sheet("rig.csv", rows)], words = List<Text>()
  for index, scan in scans {
    files.push(("{index}.txt", scan))
    words.push("--scan {index}.txt")
  }

  words.push("rig.csv")
  if is_floor_only { words.insert(each(0..=words.size), "--no-ladder") }
  run_loadin(words.join(" "), files)
}

// A desk that needs a node, and two sheets that have one. The narrow node doesn't see the desk.
pub const tour = sheet("tour.csv", "Desk,10.0.0.1,255.0.0.0,stage,no,no,Node\n")
pub const good = sheet("good.csv", "Node,10.0.0.2,255.255.255.0,stage,yes,no,\n")
pub const narrow = sheet("narrow.csv", "Node,10.0.1.2,255.255.255.0,stage,yes,no,\n")

test "a rig with nothing wrong exits with 0" with scenarios {
  stdout = """
    Connections that pass
      Desk and Node

    As written: 0 queries, 0 duplicates, 1 of 1 required connection passing.

    """
  expect run_loadin("tour.csv good.csv", [tour, good]) == CommandResult { stdout }
}

test "a one-way pair exits with 1" with scenarios {
  stdout = """
    One-way pairs
      Desk (10.0.0.1/8) sees Node (10.0.1.2/24), which doesn't see it back.

    Suggested changes: make all of them, since some work only together
      Desk (floor): change the address from 10.0.0.1 to 10.0.1.1, and the mask from 255.0.0.0 to 255.255.255.0.

    As written: 0 queries, 0 duplicates, 0 of 1 required connection passing.
    After 1 change: 0 queries, 0 duplicates, 1 of 1 required connection passing.

    """
  expect run_loadin("tour.csv narrow.csv", [tour, narrow]) == CommandResult { exit_code: 1, stdout }
}
