import ./fixtures { device, header }

fn load_text(text: Str) -> Rig { load([TextFile { name: "tour.csv", text }]) }

fn mistake_in(text: Str) -> Text {
  _ = load_text(text) catch e { return e.text() }
  "none"
}

test "sheets are joined, and a connection that both ends list counts once" {
  rig = load([
    TextFile { name: "tour.csv", text: header + "Desk,10.0.0.1,8,Stage,no,no,NODE; rack;\n" },
    TextFile {
      name: "house.csv",
      text: header + "Node,10.0.0.2,8,stage,yes,no,desk\nRack,10.0.0.3,8,Pit,no,yes,\n",
    },
  ])

  expect rig.devices == [
    device("10.0.0.1/8 @Stage", "Desk"),
    device("10.0.0.2/8 @Stage ladder", "Node"),
    device("10.0.0.3/8 @Pit locked", "Rack"),
  ]
  expect rig.links == [Link { first: 0, second: 1 }, Link { first: 0, second: 2 }]
}

test "a spreadsheet's habits are accepted" {
  text = "\u{feff}Locked, Name ,Notes,Address,Mask,Run,Ladder,Needs,,\r\n"
    + ",,,,,,,,,\r\n"
    + "Y,\"Desk, main\",spare fader, 010.0.0.1\u{a0},8,stage,N,,,\r\n"
  expect load_text(text).devices == [device("010.0.0.1/8 locked", "Desk, main")]
}

// If these were taken for separate runs, their duplicates would go unreported.
test "a run's name matches whatever its case, and however an accent was typed" {
  rows = "Desk,10.0.0.1,8,Scène,no,no,\nNode,10.0.0.1,8,{each("SCÈNE", "sce\u{300}ne")},no,no,\n"
  expect load_text(header + rows).devices.map(device => device.run) == ["Scène", "Scène"]
}

test "a doubtful address or mask isn't a mistake" {
  expect load_text(header + "Desk,DHCP,,stage,no,no,\n").devices == [device("DHCP/", "Desk")]
}

test "a header with a column missing or repeated is refused" {
  expect mistake_in("") == "tour.csv, line 1: there's no name column"
  expect mistake_in(header.replace("needs", "need")) == "tour.csv, line 1: there's no needs column"

  // Either of the two could be the one that says yes.
  expect mistake_in("Locked," + header) == "tour.csv, line 1: two columns have the same name"
}

table BadRow | row: Str                                | problem: Str {
  no_name    | ",10.0.0.2,8,stage,no,no,"              | "the name is blank"
  no_run     | "Node,10.0.0.2,8, ,no,no,"              | "the run is blank"
  no_locked  | "Node,10.0.0.2,8,stage,no,,"            | "locked has to be yes or no"
  odd_ladder | "Node,10.0.0.2,8,stage,tall,no,"        | "ladder has to be yes or no"
  stranger   | "Node,10.0.0.2,8,stage,no,no,Dsek"      | "Node needs Dsek, which isn't on any sheet"
  itself     | "Node,10.0.0.2,8,stage,no,no,node"      | "Node needs itself"
  same_name  | "DESK,10.0.0.2,8,stage,no,no,"          | "DESK is already the name of a device at tour.csv, line 2"
  comma_list | "Node,10.0.0.2,8,stage,no,no,Desk,Rack" | "a row has a different number of cells than the header"
  open_quote | "\"Node,10.0.0.2,8,stage,no,no,"        | "a quote isn't closed"
}

test "a mistake in a row names its line" {
  bad = each(BadRow.all)
  expect mistake_in("{header}Desk,10.0.0.1,8,stage,no,no,\n{bad.row}\n")
    == "tour.csv, line 3: {bad.problem}"
}

test "two ditto marks don't hide the row between them" {
  rows = "Desk,10.0.0.1,8,stage,no,no,,rented\n"
    + "Node,10.0.0.2,8,stage,no,no,,\"\n"
    + "Rack,10.0.0.1,8,stage,no,yes,,\"\n"
  expect mistake_in(header.replace("\n", ",notes\n") + rows)
    == "tour.csv, line 3: a quote or a ditto mark here hides the next row inside a cell"
}

test "wherever two stray quotes are, a sheet is refused or has all of its devices" {
  names = each(["notes"] + columns, columns + ["notes"], ["notes"] + columns.reversed())
  var cells = copy names
  for number in 1..=3 {
    row: List<Text> = ["d{number}", "10.0.0.{number}", "8", "stage", "No", " y", ""]
    cells.append(names.map(name => columns.find(name).map(at => copy row[at]) else "rented"))
  }

  last = each(1..cells.size)
  first = each(0..last)
  is_ditto = each(true, false)
  cells[first] = if is_ditto { "\"" } else { "\"{cells[first]}" }
  cells[last] = if is_ditto { "\"" } else { "{cells[last]}\"" }
  text = cells.chunks(names.size).map(row => row.join(",")).join(each("\n", "\r\n"))
  expect mistake_in(text) != "none" or load_text(text).devices.size == 3
}

test "a note may have several lines" {
  note = each("spare?\nyes", "universes 1, 2, 3, 4, 5\nand 6, 7, 8, 9, 10")
  text = header.replace("\n", ",notes\n") + "Desk,10.0.0.1,8,stage,no,no,,\"{note}\"\n"
  expect load_text(text).devices == [device("10.0.0.1/8", "Desk")]
}

test "a second space in a run's name doesn't hide a duplicate" {
  rows = "Desk,10.0.0.1,8,Front of house,no,no,\nNode,10.0.0.1,8,Front  of house,no,yes,\n"
  expect load_text(header + rows).duplicates().size == 1
}

// Every way to write these two words that looks much the same on a sheet.
fn lookalike(first: Str, second: Str) -> Text {
  edge = each("", " ", "\u{200b}", " \u{feff} ")
  edge + first + each(" ", "  ", "\t", "\n", "\u{a0}", "\u{2009}", "\u{ad} ") + second + edge
}

test "runs and names that differ only in spacing or in unseen characters are the same" {
  text = lookalike("Stage", "left")
  rig = load_text(
    "{header}Stage left,10.0.0.1,8,Stage left,no,no,\nNode,10.0.0.2,8,\"{text}\",no,no,\"{text}\"\n"
  )
  expect rig.links.map(link => rig.verdict(link)) == [:passes]
}

test "runs that can be told apart stay separate" {
  rows = "Desk,10.0.0.1,8,LX 1 2,no,no,\nNode,10.0.0.1,8,{each("LX 12", "LX 1-2")},no,no,\n"
  expect load_text(header + rows).duplicates().is_empty()
}

test "a run that looks blank is blank" {
  expect mistake_in("{header}Desk,10.0.0.1,8,\"{lookalike("", "")}\",no,no,\n")
    == "tour.csv, line 2: the run is blank"
}

test "a row of spaces is skipped, but one with an unseen character is refused" {
  expect load_text("{header} ,\t,\u{a0},,,,\n").devices.is_empty()
  expect mistake_in("{header},,\u{200b},,,,\n") == "tour.csv, line 2: the name is blank"
}

test "two columns of notes may have the same heading" {
  text = header.replace("\n", ",Notes,Notes\n") + "Desk,10.0.0.1,8,stage,no,no,,rented,spare\n"
  expect load_text(text).devices == [device("10.0.0.1/8", "Desk")]
}

test "other columns never change the rig, wherever they are" {
  var names = copy columns, row: List<Text> = ["Desk", "10.0.0.1", "8", "stage", "no", "no", ""]
  for _ in 0..2 {
    at = each(0..=names.size)
    name = each("", "Port", " port", "locked by")
    names.insert(at, name)
    row.insert(at, if name.is_empty() { " " } else { "yes" })
  }

  expect load_text("{names.join(",")}\n{row.join(",")}\n")
    == Rig { devices: [device("10.0.0.1/8", "Desk")], links: [] }
}

test "text under a blank heading is refused, in any column, and in a row that's otherwise empty" {
  var names = copy columns, row: List<Text> = ["Desk", "10.0.0.1", "8", "stage", "no", "no", ""]
  if each(false, true) { row = row.map(_ => copy "") }
  at = each(0..=names.size)
  names.insert(at, with_unseen_edges(""))
  row.insert(at, each("yes", " Node", "-", "\u{200b}舞"))
  expect mistake_in("{names.join(",")}\n,,,,,,,\n{row.join(",")}\n")
    == "tour.csv, line 3: column {at + 1} has text in it, but no heading"
}

test "a cell that looks blank needs no heading" {
  blank = "\"{lookalike("", "")}\""
  text = header.replace("\n", ",{blank}\n") + "Desk,10.0.0.1,8,stage,no,no,,{blank}\n"
  expect load_text(text).devices == [device("10.0.0.1/8", "Desk")]
}

// The run is on the first or the second row, of the first or the second sheet.
fn expect_unknown(run: Str) {
  var rows = List.filled_by(4, index => "d{index},10.0.0.1,8,stage,no,no,\n")
  at = each(0..4)
  rows[at] = "d{at},10.0.0.1,8,\"{run.replace("\"", "\"\"")}\",no,no,\n"
  sheets = [
    TextFile { name: "0.csv", text: header + rows[0] + rows[1] },
    TextFile { name: "1.csv", text: header + rows[2] + rows[3] },
  ]

  expect load(sheets) fails Mistake {
    file: "{at / 2}.csv",
    line: at % 2 + 2,
    problem: "the run isn't known",
  }
}

// Of these, U+3164 is a letter that can't be seen.
fn with_unseen_edges(text: Str) -> Text {
  edge = each("", " ", "\u{a0}", "\u{200b}", "\u{3164} ")
  edge + text + edge
}

test "a run with no letter or digit isn't known" {
  marks = `!"#$%&'()*+,-./:;<=>?@[\]^_{|}~` + "`”„\u{2033}\u{3003}—…↑×✓\u{ff1f}\u{301}\u{1f937}"
  mark = "{each(marks.char_list())}"
  expect_unknown(with_unseen_edges(each(copy mark, "{mark} {mark}", "-{mark}")))
}

test "a run with a question mark anywhere in it isn't known" {
  expect_unknown(each("", "Stage", "LX 1 (", "舞台") + "?" + each("", "?", " or pit", "2"))
}

test "a run of TBD, TBC or unknown isn't known, however it's typed" {
  word = each("TBD", "tbd", "Tb\u{ad}D", "TBC", "tbc", "tBc", "unknown", "Unknown", "UNKNOWN")
  expect_unknown(with_unseen_edges(word))
}

test "a run may be named in any script, or by words that only resemble TBD" {
  name = each(
    "a",
    "7",
    "é",
    "Сцена",
    "舞台",
    "מסך",
    "٣",
    "३",
    "፫",
    "③",
    "Ⅲ",
    "TBD 2",
    "TB",
    "T B D",
    "TBA",
    "unknown pit",
    "n/a",
  )
  run = each(copy name, "- {name}", "({name})!")
  expect load_text("{header}Desk,10.0.0.1,8,{run},no,no,\n").devices[0].run == run
}
