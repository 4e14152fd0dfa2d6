import ./fixtures { device }

// The files are named 0.txt, 1.txt and so on.
fn load_texts(texts: [Str]) -> Scan {
  devices = [device("10.0.0.1/8 @Stage"), Device { ..device("DHCP/8"), run: "Front of house" }]
  load(List.filled_by(texts.size, at => TextFile { name: "{at}.txt", text: texts[at] }), devices)
}

fn mistake_in(texts: [Str]) -> Text {
  _ = load_texts(texts) catch e { return e.text() }
  "none"
}

expect load_texts(["", " \n\n"]) == Scan { runs: [], answers: [] }

test "a run that's named is scanned, and keeps the sheets' spelling" {
  line = each("run: Front of house", "run:FRONT  OF\u{a0}HOUSE", "\trun:  front of ho\u{200b}use ")
  expect load_texts([line]) == Scan { runs: ["Front of house"], answers: [] }
}

test "each run's addresses are pooled, and repeats count once" {
  scan = load_texts([
    "\u{feff}run: stage\r\n 10.0.0.1\u{a0}\r\n\r\n10.0.0.1\r\nrun: front of house\r\n10.0.0.1\r\n",
    "run: STAGE\n10.0.0.2\n10.0.0.1",
  ])

  expect scan.runs == ["Stage", "Front of house"]
  expect scan.answers == [
    Answer { run: "Stage", address: 0x0a00_0001 },
    Answer { run: "Front of house", address: 0x0a00_0001 },
    Answer { run: "Stage", address: 0x0a00_0002 },
  ]
}

test "a run that no device has is refused" {
  name = each("Pit", "Stage 2", "TBD", "")
  expect mistake_in(["run: Stage\n\nrun: {name}"])
    == "0.txt, line 3: the run \"{name}\" isn't on any sheet"
}

test "a run's name doesn't carry over to the next file" {
  expect mistake_in(["run: Stage\n", "\n10.0.0.1\nrun: Stage\n"])
    == "1.txt, line 2: no run is named above this address"
}

test "a line that's neither a run nor a plain address is refused, below a run or not" {
  line = each(
    "10.0.0.001",
    "10.0.0.010",
    "10.1",
    "0xa.0.0.1",
    "10.0.0.256",
    "10.0.0.1/24",
    "::1",
    "# Stage",
    "10.0.0.1 is alive",
    "10.0.0.1 10.0.0.2",
    "10.0.0.1\0",
    "Stage",
    "run Stage",
    "Run: Stage",
  )

  expect mistake_in(["{each("", "run: Stage")}\n{line}\n"])
    == "0.txt, line 2: \"{line}\" isn't a plain address"
}
