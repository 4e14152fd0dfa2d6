// Writes rigs out as sheets, with all the habits of crews and spreadsheets, and expects each
// device, lock and connection to be read back as it was written.
import random { Rng }
import ./devices { Device, Entry }
import ./rig { Link, Rig }
import ./sheets { load }
import ./text_files { TextFile }

// A device, with the positions of those that its row needs. Its run is as it was first spelled.
data Item { device: Device, run_as_written: Text, needs: List<Size> }

fn pick(edit rng: Rng, choices: [Str]) -> Text { choices[rng.below(choices.size)] }

// The same name, as it may be typed somewhere else.
fn respelled(edit rng: Rng, name: Str) -> Text {
  match rng.below(5) {
    0 => name.upper_ascii()
    1 => name.lower_ascii()
    2 => name.replace(" ", pick(edit rng, ["  ", "\u{a0}", "\u{200b} "]))
    else => name
  }
}

fn random_items(edit rng: Rng, count: Size) -> List<Item> {
  long = "Far upstage, ".repeat(25)
  runs = ["Stage", "Front of house", "LX 1", "LX 11", "舞台", "Run", "{long}left", "{long}right"]
  var first_spellings = Map<Text, Text>(), items = List<Item>()
  for index in 0..count {
    run = pick(edit rng, runs)
    run_as_written = respelled(edit rng, run)

    // Some names look like a comment, a heading or a total, and some devices have no address.
    kind = pick(edit rng, ["Node", "#", "name", "Total", "Spare", "Desk, \"B\"", "Écran?", long])
    address =
      pick(edit rng, ["10.0.0.1", "10.0.0.{index % 256}", "010.0.0.2", "DHCP", "0.0.0.0", ""])
    device = Device {
      name: "{kind} {index}",
      address: Entry.of_address(address),
      mask: Entry.of_mask(pick(edit rng, ["255.0.0.0", "24", "/16", "024", "255.0.255.0", ""])),
      run: first_spellings.get_or_insert(run, run_as_written),
      needs_ladder: rng.below(2) == 0,
      is_locked: rng.below(2) == 0,
    }

    items.push(Item { device, run_as_written, needs: random_needs(edit rng, index, count) })
  }

  items
}

// A few rows need every other device. The rest need a few, and may name one twice.
fn random_needs(edit rng: Rng, index: Size, count: Size) -> List<Size> {
  var needs: List<Size> = List.filled_by(rng.below(4), _ => rng.below(count))
  if index == count / 2 or rng.below(count) == 0 { needs.append(List.filled_by(count, at => at)) }
  rng.shuffle(edit needs)
  needs.filter(other => other != index)
}

fn answer(edit rng: Rng, is_so: Bool) -> Text {
  respelled(edit rng, pick(edit rng, if is_so { ["Yes", "y"] } else { ["No", "n"] }))
}

fn cell_of(edit rng: Rng, items: [Item], item: Item, column: Str) -> Text {
  match column {
    "name" => item.device.name
    "address" => item.device.address.written
    "mask" => item.device.mask.written
    "run" => item.run_as_written
    "ladder" => answer(edit rng, item.device.needs_ladder)
    "locked" => answer(edit rng, item.device.is_locked)
    "needs" => item.needs
      .map(other => respelled(edit rng, items[other].device.name))
      .map(name => name + pick(edit rng, [";", "; ", ";;", " ;\n"]))
      .join("")
      .trim_suffix(";")
    "" => pick(edit rng, ["", "\u{200b}", "\n"])
    else => pick(edit rng, ["", "yes", "no", "not in use", "rented,\nto go back"])
  }
}

fn line_of(edit rng: Rng, cells: [Text]) -> Text {
  written = cells.map(cell => {
    spaced = pick(edit rng, ["", "", " "]) + cell + pick(edit rng, ["", "", "\u{a0}"])
    needs_quotes = cell.find_in(ascii_set(",\"\n")) is not none or rng.below(8) == 0
    if needs_quotes { "\"{spaced.replace("\"", "\"\"")}\"" } else { spaced }
  })

  written.join(",") + pick(edit rng, ["\n", "\r\n"])
}

// Nothing, or any number of blank lines and rows of empty cells.
fn gap(edit rng: Rng, width: Size) -> Text {
  count = if rng.below(4) == 0 { rng.below(2.pow(rng.below(7)) + 1) } else { 0 }
  List
    .filled_by(count, _ => {
      if rng.below(4) == 0 { "\n" } else { line_of(edit rng, List.filled(width, copy "")) }
    })
    .join("")
}

fn sheet_of(edit rng: Rng, items: [Item], start: Size, end: Size) -> TextFile {
  var columns: List<Text> = ["name", "address", "mask", "run", "ladder", "locked", "needs"]
  for _ in 0..rng.below(3) { columns.push(pick(edit rng, ["notes", "", "locked by"])) }
  rng.shuffle(edit columns)

  headings = columns.map(column => respelled(edit rng, column))
  var text = pick(edit rng, ["", "\u{feff}"]) + line_of(edit rng, headings)
  for item in items[start..end] {
    text.add(gap(edit rng, columns.size))
    cells = columns.map(column => cell_of(edit rng, items, item, column))
    text.add(line_of(edit rng, cells))
  }

  text.add(gap(edit rng, columns.size))
  if rng.below(2) == 0 { text = text.trim_suffix("\n").trim_suffix("\r") }

  // Two sheets may have one name.
  TextFile { name: pick(edit rng, ["tour.csv", "house.csv"]), text }
}

// Each connection counts once, from the end that first lists it.
fn expected_links(items: [Item]) -> List<Link> {
  var links = List<Link>(), listed = Set<(Size, Size)>()
  for first, item in items {
    for second in item.needs {
      if not listed.has((first, second)) { links.push(Link { first, second }) }
      listed.extend([(first, second), (second, first)])
    }
  }

  links
}

fn expect_read_back(seed: Int, device_count: Size, sheet_count: Size) {
  var rng = random.new(u64(seed))
  items = random_items(edit rng, device_count)

  // A sheet may have no devices.
  cuts: List<Size> = List.filled_by(sheet_count - 1, _ => rng.below(device_count + 1))
  bounds = (cuts + [0, device_count]).sorted()
  rig = load(
    List.filled_by(sheet_count, at => sheet_of(edit rng, items, bounds[at], bounds[at + 1]))
  )

  expect rig.devices.size == items.size
  for index, item in items { expect rig.devices[index] == item.device }
  expect rig.links == expected_links(items)
}

test "every device, lock and connection is read as it was written" {
  for seed in 0..300 { expect_read_back(seed, seed % 40, 1 + seed % 7) }
}

test "3,000 devices are read as they were written, from one sheet or from many" {
  expect_read_back(0, 3000, each(1, 200))
}
