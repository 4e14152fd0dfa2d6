// Reads one sheet into rows. Nothing here compares one row with another.
part of sheets

const columns: List<Text> = ["name", "address", "mask", "run", "ladder", "locked", "needs"]

// A device as its row gives it, before its run and its needs are matched with the other rows'.
type Row { sheet: Text, line: Int, device: Device, needs: List<Text> }

fn Row.mistake(self, problem: Str) -> Mistake { Mistake { file: @sheet, line: @line, problem } }

// A mistake in the header or the row that's being read.
type BadCells { problem: Text }

// Whatever goes wrong in the sheet becomes a Mistake here, with its line.
fn read_sheet(sheet: TextFile) -> List<Row> {
  claim if succeeds and csv.rows(sheet.text, ',') returns table {
    has_rows_of(table, result, table.size) and has_headings_up_to(table, table.size)
  }

  claim if succeeds { has_known_runs(result) }

  var reader = csv.reader(sheet.text, ',')
  read_rows(sheet, edit reader) catch failure {
    fail match failure {
      BadCells(e) => Mistake { file: sheet.name, line: reader.line, problem: e.problem }
      csv.ParseError(e) => Mistake { file: sheet.name, line: e.line, problem: "{e.kind.message()}" }
    }
  }
}

// csv.named_reader would refuse a repeated heading even on columns that are ignored.
fn read_rows(sheet: TextFile, edit reader: csv.Reader) -> List<Row> {
  proved require reader.remaining() == csv.without_bom(sheet.text, true)
    and reader.separator_byte() == ','
    and not reader.is_exact()
  claim if succeeds and csv.rows(sheet.text, ',') returns table {
    has_rows_of(table, result, table.size) and has_headings_up_to(table, table.size)
  }

  claim if succeeds { has_known_runs(result) }

  spec whole = csv.table_of(reader.remaining(), ',')
  headings = read_headings(if reader.next() { reader.row } else { [] })
  spec var done = 1
  var rows = List<Row>()
  while reader.next() {
    invariant 1 <= done <= whole.size and csv.table_of(reader.remaining(), ',') == whole[done..]
    invariant if csv.rows(sheet.text, ',') returns table { headings == table[0].map(key_of) }
    invariant if csv.rows(sheet.text, ',') returns table { has_rows_of(table, rows, done) }
    invariant if csv.rows(sheet.text, ',') returns table { has_headings_up_to(table, done) }

    prove if csv.rows(sheet.text, ',') returns table {
      done < table.size and table[done] == reader.row
    }

    spec done += 1
    if reader.row.size != headings.size {
      fail BadCells { problem: "a row has a different number of cells than the header" }
    }

    refuse_hidden_rows(reader.row)
    refuse_text_with_no_heading(headings, reader.row)
    if reader.row.all(cell => has_only_spaces(cell)) { continue }

    cells = Cells { headings, texts: reader.row }
    rows.push(Row {
      sheet: sheet.name,
      line: reader.line,
      device: cells.device(),
      needs: names_in(cells.under("needs")),
    })
  }

  rows
}

fn read_headings(cells: [Text]) -> List<Text> {
  claim if succeeds { result == cells.map(key_of) and not cells.is_empty() }

  refuse_hidden_rows(cells)
  headings = cells.map(cell => key_of(cell))
  for column in columns {
    count = headings.count(heading => heading == column)
    if count == 0 { fail BadCells { problem: "there's no {column} column" } }
    if count > 1 { fail BadCells { problem: "two columns have the same name" } }
  }

  headings
}

// CSV takes all that's between two quotes for one cell, even if they were meant as ditto marks.
fn refuse_hidden_rows(cells: [Text]) {
  if cells.any(cell => holds_a_row(cell)) {
    fail BadCells { problem: "a quote or a ditto mark here hides the next row inside a cell" }
  }
}

fn holds_a_row(cell: Str) -> Bool {
  if not cell.has('\n') { return false }
  parts = cell.split_in(ascii_set(",\n"))
  parts.size >= columns.size and parts.any(part => answer_in(part) is not none)
}

// It could be a needed name that was typed in the next cell.
fn refuse_text_with_no_heading(headings: [Text], cells: [Text]) {
  claim if succeeds { has_headings(headings, cells) }

  for at, cell in cells {
    if headings[at].is_empty() and not looks_blank(cell) {
      fail BadCells { problem: "column {at + 1} has text in it, but no heading" }
    }
  }
}

// A row is skipped only if this is true of all its cells, as when a spreadsheet saves an empty row
// as a line of commas. It's stricter than `looks_blank`, so a row that has only unseen characters
// is read, and is refused for its blank name.
fn has_only_spaces(text: Str) -> Bool { unicode.trim(text).is_empty() }

// Unseen characters count as nothing too. They can't name a device or a run, and need no heading.
fn looks_blank(text: Str) -> Bool { key_of(text).is_empty() }

fn names_in(list: Str) -> List<Text> {
  claim every part in list.parts(';') {
    unicode.trim(part).is_empty() or any name in result { name == unicode.trim(part) }
  }

  list.split(';').map(name => copy unicode.trim(name)).filter(name => not name.is_empty())
}

// One row's text, to be looked up by column.
type Cells { headings: [Text], texts: [Text] }

fn Cells.device(self) -> Device {
  claim if succeeds { is_device_in(@headings, @texts, result) }
  claim if succeeds { not marks_unknown_run(key_of(result.run)) }

  Device {
    name: @filled("name"),
    address: Entry.of_address(@under("address")),
    mask: Entry.of_mask(@under("mask")),
    run: @known_run(),
    needs_ladder: @yes_or_no("ladder"),
    is_locked: @yes_or_no("locked"),
  }
}

fn Cells.under(self, column: Str) -> Text {
  claim result == cell_under(@headings, @texts, column)

  at = @headings.find(column) else panic("read_headings has checked the header")
  unicode.trim(@texts[at])
}

fn Cells.filled(self, column: Str) -> Text {
  text = @under(column)
  if looks_blank(text) { fail BadCells { problem: "the {column} is blank" } }
  text
}

// A device whose run isn't known could be on any run, so nothing can be said of the others either.
fn Cells.known_run(self) -> Text {
  run = @filled("run")
  if marks_unknown_run(key_of(run)) { fail BadCells { problem: "the run isn't known" } }
  run
}

fn marks_unknown_run(key: Str) -> Bool {
  key is "tbd" | "tbc" | "unknown" or key.has('?') or not key.chars.any(is_letter_or_digit)
}

// unicode.is_digit leaves out the numerals that aren't decimal, such as Ethiopic and Roman ones.
fn is_letter_or_digit(char: Char) -> Bool {
  unicode.is_letter(char)
    or unicode.category(char) is :decimal_number | :letter_number | :other_number
}

// A blank isn't taken for no, or one that was overlooked would unlock a device.
fn Cells.yes_or_no(self, column: Str) -> Bool {
  answer_in(@under(column)) else fail BadCells { problem: "{column} has to be yes or no" }
}

fn answer_in(text: Str) -> Bool? {
  match unicode.trim(text).lower_ascii() {
    "yes" | "y" => true
    "no" | "n" => false
    else => none
  }
}
