// The layout of the report: lines under headings.
import printf

pub table Heading | title: Str {
  passing         | "Connections that pass"
  queries         | "Queries: check each on its panel, and write it out with no padding"
  duplicates      | "Duplicates"
  unlisted        | "Not on the sheets: these addresses answered the scan"
  silent          | "Didn't answer the scan"
  one_way         | "One-way pairs"
  failing         | "Connections that fail"
  waiting         | "Connections that wait on a query"
  check_first     | "Check first: these devices could already have an address that's suggested below"
  changes         | "Suggested changes: make all of them, since some work only together"
  leftovers       | "Left to sort out"
}

pub data Section { heading: Heading, lines: List<Text> }

// Every line is printed, in order, under its own heading. A section with no lines is left out.
pub spec fn laid_out(section: Section) -> [u8] {
  if section.lines.is_empty() { return [] }
  section.heading.title.bytes + "\n" + section.lines.flat_map(line => indented(line).bytes) + "\n"
}

pub fn lay_out(sections: [Section]) -> Text {
  claim result == sections.flat_map(section => laid_out(section))

  var text = ""
  for section in sections { text.add(section.text()) }
  text
}

fn Section.text(self) -> Text {
  claim result == laid_out(self)

  if @lines.is_empty() { return "" }
  var body = ""
  for line in @lines { body.add(indented(line)) }
  "{@heading.title}\n{body}\n"
}

// The lines hold text from the sheets, which mustn't be able to control the terminal.
fn indented(line: Str) -> Text {
  claim result == "  " + printf.replace_control_chars(line) + "\n"

  "  {printf.replace_control_chars(line)}\n"
}
