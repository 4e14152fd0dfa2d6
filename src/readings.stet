// What a device may make of an address, as it's written on a sheet.
import unicode
import ./glibc { Glibc }

pub type Reading =
  | plain(u32)                        // inet_pton and inet_aton agree
  | padded(decimal: u32, aton: u32?)  // an address or a length with leading zeros, octal to aton
  | settled(found: u32, other: u32)   // a padded address, once a scan has ruled out one reading
  | irregular(aton: u32)              // only aton takes it, as when it's shortened or hexadecimal
  | annotated(List<u32>)              // what a person may read, as in 10.0.0.5/24 or 10,0,0,5
  | unreadable

pub fn Reading.of(written: Str) -> Reading {
  claim if result is :plain(address) {
    Glibc.inet_pton(written) returned some(address)
      and Glibc.inet_aton(written) returned some(address)
  }

  whole = read_whole(written)
  if whole.is_known() { whole } else { with_mentions(whole, addresses_within(written)) }
}

fn read_whole(written: Str) -> Reading {
  compare(Glibc.inet_pton(written), Glibc.inet_aton(written), Glibc.inet_pton(unpadded(written)))
}

// `decimal` is what inet_pton reads once the padding is gone, as a display panel would mean it.
fn compare(pton: u32?, aton: u32?, decimal: u32?) -> Reading {
  claim (result is :plain(_)) == (pton is not none and pton == aton)
  claim if result is :plain(address) { pton == address }

  // What only inet_aton takes is never trusted.
  claim if result.is_known() { pton is not none or decimal is not none }

  // No parser's answer is dropped.
  claim if aton is some(address) { result.candidates().has(address) }
  claim if result is not :plain(_) and decimal is some(address) { result.candidates().has(address) }

  if pton is some(address) and pton == aton { return :plain(address) }
  if decimal is some(address) { return :padded(address, aton) }
  if aton is some(address) { :irregular(address) } else { :unreadable }
}

// Every reading of each address in the text. The parsers would refuse or ignore these, but a person
// would take them for what the device has.
fn addresses_within(written: Str) -> List<u32> {
  full = groups_of_four(written).flat_map(group => read_whole(group).candidates())

  // The start of "192.168.  1.  5" isn't a shortened address.
  if full.is_empty() { irregular_within(written) } else { full }
}

// Each four numbers in a row that have the same mark between them, written out with dots.
fn groups_of_four(written: Str) -> List<Text> {
  text = unicode.trim_where(written, char => not char.is_digit())
  numbers = pieces_of(text, char => char.is_digit())
  marks = pieces_of(text, char => not char.is_digit()).map(gap => unicode.trim_where(gap, is_fill))

  var groups = List<Text>()
  for start in 0..numbers.size - 3 {
    if marks[start..start + 3].all(mark => mark == marks[start]) {
      groups.push(numbers[start..start + 4].join("."))
    }
  }

  groups
}

// What a panel pads a number with in place of zeros, or what comes along unseen when it's pasted.
fn is_fill(char: Char) -> Bool {
  char.is_space() or char == '_' or unicode.is_default_ignorable(char)
}

// What inet_aton makes of each word that has a dot inside it, with its padding and without.
fn irregular_within(written: Str) -> List<u32> {
  pieces_of(written, char => char is '0'..='9' | 'a'..='z' | 'A'..='Z' | '.')
    .map(word => word.trim_chars("."))
    .filter(word => word.has('.'))
    .flat_map(word => [Glibc.inet_aton(unpadded(word)), Glibc.inet_aton(word)])
    .filter_map(address => address)
}

// The longest stretches of text in which every character is wanted.
fn pieces_of(text: Str, is_wanted: fn(Char) -> Bool) -> List<Str> {
  unicode.split_where(text, char => not is_wanted(char)).filter(piece => not piece.is_empty())
}

fn with_mentions(whole: Reading, mentioned: [u32]) -> Reading {
  claim every address in whole.candidates() { result.candidates().has(address) }
  claim every address in mentioned { result.candidates().has(address) }
  claim if result.is_known() { result == whole }

  if mentioned.all(address => whole.may_be(address)) { return whole }
  :annotated(Set.of(mentioned + whole.candidates()).keys())
}

fn unpadded(written: Str) -> Text {
  written.split('.').map(part => without_leading_zeros(part)).join(".")
}

fn without_leading_zeros(number: Str) -> Str {
  var rest = number
  while rest.size > 1 and rest.strip_prefix("0") is some(shorter) { rest = shorter }
  rest
}

// The different addresses that the device is known to be able to have.
pub fn Reading.candidates(self) -> List<u32> {
  match self {
    :plain(address) | :settled(address, _) | :irregular(address) => [address]
    :padded(decimal, some(octal)) if octal != decimal => [decimal, octal]
    :padded(decimal, _) => [decimal]
    :annotated(addresses) => addresses
    :unreadable => []
  }
}

// The candidates, and any that a scan has ruled out.
pub fn Reading.on_sheet(self) -> List<u32> {
  if self is :settled(found, other) { [found, other] } else { @candidates() }
}

// If this is a padded address with two readings, and that's one of them, returns the other.
pub fn Reading.other_than(self, address: u32) -> u32? {
  :padded(decimal, some(octal)) = self else return none
  if decimal == octal or not @may_be(address) { return none }
  if address == decimal { octal } else { decimal }
}

// This and `only` are asked of every device for each connection, so they make no list.
pub fn Reading.may_be(self, address: u32) -> Bool {
  claim result == @candidates().has(address)

  match self {
    :plain(read) | :settled(read, _) | :irregular(read) => read == address
    :padded(decimal, aton) => decimal == address or aton == address
    :annotated(addresses) => addresses.has(address)
    :unreadable => false
  }
}

// Whether the device must have one of the candidates. A shortened address is as likely to be a slip
// in copying as what inet_aton makes of it, so it could stand for anything.
pub fn Reading.is_known(self) -> Bool { self is :plain(_) | :padded(_, _) | :settled(_, _) }

// The address, if there's only one that the device can have.
pub fn Reading.only(self) -> u32? {
  claim result == if @is_known() and @candidates() is [address] { some(address) } else { none }

  match self {
    :plain(address) | :settled(address, _) => address
    :padded(decimal, aton) if aton is none or aton == decimal => decimal
    else => none
  }
}

pub fn dotted(address: u32) -> Text { address.be_bytes().map(byte => "{byte}").join(".") }
