import ./fixtures { device, rig_of }

table Doubt    | device: Str            | query: Str {
  two_readings | "010.0.0.1/8"          | `the address "010.0.0.1" could be 10.0.0.1 or, as inet_aton reads it, 8.0.0.1. inet_pton refuses it.`
  same_number  | "10.0.0.001/8"         | `the address "10.0.0.001" is 10.0.0.1 to inet_aton, but inet_pton refuses it.`
  not_octal    | "10.0.0.090/8"         | `the address "10.0.0.090" looks like 10.0.0.90, but inet_aton and inet_pton refuse it.`
  shortened    | "10.1.5/8"             | `the address "10.1.5" isn't four decimal numbers. inet_aton reads it as 10.1.0.5, and inet_pton refuses it.`
  with_port    | "10.0.0.010:6454/8"    | `the address "10.0.0.010:6454" may mean 10.0.0.10 or 10.0.0.8, but inet_pton refuses it as it's written.`
  word         | "DHCP/8"               | `the address "DHCP" can't be read by inet_aton or inet_pton.`
  blank        | "10.0.0.1/"            | "the mask is blank."
  length       | "10.0.0.1//024"        | `the mask "/024" is a length with padding.`
  too_long     | "10.0.0.1/033"         | `the mask "033" isn't four decimal numbers. inet_aton reads it as 0.0.0.27, and inet_pton refuses it.`
  not_a_mask   | "024/8"                | `the address "024" isn't four decimal numbers. inet_aton reads it as 0.0.0.20, and inet_pton refuses it.`
  gap          | "10.0.0.1/255.0.255.0" | `the mask "255.0.255.0" isn't a row of ones and then zeros, so devices may treat it differently.`
}

test "a query says what each parser makes of the text" {
  doubt = each(Doubt.all)
  rig = Rig { devices: [device(doubt.device, "Node")], links: [] }
  expect Findings.of(rig).queries.map(describe_query) == ["Node: {doubt.query}"]
}

table Pair      | first: Str    | second: Str       | line: Str {
  forward       | "10.0.0.1/8"  | "10.0.1.2/24"     | "d0 (10.0.0.1/8) sees d1 (10.0.1.2/24), which doesn't see it back."
  backward      | "10.0.1.2/24" | "10.0.0.1/8"      | "d1 (10.0.0.1/8) sees d0 (10.0.1.2/24), which doesn't see it back."
  runs          | "10.0.0.1/8"  | "10.0.0.2/8 @pit" | "d0 and d1 are on separate cable runs, stage and pit."
  reserved      | "2.0.0.1/8"   | "0.0.0.0/8"       | "d0 (2.0.0.1/8) and d1 (0.0.0.0/8, a reserved address) don't see each other."
  both_readings | "2.0.0.1/8"   | "010.0.0.1/8"     | "d0 (2.0.0.1/8) and d1 (10.0.0.1/8 or 8.0.0.1/8) don't see each other."
  same          | "2.0.0.1/8"   | "2.0.0.1/8"       | "d0 and d1 see each other, but at least one has a duplicate address."
  maybe_same    | "2.0.0.8/8"   | "2.0.0.010/8"     | "d0 and d1: an address may be a duplicate."
  unknown       | "2.0.0.1/8"   | "2.2/8"           | "d0 and d1: the address or mask of d1 isn't known."
  unknown_first | "2.0.0.1/"    | "2.0.0.2/8"       | "d0 and d1: the address or mask of d0 isn't known."
  one_reading   | "10.0.0.1/8"  | "010.0.0.2/8"     | "d0 and d1: they see each other only as 10.0.0.1 and 10.0.0.2."
  no_reading    | "10.0.0.1/8"  | "010.0.1.2/24"    | "d0 and d1: it fails in one direction or both, depending on the reading."
}

test "a connection that doesn't pass says why" {
  pair = each(Pair.all)
  rig = rig_of([pair.first, pair.second], [(0, 1)])
  expect describe_link(rig, rig.links[0], rig.verdict(rig.links[0])) == pair.line
}
