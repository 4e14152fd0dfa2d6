import ./fixtures { rig_of }

table Pair      | first: Str    | second: Str       | line: Str {
  forward       | "10.0.0.1/8"  | "10.0.1.2/24"     | "d0 (10.0.0.1/8) sees d1 (10.0.1.2/24), which doesn't see it back."
  backward      | "10.0.1.2/24" | "10.0.0.1/8"      | "d1 (10.0.0.1/8) sees d0 (10.0.1.2/24), which doesn't see it back."
  runs          | "10.0.0.1/8"  | "10.0.0.2/8 @pit" | "d0 and d1 are on separate cable runs, stage and pit."
  reserved      | "2.0.0.1/8"   | "0.0.0.0/8"       | "d0 (2.0.0.1/8) and d1 (0.0.0.0/8, a reserved address) don't see each other."
  both_readings | "2.0.0.1/8"   | "010.0.0.1/8"     | "d0 (2.0.0.1/8) and d1 (10.0.0.1/8 or 8.0.0.1/8) don't see each other."
  same          | "2.0.0.1/8"   | "2.0.0.1/8"       | "d0 and d1 see each other, but at least one has a duplicate address."
  maybe_same    | "2.0.0.8/8"   | "2.0.0.010/8"     | "d0 and d1: an address may be a duplicate."
  unknown       | "2.0.0.1/8"   | "2.2/8"           | "d0 and d1: the address or mask of d1 isn't known."
  unknown_first | "2.0.0.1/"    | "2.0.0.2/8"       | "d0 and d1: the address or mask of d0 isn't known."
  one_reading   | "10.0.0.1/8"  | "010.0.0.2/8"     | "d0 and d1: they see each other only as 10.0.0.1 and 10.0.0.2."
  no_reading    | "10.0.0.1/8"  | "010.0.1.2/24"    | "d0 and d1: it fails in one direction or both, depending on the reading."
}

test "a connection that doesn't pass says why" {
  pair = each(Pair.all)
  rig = rig_of([pair.first, pair.second], [(0, 1)])
  expect describe_link(rig, rig.links[0], rig.verdict(rig.links[0])) == pair.line
}
