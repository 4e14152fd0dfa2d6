import ./fixtures { rig_of, scan_of, star_of }
import ./subnets { Setting }

// The suggested changes, such as "d1 10.0.0.2/8".
fn changes_for(rig: Rig) -> List<Text> {
  var lines = List<Text>()
  for index, change in suggest(rig).changes {
    if change is some(setting) { lines.push("d{index} {setting}") }
  }

  lines
}

expect changes_for(Rig { devices: [], links: [] }).is_empty()
expect changes_for(star_of(["10.0.0.1/8", "10.0.0.2/24"])).is_empty()

test "a one-way pair is mended by a mask, unless that takes a ladder" {
  expect changes_for(star_of(["10.0.0.1/16", "10.0.1.2/24"])) == ["d1 10.0.1.2/16"]
  expect changes_for(star_of(["10.0.0.1/16", "10.0.1.2/24 ladder"])) == ["d0 10.0.1.1/24"]
  expect changes_for(star_of(["10.0.0.1/16 locked", "10.0.1.2/24 ladder"])) == ["d1 10.0.1.2/16"]
}

test "nothing is suggested where no setting can help" {
  expect changes_for(star_of(["10.0.0.1/8 locked", "2.0.0.2/8 locked"])).is_empty()
  expect changes_for(star_of(["10.0.0.1/8", "2.0.0.2/8 @pit"])).is_empty()
  expect changes_for(star_of(["10.0.0.1/8", each("010.0.0.2/8", "10.2/8", "DHCP/8")])).is_empty()
}

test "the touring rig follows its console to the house's subnet" {
  expect changes_for(star_of(["2.0.0.1/8", "2.0.0.2/8", "2.0.0.3/8 ladder", "10.1.1.9/16 locked"]))
    == ["d0 10.1.1.1/16", "d1 10.1.1.2/16", "d2 10.1.1.3/16"]
}

test "a working connection isn't given up, even to gain two" {
  expect changes_for(star_of([
    "2.0.0.1/8", "2.0.0.2/8 locked", "10.0.0.3/8 locked", "10.0.0.4/8 locked",
  ])).is_empty()
}

test "a connection that may be working isn't given up to gain another" {
  doubtful = each("010.0.0.2/8", "DHCP/8")
  expect changes_for(star_of(["8.0.0.1/8", doubtful, "2.0.0.3/8 locked"])).is_empty()
}

test "of two locked subnets, the console joins the one where it's needed more" {
  devices = ["2.0.0.1/8", "11.0.0.2/8 locked", "10.0.0.3/8 locked", "10.0.0.4/8 locked"]
  expect changes_for(star_of(devices)) == ["d0 10.0.0.1/8"]
}

test "four changes on the floor beat a ladder, and six don't" {
  floor = ["2.0.0.2/8", "2.0.0.3/8", "2.0.0.4/8"]
  expect changes_for(star_of(["2.0.0.1/8", "10.0.0.9/8 ladder", floor[0], floor[1], floor[2]])).size
    == 4
  more = ["2.0.0.1/8", "10.0.0.9/8 ladder", floor[0], floor[1], floor[2], "2.0.0.5/8", "2.0.0.6/8"]
  expect changes_for(star_of(more)) == ["d1 2.0.0.9/8"]
}

test "an early change is taken back if a later one makes it needless" {
  expect changes_for(star_of([
    "2.0.0.1/8", "2.0.0.2/8", "2.0.0.3/8", "10.0.0.4/8", "10.0.0.5/8 locked",
  ])) == ["d0 10.0.0.1/8", "d1 10.0.0.2/8", "d2 10.0.0.3/8"]
}

test "two ends that are each tied to a locked subnet both widen their masks" {
  devices = ["10.0.1.1/24", "10.0.2.1/24", "10.0.1.2/24 locked", "10.0.2.2/24 locked"]
  expect changes_for(rig_of(devices, [(0, 1), (0, 2), (1, 3)]))
    == ["d0 10.0.1.1/16", "d1 10.0.2.1/16"]
}

test "of two duplicates, the easier one to reach is renumbered" {
  harder = each("10.0.0.1/8 ladder", "10.0.0.1/8 locked")
  expect changes_for(rig_of([harder, "10.0.0.1/8", "10.0.0.2/8 @pit"], [])) == ["d1 10.0.0.3/8"]
  expect changes_for(rig_of(["10.0.0.1/8", harder], [])) == ["d0 10.0.0.2/8"]
}

test "a duplicate that has to be visited anyway is the one renumbered" {
  devices = ["10.0.1.5/24 ladder", "10.0.0.1/16 locked", "10.0.1.5/24"]
  expect changes_for(rig_of(devices, [(0, 1)])) == ["d0 10.0.1.6/16"]
}

test "a device that was never set up gets an address" {
  expect changes_for(star_of(["10.0.0.1/24", "0.0.0.0/0"])) == ["d1 10.0.0.2/24"]
}

test "one change is found where two cheaper moves would cost more" {
  devices = ["10.1.1.3/24 ladder", "10.1.0.3/16 ladder", "10.0.0.1/8"]
  expect changes_for(rig_of(devices, [(0, 1), (1, 2)])) == ["d1 10.1.1.4/8"]
}

// Entries at the edges of what a sheet can hold.
table Odd    | text: Str {
  wide       | "10.0.0.1/0"
  narrow     | "10.0.0.2/24"
  pair       | "10.0.0.0/31"
  partner    | "10.0.0.1/31"
  alone      | "10.0.0.3/32"
  other      | "2.0.0.1/8"
  unset      | "0.0.0.0/0"
  highest    | "255.255.255.255/32"
  padded     | "010.0.0.1/8"
  shortened  | "10.2/8"
  no_mask    | "10.0.0.2/"
  unreadable | "DHCP/8"
}

test "any rig gets a plan that passes the check" (rows: List<(Odd, Bool, u8)>) {
  var texts = List<Text>(), links = List<(Size, Size)>()
  for index, (odd, is_locked, peer) in rows {
    texts.push(if is_locked { "{odd.text} locked" } else { odd.text })
    if index > 0 { links.push((index, Int(peer) % index)) }
  }

  expect suggest(rig_of(texts, links)).changes.size == rows.size
}

test "a new address skips those that answered a scan, on any run" {
  rig = rig_of(["2.0.0.5/8", "10.0.0.1/8 locked", "10.0.0.2/8 @pit"], [(0, 1)])
  plan = suggest(Rig { ..rig, scan: scan_of(rig, ["10.0.0.5", "run: pit", "10.0.0.6"]) })
  expect plan.changes == [Setting { address: 0x0a00_0007, prefix: 8 }, none, none]
}

fn passing_count(plan: Plan) -> Int {
  after = plan.after()
  after.links.count(link => after.verdict(link) is :passes)
}

// The first four devices can be mended from the floor, and the nodes work with the first of them.
fn with_forty_nodes(node: Str, extra: Str, needs: [Size]) -> Rig {
  nodes = List.filled_by(40, at => "2.1.0.{at + 1}/24 {node}")
  floor: List<Text> = ["2.1.0.245/24", "2.0.0.246/16", "10.0.0.247/24", "2.0.0.248/24 locked"]
  var links: List<(Size, Size)> = [(2, 0), (2, 1), (3, 2)]
  for index in 4..44 { links.push((index, 0)) }
  for peer in needs { links.push_unique((44, peer)) }
  rig_of(floor + nodes + [extra], links)
}

test "a device that has to move takes a wide mask, if its console's nodes can then stay" {
  plan = suggest(with_forty_nodes("ladder", "2.1.0.50/16 ladder", [1, 3]))
  expect plan.changes[0] == Setting { address: 0x0201_00f5, prefix: 8 }
  expect plan.changes[2] == Setting { address: 0x0200_00f7, prefix: 8 }
  expect plan.changes.count(change => change is not none) == 3 and passing_count(plan) == 45
}

test "wherever one more device is, forty working nodes are changed only if that mends more" {
  network = each("2.0.0", "2.0.1", "2.1.0", "2.1.1", "2.2.0", "10.0.0", "10.0.1", "192.168.1")
  extra = "{network}.{each("50/8", "50/16", "50/24", "50/28", "248/24")} ladder"
  for first in 0..5 {
    for second in 0..=first {
      plan = suggest(with_forty_nodes("ladder", extra, [first, second]))
      spared = suggest(with_forty_nodes("locked", extra, [first, second]))

      // The first node may be one that the new device needs.
      expect plan.changes[5..44].all(change => change is none)
        or passing_count(plan) > passing_count(spared)
    }
  }
}
