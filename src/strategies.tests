import random
import ./fixtures { rig_of }
import ./rig { Rig }

// Three devices, and two groups of nodes that each need one or two of those.
fn random_rig_with_groups(edit rng: random.Rng) -> Rig {
  networks = ["2.0.0", "2.0.1", "2.1.0", "10.0.0"]
  prefixes = [8, 16, 23, 24, 24, 26, 29]
  var rows = List<Text>(), links = List<(Size, Size)>()
  for count in [1, 1, 1, 6, 6] {
    network = networks[rng.below(networks.size)]
    first_host = [0, 5, 61, 250][rng.below(4)]
    rest = "{prefixes[rng.below(prefixes.size)]} {["", "", "ladder", "locked"][rng.below(4)]}"
    needs = List.filled_by(min(rows.size, 2), _ => rng.below(min(rows.size, 3)))
    for at in 0..count {
      for peer in needs { links.push_unique((rows.size, peer)) }
      rows.push("{network}.{first_host + at}/{rest}")
    }
  }

  rig_of(rows, links)
}

test "sharing a trial among like nodes changes no offer" {
  var rng = random.new(7)
  for _ in 0..1000 {
    var draft = Draft(random_rig_with_groups(edit rng))
    while improve(edit draft, :cheapest_first) {
      var offers = Heap<Offer>()
      for move in possible_moves(draft) {
        price = try_out(edit draft, move, :cheapest_first) else continue
        offers.push(Offer { move, price }, is_cheaper)
      }

      expect find_offers(edit draft, :cheapest_first).unordered() == offers.unordered()
    }
  }
}
