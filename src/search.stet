// Looks for a short list of changes. Finding the very shortest is as hard as a vertex cover, so
// this runs up to five greedy searches. It keeps the best list, and a tie goes to the earlier one
// here.
//
// 1, 2. Cheapest first and biggest first, on the whole rig. Cheap moves can add up to more than one
//       that mends the same problems at once, and a big move can cost more than several cheap ones.
//       They're skipped if nothing up a ladder may change, since 3 and 4 would repeat them.
// 3, 4. The same two, with all that takes a ladder locked. They give the --no-ladder list, and
//       always run, so that the usual list is never worse than that one.
// 5.    Sparing, on the whole rig, going on from the --no-ladder list. Fewer climbs may do once all
//       that can be mended from the floor has been. It runs only if the better of 1 and 2 climbs.
import ./devices { Device }
import ./drafts { Draft }
import ./plans { Plan, may_change }
import ./rig { Rig }
import ./strategies { Strategy }

pub fn suggest(rig: Rig, is_floor_only: Bool = false) -> Plan {
  claim result.rig == rig and result.is_floor_only == is_floor_only

  from_floor = floor_list(rig)
  usual = Plan.checked(rig, usual_list(rig, from_floor).changes)
    else panic("the search keeps only safe trials")
  if not is_floor_only { return usual }
  Plan.checked_for_floor(usual, from_floor.changes)
    else panic("the search keeps only safe trials, and moves nothing that's locked")
}

fn floor_list(rig: Rig) -> Draft {
  devices = rig.devices.map(one => Device { ..one, is_locked: one.is_locked or one.needs_ladder })
  search_in_both_orders(Rig { ..rig, devices })
}

fn usual_list(rig: Rig, from_floor: Draft) -> Draft {
  // Having a ladder never makes the list worse.
  claim result.score <= from_floor.score

  if not rig.devices.any(device => device.needs_ladder and may_change(device)) { return from_floor }
  direct = search_in_both_orders(rig)
  best = better_of(direct, from_floor)
  if not has_climbs(rig, direct) { return best }
  better_of(best, Strategy.sparing.search_from(Draft.with_changes(rig, from_floor.changes)))
}

fn has_climbs(rig: Rig, draft: Draft) -> Bool {
  for index, device in rig.devices {
    if device.needs_ladder and draft.changes[index] is not none { return true }
  }

  false
}

fn search_in_both_orders(rig: Rig) -> Draft {
  by_price = Strategy.cheapest_first.search_from(Draft(rig))
  by_size = Strategy.biggest_first.search_from(Draft(rig))
  better_of(by_price, by_size)
}

// A tie goes to the first.
fn better_of(take first: Draft, take second: Draft) -> Draft {
  if second.score < first.score { second } else { first }
}
