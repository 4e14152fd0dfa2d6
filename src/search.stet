// Looks for a short list of changes. Finding the very shortest is as hard as a vertex cover, so
// this keeps making the best move that it can see, until no move helps.
import ./devices { Device }
import ./drafts { Draft, Score, ladder_effort }
import ./fitting { fit_to, renumber, widen_to, widest_prefix }
import ./likeness { Likeness }
import ./plans { Plan, may_change }
import ./rig { Rig }
import ./subnets { Setting }

// A move begins with one device. Any peer that it would leave behind follows it, and so on.
type Move =
  | join(device: Size, anchor: Size)  // fit a device to a peer
  | meet(device: Size, peer: Size)    // widen its mask, and fit the peer to it
  | renumber(Size)                    // give up a duplicate address
  | restore(Size)                     // take back a change, which later ones may have made needless

// Which mask a device gets when it joins a peer.
type JoinMask =
  | fitted           // the one that `fit_to` chooses
  | widest_if_saves  // the widest instead, if that saves the effort of a climb

// - `is_ranked_by_size`: the move that mends the most goes first, whatever it costs.
// - `max_spread`: a round ends at a move that costs over this many times its first, and this many
//   climbs, since the cheap moves may have opened a way around it that only the next round can
//   offer. The figure is a rule of thumb: less means more rounds, each of which prices every move.
table Strategy   | is_ranked_by_size: Bool | join_mask: JoinMask | max_spread: F64? {
  cheapest_first | false                   | :fitted             | none
  biggest_first  | true                    | :fitted             | none
  sparing        | false                   | :widest_if_saves    | 2.0
}

// The most effort for each problem that a round will pay, given the price of its first move.
fn Strategy.effort_limit(self, first: Price) -> F64? {
  @max_spread.map(spread => spread * max(first.effort, F64(ladder_effort)))
}

// Moves are ordered by rank, and then by what they cost for each problem that they mend. That's
// negative if the move saves effort.
data Price { rank: Int, effort: F64, typing: F64 }

type Offer { move: Move, price: Price }

pub fn suggest(rig: Rig, is_floor_only: Bool = false) -> Plan {
  claim result.rig == rig and result.is_floor_only() == is_floor_only

  from_floor = search(with_ladders_locked(rig))
  usual = Plan.checked(rig, search_with_ladder(rig, from_floor).changes)
    else panic("the search keeps only safe trials")
  if not is_floor_only { return usual }
  usual.without_ladder(from_floor.changes)
    else panic("the search keeps only safe trials, and moves nothing that's locked")
}

fn with_ladders_locked(rig: Rig) -> Rig {
  devices = rig.devices.map(one => Device { ..one, is_locked: one.is_locked or one.needs_ladder })
  Rig { ..rig, devices }
}

fn search_with_ladder(rig: Rig, from_floor: Draft) -> Draft {
  // Having a ladder never makes the list worse.
  claim result.score <= from_floor.score

  if not rig.devices.any(device => device.needs_ladder and may_change(device)) { return from_floor }
  direct = search(rig)
  best = better_of(direct, from_floor)
  if not takes_a_ladder(rig, direct) { return best }

  // Fewer climbs may do once all that can be mended from the floor has been.
  better_of(best, search_by(Draft.with_changes(rig, from_floor.changes), :sparing))
}

fn takes_a_ladder(rig: Rig, draft: Draft) -> Bool {
  for index, device in rig.devices {
    if device.needs_ladder and draft.changes[index] is not none { return true }
  }

  false
}

fn search(rig: Rig) -> Draft {
  better_of(search_by(Draft(rig), :cheapest_first), search_by(Draft(rig), :biggest_first))
}

// A tie goes to the first.
fn better_of(take first: Draft, take second: Draft) -> Draft {
  if second.score < first.score { second } else { first }
}

fn search_by(take start: Draft, strategy: Strategy) -> Draft {
  var draft = start
  while improve(edit draft, strategy) {}
  draft
}

// Makes the moves that help, best first, and returns false if there were none. Each lowers the
// score, so the search ends.
fn improve(edit draft: Draft, strategy: Strategy) -> Bool {
  score_before = draft.score
  var offers = find_offers(edit draft, strategy)
  first = offers.peek() else return false
  effort_limit = strategy.effort_limit(first.price)

  // The moves made since an offer was priced may have raised its price, and then it waits its turn.
  while offers.pop(is_cheaper) is some(offer) {
    if effort_limit is some(limit) and offer.price.effort > limit { break }
    if attempt(edit draft, offer.move, strategy) is some(price) {
      repriced = Offer { ..offer, price }
      if is_cheaper(offer, repriced) {
        offers.push(repriced, is_cheaper)
      } else {
        draft.keep_trial()
      }
    }

    draft.undo_trial()
  }

  draft.score < score_before
}

fn find_offers(edit draft: Draft, strategy: Strategy) -> Heap<Offer> {
  var offers = Heap<Offer>(), restore_prices = Map<Likeness, Price?>()
  for move in moves(draft) {
    // Restoring one node may drag the whole rig back with it, so like nodes share one trial.
    quote = if move is :restore(device) {
      restore_prices.get_or_insert_by(
        Likeness.of(draft, device),
        () => try_out(edit draft, move, strategy),
      )
    } else {
      try_out(edit draft, move, strategy)
    }

    if quote is some(price) { offers.push(Offer { move, price }, is_cheaper) }
  }

  offers
}

fn try_out(edit draft: Draft, move: Move, strategy: Strategy) -> Price? {
  price = attempt(edit draft, move, strategy)
  draft.undo_trial()
  price
}

fn is_cheaper(a: Offer, b: Offer) -> Bool {
  (a.price.rank, a.price.effort, a.price.typing) < (b.price.rank, b.price.effort, b.price.typing)
}

fn moves(draft: Draft) -> List<Move> {
  var found = List<Move>()
  for index, change in draft.changes {
    if not draft.can_move(index) { continue }
    if change is not none { found.push(:restore(index)) }
    if draft.is_duplicated(index) { found.push(:renumber(index)) }

    // A console may have hundreds of peers, and one of each subnet stands for the rest.
    own = draft.current(index)
    var subnets = Set<(u32, Int)>()
    for peer in draft.peers(index) {
      target = draft.settings(peer).first() else continue
      if draft.reaches(own, peer) or not target.is_usable() { continue }
      if not subnets.add((target.network(), target.prefix)) { continue }
      found.push(:join(index, peer))
      if draft.can_move(peer) { found.push(:meet(index, peer)) }
    }
  }

  found
}

// Makes the move as a trial, and returns its price if it's safe and it helps.
fn attempt(edit draft: Draft, move: Move, strategy: Strategy) -> Price? {
  score_before = draft.score
  if not make_move(edit draft, move, strategy.join_mask) { return none }
  if draft.score >= score_before or not draft.is_trial_safe() { return none }
  price_of(draft.score.minus(score_before), strategy)
}

fn price_of(difference: Score, strategy: Strategy) -> Price {
  mended = F64(max(-difference.problems, 1))
  Price {
    rank: if strategy.is_ranked_by_size { difference.problems } else { 0 },
    effort: F64(difference.effort) / mended,
    typing: F64(difference.typing) / mended,
  }
}

// Makes the move as a new trial, and returns false if it's needless or can't be finished. Either
// way, the caller has to keep or undo the trial.
fn make_move(edit draft: Draft, move: Move, join_mask: JoinMask) -> Bool {
  match move {
    :join(device, anchor) => {
      if draft.reaches(draft.current(device), anchor) { return false }
      fitted = fit_to(draft, device, anchor) else return false
      match join_mask {
        :fitted => lead(edit draft, device, fitted)
        :widest_if_saves => lead_with_better_mask(edit draft, device, fitted)
      }
    }
    :meet(device, peer) => {
      if draft.reaches(draft.current(device), peer) { return false }
      widened = widen_to(draft, device, peer) else return false
      lead(edit draft, device, widened)
      if draft.can_move(peer) {
        fitted = fit_to(draft, peer, device) else return false
        lead(edit draft, peer, fitted)
      }
    }
    :renumber(device) => {
      if not draft.is_duplicated(device) { return false }
      renumbered = renumber(draft, device) else return false
      lead(edit draft, device, renumbered)
    }
    :restore(device) => restore(edit draft, device)
  }

  true
}

// If the device's own address is a duplicate, the other holder gives it up instead.
fn restore(edit draft: Draft, device: Size) {
  lead(edit draft, device, draft.original(device))
  if not draft.is_duplicated(device) { return }
  twin = draft.twins(device).first_where(twin => draft.can_move(twin) and draft.is_duplicated(twin))
    else return
  if renumber(draft, twin) is some(setting) { lead(edit draft, twin, setting) }
}

// With the widest mask, a device may still see its peers where they are, so that their own peers
// needn't follow. It gets that mask only if this saves the effort of a climb. The trial is undone
// between one mask and the other, so it mustn't hold anything of the caller's.
fn lead_with_better_mask(edit draft: Draft, device: Size, setting: Setting) {
  require draft.is_trial_empty()

  before = draft.score
  lead(edit draft, device, setting)
  effort_to_beat = draft.score.effort - ladder_effort
  if effort_to_beat <= before.effort or setting.prefix <= widest_prefix { return }

  draft.undo_trial()
  lead(edit draft, device, Setting { ..setting, prefix: widest_prefix })
  if draft.score.effort <= effort_to_beat and draft.score < before and draft.is_trial_safe() {
    return
  }

  draft.undo_trial()
  lead(edit draft, device, setting)
}

// Moves a device, and then each device that would otherwise be cut off from one that has moved.
fn lead(edit draft: Draft, device: Size, setting: Setting) {
  var stranded = Deque<(Size, Size)>()
  move_and_list_stranded(edit draft, device, setting, edit stranded)
  while stranded.pop_front() is some((follower, leader)) {
    if draft.can_move(follower) and fit_to(draft, follower, leader) is some(fitted) {
      move_and_list_stranded(edit draft, follower, fitted, edit stranded)
    }
  }
}

fn move_and_list_stranded(
  edit draft: Draft,
  device: Size,
  setting: Setting,
  edit stranded: Deque<(Size, Size)>,
) {
  former = draft.current(device)
  draft.move(device, setting)
  for peer in draft.peers(device) {
    if draft.reaches(former, peer) and not draft.reaches(setting, peer) {
      stranded.push_back((peer, device))
    }
  }
}
