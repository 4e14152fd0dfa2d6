// One search, which goes in rounds. Each prices every move, and then makes them best first.
import ./drafts { Draft, Score, ladder_effort }
import ./likeness { Likeness }
import ./moves { JoinMask, Move, make_move, possible_moves }

// - `is_ranked_by_size`: the move that mends the most goes first, whatever it costs.
// - `max_spread`: a round ends at a move that costs over this many times as much as its first, or
//   as a climb if that's more. The cheap moves may have opened a way around it, which only the next
//   round can offer. Twice is a rule of thumb: less would mean more rounds, and rounds are slow.
pub table Strategy | is_ranked_by_size: Bool | join_mask: JoinMask | max_spread: F64? {
  cheapest_first   | false                   | :fitted             | none
  biggest_first    | true                    | :fitted             | none
  sparing          | false                   | :widest_if_saves    | 2.0
}

// The most effort for each problem that a round will pay, given the price of its first move.
fn Strategy.effort_limit(self, first: Price) -> F64? {
  @max_spread.map(spread => spread * max(first.effort, F64(ladder_effort)))
}

// Moves are ordered by rank, and then by what they cost for each problem that they mend. That's
// negative if the move saves effort.
data Price { rank: Int, effort: F64, typing: F64 }

type Offer { move: Move, price: Price }

// Goes on from this draft until no move helps.
pub fn Strategy.search_from(self, take start: Draft) -> Draft {
  var draft = start
  while improve(edit draft, self) {}
  draft
}

// Makes one round of moves, and returns false if none helped. Each lowers the score, so the search
// ends.
fn improve(edit draft: Draft, strategy: Strategy) -> Bool {
  score_before = draft.score
  var offers = find_offers(edit draft, strategy)
  first = offers.peek() else return false
  effort_limit = strategy.effort_limit(first.price)

  // The moves made since an offer was priced may have raised its price, and then it waits its turn.
  while offers.pop(is_cheaper) is some(offer) {
    if effort_limit is some(limit) and offer.price.effort > limit { break }
    if attempt(edit draft, offer.move, strategy) is some(price) {
      repriced = Offer { ..offer, price }
      if is_cheaper(offer, repriced) {
        offers.push(repriced, is_cheaper)
      } else {
        draft.keep_trial()
      }
    }

    draft.undo_trial()
  }

  draft.score < score_before
}

fn find_offers(edit draft: Draft, strategy: Strategy) -> Heap<Offer> {
  var offers = Heap<Offer>(), restore_prices = Map<Likeness, Price?>()
  for move in possible_moves(draft) {
    // Restoring one node may drag the whole rig back with it, so like nodes share one trial.
    quote = if move is :restore(device) {
      restore_prices.get_or_insert_by(
        Likeness.of(draft, device),
        () => try_out(edit draft, move, strategy),
      )
    } else {
      try_out(edit draft, move, strategy)
    }

    if quote is some(price) { offers.push(Offer { move, price }, is_cheaper) }
  }

  offers
}

fn try_out(edit draft: Draft, move: Move, strategy: Strategy) -> Price? {
  price = attempt(edit draft, move, strategy)
  draft.undo_trial()
  price
}

fn is_cheaper(a: Offer, b: Offer) -> Bool {
  (a.price.rank, a.price.effort, a.price.typing) < (b.price.rank, b.price.effort, b.price.typing)
}

// Makes the move as a trial, and returns its price if it's safe and it helps.
fn attempt(edit draft: Draft, move: Move, strategy: Strategy) -> Price? {
  score_before = draft.score
  if not make_move(edit draft, move, strategy.join_mask) { return none }
  if draft.score >= score_before or not draft.is_trial_safe() { return none }
  price_of(draft.score.minus(score_before), strategy)
}

fn price_of(difference: Score, strategy: Strategy) -> Price {
  mended = F64(max(-difference.problems, 1))
  Price {
    rank: if strategy.is_ranked_by_size { difference.problems } else { 0 },
    effort: F64(difference.effort) / mended,
    typing: F64(difference.typing) / mended,
  }
}
