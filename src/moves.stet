// The moves that a search can make in a draft.
import ./drafts { Draft, ladder_effort }
import ./fitting { fit_to, renumber, widen_to, widest_prefix }
import ./subnets { Setting }

// A move begins with one device. Any peer that it would leave behind follows it, and so on.
pub type Move =
  | join(device: Size, anchor: Size)  // fit a device to a peer
  | meet(device: Size, peer: Size)    // widen its mask, and fit the peer to it
  | renumber(Size)                    // give up a duplicate address
  | restore(Size)                     // take back a change, which later ones may have made needless

// Which mask a device gets when it joins a peer.
pub type JoinMask =
  | fitted           // the one that `fit_to` chooses
  | widest_if_saves  // the widest instead, if that saves the effort of a climb

pub fn possible_moves(draft: Draft) -> List<Move> {
  var found = List<Move>()
  for index, change in draft.changes {
    if not draft.can_move(index) { continue }
    if change is not none { found.push(:restore(index)) }
    if draft.is_duplicated(index) { found.push(:renumber(index)) }

    // A console may have hundreds of peers, and one of each subnet stands for the rest.
    own = draft.current(index)
    var subnets = Set<(u32, Int)>()
    for peer in draft.peers(index) {
      target = draft.settings(peer).first() else continue
      if draft.reaches(own, peer) or not target.is_usable() { continue }
      if not subnets.add((target.network(), target.prefix)) { continue }
      found.push(:join(index, peer))
      if draft.can_move(peer) { found.push(:meet(index, peer)) }
    }
  }

  found
}

// Makes the move as a new trial, and returns false if it's needless or can't be finished. Either
// way, the caller has to keep or undo the trial.
pub fn make_move(edit draft: Draft, move: Move, join_mask: JoinMask) -> Bool {
  match move {
    :join(device, anchor) => {
      if draft.reaches(draft.current(device), anchor) { return false }
      fitted = fit_to(draft, device, anchor) else return false
      match join_mask {
        :fitted => lead(edit draft, device, fitted)
        :widest_if_saves => lead_with_better_mask(edit draft, device, fitted)
      }
    }
    :meet(device, peer) => {
      if draft.reaches(draft.current(device), peer) { return false }
      widened = widen_to(draft, device, peer) else return false
      lead(edit draft, device, widened)
      if draft.can_move(peer) {
        fitted = fit_to(draft, peer, device) else return false
        lead(edit draft, peer, fitted)
      }
    }
    :renumber(device) => {
      if not draft.is_duplicated(device) { return false }
      renumbered = renumber(draft, device) else return false
      lead(edit draft, device, renumbered)
    }
    :restore(device) => restore(edit draft, device)
  }

  true
}

// If the device's own address is a duplicate, the other holder gives it up instead.
fn restore(edit draft: Draft, device: Size) {
  lead(edit draft, device, draft.original(device))
  if not draft.is_duplicated(device) { return }
  twin = draft.twins(device).first_where(twin => draft.can_move(twin) and draft.is_duplicated(twin))
    else return
  if renumber(draft, twin) is some(setting) { lead(edit draft, twin, setting) }
}

// With the widest mask, a device may still see its peers where they are, so that their own peers
// needn't follow. It gets that mask only if this saves the effort of a climb. The trial is undone
// between one mask and the other, so it mustn't hold anything of the caller's.
fn lead_with_better_mask(edit draft: Draft, device: Size, setting: Setting) {
  require draft.is_trial_empty()

  before = draft.score
  lead(edit draft, device, setting)
  effort_to_beat = draft.score.effort - ladder_effort
  if effort_to_beat <= before.effort or setting.prefix <= widest_prefix { return }

  draft.undo_trial()
  lead(edit draft, device, Setting { ..setting, prefix: widest_prefix })
  if draft.score.effort <= effort_to_beat and draft.score < before and draft.is_trial_safe() {
    return
  }

  draft.undo_trial()
  lead(edit draft, device, setting)
}

// Moves a device, and then each device that would otherwise be cut off from one that has moved.
fn lead(edit draft: Draft, device: Size, setting: Setting) {
  var stranded = Deque<(Size, Size)>()
  move_and_list_stranded(edit draft, device, setting, edit stranded)
  while stranded.pop_front() is some((follower, leader)) {
    if draft.can_move(follower) and fit_to(draft, follower, leader) is some(fitted) {
      move_and_list_stranded(edit draft, follower, fitted, edit stranded)
    }
  }
}

fn move_and_list_stranded(
  edit draft: Draft,
  device: Size,
  setting: Setting,
  edit stranded: Deque<(Size, Size)>,
) {
  former = draft.current(device)
  draft.move(device, setting)
  for peer in draft.peers(device) {
    if draft.reaches(former, peer) and not draft.reaches(setting, peer) {
      stranded.push_back((peer, device))
    }
  }
}
