import ./fixtures { rig_of }

fn at(address: u32, prefix: Int) -> Setting { Setting { address, prefix } }

fn Draft.is_taken(self, address: u32) -> Bool { @taken.streak_from(address) > 0 }

test "the score follows each change, and undoing a trial restores it" {
  var draft = Draft(rig_of(["10.0.0.1/8", "10.0.1.2/24 ladder", "2.0.0.3/8"], [(0, 1), (0, 2)]))
  draft.move(1, at(0x0a00_0102, 8))
  expect draft.score == Score { problems: -1, effort: 5, typing: 1 }
  draft.keep_trial()

  draft.move(2, at(0x0a00_0003, 8))
  expect draft.score == Score { problems: -2, effort: 6, typing: 3 }
  expect draft.is_taken(0x0a00_0003) and draft.is_taken(0x0200_0003) and not draft.can_move(2)

  draft.undo_trial()
  expect draft.score == Score { problems: -1, effort: 5, typing: 1 }
  expect draft.changes == [none, at(0x0a00_0102, 8), none] and not draft.is_taken(0x0a00_0003)
}

test "of three devices with one address, two are problems" {
  var draft = Draft(rig_of(["10.0.0.1/8", "10.0.0.1/8", "10.0.0.1/8"], []))
  for index in 0..3 {
    expect draft.is_duplicated(index) == (index < 2)
    draft.move(index, at(u32(0x0a00_0002 + index), 8))
  }

  expect draft.score.problems == -2
}

test "a trial is safe once the other end has followed" {
  var draft = Draft(rig_of(["10.0.0.1/8", "10.0.0.2/8"], [(0, 1)]))
  draft.move(0, at(0x0200_0001, 8))
  expect not draft.is_trial_safe()
  draft.move(1, at(0x0200_0002, 8))
  expect draft.is_trial_safe() and draft.score.problems == 0
}
