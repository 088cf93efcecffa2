import ./park { tree_ids }
import ./samples { ada_and_ben, every_tap_shut }

test "a round's figures" {
  ledger = Ledger(ada_and_ben())
  ada = ledger.rounds[0]
  expect (ada.cans(), ada.load, ada.extra, ada.share) == (28, 3281, 0, 5695)
  expect (ada.gap(), ledger.rounds[1].gap(), ledger.widest_gap()) == (-42, 11, 42)
  expect ada.quarter_hours() == 9 and not ada.is_overworked()
  expect ledger.total_load() == 28_477 and ledger.uncovered.is_empty()
}

test "a shut tap adds to the load of those who used it, and no others" {
  ledger = Ledger(ada_and_ben(then: [:set_tap(:fountain, true)]))
  expect ledger.rounds.map(round => (round.extra, round.growth())) == [(0, 0), (6826, 27)]
}

test "someone who's away has no share, and whoever is left may be overworked" {
  ledger = Ledger(ada_and_ben(then: [:set_away(:indigo, true)]))
  expect ledger.rounds.map(round => (round.load, round.share)) == [(28_477, 28_477), (0, 0)]
  expect ledger.rounds.map(round => round.is_overworked()) == [true, false]
}

test "with no water or nobody here, every tree is uncovered" {
  dry = ada_and_ben(then: every_tap_shut)
  deserted = ada_and_ben(then: [:set_away(:madder, true), :set_away(:indigo, true)])
  expect Ledger(dry).uncovered == tree_ids and Ledger(deserted).uncovered == tree_ids
}

test "a round of 16¾ hours fits in 17, and not in 16" {
  expect not Ledger(ada_and_ben(then: [:set_hours(:indigo, 17)])).rounds[1].is_overworked()
  expect Ledger(ada_and_ben(then: [:set_hours(:indigo, 16)])).rounds[1].is_overworked()
}
