import ./samples { ada_and_ben, changed, drawn_plan }
import ./swaps

fn told(before: Plan, change: Change) -> Text? {
  var after = copy before
  after.apply(change)
  of(change, before, after)
}

test "a borrower who leaves passes their loans on" {
  expect told(
    ada_and_ben(then: [:set_away(:madder, true), :hire("Cy", 5)]),
    :set_away(:indigo, true),
  ) == "Ben is away, with 43 trees lent out and 7 borrowed passed on. No other tree has moved."
}

test "trees that are inherited on a return aren't said to have come home" {
  expect told(
    ada_and_ben(then: [:set_away(:madder, true), :dismiss(:indigo)]),
    :set_away(:madder, false),
  ) == "Ada is back, and 7 trees came home."
}

test "a deal counts the trees that moved" {
  var summer = copy plan.example
  summer.apply(:swap([plan.Handover { tree: 0, taker: :plum }]))
  expect told(summer, :deal) == "The rounds are dealt, and 1 tree changed hands."
}

test "a deal that only makes a loan last says so, and not that nothing has moved" {
  var summer = ada_and_ben(then: [:set_tap(:lodge, true), :deal])
  tree = summer.rota.owned_by(:madder)[0]
  lend: List<Change> = [
    :pin(tree, :indigo),
    :unpin(tree),
    :swap([plan.Handover { tree, taker: :madder }]),
  ]
  for change in lend { summer.apply(change) }
  expect told(summer, :deal)
    == "The deal began by giving 1 tree lent for a tap to its borrower, for good. "
      + "Then no trees changed hands."
}

test "a deal that's dropped leaves the loans for a tap, and doesn't say that it gave them away" {
  summer = changed(drawn_plan(375), swaps.change_for(swaps.suggest(drawn_plan(375))))
  expect summer.rota.cares.any(care => care.is_lent_for_tap())
  expect changed(summer, :deal) == summer
  expect told(summer, :deal) == "No better deal was found, so nothing has moved."
}

expect told(ada_and_ben(then: [:set_tap(:lodge, true)]), :set_tap(:lodge, false)) is none
