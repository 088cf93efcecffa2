import ./samples { ada_and_ben }

fn told(before: Plan, change: Change) -> Text? {
  var after = copy before
  after.apply(change)
  of(change, before, after)
}

test "a borrower who leaves passes their loans on" {
  expect told(
    ada_and_ben(then: [:set_away(:madder, true), :hire("Cy", 5)]),
    :set_away(:indigo, true),
  ) == "Ben is away, with 43 trees lent out and 7 borrowed passed on. No other tree has moved."
}

test "trees that are inherited on a return aren't said to have come home" {
  expect told(
    ada_and_ben(then: [:set_away(:madder, true), :dismiss(:indigo)]),
    :set_away(:madder, false),
  ) == "Ada is back, and 7 trees came home."
}

test "a deal counts the trees that moved" {
  var summer = copy plan.example
  summer.apply(:swap([plan.Handover { tree: 0, taker: :plum }]))
  expect told(summer, :deal) == "The rounds are dealt, and 1 tree changed hands."
}
