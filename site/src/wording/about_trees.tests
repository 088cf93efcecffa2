import ../samples { ada_and_ben }

expect cans_times_paces(ada_and_ben(), 0) == "4 cans × 159 paces"

test "a tree's keeping" {
  expect keeping(Plan(), 0) == "uncovered"
  var summer = ada_and_ben()
  expect keeping(summer, 0) == "in Ada’s round"
  summer.apply(:pin(0, :madder))
  summer.apply(:set_away(:madder, true))
  expect keeping(summer, 0) == "pinned to Ada, lent to Ben"
  summer.apply(:set_away(:indigo, true))
  expect keeping(summer, 0) == "pinned to Ada, but uncovered"
}
