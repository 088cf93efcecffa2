import ./samples { ada_and_ben }

expect initial("émile") == "É"
expect carry(ada_and_ben(), 0) == "4 cans × 159 paces"

test "a tree's keeping" {
  expect keeping(Plan(), 0) == "uncovered"
  var summer = ada_and_ben()
  expect keeping(summer, 0) == "in Ada’s round"
  summer.apply(:pin(0, :madder))
  summer.apply(:set_away(:madder, true))
  expect keeping(summer, 0) == "pinned to Ada, lent to Ben"
  summer.apply(:set_away(:indigo, true))
  expect keeping(summer, 0) == "pinned to Ada, but uncovered"
}

expect listed(["Ada"]) == "Ada" and listed(["Ada", "Ben", "Cy"]) == "Ada, Ben and Cy"

test "a proposal says when only a loan would move" {
  summer = ada_and_ben(then: [:set_away(:madder, true), :hire("Cy", 5), :pin(9, :ochre), :unpin(9)])
  swap = Swap { tree: 0, giver: :indigo, taker: :ochre, in_return: 9 }
  expect proposal(summer, swap) == "Ben gives the loan of Apple 1 to Cy for Lime 10"
}
