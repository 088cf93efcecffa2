import ../samples { ada_and_ben }

test "a proposal says when only a loan would move" {
  summer = ada_and_ben(then: [:set_away(:madder, true), :hire("Cy", 5), :pin(9, :ochre), :unpin(9)])
  swap = Swap { tree: 0, giver: :indigo, taker: :ochre, in_return: 9 }
  expect proposal(summer, swap) == "Ben gives the loan of Apple 1 to Cy for Lime 10"
}

// Cy is away, and Ben has Cy's Cherry 50. He also has Ada's Apple 1, for two taps.
const with_both_loans = ada_and_ben(then: [
  :hire("Cy", 5),
  :set_away(:ochre, true),
  :pin(49, :ochre),
  :hire("Dot", 5),
  :set_tap(:orchard, true),
  :set_tap(:lodge, true),
  :swap([plan.Handover { tree: 0, taker: :indigo }]),
])

const lending = Swap { tree: 1, giver: :madder, taker: :indigo }
const giving_back = Swap { tree: 0, giver: :indigo, taker: :madder }

test "with a tap shut, a proposal says what's lent, what's passed on and what goes home" {
  offered = [
    Swap { ..lending, in_return: 9 },
    Swap { ..lending, in_return: 0 },
    giving_back,
    Swap { ..giving_back, taker: :moss },
  ]
  expect offered.map(swap => proposal(with_both_loans, swap)) == [
    "Ada lends Pear 2 to Ben for the loan of Lime 10",
    "Ada lends Pear 2 to Ben, and gets Apple 1 back",
    "Ben gives Apple 1 back to Ada",
    "Ben gives the loan of Apple 1 to Dot",
  ]
}

test "an offer says that it ends with a tap only of the trees for which that's so" {
  cys = Swap { tree: 49, giver: :indigo, taker: :moss }
  expect how_long_they_last(with_both_loans, [lending, cys])
    == "A swap lasts until the Orchard Pump or Lodge Tap is back on. "
      + "For Cherry 50, it lasts until the owner is back."
  expect how_long_they_last(with_both_loans, [giving_back, cys]) is none
  expect how_long_they_last(ada_and_ben(), [lending]) is none
}
