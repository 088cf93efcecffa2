import ./samples { ada_and_ben, drawn_plan, every_tap_shut }

expect initial("émile") == "É"
expect carry(ada_and_ben(), 0) == "4 cans × 159 paces"

test "a tree's keeping" {
  expect keeping(Plan(), 0) == "uncovered"
  var summer = ada_and_ben()
  expect keeping(summer, 0) == "in Ada’s round"
  summer.apply(:pin(0, :madder))
  summer.apply(:set_away(:madder, true))
  expect keeping(summer, 0) == "pinned to Ada, lent to Ben"
  summer.apply(:set_away(:indigo, true))
  expect keeping(summer, 0) == "pinned to Ada, but uncovered"
}

expect listed(["Ada"]) == "Ada" and listed(["Ada", "Ben", "Cy"]) == "Ada, Ben and Cy"

test "a proposal says when only a loan would move" {
  summer = ada_and_ben(then: [:set_away(:madder, true), :hire("Cy", 5), :pin(9, :ochre), :unpin(9)])
  swap = Swap { tree: 0, giver: :indigo, taker: :ochre, in_return: 9 }
  expect proposal(summer, swap) == "Ben gives the loan of Apple 1 to Cy for Lime 10"
}

// Cy is away, and Ben has Cy's Cherry 50. He also has Ada's Apple 1, for two taps.
const with_both_loans = ada_and_ben(then: [
  :hire("Cy", 5),
  :set_away(:ochre, true),
  :pin(49, :ochre),
  :hire("Dot", 5),
  :set_tap(:orchard, true),
  :set_tap(:lodge, true),
  :swap([plan.Handover { tree: 0, taker: :indigo }]),
])

const lending = Swap { tree: 1, giver: :madder, taker: :indigo }
const giving_back = Swap { tree: 0, giver: :indigo, taker: :madder }

test "with a tap shut, a proposal says what's lent, what's passed on and what goes home" {
  offered = [
    Swap { ..lending, in_return: 9 },
    Swap { ..lending, in_return: 0 },
    giving_back,
    Swap { ..giving_back, taker: :moss },
  ]
  expect offered.map(swap => proposal(with_both_loans, swap)) == [
    "Ada lends Pear 2 to Ben for the loan of Lime 10",
    "Ada lends Pear 2 to Ben, and gets Apple 1 back",
    "Ben gives Apple 1 back to Ada",
    "Ben gives the loan of Apple 1 to Dot",
  ]
}

test "an offer says that it ends with a tap only of the trees for which that's so" {
  cys = Swap { tree: 49, giver: :indigo, taker: :moss }
  expect terms(with_both_loans, [lending, cys])
    == "A swap lasts until the Orchard Pump or Lodge Tap is back on. "
      + "For Cherry 50, it lasts until the owner is back."
  expect terms(with_both_loans, [giving_back, cys]) is none
  expect terms(ada_and_ben(), [lending]) is none
}

fn comparisons(summer: Plan) -> List<Text> {
  ledger.Ledger(summer).rounds.map(round => comparison(summer, round))
}

test "a comparison still makes sense with no trees, with all of them, or with no water" {
  expect comparisons(ada_and_ben(then: [:hire("Cy", 10)]))[2]
    == "Cy’s load is too light: 0% of the carrying for 25% of the hours."
  expect comparisons(ada_and_ben(then: [:set_away(:indigo, true)]))[0]
    .starts_with("Ada’s load is fair: 100% of the carrying for 100% of the hours,")
  expect comparisons(ada_and_ben(then: every_tap_shut))[0]
    == "Ada has nothing to carry until a tap is turned back on."
}

// Idris's nine trees come to 7,201 can-paces, against a share of 7,119. That's 800 apiece, to the
// park's 570.
expect comparisons(plan.example)[1]
  == "Idris’s load is fair: 25% of the carrying for 25% of the hours, and tree for tree it’s heavy work."

test "times are given to the nearest quarter of an hour" {
  round = ledger.Ledger(ada_and_ben()).rounds[0]
  expect [100, 1100, 1500, 1900].map(load => time_taken(Round { ..round, load }))
    == ["15 minutes", "45 minutes", "1 hour", "1¼ hours"]
}

test "a leaf doesn't give equal parts as the reason why a load is unfair" {
  // Ada has 1 hour in 41, which is 2.4%, and 540 can-paces in 28,477, which is 1.9%.
  to_ben = [0, 1, 2, 3, 4, 6].map(tree => plan.Handover { tree, taker: :indigo })
  summer = ada_and_ben(then: [:set_hours(:madder, 1), :set_hours(:indigo, 40), :swap(to_ben)])
  expect comparisons(summer)[0].cut(',').0
    == "Ada’s load is too light: 1.9% of the carrying for 2.4% of the hours"
}

test "the smallest part of the hours that anyone can have isn't given as 0%" {
  others = List.filled(6, plan.Change.hire("Cy", 40))
  summer = ada_and_ben(then: others + [plan.Change.set_hours(:madder, 1), :set_hours(:indigo, 40)])
  expect comparisons(summer)[0]
    .starts_with("Ada’s load is too heavy: 11.52% of the carrying for 0.36% of the hours")
}

test "a comparison opens with its verdict, and its few figures are true and bear it out" (
  seed: u32,
) {
  set_time_limit(120s)
  summer = drawn_plan(seed)
  working = ledger.Ledger(summer).rounds.filter(round => round.share > 0)
  (all_hours, all_loads) = (working.sum(it => Int(it.gardener.hours)), working.sum(it => it.load))
  for round in working {
    sentence = comparison(summer, round)
    words = sentence.words().list()
    expect words.count(word => word.bytes.any(byte => byte.is_digit())) <= 3
    figures = words.filter_map(word => (try word.strip_suffix("%")).to_float())
    (carrying, hours) = (figures[0], figures[1])
    expect (hours - F64(100 * Int(round.gardener.hours)) / F64(all_hours)).abs() <= 0.5
    expect (carrying - F64(100 * round.load) / F64(all_loads)).abs() <= 0.5
    expect hours > 0.0 and (carrying > 0.0) == (round.load > 0)
    opening = sentence.cut(':').0.strip_prefix("{round.gardener.name}’s load is ")
    if round.gap() > 5 {
      expect opening == "too heavy" and carrying > hours
    } else if round.gap() < -5 {
      expect opening == "too light" and carrying < hours
    } else {
      expect opening == "fair" and (carrying - hours).abs() <= hours / 8.0
    }
  }
}

test "trees that are taken on are grouped by the Monday on which they're due home" {
  due: List<Week?> = [none, weeks.opening_week + 2, weeks.opening_week + 1, weeks.opening_week + 2]
  expect turnover("Ada", Turnover { taken_on: [0, 1, 2, 3], given_up: [] }, due)
    == "Since the week before, Ada has taken on Apple 3, due home on 14 June; "
      + "and Pear 2 and Quince 4, due home on 21 June; and Apple 1."
}
