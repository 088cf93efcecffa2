import ../example
import ../samples { ada_and_ben, drawn_plan, every_tap_shut }

fn comparisons(summer: Plan) -> List<Text> {
  ledger.Ledger(summer).rounds.map(round => comparison(summer, round))
}

test "a comparison still makes sense with no trees, with all of them, or with no water" {
  expect comparisons(ada_and_ben(then: [:hire("Cy", 10)]))[2]
    == "Cy’s load is too light: 0% of the carrying for 25% of the hours."
  expect comparisons(ada_and_ben(then: [:set_away(:indigo, true)]))[0]
    .starts_with("Ada’s load is fair: 100% of the carrying for 100% of the hours,")
  expect comparisons(ada_and_ben(then: every_tap_shut))[0]
    == "Ada has nothing to carry until a tap is turned back on."
}

// Idris's nine trees come to 7,201 can-paces, against a share of 7,119. That's 800 apiece, to the
// park's 570.
expect comparisons(example.plan)[1]
  == "Idris’s load is fair: 25% of the carrying for 25% of the hours, and tree for tree it’s heavy work."

test "times are given to the nearest quarter of an hour" {
  round = ledger.Ledger(ada_and_ben()).rounds[0]
  expect [100, 1100, 1500, 1900].map(load => time_taken(Round { ..round, load }))
    == ["15 minutes", "45 minutes", "1 hour", "1¼ hours"]
}

test "a leaf doesn't give equal parts as the reason why a load is unfair" {
  // Ada has 1 hour in 41, which is 2.4%, and 540 can-paces in 28,477, which is 1.9%.
  to_ben = [0, 1, 2, 3, 4, 6].map(tree => plan.Handover { tree, taker: :indigo })
  summer = ada_and_ben(then: [:set_hours(:madder, 1), :set_hours(:indigo, 40), :swap(to_ben)])
  expect comparisons(summer)[0].cut(',').0
    == "Ada’s load is too light: 1.9% of the carrying for 2.4% of the hours"
}

test "the smallest part of the hours that anyone can have isn't given as 0%" {
  others = List.filled(6, plan.Change.hire("Cy", 40))
  summer = ada_and_ben(then: others + [plan.Change.set_hours(:madder, 1), :set_hours(:indigo, 40)])
  expect comparisons(summer)[0]
    .starts_with("Ada’s load is too heavy: 11.52% of the carrying for 0.36% of the hours")
}

test "a comparison opens with its verdict, and its few figures are true and bear it out" (
  seed: u32,
) {
  set_time_limit(120s)
  summer = drawn_plan(seed)
  working = ledger.Ledger(summer).rounds.filter(round => round.share > 0)
  (all_hours, all_loads) = (working.sum(it => Int(it.gardener.hours)), working.sum(it => it.load))
  for round in working {
    sentence = comparison(summer, round)
    words = sentence.words().list()
    expect words.count(word => word.bytes.any(byte => byte.is_digit())) <= 3
    figures = words.filter_map(word => (try word.strip_suffix("%")).to_float())
    (carrying, hours) = (figures[0], figures[1])
    expect (hours - F64(100 * Int(round.gardener.hours)) / F64(all_hours)).abs() <= 0.5
    expect (carrying - F64(100 * round.load) / F64(all_loads)).abs() <= 0.5
    expect hours > 0.0 and (carrying > 0.0) == (round.load > 0)
    opening = sentence.cut(':').0.strip_prefix("{round.gardener.name}’s load is ")
    if round.gap() > 5 {
      expect opening == "too heavy" and carrying > hours
    } else if round.gap() < -5 {
      expect opening == "too light" and carrying < hours
    } else {
      expect opening == "fair" and (carrying - hours).abs() <= hours / 8.0
    }
  }
}

test "trees that are taken on are grouped by the Monday on which they're due home" {
  due: List<Week?> = [none, weeks.opening_week + 2, weeks.opening_week + 1, weeks.opening_week + 2]
  expect turnover("Ada", Turnover { taken_on: [0, 1, 2, 3], given_up: [] }, due)
    == "Since the week before, Ada has taken on Apple 3, due home on 14 June; "
      + "and Pear 2 and Quince 4, due home on 21 June; and Apple 1."
}
