import ./example
import ./samples { ada_and_ben, changed, drawn_plan, drawn_plan_with_swaps, every_tap_shut }
import ./swaps

fn told(before: Plan, change: Change) -> Text? { of(change, before, changed(before, [change])) }

test "a borrower who leaves passes their loans on" {
  expect told(
    ada_and_ben(then: [:set_away(:madder, true), :hire("Cy", 5)]),
    :set_away(:indigo, true),
  ) == "Ben is away, with 43 trees lent out and 7 borrowed passed on. No other tree has moved."
}

test "an absence is said to lend just the trees that others now water, or else that none is watered" {
  set_time_limit(120s)
  before = changed(drawn_plan_with_swaps(u32(each(0..20))), each([], every_tap_shut))
  for badge, gardener in before.rota.staff {
    if gardener.is_away { continue }
    after = changed(before, [:set_away(badge, true)])
    sentence = of(:set_away(badge, true), before, after) else panic("nothing is said")
    opening = "{gardener.name} is away"
    if Ledger(after).uncovered.is_empty() {
      lent = after.rota.owned_by(badge).count(tree => after.keeper(tree) is not none)
      expect sentence.starts_with("{opening}, with {count_of_trees(lent)} lent out")
    } else if after.rota.staff.all((_, other) => other.is_away) {
      expect sentence == "{opening}, and nobody is left to water."
    } else {
      expect sentence == "{opening}. Every tree is uncovered until a tap is back on."
    }
  }
}

test "trees that are inherited on a return aren't said to have come home" {
  expect told(
    ada_and_ben(then: [:set_away(:madder, true), :dismiss(:indigo)]),
    :set_away(:madder, false),
  ) == "Ada is back, and 7 trees came home."
}

test "a deal counts the trees that moved" {
  summer = changed(example.plan, [:swap([plan.Handover { tree: 0, taker: :plum }])])
  expect told(summer, :deal) == "The rounds are dealt, and 1 tree changed hands."
}

test "a deal that only makes a loan last says so, and not that nothing has moved" {
  summer = ada_and_ben(then: [:set_tap(:lodge, true), :deal])
  tree = summer.rota.owned_by(:madder)[0]
  lend: List<Change> = [
    :pin(tree, :indigo),
    :unpin(tree),
    :swap([plan.Handover { tree, taker: :madder }]),
  ]
  expect told(changed(summer, lend), :deal)
    == "The deal began by giving 1 tree lent for a tap to its borrower, for good. "
      + "Then no trees changed hands."
}

test "a deal that's dropped leaves the loans for a tap, and doesn't say that it gave them away" {
  summer = changed(drawn_plan(375), [swaps.change_for(swaps.suggest(drawn_plan(375)))])
  expect summer.rota.cares.any(care => care.is_lent_for_tap())
  expect changed(summer, [:deal]) == summer
  expect told(summer, :deal) == "No better deal was found, so nothing has moved."
}

expect told(ada_and_ben(then: [:set_tap(:lodge, true)]), :set_tap(:lodge, false)) is none

test "a gift is told with both new loads, and one that's refused isn't told" {
  expect told(example.plan, :give(43, :ochre))
    == "Cedar 44 goes from Mabel to Wren. Mabel now carries 5,839 can-paces, and Wren 6,449."
  expect told(example.plan, :give(3, :ochre)) is none
}

// With Mabel away, Idris carries 8,872 and Wren 7,801, and Cedar 44 is 456.
test "a loan that's given is from its borrower, and is said to be a loan" {
  expect told(changed(example.plan, [:set_away(:madder, true)]), :give(43, :ochre))
    == "Cedar 44 goes from Idris to Wren. Idris now carries 8,416 can-paces, and Wren 8,257. "
      + "It’s still on loan from Mabel."
}

test "a tree that's given with every tap shut is said to be uncovered" {
  summer = ada_and_ben(then: every_tap_shut)
  expect told(summer, :give(0, :indigo))
    == "Apple 1 goes from Ada to Ben. Ada now carries 0 can-paces, and Ben 0. "
      + "It’s uncovered until a tap is back on."
}
