import ./example
import ./samples { changed, drawn_plan, every_tap_shut, everyone_back }
import ./swaps

fn Plan.trees_of(self, badge: Badge) -> List<TreeId> {
  tree_ids.filter(tree => @keeper(tree) == badge)
}

test "an absence moves just the absentee's trees, and spreads them over several people" {
  plan = changed(example.plan, [:set_away(:madder, true)])
  moved = tree_ids.filter(tree => plan.keeper(tree) != example.plan.keeper(tree))
  expect moved == example.plan.trees_of(:madder) and moved.has(3)
  expect Set.of(moved.map(tree => plan.keeper(tree))).size == 4
}

test "however absences overlap, the plan is as it was once everyone is back" (
  comings_and_goings: [(Badge, Bool); 12],
) {
  absences = comings_and_goings.map(((badge, away)) => Change.set_away(badge, away))
  expect changed(example.plan, absences + everyone_back) == example.plan
}

test "a round comes home whole, even after a new deal and a departure" {
  plan = changed(example.plan, [
    :set_away(:indigo, true), :set_hours(:plum, 30), :deal, :dismiss(:moss),
    :set_away(:indigo, false),
  ])
  expect plan.trees_of(:indigo) == example.plan.trees_of(:indigo)
  expect plan.trees_of(:plum).size > 3 * example.plan.trees_of(:plum).size
}

test "a gardener with one hour keeps all their pins, and is dealt nothing more" {
  pins = tree_ids[24..29].map(tree => Change.pin(tree, :plum))
  expect changed(example.plan, pins + [Change.set_hours(:plum, 1), :deal]).trees_of(:plum)
    == [21, 24, 25, 26, 27, 28]
}

test "a tree that's pinned to an absentee stays with its keeper until they're back" {
  tree = example.plan.trees_of(:moss)[0]
  var plan = changed(example.plan, [:set_away(:plum, true), :pin(tree, :plum)])
  expect plan.keeper(tree) == Badge.moss
  plan.apply(:set_away(:plum, false))
  expect plan.keeper(tree) == Badge.plum
}

test "a newcomer doesn't inherit the trees or pins of whoever had their color" {
  plan = changed(example.plan, [:dismiss(:madder), :hire("Ada", 5)])
  expect plan.rota.staff.get(:madder)?.name == "Ada"
  expect plan.trees_of(:madder).is_empty() and not plan.rota.cares[3].is_pinned
}

expect changed(example.plan, List.filled(5, Change.hire("Ada", 5))).rota.staff.size == 8
expect changed(example.plan, [:deal]) == example.plan

test "a deal evens out what a shut tap has upset" {
  tap = Tap.all[each(0..Tap.all.size)]
  expect Ledger(changed(example.plan, [:set_tap(tap, true)])).widest_gap() > 15
  expect Ledger(changed(example.plan, [:set_tap(tap, true), :deal])).widest_gap() <= 5
}

test "a deal during an absence shares out the loans too" {
  expect Ledger(changed(example.plan, [:set_away(:indigo, true), :hire("Ada", 20), :deal]))
      .widest_gap()
    <= 5
}

test "loans that are made while every tap is shut are fair once the water is back" {
  opened = Tap.all.map(tap => Change.set_tap(tap, false))
  expect Ledger(changed(example.plan, every_tap_shut + [Change.set_away(:ochre, true)] + opened))
      .widest_gap()
    <= 5
}

test "loans are shared out by the taps that are working" {
  tap = Tap.all[each(0..Tap.all.size)]
  leaver = Badge.all[each(0..5)]
  gap = Ledger(changed(example.plan, [:set_tap(tap, true), :deal, :set_away(leaver, true)]))
    .widest_gap()

  // Noor has so few trees that they can't always be split evenly among four.
  expect gap <= if leaver == :plum { 10 } else { 5 }
}

test "a deal while Mabel is away leaves the others the rounds that they were just dealt" {
  dealt: List<Change> = [:set_hours(:plum, 10), :deal]
  holiday: List<Change> = [:set_away(:madder, true), :deal, :set_away(:madder, false)]
  (before, since) = (changed(example.plan, dealt), changed(example.plan, dealt + holiday))
  expect tree_ids.count(tree => since.keeper(tree) != before.keeper(tree)) == 0
}

test "a deal doesn't spoil loads that she has made fair during an absence" {
  cases: List<(u32, List<(TreeId, Badge)>)> = [
    (126, [(26, :plum), (19, :ochre), (43, :moss)]),
    (293, [(8, :madder), (2, :moss)]),
    (375, [(22, :madder), (0, :moss), (6, :ochre)]),
  ]

  (seed, moves) = cases[each(0..cases.size)]
  var summer = drawn_plan(seed)
  for (tree, taker) in moves {
    if summer.rota.cares[tree].borrower is none {
      summer.apply(:pin(tree, taker))
      summer.apply(:unpin(tree))
    } else {
      summer.apply(:swap([Handover { tree, taker }]))
    }
  }

  expect Ledger(summer).widest_gap() <= 5
  expect Ledger(changed(summer, [:deal])).widest_gap() <= 5
}

fn Plan.take_advice(edit self) { @apply(swaps.change_for(swaps.suggest(self))) }

test "the advice for any two overlapping absences leaves no trace" {
  (first, second) = (Badge.all[each(0..5)], Badge.all[each(0..5)])
  var plan = copy example.plan
  for (badge, away) in [(first, true), (second, true), (first, false), (second, false)] {
    plan.apply(:set_away(badge, away))
    plan.take_advice()
  }

  expect plan == example.plan
}

test "the advice for any two shut taps and an absence leaves no trace" {
  set_time_limit(120s)
  (first, second, leaver) = (Tap.all[each(0..5)], Tap.all[each(0..5)], Badge.all[each(0..5)])
  troubles: List<Change> = [
    :set_tap(first, true), :set_away(leaver, true), :set_tap(second, true),
    :set_tap(first, false), :set_away(leaver, false), :set_tap(second, false),
  ]

  var plan = copy example.plan
  for change in troubles {
    plan.take_advice()
    plan.apply(change)
  }

  expect plan == example.plan
}

// Noor's Willow 25 is lent to Wren, for the Fountain Tap.
const willow_lent: List<Change> = [
  :set_tap(:fountain, true),
  :swap([Handover { tree: 24, taker: :ochre }]),
]

test "if its borrower goes or its owner is removed, trees are shared as if it had never been lent" {
  change = each(Change.set_away(:ochre, true), Change.dismiss(:ochre), Change.dismiss(:plum))
  expect changed(example.plan, willow_lent + [change])
    == changed(example.plan, [:set_tap(:fountain, true), change])
}

test "a deal starts from the loans for a tap, as if they had been made for good" {
  given: List<Change> = willow_lent.reversed()
  expect changed(example.plan, willow_lent + [Change.deal])
    == changed(example.plan, given + [Change.deal])
}

test "a gift is what pinning and unpinning gives, even with someone away or a tap shut" {
  trouble: List<Change> = each([], [:set_away(:plum, true)], [:set_tap(:lodge, true)])
  given = changed(example.plan, trouble + [Change.give(43, :ochre)])
  expect given == changed(example.plan, trouble + [Change.pin(43, :ochre), :unpin(43)])
  expect given.keeper(43) == Badge.ochre
}

test "a pinned tree isn't given, and nothing is given to an absentee or a stranger" {
  var plan = changed(example.plan, [:set_away(:plum, true)])
  plan.apply(each(Change.give(25, :ochre), Change.give(43, :plum), Change.give(43, :umber)))
  expect plan == changed(example.plan, [:set_away(:plum, true)])
}

test "an absentee's tree that's given still comes home, with any pin" {
  tree: TreeId = each(3, 43)
  var plan = changed(example.plan, [:set_away(:madder, true), :give(tree, :plum)])
  expect plan.keeper(tree) == Badge.plum
  plan.apply(:set_away(:madder, false))
  expect plan == example.plan
}

test "a loan for a tap that's given on waits for that tap, and not for one that was shut later" {
  var plan = changed(example.plan, willow_lent + [Change.set_tap(:lodge, true), :give(24, :moss)])
  plan.apply(:set_tap(:lodge, false))
  expect plan.keeper(24) == Badge.moss
  plan.apply(:set_tap(:fountain, false))
  expect plan == example.plan
}

expect changed(example.plan, willow_lent + [Change.give(24, :plum)])
  == changed(example.plan, [:set_tap(:fountain, true)])

// The page wrote this before it lent trees for taps, so it has Willow 25 in Wren's round.
const first_save: Str = embed "first_save.json"

test "a plan that was saved by the first version opens as it was" {
  expect json.try_decode<Plan>(first_save)
    == changed(example.plan, willow_lent.reversed() + [Change.set_away(:madder, true)])
}

test "a save is refused if a loan for a tap breaks the rules" {
  saved = json.encode(changed(example.plan, willow_lent))
  expect json.try_decode<Plan>(saved) == changed(example.plan, willow_lent)

  (sound, damaged) = each(
    (`"shut":["fountain"]`, `"shut":["lodge"]`),
    (`"lent_for":["fountain"]`, `"lent_for":[]`),
    (`"borrower":"ochre"`, `"borrower":null`),
    (`"borrower":"ochre"`, `"borrower":"plum"`),
    (`false,"borrower"`, `true,"borrower"`),
    (`"hours":3,"is_away":false`, `"hours":3,"is_away":true`),
  )
  expect json.try_decode<Plan>(saved.replace(sound, damaged)) is none
}
