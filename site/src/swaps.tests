import ./example
import ./park { Tap }
import ./samples { ada_and_ben, changed, drawn_plan, drawn_plan_with_swaps }

expect suggest(example.plan).is_empty()
expect suggest(Plan()).is_empty()

test "the swaps for a shut tap narrow the widest gap" {
  summer = changed(example.plan, [:set_tap(Tap.all[each(0..Tap.all.size)], true)])
  swaps = suggest(summer)
  expect 1 <= swaps.size <= 3
  expect gap_after(summer, swaps) * 2 <= Ledger(summer).widest_gap()
}

test "an offer stands if it's only reordered, but two swaps of three aren't on offer together" {
  offer = suggest(changed(example.plan, [:set_tap(:fountain, true)]))
  expect is_on_offer(offer.reversed(), offer) and is_on_offer(offer[2..], offer)
  expect not is_on_offer(offer[..2], offer) and not is_on_offer(offer, offer[..2])
}

test "nothing is suggested if only pinned trees could help" {
  expect suggest(ada_and_ben(then: tree_ids[7..].map(tree => Change.pin(tree, :indigo)))).is_empty()
}

// This goes by the figures that the page shows, and not by the search's own.
fn unevenness(summer: Plan) -> F64 {
  sharing = Ledger(summer).rounds.filter(round => round.share > 0)
  sharing.sum(round => F64((round.load - round.share).pow(2)) / F64(round.share))
}

fn expect_good_swaps(summer: Plan) {
  swaps = suggest(summer)
  named = swaps.flat_map(swap => swap.trees())
  expect Set.of(named).size == named.size
  pinned = named.filter(tree => summer.rota.cares[tree].is_pinned)
  expect pinned.all(tree => summer.rota.cares[tree].borrower is not none)
  for swap in swaps {
    swapped = changed(summer, [change_for([swap])])
    expect summer.keeper(swap.tree) == swap.giver and swapped.keeper(swap.tree) == swap.taker
    if swap.in_return is some(tree) {
      expect summer.keeper(tree) == swap.taker and swapped.keeper(tree) == swap.giver
    }

    expect tree_ids.count(tree => swapped.keeper(tree) != summer.keeper(tree)) == swap.trees().size
    expect unevenness(swapped) < unevenness(summer)
    expect gap_in(swapped, none) <= gap_in(summer, none)
  }

  if swaps.is_empty() { return }
  gain = gain_from(summer, swaps) else panic("there's nothing to quote")
  all_made = changed(summer, [change_for(swaps)])
  expect (gain.from, gain.to) == (gap_in(summer, gain.whose), gap_in(all_made, gain.whose))
  expect (gain.whose is none) == (gap_in(all_made, none) != gap_in(summer, none))
}

// The gap of one gardener, or else the widest of all.
fn gap_in(summer: Plan, whose: Badge?) -> Int {
  rounds = Ledger(summer).rounds.filter(it => it.share > 0 and (whose is none or it.badge == whose))
  rounds.map(it => (200 * (it.load - it.share).abs() + it.share) / (2 * it.share)).max() else 0
}

test "any swap that's suggested does what it says, and helps" (changes: [Change; 6], tap: Tap) {
  expect_good_swaps(changed(example.plan, changes + [Change.set_tap(tap, true)]))
}

test "so it does with other staffs, and with pins and loans" (seed: u32) {
  set_time_limit(120s)
  expect_good_swaps(drawn_plan(seed))
}

test "swaps don't widen the widest gap, as they once did here from 18% to 19%" {
  expect gap_in(drawn_plan(2572), none) == 18
  expect_good_swaps(drawn_plan(2572))
}

// With nothing to suggest, the page says that no single swap would do much good. This tries every
// handover, and leaves it to the rules to refuse those that aren't allowed.
fn expect_nothing_missed(summer: Plan) {
  gap = gap_in(summer, none)
  is_silent = suggest(summer).is_empty()
  if gap <= 5 { expect is_silent }
  if gap <= 5 or not is_silent { return }
  for tree in tree_ids {
    for taker, _ in summer.rota.staff {
      expect gap_in(changed(summer, [:swap([Handover { tree, taker }])]), none) * 10 >= gap * 9
    }
  }
}

test "swaps are offered when handing over a tree would help, and not when loads are fair" (
  seed: u32,
) {
  set_time_limit(120s)
  expect_nothing_missed(drawn_plan(seed))
}

test "that holds where pins stand in the way, and where the tidiest swaps do too little to see" {
  expect_nothing_missed(drawn_plan(each(316, 2341, 559)))
}

test "it holds when every tree is pinned, and only loans can move" (seed: u32) {
  set_time_limit(120s)
  drawn = drawn_plan(seed)
  pins = tree_ids.filter_map(tree => drawn.rota.cares[tree].owner.map(it => Change.pin(tree, it)))
  summer = changed(drawn, pins)
  expect_nothing_missed(summer)
  expect_good_swaps(summer)
}

test "the loan of a pinned tree can be passed on, like any other" {
  // Ben has every tree, Ada's on loan, and Cy has none.
  pins = tree_ids.map(tree => Change.pin(tree, if tree < 7 { :madder } else { :indigo }))
  summer = ada_and_ben(then: pins + [Change.set_away(:madder, true), :hire("Cy", 1)])
  swapped = changed(summer, [change_for(suggest(summer))])
  expect gap_in(summer, none) == 100
  expect gap_in(swapped, none) <= 5

  home = Change.set_away(:madder, false)
  expect changed(swapped, [home]) == changed(summer, [home])
}

test "a second offer is as good as the first, when trees are already lent for a tap" (seed: u32) {
  set_time_limit(120s)
  summer = drawn_plan_with_swaps(seed)
  expect_nothing_missed(summer)
  expect_good_swaps(summer)
}
