import ./park { Tap }
import ./samples { ada_and_ben }

expect suggest(plan.example).is_empty()
expect suggest(Plan()).is_empty()

test "the swaps for a shut tap narrow the widest gap" {
  var summer = copy plan.example
  summer.apply(:set_tap(Tap.all[each(0..Tap.all.size)], true))
  swaps = suggest(summer)
  expect 1 <= swaps.size <= 3
  expect gap_after(summer, swaps) * 2 <= Ledger(summer).widest_gap()
}

test "nothing is suggested if only pinned trees could help" {
  expect suggest(ada_and_ben(then: tree_ids[7..].map(tree => Change.pin(tree, :indigo)))).is_empty()
}

// This goes by the figures that the page shows, and not by the search's own.
fn unevenness(summer: Plan) -> F64 {
  sharing = Ledger(summer).rounds.filter(round => round.share > 0)
  sharing.sum(round => F64((round.load - round.share).pow(2)) / F64(round.share))
}

test "any swap that's suggested does what it says, and helps" (changes: [Change; 6], tap: Tap) {
  var summer = copy plan.example
  for change in changes { summer.apply(change) }
  summer.apply(:set_tap(tap, true))

  swaps = suggest(summer)
  named = swaps.flat_map(swap => swap.trees())
  expect Set.of(named).size == named.size
  expect not named.any(tree => summer.rota.cares[tree].is_pinned)
  for swap in swaps {
    var swapped = copy summer
    swapped.apply(change_for([swap]))
    expect summer.keeper(swap.tree) == swap.giver and swapped.keeper(swap.tree) == swap.taker
    if swap.in_return is some(tree) {
      expect summer.keeper(tree) == swap.taker and swapped.keeper(tree) == swap.giver
    }

    expect tree_ids.count(tree => swapped.keeper(tree) != summer.keeper(tree)) == swap.trees().size
    expect unevenness(swapped) < unevenness(summer)
  }
}
