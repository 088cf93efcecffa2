// Suggests a few small trades that would even out the loads, as after a tap is shut off.
import ./crew { Badge }
import ./draft { Draft }
import ./ledger { Ledger, tolerance }
import ./park { TreeId, tree_ids }
import ./plan { Change, Handover, Plan }
import ./walks

const most_swaps = 3

// With a deal's strictness, a swap would send someone across the park to gain a percent.
const strictness = 0.2 * draft.full_strictness

// A swap isn't worth anyone's trouble unless it mends this much of the unfairness.
const least_help = 0.02

// A loan will end anyway, so moving one upsets less than moving a tree from its own round.
const cost_of_leaving_home = 3.0

// The giver hands a tree to the taker, and may get one back.
pub data Swap { key tree: TreeId, giver: Badge, taker: Badge, in_return: TreeId? = none }

pub fn Swap.trees(self) -> List<TreeId> { @handovers().map(handover => handover.tree) }

pub fn Swap.handovers(self) -> List<Handover> {
  given = Handover { tree: @tree, taker: @taker }
  if @in_return is some(tree) { [given, Handover { tree, taker: @giver }] } else { [given] }
}

pub fn change_for(swaps: [Swap]) -> Change { :swap(swaps.flat_map(swap => swap.handovers())) }

// The farthest that anyone would be from their share, in percent, if these were all made.
pub fn gap_after(summer: Plan, swaps: [Swap]) -> Int {
  var swapped = copy summer
  swapped.apply(change_for(swaps))
  Ledger(swapped).widest_gap()
}

// Each swap helps by itself, and also on top of those before it. No two name the same tree.
pub fn suggest(summer: Plan) -> List<Swap> {
  labors = walks.labors(summer.shut)
  var now = Draft(summer.rota.staff, labors, labors.sum())
  now.strictness = strictness
  for tree in tree_ids { now.give(tree, summer.keeper(tree)) }

  var later = copy now
  var movable = tree_ids.filter(tree => not summer.rota.cares[tree].is_pinned)
  var swaps = List<Swap>()
  while swaps.size < most_swaps and gap_after(summer, swaps) > tolerance {
    swap = best_swap(summer, edit now, edit later, movable) else break
    make(edit later, swap)
    movable.retain(tree => not swap.trees().has(tree))
    swaps.push(swap)
  }

  swaps
}

// `now` is the plan as it stands, and `later` has the swaps that were already suggested.
fn best_swap(summer: Plan, edit now: Draft, edit later: Draft, movable: [TreeId]) -> Swap? {
  var helpful = List<(Swap, F64)>()
  for swap in possible_swaps(later, movable) {
    cost = cost_if_fairer(edit later, swap) else continue
    if cost_if_fairer(edit now, swap) is none { continue }
    leaving_home = swap.trees().count(tree => summer.rota.cares[tree].borrower is none)
    helpful.push((swap, cost + cost_of_leaving_home * F64(leaving_home)))
  }

  (best, _) = try helpful.min_by(((_, cost)) => cost)
  best
}

fn possible_swaps(trial: Draft, movable: [TreeId]) -> List<Swap> {
  var swaps = List<Swap>()
  for tree in movable {
    giver = trial.keepers[tree] else continue
    for taker in trial.team {
      if taker == giver { continue }
      swaps.push(Swap { tree, giver, taker })
      for other in movable {
        if trial.keepers[other] == taker and trial.labors[other] < trial.labors[tree] {
          swaps.push(Swap { tree, giver, taker, in_return: other })
        }
      }
    }
  }

  swaps
}

fn make(edit trial: Draft, swap: Swap) -> ignorable F64 {
  if swap.in_return is some(other) {
    trial.exchange(swap.tree, other)
  } else {
    trial.give(swap.tree, swap.taker)
  }
}

// What the swap would add to the draft's cost, or none if it wouldn't make the loads any fairer.
// The draft is left as it was.
fn cost_if_fairer(edit trial: Draft, swap: Swap) -> F64? {
  before = trial.unfairness()
  cost = make(edit trial, swap)
  is_fairer = trial.unfairness() < before * (1.0 - least_help)
  make(edit trial, Swap { ..swap, giver: swap.taker, taker: swap.giver })
  if is_fairer { cost } else { none }
}
