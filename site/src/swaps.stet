// Suggests a few small trades that would even out the loads, as after a tap is shut off.
import ./crew { Badge }
import ./draft { Draft }
import ./ledger { Ledger, tolerance }
import ./park { TreeId, tree_ids }
import ./plan { Change, Handover, Plan }
import ./walks

const most_swaps = 3

// With a deal's strictness, a swap would send someone across the park to gain a percent.
const strictness = 0.2 * draft.full_strictness

// A swap isn't worth anyone's trouble unless it mends this much of the unfairness.
const least_help = 0.02

// A loan will end anyway, so moving one upsets less than moving a tree from its own round.
const cost_of_leaving_home = 3.0

// The giver hands a tree to the taker, and may get one back.
pub data Swap { key tree: TreeId, giver: Badge, taker: Badge, in_return: TreeId? = none }

pub fn Swap.trees(self) -> List<TreeId> { @handovers().map(handover => handover.tree) }

pub fn Swap.handovers(self) -> List<Handover> {
  given = Handover { tree: @tree, taker: @taker }
  if @in_return is some(tree) { [given, Handover { tree, taker: @giver }] } else { [given] }
}

pub fn change_for(swaps: [Swap]) -> Change { :swap(swaps.flat_map(swap => swap.handovers())) }

// An offer's swaps are made one at a time, or all together.
pub fn is_on_offer(wanted: [Swap], offer: [Swap]) -> Bool {
  wanted.all(swap => offer.has(swap)) and (wanted.size == 1 or wanted.size == offer.size)
}

// The plan as it would be if these were all made.
pub fn plan_after(take summer: Plan, swaps: [Swap]) -> Plan {
  summer.apply(change_for(swaps))
  summer
}

fn ledger_after(summer: Plan, swaps: [Swap]) -> Ledger { Ledger(plan_after(summer, swaps)) }

fn gap_after(summer: Plan, swaps: [Swap]) -> Int { ledger_after(summer, swaps).widest_gap() }

// What an offer of swaps promises: a gap from a fair share, in percent, and what it would fall to.
// If `whose` is none, it's the widest gap of all.
pub data Gain { whose: Badge?, from: Int, to: Int }

// A few swaps may not touch the widest gap, if it's due to pins or several people share it. They're
// then credited with the most that they do for any one gardener.
pub fn gain_from(summer: Plan, swaps: [Swap]) -> Gain? {
  claim if result is some(gain) { gain.is_true_of(Ledger(summer), ledger_after(summer, swaps)) }

  (before, after) = (Ledger(summer), ledger_after(summer, swaps))
  if after.widest_gap() > before.widest_gap() { return none }
  if after.widest_gap() < before.widest_gap() {
    return Gain { whose: none, from: before.widest_gap(), to: after.widest_gap() }
  }

  whose = try Badge.all.max_by(badge => before.gap_of(badge) - after.gap_of(badge))
  gain = Gain { whose, from: before.gap_of(whose), to: after.gap_of(whose) }
  if gain.to < gain.from { gain } else { none }
}

spec fn Gain.is_true_of(self, before: Ledger, after: Ledger) -> Bool {
  gaps = match @whose {
    some(badge) => (before.gap_of(badge), after.gap_of(badge))
    none => (before.widest_gap(), after.widest_gap())
  }

  (@from, @to) == gaps and @to < @from and after.widest_gap() <= before.widest_gap()
}

// Each swap helps by itself, and also on top of those before it. No two name the same tree.
pub fn suggest(summer: Plan) -> List<Swap> {
  claim result.size <= 3

  // Swaps are offered only for a gain that the page can quote.
  claim result.is_empty() or gain_from(summer, result) is not none

  labors = walks.labors(summer.shut)
  var now = Draft(summer.rota.staff, labors, labors.sum())
  now.strictness = strictness

  // An uncovered tree is nobody's load, so with every tap shut there's nothing to swap.
  for tree in tree_ids { now.give(tree, summer.keeper(tree)) }

  var later = copy now
  var movable = tree_ids.filter(tree => summer.can_swap(tree))
  var swaps = List<Swap>()
  while swaps.size < most_swaps and gap_after(summer, swaps) > tolerance {
    helpful = helpful_swaps(summer, edit now, edit later, movable)
    swaps = with_one_more(summer, swaps, helpful) else break
    swap = swaps[swaps.size - 1]
    make(edit later, swap)
    movable.retain(tree => not swap.trees().has(tree))
  }

  swaps
}

// Adds the first of the candidates whose good would show in the figures. A swap can make the loads
// more even on the whole, and yet do too little to see, or even widen the widest gap.
fn with_one_more(summer: Plan, earlier: [Swap], candidates: [Swap]) -> List<Swap>? {
  claim if result is some(swaps) {
    swaps.size == earlier.size + 1 and gain_from(summer, swaps) is not none
  }

  gap = gap_after(summer, earlier)
  for swap in candidates {
    swaps = earlier + [swap]
    if gap_after(summer, swaps) > gap or gain_from(summer, [swap]) is none { continue }
    if gain_from(summer, swaps) is not none { return swaps }
  }

  none
}

// The best comes first. `now` is the plan as it stands, and `later` has the swaps that were already
// suggested.
fn helpful_swaps(
  summer: Plan,
  edit now: Draft,
  edit later: Draft,
  movable: [TreeId],
) -> List<Swap> {
  var helpful = List<(Swap, F64)>()
  for swap in possible_swaps(later, movable) {
    cost = cost_if_fairer(edit later, swap) else continue
    if cost_if_fairer(edit now, swap) is none { continue }
    leaving_home = swap.trees().count(tree => not summer.rota.cares[tree].is_on_loan())
    helpful.push((swap, cost + cost_of_leaving_home * F64(leaving_home)))
  }

  helpful.sorted_by(((_, cost)) => cost).map(((swap, _)) => swap)
}

fn possible_swaps(trial: Draft, movable: [TreeId]) -> List<Swap> {
  var swaps = List<Swap>()
  for tree in movable {
    giver = trial.keepers[tree] else continue
    for taker in trial.team {
      if taker == giver { continue }
      swaps.push(Swap { tree, giver, taker })
      for other in movable {
        if trial.keepers[other] == taker and trial.labors[other] < trial.labors[tree] {
          swaps.push(Swap { tree, giver, taker, in_return: other })
        }
      }
    }
  }

  swaps
}

fn make(edit trial: Draft, swap: Swap) -> ignorable F64 {
  if swap.in_return is some(other) {
    trial.exchange(swap.tree, other)
  } else {
    trial.give(swap.tree, swap.taker)
  }
}

// What the swap would add to the draft's cost, or none if it wouldn't make the loads any fairer.
// The draft is left as it was.
fn cost_if_fairer(edit trial: Draft, swap: Swap) -> F64? {
  before = trial.unfairness()
  cost = make(edit trial, swap)
  is_fairer = trial.unfairness() < before * (1.0 - least_help)
  make(edit trial, Swap { ..swap, giver: swap.taker, taker: swap.giver })
  if is_fairer { cost } else { none }
}
