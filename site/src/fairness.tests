// How good the deals, loans and swaps are, on plans with pins, absences and shut taps.
import ./crew { Badge }
import ./park { TreeId, tree_ids, trees }
import ./plan { Change, Plan }
import ./samples { ada_and_ben, changed, drawn_plan, everyone_back }
import ./swaps
import ./walks

// What one gardener carries, and how much of that the deal wasn't free to move.
data Burden { hours: Int, load: Int, fixed: Int }

// The burdens of those who are here, counting only the `fixed` and the `free` trees.
fn burdens(summer: Plan, fixed: [TreeId], free: [TreeId]) -> List<Burden> {
  labors = walks.labors(summer.shut)
  var found = List<Burden>()
  for badge, gardener in summer.rota.staff {
    if gardener.is_away { continue }
    carried = tree_ids.map(tree => if summer.keeper(tree) == badge { labors[tree] } else { 0 })
    stuck = fixed.sum(tree => carried[tree])
    found.push(Burden {
      hours: gardener.hours,
      load: stuck + free.sum(tree => carried[tree]),
      fixed: stuck,
    })
  }

  found
}

// The fairest loads, if a tree could be split. They go by hours, except that anyone whose fixed
// trees are already too much has just those, and the rest is shared among the others.
fn fairest(burdens: [Burden]) -> List<Int> {
  var sharing: List<Burden> = burdens
  var (work, hours) = (0, 1)
  for _ in burdens {
    work = burdens.sum(it => it.load - it.fixed) + sharing.sum(it => it.fixed)
    hours = sharing.sum(it => it.hours)
    sharing.retain(it => it.fixed * hours <= work * it.hours)
  }

  burdens.map(it => max(it.fixed, work * it.hours / hours))
}

test "the fairest loads go by hours, after any that are fixed too high" {
  (light, heavy) =
    (Burden { hours: 1, load: 300, fixed: 0 }, Burden { hours: 3, load: 100, fixed: 50 })
  expect fairest([light, heavy]) == [100, 300]
  expect fairest([light, heavy, Burden { hours: 1, load: 900, fixed: 900 }]) == [100, 300, 900]
}

// The most can-paces by which a load misses the fairest, among those that miss by over 5%.
fn worst_miss(burdens: [Burden]) -> Int {
  var worst = 0
  for at, fair in fairest(burdens) {
    miss = (burdens[at].load - fair).abs()
    if miss * 100 > fair * 5 { worst = max(worst, miss) }
  }

  worst
}

fn on_loan(summer: Plan) -> List<TreeId> {
  tree_ids.filter(tree => summer.rota.cares[tree].borrower is not none)
}

fn at_home(summer: Plan) -> List<TreeId> {
  tree_ids.filter(tree => summer.rota.cares[tree].borrower is none)
}

fn miss_in_rounds(summer: Plan) -> Int {
  pinned = at_home(summer).filter(tree => summer.rota.cares[tree].is_pinned)
  worst_miss(burdens(summer, pinned, at_home(summer).filter(tree => not pinned.has(tree))))
}

fn miss_with_loans(summer: Plan) -> Int {
  worst_miss(burdens(summer, at_home(summer), on_loan(summer)))
}

// The searches can't promise a figure for every plan, so they're judged on the same 200 each time.
fn many_plans() -> List<Plan> { List.filled_by(200, seed => drawn_plan(u32(seed))) }

test "a deal is nearly always within 5% of the fairest, and otherwise within one tree" {
  set_time_limit(120s)
  dealt = many_plans().map(summer => changed(summer, [:deal]))
  for summer in dealt {
    labors = walks.labors(summer.shut)
    expect miss_in_rounds(summer) <= labors.sum() / labors.size
    expect miss_with_loans(summer) <= (on_loan(summer).map(tree => labors[tree]).max() else 0)
  }

  expect dealt.count(summer => miss_in_rounds(summer) == 0) >= 190
  expect dealt.count(summer => miss_in_rounds(summer) == 0 and miss_with_loans(summer) == 0) >= 180
}

test "a second deal changes nothing" (seed: u32) {
  set_time_limit(120s)
  dealt = changed(drawn_plan(seed), [:deal])
  expect changed(dealt, [:deal]) == dealt
}

test "once the rounds are dealt, absences give a deal no cause to change them" (
  seed: u32,
  comings_and_goings: [(Badge, Bool); 4],
) {
  set_time_limit(120s)
  dealt = changed(drawn_plan(seed), everyone_back + [Change.deal])
  var summer = copy dealt
  for (badge, is_away) in comings_and_goings {
    summer.apply(:set_away(badge, is_away))
    summer.apply(:deal)
    expect summer.rota.cares.map(it => it.owner) == dealt.rota.cares.map(it => it.owner)
  }
}

fn neighbors(tree: TreeId) -> List<TreeId> {
  tree_ids.filter(
    other => other != tree and trees[tree].place.distance_to(trees[other].place) <= 90.0
  )
}

// Among the neighbors of the trees that such changes move, the percent that have the same keeper.
fn percent_together(change_for: fn(Plan) -> Change) -> Int {
  var together = 0, pairs = 0
  for before in many_plans() {
    after = changed(before, [change_for(before)])
    for tree in tree_ids.filter(it => after.keeper(it) != before.keeper(it)) {
      keeper = after.keeper(tree) else continue
      together += neighbors(tree).count(other => after.keeper(other) == keeper)
      pairs += neighbors(tree).size
    }
  }

  100 * together / pairs
}

// A search that paid no heed to where trees stand scored 28 for deals, and 56 for loans.
test "deals and loans keep most neighbors together" {
  set_time_limit(120s)
  change = each(Change.deal, Change.set_away(:madder, true))
  expect percent_together(_ => change) >= 72
}

test "of two loans that weigh about the same, each goes to whoever works beside it" {
  // Ada has the Orchard, and Ben has Beacon Hill. Cy planted a tree in each.
  (in_orchard, on_hill) = each((1, 18), (4, 18))
  summer = ada_and_ben(then: [
    :set_hours(:madder, 3), :set_hours(:indigo, 23), :hire("Cy", 1), :pin(in_orchard, :ochre),
    :pin(on_hill, :ochre), :set_away(:ochre, true),
  ])
  expect summer.keeper(in_orchard) == Badge.madder and summer.keeper(on_hill) == Badge.indigo
}

// A swap moves a lone tree, and puts the loads first. Swaps chosen by load alone scored 13.
test "swaps give some weight to keeping neighbors together" {
  set_time_limit(120s)
  expect percent_together(summer => swaps.change_for(swaps.suggest(summer))) >= 18
}

test "someone with too little is offered trees from their own side of the park" {
  summer = ada_and_ben(then: [:set_hours(:madder, each(4, 5, 6))])
  offered = swaps.suggest(summer).flat_map(swap => swap.trees())
  expect not offered.is_empty()
  expect offered.all(tree => trees[tree].grove is :lime_walk | :paddock | :lodge_green)
}
