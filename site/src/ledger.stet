// The figures that the page shows, worked out from the plan.
import ./crew { Badge, Gardener }
import ./geometry { rounded }
import ./park { Tap, TreeId, tree_count, tree_ids }
import ./plan { Plan }
import ./walks { labor_of }

// A load that's within this many percent of its share counts as fair.
pub const tolerance = 5

// A rough pace for one can at a time, which allows for the walk back and the filling.
pub const can_paces_an_hour = 1500

pub data Round {
  key badge: Badge,
  gardener: Gardener,
  // What they water this week, loans included.
  trees: List<TreeId>,
  // This and the next two are in can-paces a week.
  load: Int,
  // What they'd be spared if every tap were turned on now. Lending trees can make it negative.
  extra: Int,
  share: Int,
}

pub data Ledger { rounds: List<Round>, uncovered: List<TreeId> }

pub fn Ledger.new(summer: Plan) -> Ledger {
  // Each tree is in its keeper's round and in no other, or else it's listed as uncovered.
  claim every round in result.rounds {
    round.trees == tree_ids.filter(tree => summer.keeper(tree) == round.badge)
  }

  claim result.uncovered == kept_by(summer, none)

  // Each gardener has just one round.
  claim result.rounds.map(round => round.badge) == summer.rota.staff.keys()
  claim every round in result.rounds { summer.rota.staff.get(round.badge) == round.gardener }

  // The harm to avoid is a tree that dies because nobody was told of it.
  claim every tree in 0..tree_count {
    result.uncovered.has(tree) or result.rounds.any(round => round.trees.has(tree))
  }

  // The opposite harm is a tree that's watered twice, or whose labor is counted twice.
  claim is_ascending(result.uncovered)
  claim every round in result.rounds { is_ascending(round.trees) }

  // A load is the labor of just the trees that are listed, with the taps as they are.
  claim every round in result.rounds {
    round.load == round.trees.sum(tree => labor_of(tree, summer.shut))
  }

  // A growth or a fall is the load now, less the load once every tap is turned on.
  claim every round in result.rounds {
    usual_trees = tree_ids.filter(tree => summer.keeper_with_taps_on(tree) == round.badge)
    round.extra == round.load - usual_trees.sum(tree => labor_of(tree, []))
  }

  total = walks.labors(summer.shut).sum()
  rounds = summer.rota.staff.map((badge, gardener) => round_of(summer, badge, gardener, total))
  Ledger { rounds, uncovered: kept_by(summer, none) }
}

// Each tree has a higher number than all those before it, so none is named twice.
spec fn is_ascending(trees: [TreeId]) -> Bool {
  every later in 0..trees.size {
    every earlier in 0..later { trees[earlier] < trees[later] }
  }
}

fn kept_by(summer: Plan, keeper: Badge?) -> List<TreeId> {
  claim is_ascending(result)
  claim every tree in 0..tree_count { result.has(tree) == (summer.keeper(tree) == keeper) }

  prove every tree in 0..tree_count { tree_ids[tree] == tree }
  tree_ids.filter(tree => summer.keeper(tree) == keeper)
}

fn load_of(trees: [TreeId], shut: [Tap]) -> Int {
  claim result == trees.sum(tree => labor_of(tree, shut))

  labors = walks.labors(shut)
  trees.sum(tree => labors[tree])
}

fn round_of(summer: Plan, badge: Badge, gardener: Gardener, total: Int) -> Round {
  claim result.trees == tree_ids.filter(tree => summer.keeper(tree) == result.badge)

  trees = kept_by(summer, badge)
  proof filter_same(
    tree_ids,
    tree => summer.keeper(tree) == some(badge),
    tree => summer.keeper(tree) == badge,
  )
  usual_trees = tree_ids.filter(tree => summer.keeper_with_taps_on(tree) == badge)
  load = load_of(trees, summer.shut)
  Round {
    badge,
    gardener,
    load,
    extra: load - load_of(usual_trees, []),
    share: rounded(crew.fair_share(summer.rota.staff, badge, total)),
    trees,
  }
}

pub fn percent(part: Int, whole: Int) -> Int {
  if whole == 0 { 0 } else { rounded(100.0 * F64(part) / F64(whole)) }
}

// How far the load is above its share, in percent. It's negative if it's below.
pub fn Round.gap(self) -> Int { percent(@load - @share, @share) }

pub type Standing = fair | over | under

pub fn Round.standing(self) -> Standing {
  gap = @gap()
  if gap.abs() <= tolerance { :fair } else if gap > 0 { :over } else { :under }
}

// What they would carry if every tap were turned on now.
pub fn Round.usual_load(self) -> Int { @load - @extra }

// How much the shut taps have added to the load, in percent. It's negative if the load has fallen.
pub fn Round.growth(self) -> Int { percent(@extra, @usual_load()) }

pub fn Round.cans(self) -> Int { @trees.sum(tree => park.trees[tree].cans) }

// To the nearest quarter of an hour, since the pace is only a guess.
pub fn quarter_hours(load: Int) -> Int {
  if load == 0 { 0 } else { max(1, rounded(4.0 * F64(load) / F64(can_paces_an_hour))) }
}

pub fn Round.quarter_hours(self) -> Int { quarter_hours(@load) }

pub fn Round.is_overworked(self) -> Bool { @quarter_hours() > 4 * @gardener.hours }

pub fn Ledger.total_load(self) -> Int { @rounds.sum(round => round.load) }

// How much the shut taps have added to the whole park's carrying, in percent.
pub fn Ledger.growth(self) -> Int {
  extra = @rounds.sum(round => round.extra)
  percent(extra, @total_load() - extra)
}

// The rounds whose loads would change if every tap were turned on. Those that have grown from
// nothing come first, and then the rest from the greatest growth in percent down.
pub fn Ledger.burdens(self) -> List<Round> {
  claim is_permutation(result, @rounds.filter(round => round.extra != 0))

  changed = @rounds.filter(round => round.extra != 0)
  changed.sorted_by(round => {
    (extra, usual) = (F64(round.extra), round.usual_load())
    if usual == 0 { (0, -extra) } else { (1, -extra / F64(usual)) }
  })
}

// The farthest that anyone is from their share, in percent.
pub fn Ledger.widest_gap(self) -> Int {
  claim every round in @rounds { round.gap().abs() <= result }

  @rounds.map(round => round.gap().abs()).max() else 0
}

// How far one gardener is from their share, either way. Someone who isn't on the staff has no gap.
pub fn Ledger.gap_of(self, badge: Badge) -> Int {
  if @rounds.first_where(round => round.badge == badge) is some(round) {
    round.gap().abs()
  } else {
    0
  }
}

// The growths, less the falls, add up to the extra carrying for the whole park.
pub proof fn growths_add_up(summer: Plan) {
  require summer.has_water() and not crew.is_deserted(summer.rota.staff)
  claim if Ledger.new(summer) returns figures {
    figures.rounds.sum(round => round.extra)
      == labor_of_all(tree_ids, summer.shut) - labor_of_all(tree_ids, [])
  }

  if Ledger.new(summer) returns figures {
    rounds = figures.rounds
    extras_are_the_difference(rounds)
    prove has_distinct_badges(rounds)
    prove every badge: Badge {
      if summer.rota.staff.has(badge) { rounds.any(round => round.badge == badge) }
    }

    prove every round in rounds { round.load == labor_of_all(round.trees, summer.shut) }
    loads_add_up(rounds, tree_ids, tree => summer.keeper(tree), summer.shut, round => round.load)
    loads_add_up(
      rounds,
      tree_ids,
      tree => summer.keeper_with_taps_on(tree),
      [],
      round => round.load - round.extra,
    )
  }
}

spec fn labor_of_all(trees: [TreeId], shut: [Tap]) -> Int {
  trees.sum(tree => labor_of(tree, shut))
}

spec fn has_distinct_badges(rounds: [Round]) -> Bool {
  every later in 0..rounds.size {
    every earlier in 0..later { rounds[earlier].badge != rounds[later].badge }
  }
}

// If each tree's keeper has just one round, the rounds' loads add up to the labor of all the trees.
proof fn loads_add_up(
  rounds: [Round],
  trees: [TreeId],
  keeper: fn(TreeId) -> Badge?,
  shut: [Tap],
  load: fn(Round) -> Int,
) {
  require has_distinct_badges(rounds)
  require every tree in trees { rounds.any(round => keeper(tree) == round.badge) }
  require every round in rounds {
    load(round) == labor_of_all(trees.filter(tree => keeper(tree) == round.badge), shut)
  }

  claim rounds.sum(load) == labor_of_all(trees, shut)

  // Think of a table with a row for each round, and a column for each tree.
  prove every round in rounds {
    load(round)
      == trees.sum(tree => if keeper(tree) == round.badge { labor_of(tree, shut) } else { 0 })
  }

  sum_by_rows_or_columns(
    rounds,
    trees,
    (round, tree) => if keeper(tree) == round.badge { labor_of(tree, shut) } else { 0 },
    load,
    tree => labor_of(tree, shut),
  )
}

proof fn extras_are_the_difference(rounds: [Round]) {
  claim rounds.sum(round => round.extra)
    == rounds.sum(round => round.load) - rounds.sum(round => round.load - round.extra)
}
