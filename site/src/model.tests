// A plain model of the owner's rules for loans, which shares no code with the plan's own.
import random
import ./crew { Badge }
import ./example
import ./park { Tap, TreeId, tree_ids }
import ./plan { Change, Handover, Plan }

type Loan = at_home | for_absence(borrower: Badge) | for_taps(borrower: Badge, taps: List<Tap>)

data Tree { owner: Badge, is_pinned: Bool = false, loan: Loan = :at_home }

fn Tree.keeper(self) -> Badge {
  match @loan {
    :at_home => @owner
    :for_absence(borrower) | :for_taps(borrower, _) => borrower
  }
}

data Troubles { away: List<Badge> = [], shut: List<Tap> = [] }

fn Tree.swap(edit self, taker: Badge, troubles: Troubles) {
  if troubles.away.has(taker) { return }
  if @loan is :for_absence(_) {
    @loan = :for_absence(taker)
  } else if @is_pinned or taker == @owner {
    @loan = :at_home
  } else if not troubles.shut.is_empty() {
    @loan = :for_taps(taker, troubles.shut)
  } else if troubles.away.is_empty() {
    @owner = taker
  }
}

fn Tree.give(edit self, taker: Badge, troubles: Troubles) {
  if troubles.away.has(taker) { return }
  match copy @loan {
    :at_home => if not @is_pinned { @owner = taker }
    :for_absence(_) => @loan = :for_absence(taker)
    :for_taps(_, taps) => @loan = if taker == @owner { :at_home } else { :for_taps(taker, taps) }
  }
}

// Where the rules leave a choice to the search, `chosen` is the keeper that it picked.
fn Tree.follow(edit self, id: TreeId, change: Change, troubles: Troubles, chosen: Badge) {
  match change {
    :swap([handover]) if handover.tree == id => @swap(handover.taker, troubles)
    :give(tree, taker) if tree == id => @give(taker, troubles)
    :set_tap(tap, false) => if @loan is :for_taps(_, taps) and taps.has(tap) { @loan = :at_home }
    :set_away(badge, false) if badge == @owner => if @loan is :for_absence(_) { @loan = :at_home }
    :set_away(badge, true) if badge == @owner => {
      @loan = :for_absence(if @loan is :at_home { chosen } else { @keeper() })
    }
    :dismiss(badge) if badge == @owner => self = Tree { owner: chosen }
    :set_away(badge, true) | :dismiss(badge) if badge == @keeper() => {
      @loan = if @loan is :for_absence(_) { :for_absence(chosen) } else { :at_home }
    }
    :pin(tree, owner) if tree == id => {
      loan: Loan = if troubles.away.has(owner) { :for_absence(@keeper()) } else { :at_home }
      self = Tree { owner, is_pinned: true, loan }
    }
    :unpin(tree) if tree == id => @is_pinned = false
    else => {}
  }
}

// Only six trees and three taps are named, so that the changes often meet. The first gardener
// never leaves, so that every tree has a keeper.
fn drawn_change(summer: Plan, edit rng: random.Rng) -> Change {
  team = summer.rota.staff.keys()
  badge = team[rng.below(team.size)]
  tree = tree_ids[[0, 3, 8, 24, 26, 40][rng.below(6)]]
  match rng.below(48) {
    0 if badge != team[0] => :dismiss(badge)
    1..=10 if badge != team[0] => :set_away(badge, rng.below(3) == 0)
    11..=20 => :set_tap(Tap.all[rng.below(3)], rng.below(5) < 2)
    21..=22 => :pin(tree, badge)
    23..=25 => :unpin(tree)
    26..=33 => :give(tree, badge)
    else => :swap([Handover { tree, taker: badge }])
  }
}

test "whatever she does between deals, each tree is where the rules say" (seed: u32) {
  set_time_limit(120s)
  var rng = random.new(seed)
  var summer = copy example.plan
  var model = summer.rota.cares.map(care => {
    Tree { owner: care.owner else panic("uncovered"), is_pinned: care.is_pinned }
  })

  for _ in 0..72 {
    change = drawn_change(summer, edit rng)
    away = Badge.all.filter(badge => summer.rota.staff.get(badge)?.is_away == true)
    troubles = Troubles { away, shut: summer.shut }
    summer.apply(change)
    for id in tree_ids {
      keeper = summer.keeper(id) else panic("uncovered")
      care = summer.rota.cares[id]
      model[id].follow(id, change, troubles, keeper)
      expect keeper == model[id].keeper()
      expect care.owner == model[id].owner and care.is_pinned == model[id].is_pinned
    }
  }
}
