// The whole of the summer's plan, and every change that the head gardener can make to it.
import json { Json }
import ./balance
import ./care { Care, Tenure }
import ./crew { Badge, Crew, Gardener, Hours, is_away, is_here }
import ./ledger { Ledger }
import ./park { Tap, TreeId, tree_count, tree_ids }
import ./rota { Keepers, Rota }
import ./walks

pub type Plan { pub readonly rota: Rota, pub readonly shut: List<Tap> }
  // A tree is lent only for taps that are still shut.
  // allow(slow-guard): there are fifty trees and five taps.
  claim every care in @rota.cares { care.lent_for.all(tap => @shut.has(tap)) }

pub Plan is Json

pub data Handover { tree: TreeId, taker: Badge }

pub type Change =
  | deal
  | swap(List<Handover>)
  | give(tree: TreeId, taker: Badge)
  | pin(tree: TreeId, planter: Badge)
  | unpin(TreeId)
  | set_away(badge: Badge, is_away: Bool)
  | set_hours(badge: Badge, hours: Hours)
  | rename(badge: Badge, name: Text)
  | hire(name: Text, hours: Hours)
  | dismiss(Badge)
  | set_tap(tap: Tap, is_shut: Bool)

pub fn Plan.new() -> Plan { Plan { rota: Rota(), shut: [] } }

pub fn Plan.has_water(self) -> Bool { Tap.all.any(tap => not @shut.has(tap)) }

// Who waters the tree this week. That's its holder, except that with every tap shut nobody does.
// None means that it's uncovered.
pub fn Plan.keeper(self, tree: TreeId) -> Badge? {
  claim if result is some(badge) { is_here(@rota.staff, badge) }

  spec is_anyone_here = any badge: Badge { is_here(@rota.staff, badge) }
  spec is_any_tap_working = any tap: Tap { not @shut.has(tap) }
  claim (result is not none) == (is_anyone_here and is_any_tap_working)
  claim result is none or result == @rota.holder(tree)

  // No cover outlasts its cause: with everyone back and every tap on, a tree is with its owner.
  spec is_anyone_away = any badge: Badge { is_away(@rota.staff, badge) }
  claim if @shut.is_empty() and not is_anyone_away { result == @rota.cares[tree].owner }

  if @has_water() { @rota.holder(tree) } else { none }
}

// Whose loan the map, the leaves and the index show the tree as. One that's uncovered is shown as
// just that, though its loan stands.
pub fn Plan.lender_shown(self, tree: TreeId) -> Badge? {
  spec owner = @rota.cares[tree].owner
  claim result == if @keeper(tree) is not none and @keeper(tree) != owner { owner } else { none }

  if @has_water() { @rota.cares[tree].lender() } else { none }
}

// Who would water the tree if every tap were turned on now. It's the keeper once they're all on,
// and `apply` claims that turning a tap doesn't change it.
pub fn Plan.keeper_with_taps_on(self, tree: TreeId) -> Badge? {
  claim if @shut.is_empty() { result == @keeper(tree) }

  care = @rota.cares[tree]
  if care.is_lent_for_tap() { care.owner } else { @rota.holder(tree) }
}

// An absence is no reason to take a tree from the round of someone who's here.
pub fn Plan.swaps_only_loans(self) -> Bool {
  @shut.is_empty() and Badge.all.any(badge => is_away(@rota.staff, badge))
}

pub fn Plan.can_swap(self, tree: TreeId) -> Bool {
  care = @rota.cares[tree]
  if @swaps_only_loans() { care.is_on_loan() } else { care.can_change_hands() }
}

// While a tap is shut, a swap only lends.
fn Plan.swap_tenure(self) -> Tenure {
  if @shut.is_empty() { :for_good } else { :for_taps(@shut) }
}

pub fn Plan.apply(edit self, change: Change) {
  // A pin, an absence or a return is never refused to someone on the staff.
  claim if change is :pin(tree, planter) and (old @rota.staff).has(planter) {
    @rota.cares[tree].owner == planter and @rota.cares[tree].is_pinned
  }

  claim if change is :set_away(badge, away) and (old @rota.staff).has(badge) {
    is_away(@rota.staff, badge) == away and is_here(@rota.staff, badge) != away
  }

  // Pins survive, and someone who's away still owns their round, whatever else is done.
  claim every tree in 0..tree_count {
    (before, after) = (old @rota.cares[tree], @rota.cares[tree])
    is_reserved =
      before.is_pinned or (before.owner is some(owner) and is_away(old @rota.staff, owner))
    if is_reserved and not change.overrules(tree, before) {
      after.owner == before.owner and after.is_pinned == before.is_pinned
    }
  }

  // Nobody is handed a tree while they're away, except by a pin.
  claim every tree in 0..tree_count {
    if @rota.cares[tree].owner is some(owner) and is_away(@rota.staff, owner) {
      old @rota.cares[tree].owner == owner or change == :pin(tree, owner)
    }
  }

  // An absence only lends: neither going nor coming back takes a tree from its owner.
  claim if change is :set_away(_, _) {
    every tree in 0..tree_count {
      if old @rota.cares[tree].owner is some(owner) { @rota.cares[tree].owner == owner }
    }
  }

  // When someone leaves, only the trees that they were watering change hands. What they had lent
  // for a tap stays with its borrower, and no longer waits for the tap.
  claim if change is :set_away(badge, true) {
    every tree in 0..tree_count {
      before = old @rota.cares[tree]
      kept = if before.owner == badge { Care { ..before, lent_for: [] } } else { before }
      old @rota.holder(tree) == badge or @rota.cares[tree] == kept
    }
  }

  // A tree that's lent for a tap comes home if its borrower goes away or is removed.
  claim if change is :set_away(badge, true) | :dismiss(badge) {
    every tree in 0..tree_count {
      before = old @rota.cares[tree]
      if before.is_lent_for_tap() and before.borrower == badge {
        @rota.cares[tree] == Care { owner: before.owner }
      }
    }
  }

  // When they return, all of their trees come home, and nobody else's is taken from its keeper.
  claim if change is :set_away(badge, false) {
    every tree in 0..tree_count {
      if old @rota.cares[tree].owner == badge and is_away(old @rota.staff, badge) {
        @rota.holder(tree) == badge
      } else {
        old @rota.holder(tree) is none or @rota.holder(tree) == old @rota.holder(tree)
      }
    }
  }

  // Turning a tap on moves just the trees that were lent for it, and moves them home.
  claim if change is :set_tap(tap, false) {
    every tree in 0..tree_count {
      before = old @rota.cares[tree]
      @rota.cares[tree]
        == if before.lent_for.has(tap) { Care { owner: before.owner } } else { before }
    }
  }

  // An absentee's loan lasts, whatever the taps do.
  claim if change is :set_tap(_, _) {
    every tree in 0..tree_count {
      before = old @rota.cares[tree]
      if before.owner is some(owner) and is_away(@rota.staff, owner) { @rota.cares[tree] == before }
    }
  }

  // In whatever order the taps are turned on, each tree ends with the keeper that was foretold.
  claim if change is :set_tap(_, _) {
    every tree in 0..tree_count { @keeper_with_taps_on(tree) == old @keeper_with_taps_on(tree) }
  }

  // Shutting a tap, or changing someone's hours or name, moves no tree.
  claim if change is :set_tap(_, true) | :set_hours(_, _) | :rename(_, _) {
    every tree in 0..tree_count { @rota.cares[tree] == old @rota.cares[tree] }
  }

  // A newcomer takes no tree from anyone, and has only those that had no keeper.
  claim if change is :hire(_, _) {
    every tree in 0..tree_count {
      old @rota.holder(tree) is none or @rota.cares[tree] == old @rota.cares[tree]
    }
  }

  // Someone who's removed leaves their own trees to the others, unpinned and for good. What they
  // had borrowed keeps its owner, and no other tree is touched.
  claim if change is :dismiss(badge) {
    every tree in 0..tree_count {
      (before, after) = (old @rota.cares[tree], @rota.cares[tree])
      if before.owner == badge {
        after.owner != badge and not after.is_pinned and after.borrower is none
      } else {
        before.borrower == badge or after == before
      }
    }
  }

  // A pin touches no other tree, and a pin to an absentee leaves the tree with its keeper for now.
  claim if change is :pin(chosen, planter) {
    every tree in 0..tree_count {
      if tree == chosen and @rota.staff.has(planter) {
        is_here(@rota.staff, planter) or @rota.holder(tree) == old @rota.holder(tree)
      } else {
        @rota.cares[tree] == old @rota.cares[tree]
      }
    }
  }

  // Unpinning takes out that one pin, and moves nothing.
  claim if change is :unpin(chosen) {
    every tree in 0..tree_count {
      before = old @rota.cares[tree]
      @rota.cares[tree] == if tree == chosen { Care { ..before, is_pinned: false } } else { before }
    }
  }

  // No tree is pinned unless she pins it.
  claim every tree in 0..tree_count {
    if @rota.cares[tree].is_pinned and not old @rota.cares[tree].is_pinned {
      change is :pin(chosen, _) and chosen == tree
    }
  }

  // A swap gives each tree that it names to its taker, and touches no other. It's refused only for
  // a taker who isn't here, or a tree at home if that's pinned or it's an absence with every tap
  // on.
  spec was_anyone_away = any badge: Badge { is_away(old @rota.staff, badge) }
  claim if change is :swap(handovers) {
    every tree in 0..tree_count {
      before = old @rota.cares[tree]
      is_reserved = before.is_pinned or (was_anyone_away and (old @shut).is_empty())
      can_move = not is_reserved or before.borrower is not none
      if taker_of(handovers, tree) is some(taker) and is_here(@rota.staff, taker) and can_move {
        @rota.holder(tree) == taker
      } else {
        @rota.cares[tree] == before
      }
    }
  }

  // No swap that's made while someone is away or a tap is shut changes whose round a tree is in.
  claim if change is :swap(_) and (was_anyone_away or not (old @shut).is_empty()) {
    every tree in 0..tree_count { @rota.cares[tree].owner == old @rota.cares[tree].owner }
  }

  // A tree that's swapped out of the round of someone who's here is lent for just the taps that
  // are shut. With everyone here and every tap on, it goes for good.
  claim if change is :swap(_) {
    every tree in 0..tree_count {
      after = @rota.cares[tree]
      if @rota.holder(tree) != old @rota.holder(tree)
          and after.owner is some(owner)
          and is_here(@rota.staff, owner) {
        @rota.holder(tree) == owner or (after.lent_for == @shut and not @shut.is_empty())
      }
    }
  }

  // A gift moves no other tree, and neither puts in a pin nor takes one out.
  claim if change is :give(chosen, _) {
    every tree in 0..tree_count {
      (before, after) = (old @rota.cares[tree], @rota.cares[tree])
      after.is_pinned == before.is_pinned and (tree == chosen or after == before)
    }
  }

  // The tree goes to its taker, whatever that does to the loads. It's refused only for a taker who
  // isn't here, or a pinned tree that's at home.
  claim if change is :give(tree, taker) {
    before = old @rota.cares[tree]
    if is_here(@rota.staff, taker) and (not before.is_pinned or before.borrower is not none) {
      @rota.holder(tree) == taker
    } else {
      @rota.cares[tree] == before
    }
  }

  // A tree that's at home is given for good. One that's on loan keeps its owner, and waits for the
  // same taps as before, unless it's given to that owner.
  claim if change is :give(tree, taker) {
    (before, after) = (old @rota.cares[tree], @rota.cares[tree])
    if before.borrower is none {
      after.borrower is none
    } else {
      after.owner == before.owner and (after.owner == taker or after.lent_for == before.lent_for)
    }
  }

  // A deal leaves no tree lent for a tap, unless it's dropped, and then it changes nothing.
  claim if change is :deal {
    identical(self, old self) or every care in @rota.cares { not care.is_lent_for_tap() }
  }

  // A deal never makes the widest gap from a fair share wider, unless it's still within 5%.
  claim if change is :deal { @widest_gap() <= max(5, old @widest_gap()) }

  // A tap is turned when she asks, and only then.
  claim every tap: Tap {
    if change is :set_tap(turned, is_shut) and turned == tap {
      @shut.has(tap) == is_shut
    } else {
      @shut.has(tap) == (old @shut).has(tap)
    }
  }

  // The same goes for who's on the staff, and for each one's hours, name and absence.
  claim every badge: Badge {
    @rota.staff.get(badge) == change.outcome_for(badge, old @rota.staff)
  }

  match change {
    :deal => @deal()
    :swap(handovers) => @rota.reshuffle(@takers(handovers), @swap_tenure())
    :give(tree, taker) => @rota.give(tree, taker)
    :pin(tree, planter) => @rota.pin(tree, planter)
    :unpin(tree) => @rota.unpin(tree)
    :set_tap(tap, is_shut) => {
      if not is_shut { @rota.end_loans_for(tap) }
      @shut = Tap.all.filter(other => if other == tap { is_shut } else { @shut.has(other) })
    }
    else => {
      staff = restaffed(@rota.staff, change)
      @rota.restaff(staff, @cover_for(staff))
    }
  }
}

// Whether the head gardener is asking, in so many words, to undo this tree's pin or its owner.
spec fn Change.overrules(self, tree: Int, before: Care) -> Bool {
  match self {
    :pin(chosen, _) | :unpin(chosen) => chosen == tree
    :dismiss(badge) => before.owner == badge
    else => false
  }
}

// Who these handovers give the tree to, if they name it. The last word counts.
spec fn taker_of(handovers: [Handover], tree: Int) -> Badge? {
  last = try handovers.last()
  if last.tree == tree { last.taker } else { taker_of(handovers[..handovers.size - 1], tree) }
}

// The gardener who should wear this badge once the change is made, if anyone should.
spec fn Change.outcome_for(self, badge: Badge, staff: Crew) -> Gardener? {
  match (self, staff.get(badge)) {
    (:set_hours(who, hours), some(was)) if who == badge => Gardener { ..was, hours }
    (:set_away(who, away), some(was)) if who == badge => Gardener { ..was, is_away: away }
    (:rename(who, name), some(was)) if who == badge => Gardener { ..was, name }
    (:hire(name, hours), none) if crew.spare_badge(staff) == badge => Gardener { name, hours }
    (:dismiss(who), _) if who == badge => none
    else => staff.get(badge)
  }
}

fn restaffed(take staff: Crew, change: Change) -> Crew {
  claim every badge: Badge { result.get(badge) == change.outcome_for(badge, old staff) }

  match change {
    :set_away(badge, away) => if edit staff.get(badge) is some(it) { it.is_away = away }
    :set_hours(badge, hours) => if edit staff.get(badge) is some(it) { it.hours = hours }
    :rename(badge, name) => if edit staff.get(badge) is some(it) { it.name = name }
    :hire(name, hours) => if crew.spare_badge(staff) is some(badge) {
      staff[badge] = Gardener { name, hours }
    }
    :dismiss(badge) => staff.retain((other, _) => other != badge)
    else => {}
  }

  staff
}

// With every tap shut, trees are shared out for the day when the water comes back.
fn Plan.labors_to_share(self) -> List<Int> {
  if @has_water() { walks.labors(@shut) } else { walks.labors([]) }
}

// Who should take the trees whose holders won't be here once the staff has changed.
fn Plan.cover_for(self, staff: Crew) -> Keepers {
  var holders = @rota.holders()

  // A loan for a tap ends if its borrower goes or its owner is removed, so it counts as at home.
  for tree, care in @rota.cares {
    if care.is_lent_for_tap() and (care.owner, care.borrower) is (some(owner), some(borrower)) {
      if not is_here(staff, borrower) or not staff.has(owner) { holders[tree] = owner }
    }
  }

  left = tree_ids.filter(tree => not (holders[tree] is some(badge) and is_here(staff, badge)))
  balance.share_out(staff, @labors_to_share(), holders, left)
}

// People's own rounds are dealt first, as if there were no loans, so that they're still even with
// each other when the loans have gone home.
fn Plan.deal(edit self) {
  var dealt = copy self

  // A deal is for good, so it starts by giving the trees that are lent for a tap to their
  // borrowers.
  dealt.rota.reshuffle(@rota.holders(), :for_good)
  dealt.rota.reshuffle(dealt.even_rounds(), :for_good)
  dealt.rota.reshuffle(dealt.even_loans(), :for_good)

  // The two searches can each do their best, and still fall short of the plan as it stands.
  if dealt.widest_gap() <= max(ledger.tolerance, @widest_gap()) { self = dealt }
}

fn Plan.widest_gap(self) -> Int { Ledger(self).widest_gap() }

// With one round left out, the search often finds another way to divide the rest. An absence is no
// reason for that upheaval, so rounds that would stand with everyone here are left as they are.
fn Plan.even_rounds(self) -> Keepers {
  var everyone = copy @rota.staff
  for _, edit gardener in everyone { gardener.is_away = false }

  rounds = @rounds_among(everyone)
  if rounds == @rota.cares.map(it => it.owner) { return @rota.holders() }
  if everyone == @rota.staff { rounds } else { @rounds_among(@rota.staff) }
}

// Shares out the trees that belong to whoever is here on this staff.
fn Plan.rounds_among(self, staff: Crew) -> Keepers {
  cares = @rota.cares
  at_home =
    cares.map(it => if it.owner is some(owner) and is_here(staff, owner) { it.owner } else { none })
  free = tree_ids.filter(tree => at_home[tree] is not none and not cares[tree].is_pinned)
  balance.share_out(staff, @labors_to_share(), at_home, free)
}

fn Plan.even_loans(self) -> Keepers {
  lent = tree_ids.filter(tree => @rota.cares[tree].is_on_loan())
  balance.share_out(@rota.staff, @labors_to_share(), @rota.holders(), lent)
}

// Who each tree is handed to, if it's named and may be swapped.
fn Plan.takers(self, handovers: [Handover]) -> Keepers {
  claim every tree in 0..tree_count {
    result[tree] == if @can_swap(tree) { taker_of(handovers, tree) } else { none }
  }

  var takers: Keepers = List.filled(tree_count, none)
  for handover in handovers {
    if @can_swap(handover.tree) { takers[handover.tree] = handover.taker }
  }

  takers
}
