// The whole of the summer's plan, and every change that the head gardener can make to it.
import json { Json }
import ./balance
import ./care { Care, Tenure }
import ./crew { Badge, Crew, Gardener, Hours, is_away, is_here }
import ./ledger { Ledger }
import ./park { Tap, TreeId, tree_count, tree_ids }
import ./rota { Keepers, Rota }
import ./walks

part plan_claims

pub type Plan { pub readonly rota: Rota, pub readonly shut: List<Tap> }
  // A tree is lent only for taps that are still shut.
  // allow(slow-guard): there are fifty trees and five taps.
  claim every care in @rota.cares { care.lent_for.all(tap => @shut.has(tap)) }

pub Plan is Json

pub data Handover { tree: TreeId, taker: Badge }

pub type Change =
  | deal
  | swap(List<Handover>)
  | give(tree: TreeId, taker: Badge)
  | pin(tree: TreeId, planter: Badge)
  | unpin(TreeId)
  | set_away(badge: Badge, is_away: Bool)
  | set_hours(badge: Badge, hours: Hours)
  | rename(badge: Badge, name: Text)
  | hire(name: Text, hours: Hours)
  | dismiss(Badge)
  | set_tap(tap: Tap, is_shut: Bool)

pub fn Plan.new() -> Plan { Plan { rota: Rota(), shut: [] } }

pub fn Plan.has_water(self) -> Bool { Tap.all.any(tap => not @shut.has(tap)) }

// Who waters the tree this week. That's its holder, except that with every tap shut nobody does.
// None means that it's uncovered.
pub fn Plan.keeper(self, tree: TreeId) -> Badge? {
  claim if result is some(badge) { is_here(@rota.staff, badge) }

  spec is_anyone_here = any badge: Badge { is_here(@rota.staff, badge) }
  spec is_any_tap_working = any tap: Tap { not @shut.has(tap) }
  claim (result is not none) == (is_anyone_here and is_any_tap_working)
  claim result is none or result == @rota.holder(tree)

  // No cover outlasts its cause: with everyone back and every tap on, a tree is with its owner.
  spec is_anyone_away = any badge: Badge { is_away(@rota.staff, badge) }
  claim if @shut.is_empty() and not is_anyone_away { result == @rota.cares[tree].owner }

  if @has_water() { @rota.holder(tree) } else { none }
}

// Whose loan the map, the leaves and the index show the tree as. One that's uncovered is shown as
// just that, though its loan stands.
pub fn Plan.lender_shown(self, tree: TreeId) -> Badge? {
  spec owner = @rota.cares[tree].owner
  claim result == if @keeper(tree) is not none and @keeper(tree) != owner { owner } else { none }

  if @has_water() { @rota.cares[tree].lender() } else { none }
}

// Who would water the tree if every tap were turned on now. It's the keeper once they're all on,
// and `apply` claims that turning a tap doesn't change it.
pub fn Plan.keeper_with_taps_on(self, tree: TreeId) -> Badge? {
  claim if @shut.is_empty() { result == @keeper(tree) }

  care = @rota.cares[tree]
  if care.is_lent_for_tap() { care.owner } else { @rota.holder(tree) }
}

// An absence is no reason to take a tree from the round of someone who's here.
pub fn Plan.swaps_only_loans(self) -> Bool {
  @shut.is_empty() and Badge.all.any(badge => is_away(@rota.staff, badge))
}

pub fn Plan.can_swap(self, tree: TreeId) -> Bool {
  care = @rota.cares[tree]
  if @swaps_only_loans() { care.is_on_loan() } else { care.can_change_hands() }
}

// While a tap is shut, a swap only lends.
fn Plan.swap_tenure(self) -> Tenure {
  if @shut.is_empty() { :for_good } else { :for_taps(@shut) }
}

pub fn Plan.apply(edit self, change: Change) {
  // Each of these is spelled out in plan_claims.stet.

  // Pins
  claim pin_is_never_refused(old self, change, self)
  claim pins_and_absent_rounds_survive(old self, change, self)
  claim only_she_pins(old self, change, self)
  claim pin_touches_one_tree(old self, change, self)
  claim unpin_moves_nothing(old self, change, self)

  // Absences
  claim absence_is_never_refused(old self, change, self)
  claim absence_only_lends(old self, change, self)
  claim absentee_gets_only_pins(old self, change, self)
  claim leaving_moves_only_their_trees(old self, change, self)
  claim return_brings_all_home(old self, change, self)

  // Taps
  claim taps_are_as_asked(old self, change, self)
  claim tap_on_ends_its_loans(old self, change, self)
  claim tap_loans_end_with_borrower(old self, change, self)
  claim keepers_with_taps_on_stand(old self, change, self)

  // The staff
  claim staff_is_as_asked(old self, change, self)
  claim newcomer_takes_nothing(old self, change, self)
  claim removal_moves_only_their_trees(old self, change, self)
  claim shutting_or_details_move_nothing(old self, change, self)

  // Swaps
  claim swap_moves_what_it_names(old self, change, self)
  claim swap_for_cover_keeps_owners(old self, change, self)
  claim swap_lends_for_shut_taps(old self, change, self)

  // Gifts
  claim gift_touches_one_tree(old self, change, self)
  claim gift_reaches_taker(old self, change, self)
  claim gift_keeps_its_terms(old self, change, self)

  // Deals
  claim deal_leaves_no_tap_loans(old self, change, self)
  claim deal_widens_no_gap(old self, change, self)

  match change {
    :deal => @deal()
    :swap(handovers) => @swap(handovers)
    :give(tree, taker) => @rota.give(tree, taker)
    :pin(tree, planter) => @rota.pin(tree, planter)
    :unpin(tree) => @rota.unpin(tree)
    :set_tap(tap, is_shut) => {
      if not is_shut { @rota.end_loans_for(tap) }
      @shut = Tap.all.filter(other => if other == tap { is_shut } else { @shut.has(other) })
    }
    else => {
      staff = restaffed(@rota.staff, change)
      @rota.restaff(staff, @cover_for(staff))
    }
  }
}

fn restaffed(take staff: Crew, change: Change) -> Crew {
  claim every badge: Badge { result.get(badge) == change.outcome_for(badge, old staff) }

  match change {
    :set_away(badge, away) => if edit staff.get(badge) is some(it) { it.is_away = away }
    :set_hours(badge, hours) => if edit staff.get(badge) is some(it) { it.hours = hours }
    :rename(badge, name) => if edit staff.get(badge) is some(it) { it.name = name }
    :hire(name, hours) => if crew.spare_badge(staff) is some(badge) {
      staff[badge] = Gardener { name, hours }
    }
    :dismiss(badge) => staff.retain((other, _) => other != badge)
    else => {}
  }

  staff
}

// With every tap shut, trees are shared out for the day when the water comes back.
fn Plan.labors_to_share(self) -> List<Int> {
  if @has_water() { walks.labors(@shut) } else { walks.labors([]) }
}

// Who should take the trees whose holders won't be here once the staff has changed.
fn Plan.cover_for(self, staff: Crew) -> Keepers {
  var holders = @rota.holders()

  // A loan for a tap ends if its borrower goes or its owner is removed, so it counts as at home.
  for tree, care in @rota.cares {
    if care.is_lent_for_tap() and (care.owner, care.borrower) is (some(owner), some(borrower)) {
      if not is_here(staff, borrower) or not staff.has(owner) { holders[tree] = owner }
    }
  }

  left = tree_ids.filter(tree => not (holders[tree] is some(badge) and is_here(staff, badge)))
  balance.share_out(staff, @labors_to_share(), holders, left)
}

fn Plan.swap(edit self, handovers: [Handover]) {
  claim swap_for_cover_keeps_owners(old self, :swap(handovers), self)

  takers = @takers(handovers)

  // During an absence with every tap on, only absentees' trees are handed over.
  prove if @shut.is_empty() and is_anyone_away(@rota.staff) {
    every tree in 0..tree_count {
      takers[tree] is none
        or (@rota.cares[tree].owner is some(owner) and is_away(@rota.staff, owner))
    }
  }

  @rota.reshuffle(takers, @swap_tenure())
}

// People's own rounds are dealt first, as if there were no loans, so that they're still even with
// each other when the loans have gone home.
fn Plan.deal(edit self) {
  claim deal_leaves_no_tap_loans(old self, :deal, self)

  var dealt = copy self

  // A deal is for good, so it starts by giving the trees that are lent for a tap to their
  // borrowers.
  dealt.rota.reshuffle(@rota.holders(), :for_good)
  prove every tree in 0..tree_count { not dealt.rota.cares[tree].is_lent_for_tap() }
  dealt.rota.reshuffle(dealt.even_rounds(), :for_good)
  dealt.rota.reshuffle(dealt.even_loans(), :for_good)

  // The two searches can each do their best, and still fall short of the plan as it stands.
  if dealt.widest_gap() <= max(ledger.tolerance, @widest_gap()) { self = dealt }
}

fn Plan.widest_gap(self) -> Int { Ledger(self).widest_gap() }

// With one round left out, the search often finds another way to divide the rest. An absence is no
// reason for that upheaval, so rounds that would stand with everyone here are left as they are.
fn Plan.even_rounds(self) -> Keepers {
  var everyone = copy @rota.staff
  for _, edit gardener in everyone { gardener.is_away = false }

  rounds = @rounds_among(everyone)
  if rounds == @rota.cares.map(it => it.owner) { return @rota.holders() }
  if everyone == @rota.staff { rounds } else { @rounds_among(@rota.staff) }
}

// Shares out the trees that belong to whoever is here on this staff.
fn Plan.rounds_among(self, staff: Crew) -> Keepers {
  cares = @rota.cares
  at_home =
    cares.map(it => if it.owner is some(owner) and is_here(staff, owner) { it.owner } else { none })
  free = tree_ids.filter(tree => at_home[tree] is not none and not cares[tree].is_pinned)
  balance.share_out(staff, @labors_to_share(), at_home, free)
}

fn Plan.even_loans(self) -> Keepers {
  lent = tree_ids.filter(tree => @rota.cares[tree].is_on_loan())
  balance.share_out(@rota.staff, @labors_to_share(), @rota.holders(), lent)
}

// Who each tree is handed to, if it's named and may be swapped.
fn Plan.takers(self, handovers: [Handover]) -> Keepers {
  claim every tree in 0..tree_count {
    result[tree] == if @can_swap(tree) { taker_of(handovers, tree) } else { none }
  }

  var takers: Keepers = List.filled(tree_count, none)
  for handover in handovers {
    if @can_swap(handover.tree) { takers[handover.tree] = handover.taker }
  }

  takers
}
