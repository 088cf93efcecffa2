// What `Plan.apply` claims, by subject. These read a tree's borrower for themselves, so that a slip
// in the code's own test for a loan wouldn't be shared.
part of plan

spec fn is_anyone_away(staff: Crew) -> Bool {
  any badge: Badge { is_away(staff, badge) }
}

// Pins

// A pin is never refused to someone on the staff.
spec fn pin_is_never_refused(before: Plan, change: Change, after: Plan) -> Bool {
  if change is :pin(tree, planter) and before.rota.staff.has(planter) {
    after.rota.cares[tree].owner == planter and after.rota.cares[tree].is_pinned
  }
}

// Pins survive, and someone who's away still owns their round, whatever else is done.
spec fn pins_and_absent_rounds_survive(before: Plan, change: Change, after: Plan) -> Bool {
  every tree in 0..tree_count {
    (was, now) = (before.rota.cares[tree], after.rota.cares[tree])
    is_reserved = was.is_pinned or (was.owner is some(owner) and is_away(before.rota.staff, owner))
    if is_reserved and not change.overrules(tree, was) {
      now.owner == was.owner and now.is_pinned == was.is_pinned
    }
  }
}

// Whether the head gardener is asking, in so many words, to undo this tree's pin or its owner.
spec fn Change.overrules(self, tree: Int, before: Care) -> Bool {
  match self {
    :pin(chosen, _) | :unpin(chosen) => chosen == tree
    :dismiss(badge) => before.owner == badge
    else => false
  }
}

// No tree is pinned unless she pins it.
spec fn only_she_pins(before: Plan, change: Change, after: Plan) -> Bool {
  every tree in 0..tree_count {
    if after.rota.cares[tree].is_pinned and not before.rota.cares[tree].is_pinned {
      change is :pin(chosen, _) and chosen == tree
    }
  }
}

// A pin touches no other tree, and a pin to an absentee leaves the tree with its holder for now.
spec fn pin_touches_one_tree(before: Plan, change: Change, after: Plan) -> Bool {
  if change is :pin(chosen, planter) {
    every tree in 0..tree_count {
      if tree == chosen and after.rota.staff.has(planter) {
        is_here(after.rota.staff, planter) or after.rota.holder(tree) == before.rota.holder(tree)
      } else {
        after.rota.cares[tree] == before.rota.cares[tree]
      }
    }
  }
}

// Unpinning takes out that one pin, and moves nothing.
spec fn unpin_moves_nothing(before: Plan, change: Change, after: Plan) -> Bool {
  if change is :unpin(chosen) {
    every tree in 0..tree_count {
      (was, now) = (before.rota.cares[tree], after.rota.cares[tree])
      now == if tree == chosen { Care { ..was, is_pinned: false } } else { was }
    }
  }
}

// Absences

// An absence or a return is never refused to someone on the staff.
spec fn absence_is_never_refused(before: Plan, change: Change, after: Plan) -> Bool {
  if change is :set_away(badge, away) and before.rota.staff.has(badge) {
    is_away(after.rota.staff, badge) == away and is_here(after.rota.staff, badge) != away
  }
}

// An absence only lends: neither going nor coming back takes a tree from its owner.
spec fn absence_only_lends(before: Plan, change: Change, after: Plan) -> Bool {
  if change is :set_away(_, _) {
    every tree in 0..tree_count {
      if before.rota.cares[tree].owner is some(owner) { after.rota.cares[tree].owner == owner }
    }
  }
}

// Nobody is handed a tree while they're away, except by a pin.
spec fn absentee_gets_only_pins(before: Plan, change: Change, after: Plan) -> Bool {
  every tree in 0..tree_count {
    if after.rota.cares[tree].owner is some(owner) and is_away(after.rota.staff, owner) {
      before.rota.cares[tree].owner == owner or change == :pin(tree, owner)
    }
  }
}

// When someone leaves, only the trees that they were watering change hands. What they had lent
// for a tap stays with its borrower, and no longer waits for the tap.
spec fn leaving_moves_only_their_trees(before: Plan, change: Change, after: Plan) -> Bool {
  if change is :set_away(badge, true) {
    every tree in 0..tree_count {
      (was, now) = (before.rota.cares[tree], after.rota.cares[tree])
      kept = if was.owner == badge { Care { ..was, lent_for: [] } } else { was }
      before.rota.holder(tree) == badge or now == kept
    }
  }
}

// When they return, all of their trees come home, and nobody else's is taken from its holder.
spec fn return_brings_all_home(before: Plan, change: Change, after: Plan) -> Bool {
  if change is :set_away(badge, false) {
    every tree in 0..tree_count {
      if before.rota.cares[tree].owner == badge and is_away(before.rota.staff, badge) {
        after.rota.holder(tree) == badge
      } else {
        before.rota.holder(tree) is none or after.rota.holder(tree) == before.rota.holder(tree)
      }
    }
  }
}

// Taps

// A tap is turned when she asks, and only then.
spec fn taps_are_as_asked(before: Plan, change: Change, after: Plan) -> Bool {
  every tap: Tap {
    if change is :set_tap(turned, is_shut) and turned == tap {
      after.shut.has(tap) == is_shut
    } else {
      after.shut.has(tap) == before.shut.has(tap)
    }
  }
}

// Turning a tap on moves just the trees that were lent for it, and moves them home. An absentee's
// loan is never one of those.
spec fn tap_on_ends_its_loans(before: Plan, change: Change, after: Plan) -> Bool {
  if change is :set_tap(tap, false) {
    every tree in 0..tree_count {
      (was, now) = (before.rota.cares[tree], after.rota.cares[tree])
      now == if was.lent_for.has(tap) { Care { owner: was.owner } } else { was }
    }
  }
}

// A tree that's lent for a tap comes home if its borrower goes away or is removed.
spec fn tap_loans_end_with_borrower(before: Plan, change: Change, after: Plan) -> Bool {
  if change is :set_away(badge, true) | :dismiss(badge) {
    every tree in 0..tree_count {
      (was, now) = (before.rota.cares[tree], after.rota.cares[tree])
      if was.is_lent_for_tap() and was.borrower == badge { now == Care { owner: was.owner } }
    }
  }
}

// In whatever order the taps are turned on, each tree ends with the keeper that was foretold.
spec fn keepers_with_taps_on_stand(before: Plan, change: Change, after: Plan) -> Bool {
  if change is :set_tap(_, _) {
    every tree in 0..tree_count {
      after.keeper_with_taps_on(tree) == before.keeper_with_taps_on(tree)
    }
  }
}

// The staff

// The staff, and each one's hours, name and absence, change when she asks, and only then.
spec fn staff_is_as_asked(before: Plan, change: Change, after: Plan) -> Bool {
  every badge: Badge {
    after.rota.staff.get(badge) == change.outcome_for(badge, before.rota.staff)
  }
}

// The gardener who should wear this badge once the change is made, if anyone should.
spec fn Change.outcome_for(self, badge: Badge, staff: Crew) -> Gardener? {
  match (self, staff.get(badge)) {
    (:set_hours(who, hours), some(was)) if who == badge => Gardener { ..was, hours }
    (:set_away(who, away), some(was)) if who == badge => Gardener { ..was, is_away: away }
    (:rename(who, name), some(was)) if who == badge => Gardener { ..was, name }
    (:hire(name, hours), none) if crew.spare_badge(staff) == badge => Gardener { name, hours }
    (:dismiss(who), _) if who == badge => none
    else => staff.get(badge)
  }
}

// A newcomer takes no tree from anyone, and has only those that had no holder.
spec fn newcomer_takes_nothing(before: Plan, change: Change, after: Plan) -> Bool {
  if change is :hire(_, _) {
    every tree in 0..tree_count {
      before.rota.holder(tree) is none or after.rota.cares[tree] == before.rota.cares[tree]
    }
  }
}

// Someone who's removed leaves their own trees to the others, unpinned and for good. What they
// had borrowed keeps its owner, and no other tree is touched.
spec fn removal_moves_only_their_trees(before: Plan, change: Change, after: Plan) -> Bool {
  if change is :dismiss(badge) {
    every tree in 0..tree_count {
      (was, now) = (before.rota.cares[tree], after.rota.cares[tree])
      if was.owner == badge {
        now.owner != badge and not now.is_pinned and now.borrower is none
      } else {
        was.borrower == badge or now == was
      }
    }
  }
}

// Shutting a tap, or changing someone's hours or name, moves no tree.
spec fn shutting_or_details_move_nothing(before: Plan, change: Change, after: Plan) -> Bool {
  if change is :set_tap(_, true) | :set_hours(_, _) | :rename(_, _) {
    every tree in 0..tree_count { after.rota.cares[tree] == before.rota.cares[tree] }
  }
}

// Swaps

// A swap gives each tree that it names to its taker, and touches no other. It's refused only for
// a taker who isn't here, or a tree at home if that's pinned or it's an absence with every tap
// on.
spec fn swap_moves_what_it_names(before: Plan, change: Change, after: Plan) -> Bool {
  if change is :swap(handovers) {
    every tree in 0..tree_count {
      (was, now) = (before.rota.cares[tree], after.rota.cares[tree])
      is_reserved = was.is_pinned or (is_anyone_away(before.rota.staff) and before.shut.is_empty())
      can_move = not is_reserved or was.borrower is not none
      if taker_of(handovers, tree) is some(taker)
          and is_here(after.rota.staff, taker)
          and can_move {
        after.rota.holder(tree) == taker
      } else {
        now == was
      }
    }
  }
}

// Who these handovers give the tree to, if they name it. The last word counts.
spec fn taker_of(handovers: [Handover], tree: Int) -> Badge? {
  last = try handovers.last()
  if last.tree == tree { last.taker } else { taker_of(handovers[..handovers.size - 1], tree) }
}

// No swap that's made while someone is away or a tap is shut changes whose round a tree is in.
spec fn swap_for_cover_keeps_owners(before: Plan, change: Change, after: Plan) -> Bool {
  if change is :swap(_) and (is_anyone_away(before.rota.staff) or not before.shut.is_empty()) {
    every tree in 0..tree_count {
      after.rota.cares[tree].owner == before.rota.cares[tree].owner
    }
  }
}

// A tree that's swapped out of the round of someone who's here is lent for just the taps that
// are shut. With everyone here and every tap on, it goes for good.
spec fn swap_lends_for_shut_taps(before: Plan, change: Change, after: Plan) -> Bool {
  if change is :swap(_) {
    every tree in 0..tree_count {
      if after.rota.holder(tree) != before.rota.holder(tree)
          and after.rota.cares[tree].owner is some(owner)
          and is_here(after.rota.staff, owner) {
        after.rota.holder(tree) == owner
          or (after.rota.cares[tree].lent_for == after.shut and not after.shut.is_empty())
      }
    }
  }
}

// Gifts

// A gift moves no other tree, and neither puts in a pin nor takes one out.
spec fn gift_touches_one_tree(before: Plan, change: Change, after: Plan) -> Bool {
  if change is :give(chosen, _) {
    every tree in 0..tree_count {
      (was, now) = (before.rota.cares[tree], after.rota.cares[tree])
      now.is_pinned == was.is_pinned and (tree == chosen or now == was)
    }
  }
}

// The tree goes to its taker, whatever that does to the loads. It's refused only for a taker who
// isn't here, or a pinned tree that's at home.
spec fn gift_reaches_taker(before: Plan, change: Change, after: Plan) -> Bool {
  if change is :give(tree, taker) {
    (was, now) = (before.rota.cares[tree], after.rota.cares[tree])
    if is_here(after.rota.staff, taker) and (not was.is_pinned or was.borrower is not none) {
      after.rota.holder(tree) == taker
    } else {
      now == was
    }
  }
}

// A tree that's at home is given for good. One that's on loan keeps its owner, and waits for the
// same taps as before, unless it's given to that owner.
spec fn gift_keeps_its_terms(before: Plan, change: Change, after: Plan) -> Bool {
  if change is :give(tree, taker) {
    (was, now) = (before.rota.cares[tree], after.rota.cares[tree])
    if was.borrower is none {
      now.borrower is none
    } else {
      now.owner == was.owner and (now.owner == taker or now.lent_for == was.lent_for)
    }
  }
}

// Deals

// A deal leaves no tree lent for a tap, unless it's dropped, and then it changes nothing.
spec fn deal_leaves_no_tap_loans(before: Plan, change: Change, after: Plan) -> Bool {
  if change is :deal {
    identical(after, before) or every care in after.rota.cares { not care.is_lent_for_tap() }
  }
}

// A deal never makes the widest gap from a fair share wider, unless it's still within 5%.
spec fn deal_widens_no_gap(before: Plan, change: Change, after: Plan) -> Bool {
  if change is :deal { after.widest_gap() <= max(5, before.widest_gap()) }
}
