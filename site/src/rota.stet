// The rota says who is on the staff and who has each tree. Its claims hold whatever the balancing
// proposes, since that only reaches it as a list of wishes, with a keeper for each tree.
import json { Json }
import ./care { Care, Tenure }
import ./crew { Badge, Crew, Gardener, is_away, is_deserted, is_here }
import ./park { Tap, TreeId, tree_count }

pub type Keepers = List<Badge?> where it.size == tree_count

pub type Rota { pub readonly staff: Crew, pub readonly cares: List<Care> }
  where cares.size == tree_count
  claim every care in @cares { care.is_sound(@staff) }

pub Rota is Json

pub fn Rota.new() -> Rota {
  Rota { staff: Map(), cares: List.filled(tree_count, Care {}) }
}

// Who has the tree, even with every tap shut. Go by this to move a tree, and by `Plan.keeper` to
// say who waters it.
pub fn Rota.holder(self, tree: TreeId) -> Badge? {
  // A tree is never left to someone who isn't there, nor to nobody while someone is.
  claim if result is some(badge) { is_here(@staff, badge) } else { is_deserted(@staff) }

  // Its holder is its borrower if it's on loan, and otherwise its owner.
  spec care = @cares[tree]
  claim result is none or result == if care.borrower is none { care.owner } else { care.borrower }

  @cares[tree].holder(@staff)
}

pub fn Rota.holders(self) -> Keepers { List.filled_by(tree_count, tree => @holder(tree)) }

// A gardener's own round, whether or not it's lent out.
pub fn Rota.owned_by(self, badge: Badge) -> List<TreeId> {
  park.tree_ids.filter(tree => @cares[tree].owner == badge)
}

// Every change to the staff comes through here: hours, absences, returns, arrivals and departures.
pub fn Rota.restaff(edit self, take staff: Crew, wishes: Keepers) {
  claim identical(@staff, staff)

  // Nobody who's still on the staff loses a tree or a pin. Any other tree is free for someone here.
  claim every tree in 0..tree_count {
    before = old @cares[tree]
    if before.owner is some(owner) and staff.has(owner) {
      @cares[tree].owner == owner and @cares[tree].is_pinned == before.is_pinned
    } else {
      @cares[tree] == Care { owner: crew.someone_here(staff, wishes[tree]) }
    }
  }

  // A loan stands as it is until its owner or its borrower comes or goes.
  claim every tree in 0..tree_count {
    if old @cares[tree].is_sound(staff) { @cares[tree] == old @cares[tree] }
  }

  // Otherwise the tree goes home if its owner is here, or else stays with a borrower who is.
  claim every tree in 0..tree_count {
    (before, after) = (old @cares[tree], @cares[tree])
    if not before.is_sound(staff) and before.owner is some(owner) and staff.has(owner) {
      stays = before.borrower is some(borrower) and is_here(staff, borrower)
      not after.is_lent_for_tap()
        and if is_here(staff, owner) {
          after.borrower is none
        } else {
          after.borrower == before.borrower or not stays
        }
    }
  }

  @cares = List.filled_by(tree_count, tree => @cares[tree].settled(staff, wishes[tree]))
  @staff = staff
}

// Every deal and every swap comes through here.
pub fn Rota.reshuffle(edit self, wishes: Keepers, tenure: Tenure) {
  claim identical(@staff, old @staff)

  // Pins survive, and so does the round of anyone who's away.
  claim every tree in 0..tree_count {
    (before, after) = (old @cares[tree], @cares[tree])
    is_reserved = before.is_pinned or (before.owner is some(owner) and is_away(@staff, owner))
    after.is_pinned == before.is_pinned and (after.owner == before.owner or not is_reserved)
  }

  // Only someone who's here can come by a tree.
  claim every tree in 0..tree_count {
    if @cares[tree].owner is some(owner) and is_away(@staff, owner) {
      old @cares[tree].owner == owner
    }
  }

  // An unpinned tree goes to whoever was asked for, if they're here.
  claim every tree in 0..tree_count {
    if wishes[tree] is some(taker) and is_here(@staff, taker) and not @cares[tree].is_pinned {
      @holder(tree) == taker
    }
  }

  // A tree that's handed over is lent for the taps of its tenure, or for none.
  claim every tree in 0..tree_count {
    if wishes[tree] is some(taker) and is_here(@staff, taker) {
      not @cares[tree].is_lent_for_tap()
        or (tenure is :for_taps(taps) and @cares[tree].lent_for == taps)
    } else {
      @cares[tree] == old @cares[tree]
    }
  }

  // A tree that's only lent keeps its owner.
  claim if tenure is :for_taps(_) {
    every tree in 0..tree_count { @cares[tree].owner == old @cares[tree].owner }
  }

  @cares = List.filled_by(tree_count, tree => @cares[tree].handed_to(@staff, wishes[tree], tenure))
}

pub fn Rota.end_loans_for(edit self, tap: Tap) {
  claim identical(@staff, old @staff)
  claim every tree in 0..tree_count {
    before = old @cares[tree]
    @cares[tree] == if before.lent_for.has(tap) { before.at_home() } else { before }
  }

  @cares = @cares.map(care => if care.lent_for.has(tap) { care.at_home() } else { care })
}

// A tree that's on loan is passed on with the same terms, and any other goes for good.
pub fn Rota.give(edit self, tree: TreeId, taker: Badge) {
  claim identical(@staff, old @staff)
  claim every other in 0..tree_count { other == tree or @cares[other] == old @cares[other] }

  care = @cares[tree]
  tenure: Tenure = if care.is_lent_for_tap() { :for_taps(care.lent_for) } else { :for_good }
  @cares[tree] = care.handed_to(@staff, taker, tenure)
}

// If the planter is away, whoever has the tree goes on watering it, as a loan.
pub fn Rota.pin(edit self, tree: TreeId, planter: Badge) {
  claim identical(@staff, old @staff)
  claim if @staff.has(planter) { @cares[tree].owner == planter and @cares[tree].is_pinned }
  claim every other in 0..tree_count { other == tree or @cares[other] == old @cares[other] }

  if not @staff.has(planter) { return }
  @cares[tree] = Care { owner: planter, is_pinned: true }.settled(@staff, @holder(tree))
}

pub fn Rota.unpin(edit self, tree: TreeId) {
  claim identical(@staff, old @staff)
  claim @cares[tree] == Care { ..old @cares[tree], is_pinned: false }
  claim every other in 0..tree_count { other == tree or @cares[other] == old @cares[other] }

  @cares[tree].is_pinned = false
}
