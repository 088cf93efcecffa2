// Who looks after one tree.
import json { Json }
import ./crew { Badge, Crew, is_away, is_deserted, is_here, someone_here }

// The owner is the gardener whose round the tree belongs to, and a pin holds it there. Lending a
// tree leaves both as they are, which is how it finds its way home.
pub data Care { owner: Badge? = none, is_pinned: Bool = false, borrower: Badge? = none }
pub Care is Json

// The one gardener who has the tree for now.
pub fn Care.keeper(self, staff: Crew) -> Badge? {
  if @owner is some(owner) and is_here(staff, owner) { owner } else { @borrower }
}

// This isn't a spec function, since it also has to run, to refuse a damaged save.
pub fn Care.is_sound(self, staff: Crew) -> Bool {
  has_real_owner = if @owner is some(owner) { staff.has(owner) } else { not @is_pinned }

  // A tree is lent only by someone who's away, and only to someone who's here.
  is_fairly_lent = if @borrower is some(borrower) {
    is_here(staff, borrower) and @owner is some(owner) and is_away(staff, owner)
  } else {
    true
  }

  has_real_owner and is_fairly_lent and (@keeper(staff) is not none or is_deserted(staff))
}

// The tree's care after someone has come or gone. It changes as little as it can, and if it needs
// a new keeper, `wish` says who that should be.
pub fn Care.settled(self, staff: Crew, wish: Badge?) -> Care {
  claim result.is_sound(staff)
  claim if @is_sound(staff) { result == self }

  match @owner {
    some(owner) if is_here(staff, owner) => Care { ..self, borrower: none }
    some(owner) if is_away(staff, owner) => {
      if @borrower is some(borrower) and is_here(staff, borrower) { return self }
      Care { ..self, borrower: someone_here(staff, wish) }
    }
    else => Care { owner: someone_here(staff, wish) }
  }
}

// A pin holds a tree to its owner, and not to whoever has borrowed it.
pub fn Care.can_change_hands(self) -> Bool { not @is_pinned or @borrower is not none }

// Passes the tree on, if the rules allow. For a tree that's on loan, only the loan moves.
pub fn Care.handed_to(self, staff: Crew, wish: Badge?) -> Care {
  taker = wish else return self
  if not is_here(staff, taker) or not @can_change_hands() { return self }
  if @borrower is none { Care { owner: taker } } else { Care { ..self, borrower: taker } }
}
