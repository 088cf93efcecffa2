// Who looks after one tree.
import json { Json }
import ./crew { Badge, Crew, is_away, is_deserted, is_here, someone_here }
import ./park { Tap }

// The owner is the gardener whose round the tree belongs to, and a pin holds it there. Lending a
// tree leaves both as they are, which is how it finds its way home.
pub data Care {
  owner: Badge? = none,
  is_pinned: Bool = false,
  borrower: Badge? = none,
  // The taps that were shut when it was last swapped, any of which ends the loan by being turned
  // on. An absentee's loan has none, since it lasts until their return.
  lent_for: List<Tap> = [],
}

pub Care is Json

// A loan stands even while every tap is shut, and nobody is watering the tree.
pub fn Care.is_on_loan(self) -> Bool { @borrower is not none }

// The owner of a tree that's on loan.
pub fn Care.lender(self) -> Badge? {
  if @is_on_loan() { @owner } else { none }
}

pub fn Care.is_lent_for_tap(self) -> Bool { not @lent_for.is_empty() }

pub fn Care.at_home(self) -> Care { Care { ..self, borrower: none, lent_for: [] } }

// The one gardener who has the tree for now, whether or not there's any water to carry to it.
pub fn Care.holder(self, staff: Crew) -> Badge? {
  if @borrower is none and @owner is some(owner) and is_here(staff, owner) { return owner }
  @borrower
}

// This isn't a spec function, since it also has to run, to refuse a damaged save.
pub fn Care.is_sound(self, staff: Crew) -> Bool {
  has_real_owner = if @owner is some(owner) { staff.has(owner) } else { not @is_pinned }

  // A tree is lent only for a tap or an absence, and only to someone else who's here.
  is_fairly_lent = if @borrower is some(borrower) {
    owner = @owner else return false
    has_cause = if @is_lent_for_tap() {
      is_here(staff, owner) and not @is_pinned
    } else {
      is_away(staff, owner)
    }

    has_cause and borrower != owner and is_here(staff, borrower)
  } else {
    not @is_lent_for_tap()
  }

  has_real_owner and is_fairly_lent and (@holder(staff) is not none or is_deserted(staff))
}

// The tree's care after someone has come or gone. It changes as little as it can, and if it needs
// a new holder, `wish` says who that should be.
pub fn Care.settled(self, staff: Crew, wish: Badge?) -> Care {
  claim result.is_sound(staff)
  claim if @is_sound(staff) { result == self }

  if @is_sound(staff) { return self }
  match @owner {
    some(owner) if is_here(staff, owner) => @at_home()
    some(owner) if is_away(staff, owner) => {
      stays = @borrower is some(borrower) and is_here(staff, borrower)
      Care { ..@at_home(), borrower: if stays { @borrower } else { someone_here(staff, wish) } }
    }
    else => Care { owner: someone_here(staff, wish) }
  }
}

// A pin holds a tree to its owner, and not to whoever has borrowed it.
pub fn Care.can_change_hands(self) -> Bool { not @is_pinned or @is_on_loan() }

pub type SomeTaps = List<Tap> where it.size > 0

// How long a tree is handed over for. A loan for taps lasts until any one of them is turned on.
pub type Tenure = for_good | for_taps(SomeTaps)

// Passes the tree on, if the rules allow. For an absentee's tree, only the loan moves, whatever the
// tenure. A tree that's handed to its owner is home.
pub fn Care.handed_to(self, staff: Crew, wish: Badge?, tenure: Tenure) -> Care {
  taker = wish else return self
  if not is_here(staff, taker) or not @can_change_hands() { return self }
  if @owner is some(owner) and is_away(staff, owner) { return Care { ..self, borrower: taker } }
  match tenure {
    :for_taps(taps) if @owner != taker => Care { ..self, borrower: taker, lent_for: taps }
    else => Care { owner: taker }
  }
}
