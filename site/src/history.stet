// What Undo and Redo remember, which lasts until the page is reloaded.
import extra/undo { History }
import ./season { Season }

const most_steps = 200

var seasons = History<Season>.new(max_steps: most_steps)

// Only a booking can be undone or redone from a week to come. So the kind of step that led to each
// season goes back and forth beside it.
pub type Kind = booking | other

var kinds = History<Kind>.new(max_steps: most_steps)
var last_kind = Kind.other

// The kinds of the steps that Undo and Redo would take, if there are any.
pub live next_undo: Kind? = if @kinds.can_undo() { @last_kind } else { none }
pub live next_redo: Kind? = kind_after_redo(copy @kinds, @last_kind)

// A History can't be looked into, so this redoes a copy.
fn kind_after_redo(take trial: History<Kind>, take kind: Kind) -> Kind? {
  if trial.redo(edit kind) { kind } else { none }
}

pub fn record(take before: Season, kind: Kind) {
  @seasons.record(before)
  @kinds.record(@last_kind)
  @last_kind = kind
}

// These two are given the season as it is now, and return the one to put in its place.
pub fn go_back(take now: Season) -> Season {
  @seasons.undo(edit now)
  @kinds.undo(edit @last_kind)
  now
}

pub fn go_forward(take now: Season) -> Season {
  @seasons.redo(edit now)
  @kinds.redo(edit @last_kind)
  now
}

pub fn forget() {
  @seasons.clear()
  @kinds.clear()
}
