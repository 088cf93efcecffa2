// The page's state: the plan, which is saved in the browser, and what follows from it.
import storage
import extra/undo { History }
import widgets/toasts
import ./ledger { Ledger }
import ./news
import ./plan { Change, Plan }
import ./swaps
import ./walks

var history = History<Plan>.new(max_steps: 200)

// Undo forgets its steps when another tab saves, or it would erase that tab's work.
live saved = storage.slot("summer", plan.example, on.outside_change: @history.clear())

pub live summer = @saved.value
pub live figures = Ledger(@summer)
pub live labors = walks.labors(@summer.shut)
pub live suggestions = swaps.suggest(@summer)
pub live is_save_unreadable = @saved.is_unreadable
pub live can_undo = @history.can_undo()
pub live can_redo = @history.can_redo()

pub fn make(change: Change) {
  (before, after) = @saved.change(it => {
    unchanged = copy it
    it.apply(change)
    (unchanged, copy it)
  })

  if after != before { @history.record(before) }
  if news.of(change, before, after) is some(sentence) { toasts.show(sentence) }
}

pub fn start_over() {
  @history.record(@summer)
  @saved.set(plan.example)
  toasts.show("The park is as you first found it. Undo brings your plan back.")
}

pub fn step_back() {
  var earlier = copy @summer
  if @history.undo(edit earlier) { @saved.set(earlier) }
}

pub fn step_forward() {
  var later = copy @summer
  if @history.redo(edit later) { @saved.set(later) }
}
