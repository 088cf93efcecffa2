// The page's state: the plan, which is saved in the browser, and what follows from it.
import storage
import extra/undo { History }
import widgets/toasts
import ./ledger { Ledger }
import ./news
import ./plan { Change, Plan }
import ./swaps
import ./walks

var history = History<Plan>.new(max_steps: 200)

// Undo forgets its steps when another tab saves, or it would erase that tab's work.
live saved = storage.slot("summer", plan.example, on.outside_change: @history.clear())

pub live summer = @saved.value
pub live figures = Ledger(@summer)
pub live labors = walks.labors(@summer.shut)
pub live suggestions = swaps.suggest(@summer)
pub live is_save_unreadable = @saved.is_unreadable
pub live can_undo = @history.can_undo()
pub live can_redo = @history.can_redo()

// Whether the plan that she was looking at is still the newest. If it isn't, she's told so. Another
// tab may save while a question is open, and a tab that was frozen doesn't even hear of it.
pub fn check_is_current(take seen: Plan) -> Bool {
  @saved.read_again()
  if @summer == seen { return true }
  toasts.show("The plan was changed in another tab, so that wasn’t done. This is the newest.")
  false
}

pub fn make(change: Change) {
  if not check_is_current(@summer) { return }
  (before, after) = @saved.change(it => {
    unchanged = copy it
    it.apply(change)
    (unchanged, copy it)
  })

  if after != before { @history.record(before) }
  if news.of(change, before, after) is some(sentence) { toasts.show(sentence) }
}

pub fn start_over() {
  if not check_is_current(@summer) { return }
  @history.record(@summer)
  @saved.set(plan.example)
  toasts.show("The park is as you first found it. Undo brings your plan back.")
}

pub fn step_back() {
  if not check_is_current(@summer) { return }
  var earlier = copy @summer
  if @history.undo(edit earlier) { @saved.set(earlier) }
}

pub fn step_forward() {
  if not check_is_current(@summer) { return }
  var later = copy @summer
  if @history.redo(edit later) { @saved.set(later) }
}
