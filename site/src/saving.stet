// The plan and its diary, which are saved in the browser and shared by its tabs.
import storage
import widgets/toasts
import ./example
import ./history
import ./season { Season, Step, Upshot }

// Undo forgets its steps when another tab saves, or it would erase that tab's work.
live saved = storage.slot("summer", example.season, on.outside_change: history.forget())

pub live season = @saved.value
pub live is_unreadable = @saved.is_unreadable

// Whether the plan that she was looking at is still the newest. If it isn't, she's told so. Another
// tab may save while a question is open, and a tab that was frozen doesn't even hear of it.
pub fn check_is_current(take seen: Season) -> Bool {
  @saved.read_again()
  if @season == seen { return true }
  toasts.show("The plan was changed in another tab, so that wasn’t done. This is the newest.")
  false
}

// Returns the season before the step and after it, with what the step did.
pub fn apply(step: Step) -> (Season, Season, Upshot) {
  @saved.change(it => {
    before = copy it
    upshot = it.apply(step)
    (before, copy it, upshot)
  })
}

pub fn replace_with(wanted: Season) { @saved.set(wanted) }
