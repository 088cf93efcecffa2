// The page's state: the plan and its diary, which are saved in the browser, and what follows.
import storage
import worker
import extra/undo { History }
import widgets/toasts
import ./forecast { Forecast, Outlook }
import ./news
import ./plan { Change }
import ./season { Season, Step, example }
import ./swaps
import ./walks

var history = History<Season>.new(max_steps: 200)

// Undo forgets its steps when another tab saves, or it would erase that tab's work.
live saved = storage.slot("summer", example, on.outside_change: @history.clear())

pub live season = @saved.value
pub live outlook = Outlook(@season)
pub live summer = @outlook.season.plan()
pub live figures = @outlook.figures
pub live labors = walks.labors(@summer.shut)
pub live suggestions = swaps.suggest(@summer)
pub live is_save_unreadable = @saved.is_unreadable
pub live can_undo = @history.can_undo()
pub live can_redo = @history.can_redo()

// The last forecast that was finished, which is of an earlier plan while the next is worked out.
pub var foretold: Forecast? = none

pub live is_catching_up = not (@foretold is some(ahead) and ahead.is_of(@season))

// Each booking costs a search, so a change is shown first, and they're made off the page's thread.
task foretell {
  restart on @season

  now = copy @season
  if not now.diary.bookings.is_empty() and await worker.run(() => Forecast(now)) is some(ahead) {
    @foretold = ahead
    return
  }

  // There's nothing to search for, or else no worker could be started.
  @foretold = Forecast(now)
}

// Whether the plan that she was looking at is still the newest. If it isn't, she's told so. Another
// tab may save while a question is open, and a tab that was frozen doesn't even hear of it.
pub fn check_is_current(take seen: Season) -> Bool {
  @saved.read_again()
  if @season == seen { return true }
  toasts.show("The plan was changed in another tab, so that wasn’t done. This is the newest.")
  false
}

pub fn make(change: Change) { take_step(:by_hand(change)) }

pub fn take_step(step: Step) {
  if not check_is_current(@season) { return }
  (before, after, swapped) = @saved.change(it => {
    unchanged = copy it
    made = it.apply(step)
    (unchanged, copy it, made.size)
  })

  if after != before { @history.record(before) }
  sentence = news.of_step(step, before, after, swapped) else return

  // A new week may have a good deal to tell.
  toasts.show(sentence, duration: if step is :move_on { 15s } else { 5s })
}

pub fn start_over() {
  if not check_is_current(@season) { return }
  @history.record(@season)
  @saved.set(example)
  toasts.show("The park is as you first found it. Undo brings your plan back.")
}

pub fn step_back() {
  if not check_is_current(@season) { return }
  var earlier = copy @season
  if @history.undo(edit earlier) { @saved.set(earlier) }
}

pub fn step_forward() {
  if not check_is_current(@season) { return }
  var later = copy @season
  if @history.redo(edit later) { @saved.set(later) }
}
