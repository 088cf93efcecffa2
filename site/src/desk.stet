// The page's state: the plan and its diary, which are saved in the browser, and what follows.
import storage
import worker
import extra/undo { History }
import widgets/toasts
import ./forecast { Forecast, Outlook }
import ./news
import ./park
import ./plan { Change }
import ./season { Season, Step, example }
import ./swaps { Swap }
import ./walks
import ./weeks { Week }

// Undo notes which steps were bookings, since only those can be undone from a week to come.
data Version { season: Season, is_from_booking: Bool }

var history = History<Version>.new(max_steps: 200)
var is_from_booking = false

// Undo forgets its steps when another tab saves, or it would erase that tab's work.
live saved = storage.slot("summer", example, on.outside_change: @history.clear())

pub live season = @saved.value
live version = Version { season: @season, is_from_booking: @is_from_booking }

// The week to come that she has opened. It's never saved.
var opened: Week? = none

live week_to_come: Outlook? = match (@opened, @foretold) {
  (some(week), some(ahead)) if @season.diary.is_to_come(week) =>
    ahead.shown().first_where(it => it.week() == week)
  else => none
}

pub live is_ahead = @week_to_come is not none

// These are of the week that the page shows, which may be one to come.
pub live outlook = @week_to_come else Outlook(@season)
pub live summer = @outlook.season.plan()
pub live figures = @outlook.figures
pub live labors = walks.labors(@summer.shut)
pub live suggestions: List<Swap> = if @is_ahead { [] } else { swaps.suggest(@summer) }

pub live is_save_unreadable = @saved.is_unreadable
pub live can_undo = @history.can_undo() and (@is_from_booking or not @is_ahead)

pub live can_redo =
  @history.can_redo() and (not @is_ahead or would_redo_booking(copy @history, @version))

fn would_redo_booking(take trial: History<Version>, take next: Version) -> Bool {
  trial.redo(edit next) and next.is_from_booking
}

// Any week that isn't to come stands for this one.
pub fn open(week: Week) {
  @opened = if @season.diary.is_to_come(week) { week } else { none }
}

// The last forecast that was finished, which is of an earlier plan while the next is worked out.
pub var foretold: Forecast? = none

pub live is_catching_up = not (@foretold is some(ahead) and ahead.is_of(@season))

// The Monday on which each loan is due home. A week to come is all from one forecast, but this week
// may be newer than that, and then gives no dates.
pub live due_home: List<Week?> = park.tree_ids.map(tree => {
  if @is_catching_up and not @is_ahead { return none }
  (try @foretold).due_home(tree, @outlook)
})

// Each booking costs a search, so a change is shown first, and they're made off the page's thread.
task foretell {
  restart on @season

  // Another tab may have moved on to the week that's open here.
  if @opened is some(week) { open(week) }

  now = copy @season
  if not now.diary.bookings.is_empty() and await worker.run(() => Forecast(now)) is some(ahead) {
    @foretold = ahead
    return
  }

  // There's nothing to search for, or else no worker could be started.
  @foretold = Forecast(now)
}

// Whether the plan that she was looking at is still the newest. If it isn't, she's told so. Another
// tab may save while a question is open, and a tab that was frozen doesn't even hear of it.
pub fn check_is_current(take seen: Season) -> Bool {
  @saved.read_again()
  if @season == seen { return true }
  toasts.show("The plan was changed in another tab, so that wasn’t done. This is the newest.")
  false
}

pub fn make(change: Change) { take_step(:by_hand(change)) }

pub fn take_step(step: Step) {
  if @is_ahead and not step.is_booking() {
    toasts.show("This is a week to come. Go back to this week to change that.")
    return
  }

  if not check_is_current(@season) { return }
  (before, after, upshot) = @saved.change(it => {
    unchanged = copy it
    made = it.apply(step)
    (unchanged, copy it, made)
  })

  if after != before { record(before, step.is_booking()) }
  sentence = news.of_step(step, before, after, upshot) else return

  // A new week may have a good deal to tell.
  toasts.show(sentence, duration: if step is :move_on { 10s } else { 5s })
}

fn record(take before: Season, is_booking: Bool) {
  @history.record(Version { season: before, is_from_booking: @is_from_booking })
  @is_from_booking = is_booking
}

pub fn start_over() {
  if @is_ahead or not check_is_current(@season) { return }
  record(@season, false)
  @saved.set(example)
  toasts.show("The park is as you first found it. Undo brings your plan back.")
}

pub fn step_back() {
  if not check_is_current(@season) or not @can_undo { return }
  var earlier = copy @version
  if @history.undo(edit earlier) { restore(earlier) }
}

pub fn step_forward() {
  if not check_is_current(@season) or not @can_redo { return }
  var later = copy @version
  if @history.redo(edit later) { restore(later) }
}

fn restore(wanted: Version) {
  @saved.set(wanted.season)
  @is_from_booking = wanted.is_from_booking
}
