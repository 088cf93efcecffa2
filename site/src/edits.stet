// Every way in which the page changes the plan. None changes a plan that she hasn't seen, and only
// a booking can be changed from a week to come.
import widgets/dialog
import widgets/toasts
import ./desk
import ./example
import ./history { Kind }
import ./news
import ./plan { Change }
import ./saving { check_is_current }
import ./season { Step }

fn is_allowed(kind: Kind) -> Bool { kind == :booking or not desk.is_ahead }

pub fn make(change: Change) { take_step(:by_hand(change)) }

pub fn take_step(step: Step) {
  kind: Kind = if step.is_booking() { :booking } else { :other }
  if not is_allowed(kind) {
    toasts.show("This is a week to come. Go back to this week to change that.")
    return
  }

  if not check_is_current(saving.season) { return }
  (before, after, upshot) = saving.apply(step)
  if after != before { history.record(before, kind) }
  sentence = news.of_step(step, before, after, upshot) else return

  // A new week may have a good deal to tell.
  toasts.show(sentence, duration: if step is :move_on { 10s } else { 5s })
}

// Asks whether she's sure. It's true only if she is, and the plan is still the one that she was
// asked about.
pub fn confirm(question: Str, detail: Str, accept: Str) -> Bool {
  seen = copy saving.season
  is_sure = await dialog.confirm(question, detail: detail, accept: accept, is_destructive: true)
  is_sure and check_is_current(seen)
}

// A form keeps to the plan that it opened with, since another tab may give a color to someone else
// meanwhile. Its step is taken only if that plan is still the newest.
pub helper form() {
  pub var seen = copy saving.season

  pub fn submit(step: Step) {
    if check_is_current(@seen) { take_step(step) }
  }
}

pub fn start_over() {
  if not is_allowed(:other) or not check_is_current(saving.season) { return }
  history.record(saving.season, :other)
  saving.replace_with(example.season)
  toasts.show("The park is as you first found it. Undo brings your plan back.")
}

pub live can_undo = history.next_undo is some(kind) and is_allowed(kind)
pub live can_redo = history.next_redo is some(kind) and is_allowed(kind)

pub fn step_back() {
  if not check_is_current(saving.season) or not @can_undo { return }
  saving.replace_with(history.go_back(saving.season))
}

pub fn step_forward() {
  if not check_is_current(saving.season) or not @can_redo { return }
  saving.replace_with(history.go_forward(saving.season))
}
