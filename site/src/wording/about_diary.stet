// The words for bookings, and for the weeks that the diary shows.
import ../diary { Booking, Diary, Refusal, Subject }
import ../forecast { Trouble }
import ../plan { Plan }
import ../weeks
import ../wording { count_of_trees, duration, name_of }

// As in "Mabel" or "Lodge Tap".
pub fn name_in_list(summer: Plan, subject: Subject) -> Text {
  match subject {
    :gardener(badge) => name_of(summer, badge)
    :tap(tap) => tap.label
  }
}

// As in "Mabel" or "The Lodge Tap".
pub fn name_to_open_sentence(summer: Plan, subject: Subject) -> Text {
  if subject is :tap(tap) { "The {tap.label}" } else { name_in_list(summer, subject) }
}

pub fn away_or_shut(subject: Subject) -> Str {
  if subject is :tap(_) { "shut" } else { "away" }
}

pub fn back_or_on(subject: Subject) -> Str {
  if subject is :tap(_) { "back on" } else { "back" }
}

// As in "shut with swaps, 14 to 21 June".
pub fn booking_terms(booking: Booking) -> Text {
  swapping = if booking.with_swaps { " with swaps" } else { "" }
  "{away_or_shut(booking.subject)}{swapping}, {weeks.span(booking.first, booking.last)}"
}

pub fn refusal(diary: Diary, reason: Refusal) -> Text {
  match reason {
    :backward => "The last week can’t come before the first."
    :too_early => "Nothing can be booked before this week, {weeks.full_name(diary.week)}."
    :too_late => "The diary reaches only twenty weeks, to {weeks.full_name(diary.last_week())}."
  }
}

// What's wrong with a bad week, and the verb that joins that to the week's name.
fn trouble_words(what: Trouble) -> (Text, Text) {
  match what {
    :uncovered(trees) => ("has", "{count_of_trees(trees)} uncovered")
    :short_handed(quarters) => ("is", "short-handed by {duration(quarters)}")
  }
}

// As in "Short-handed by 1 hour".
pub fn trouble_in_row(what: Trouble) -> Text {
  (_, fault) = trouble_words(what)
  "{wording.initial(fault)}{fault[1..]}"
}

// As in "is short-handed by 1 hour".
pub fn trouble_after_week(what: Trouble) -> Text {
  (verb, fault) = trouble_words(what)
  "{verb} {fault}"
}
