// The words for bookings, and for the weeks that the diary shows.
import ../diary { Booking, Diary, Refusal, Subject }
import ../forecast { Trouble }
import ../plan { Plan }
import ../weeks
import ../wording { count_of_trees, duration, name_of }

pub fn label(summer: Plan, subject: Subject) -> Text {
  match subject {
    :gardener(badge) => name_of(summer, badge)
    :tap(tap) => tap.label
  }
}

// What to call a gardener or a tap at the start of a sentence.
pub fn called(summer: Plan, subject: Subject) -> Text {
  if subject is :tap(tap) { "The {tap.label}" } else { label(summer, subject) }
}

pub table state(subject: Subject, is_out: Bool) -> Str {
  :gardener(_) | true  => "away"
  :gardener(_) | false => "back"
  :tap(_)      | true  => "shut"
  :tap(_)      | false => "back on"
}

// As in "shut with swaps, 14 to 21 June".
pub fn booking_terms(booking: Booking) -> Text {
  swapping = if booking.with_swaps { " with swaps" } else { "" }
  "{state(booking.subject, true)}{swapping}, {weeks.span(booking.first, booking.last)}"
}

pub fn refusal(diary: Diary, reason: Refusal) -> Text {
  match reason {
    :backward => "The last week can’t come before the first."
    :too_early => "Nothing can be booked before this week, {weeks.full_name(diary.week)}."
    :too_late => "The diary reaches only twenty weeks, to {weeks.full_name(diary.last_week())}."
  }
}

// What a row of the diary says of a bad week.
pub fn trouble(what: Trouble) -> Text {
  match what {
    :uncovered(trees) => "{count_of_trees(trees)} uncovered"
    :short_handed(quarters) => "Short-handed by {duration(quarters)}"
  }
}

// The same, to follow the week's name in a sentence.
pub fn has_trouble(what: Trouble) -> Text {
  match what {
    :uncovered(trees) => "has {count_of_trees(trees)} uncovered"
    :short_handed(quarters) => "is short-handed by {duration(quarters)}"
  }
}
