// Weeks, and what they're called.
import time { Date }

// A count of weeks from Monday 29 December 1969.
pub type Week = Int

// The diary reaches this week and the next nineteen.
pub const weeks_shown = 20

// The example is in the week of 7 June 2027, and so is a plan from before there was a diary.
pub const opening_week = 2997

// Dates repeat after 400 years, which lets a week be named even if a Date couldn't hold it.
const weeks_in_400_years = 20_871

const months = [
  "January", "February", "March", "April", "May", "June", "July", "August", "September", "October",
  "November", "December",
]

const days = ["Monday", "Tuesday", "Wednesday", "Thursday", "Friday", "Saturday", "Sunday"]

pub data NotAWeek { reason: Text }

// The week that begins on the day that she entered, which has to be a Monday.
pub fn named_by(entered: Date?) -> Week {
  day = entered else fail NotAWeek { reason: "A week needs the whole date of its Monday." }
  if day.weekday() == 1 { return first_from(day) }
  fail NotAWeek {
    reason: "A week is named by its Monday, and {day_name(day)} {day.year} is a {days[day.weekday() - 1]}.",
  }
}

// The first week that begins on this day or after it.
pub fn first_from(day: Date) -> Week { (day.day_number() + 3).ceil_div(7) }

pub fn monday(week: Week) -> Date? { Date.from_day_number(try time.DayNumber.of(7 * week - 3)) }

fn like_monday(week: Week) -> Date {
  monday(week.floor_mod(weeks_in_400_years)) else panic("the calendar has those years")
}

fn day_name(day: Date) -> Text { "{day.day} {months[day.month - 1]}" }

// As in "7 June".
pub fn name(week: Week) -> Text { day_name(like_monday(week)) }

// As in "7 June 2027".
pub fn full_name(week: Week) -> Text {
  "{name(week)} {like_monday(week).year + 400 * week.floor_div(weeks_in_400_years)}"
}

// As in "14 June", "14 to 21 June" or "28 June to 5 July".
pub fn span(first: Week, last: Week) -> Text {
  if first == last { return name(first) }
  (from, to) = (like_monday(first), like_monday(last))
  if (from.year, from.month) == (to.year, to.month) {
    "{from.day} to {name(last)}"
  } else {
    "{name(first)} to {name(last)}"
  }
}
