import zone

expect full_name(opening_week) == "7 June 2027"
expect named_by(Date.parse("2027-06-07")) == opening_week
expect name(opening_week + weeks_shown - 1) == "18 October"
expect span(opening_week, opening_week) == "7 June"
expect span(opening_week + 1, opening_week + 2) == "14 to 21 June"
expect span(opening_week + 3, opening_week + 4) == "28 June to 5 July"

test "a day that isn't a Monday counts from the next one" {
  (day, week) = each(("06-06", 0), ("06-07", 0), ("06-08", 1), ("06-13", 1))
  expect Date.parse("2027-{day}").map(first_from) == opening_week + week
}

expect named_by(Date.parse("2027-05-04")) fails NotAWeek {
  reason: "A week is named by its Monday, and 4 May 2027 is a Tuesday.",
}

test "each Monday begins a week that's named for it, and no other day does" (day: Date) {
  if zone.format("%A", day.start_of_day()) == "Monday" {
    week = named_by(day)
    expect monday(week) == day
      and full_name(week) == "{zone.format("%-d %B", day.start_of_day())} {day.year}"
  } else {
    expect named_by(day) fails NotAWeek { .. }
  }
}

test "the weeks that follow the last Monday of the calendar have names too" {
  last = named_by(Date.parse("9999-12-27"))
  expect monday(last + 1) is none and full_name(last + 1) == "3 January 10000"
}
