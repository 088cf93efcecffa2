import zone

fn date(text: Str) -> Date { Date.parse(text) else panic("not a date") }

expect full_name(opening_week) == "7 June 2027"
expect beginning(date("2027-06-07")) == opening_week
expect name(opening_week + weeks_shown - 1) == "18 October"
expect span(opening_week, opening_week) == "7 June"
expect span(opening_week + 1, opening_week + 2) == "14 to 21 June"
expect span(opening_week + 3, opening_week + 4) == "28 June to 5 July"

expect not_a_monday(date("2027-05-04"))
  == "A week is named by its Monday, and 4 May 2027 is a Tuesday."

test "each Monday begins a week that's named for it, and no other day does" (day: Date) {
  expect (beginning(day) is none) == (zone.format("%A", day.start_of_day()) != "Monday")
  if beginning(day) is some(week) {
    expect monday(week) == day
      and full_name(week) == "{zone.format("%-d %B", day.start_of_day())} {day.year}"
  }
}

test "the weeks that follow the last Monday of the calendar have names too" {
  last = beginning(date("9999-12-27")) else panic("not a Monday")
  expect monday(last + 1) is none and full_name(last + 1) == "3 January 10000"
}
