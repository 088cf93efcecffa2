import json
import test_tabs { css, open_tab }
import ../example
import ../pages { book, bookings_shown, loads_shown, move_on, open_season, read_map }
import ../samples { away, booked, shut_off, with_steps }

with test_tabs

test "a booking for later moves nothing, is saved, and is one step of Undo" {
  tab = open_tab("/")
  at_first = read_map(tab)
  book(tab, "Mabel away", "06-21", "06-28")
  expect tab.is_visible("Mabel is booked away, 21 to 28 June.") and read_map(tab) == at_first
  tab.click("Undo")
  expect bookings_shown(tab).is_empty() and tab.is_disabled("Undo")
  tab.click("Redo")
  tab.reload()
  expect bookings_shown(tab) == ["Mabel away, 21 to 28 June"] and loads_shown(tab)[0] == 6295
}

test "one that covers this week takes effect at once, until it's canceled" {
  tab = open_tab("/")
  at_first = read_map(tab)
  book(tab, "Fountain Tap shut", "06-07", "06-14", with_swaps: true)
  expect tab.is_visible(
    "The Fountain Tap is booked shut with swaps, 7 to 14 June. The Fountain Tap is shut. 3 swaps were made."
  )
  expect loads_shown(tab)[4] == 3690
  tab.click("Cancel Fountain Tap shut with swaps, 7 to 14 June")
  expect tab.is_visible("The booking is canceled. The Fountain Tap is back on.")
  expect read_map(tab) == at_first and bookings_shown(tab).is_empty()
}

test "touching bookings become one, and switching back ends just the one that's running" {
  tab = open_tab("/")
  for week in ["06-14", "06-21"] { book(tab, "Mabel away", week, week) }
  expect tab.is_visible("Mabel is booked away, 14 to 21 June, as one with another booking.")
  book(tab, "Mabel away", "08-02", "08-02")
  expect bookings_shown(tab) == ["Mabel away, 14 to 21 June", "Mabel away, 2 August"]
  move_on(tab)
  tab.click("Mabel is away")
  expect tab.is_visible("Mabel is back, and 13 trees came home.")
  move_on(tab)
  expect not tab.is_checked("Mabel is away") and bookings_shown(tab) == ["Mabel away, 2 August"]
}

test "what she starts by hand can be given a last week" {
  tab = open_tab("/")
  tab.click("Wren is away")
  expect bookings_shown(tab) == ["Wren away until switched back"]
  tab.click("Give a last week to Wren")
  tab.type("Last week", "2027-06-21")
  tab.click("Book it")
  expect bookings_shown(tab) == ["Wren away, 7 to 21 June"]
  move_on(tab, times: 3)
  expect not tab.is_checked("Wren is away") and bookings_shown(tab).is_empty()
}

test "a booking that began in an earlier week can still be changed" {
  tab = open_season(booked([away(:madder, 0, 1)]))
  move_on(tab)
  tab.click("Change Mabel away, 7 to 14 June")
  tab.type("Last week", "2027-07-05")
  tab.click("Change it")
  expect bookings_shown(tab) == ["Mabel away, 7 June to 5 July"]
}

test "Never mind leaves a booking as it was, and isn't a step of Undo" {
  tab = open_tab("/")
  book(tab, "Mabel away", "06-14", "06-14")
  tab.click("Change Mabel away, 14 June")
  tab.type("Last week", "2027-06-28")
  expect tab.is_visible("Change a Booking")
  tab.click("Never mind")
  expect not tab.is_visible("Change a Booking") and bookings_shown(tab) == ["Mabel away, 14 June"]
  tab.click("Undo")
  expect bookings_shown(tab).is_empty() and tab.is_disabled("Undo")
}

test "swaps that have been made can't be unticked, unless the booking is put off" {
  tab = open_season(booked([shut_off(:fountain, 0, 2, with_swaps: true)]))
  tab.click("Change Fountain Tap shut with swaps, 7 to 21 June")
  expect tab.is_disabled("With swaps")
  tab.type("First week", "2027-06-14")
  for target in ["With swaps", "Change it"] { tab.click(target) }
  expect bookings_shown(tab) == ["Fountain Tap shut, 14 to 21 June"] and loads_shown(tab)[4] == 3012
}

test "any other booking is refused, with the reason" {
  (first, last, reason) = each(
    ("06-28", "06-21", "The last week can’t come before the first."),
    ("05-31", "06-14", "Nothing can be booked before this week, 7 June 2027."),
    ("10-18", "10-25", "The diary reaches only twenty weeks, to 18 October 2027."),
    ("06-14", "06-20", "A week is named by its Monday, and 20 June 2027 is a Sunday."),
  )

  tab = open_tab("/")
  book(tab, "Noor away", first, last)
  expect tab.is_visible(reason) and tab.stored(:local, "summer") is none
  for field in ["First week", "Last week"] { tab.type(field, "2027-10-18") }
  tab.click("Book it")
  expect bookings_shown(tab) == ["Noor away, 18 October"]
}

test "the last week follows the first until she sets it, and can't be left out" {
  tab = open_tab("/")
  tab.click("Add a booking")
  tab.type("First week", "2027-08-02")
  expect tab.value("Last week") == "2027-08-02"
  tab.type("Last week", "")
  tab.type("First week", "2027-08-09")
  tab.click("Book it")
  expect tab.is_visible("A week needs the whole date of its Monday.")
}

test "removing a gardener cancels their bookings" {
  tab = open_season(booked([away(:plum, 1, 1), shut_off(:lodge, 2, 2)]))
  for target in ["Change the staff", "Remove Noor", "Remove for good"] { tab.click(target) }
  tab.type("A new gardener", "Ada")
  for target in ["Take on", "Done"] { tab.click(target) }
  expect bookings_shown(tab) == ["Lodge Tap shut, 21 June"]
}

test "a form that was open doesn't book whoever has replaced that gardener in another tab" {
  tab = open_tab("/")
  tab.click("Add a booking")
  newer = with_steps(example.season, [:by_hand(:dismiss(:madder)), :by_hand(:hire("Cy", 4))])
  tab.store(:local, "summer", json.encode(newer), is_heard: each(false, true))
  tab.click("Book it")
  expect bookings_shown(tab).is_empty() and tab.has_text(css(".toast"), "changed in another tab")
}
