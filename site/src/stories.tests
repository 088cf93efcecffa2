// Longer stories that cross several parts of the page. Each starts from the example, in the week of
// 7 June.
import test_tabs { css, open_tab }
import ./pages {
  book, bookings_shown, give, loads_shown, move_on, tree_label, turn, turn_every_tap,
}
import ./park { Tap }

with test_tabs

test "the README's worked example runs as it's shown" {
  set_time_limit(120s)
  tab = open_tab("/")
  expect loads_shown(tab) == [6295, 7201, 5993, 5976, 3012]
  tab.type("Noor’s hours a week", "6")
  tab.press("enter")
  expect tab.texts(css(".verdict"))[4] == "45% under" and loads_shown(tab)[4] == 3012

  tab.click("Deal the rounds")
  expect tab.is_visible("The rounds are dealt, and 10 trees changed hands.")
  expect tab.texts(css(".verdict")) == List.filled(5, "fair")
  expect loads_shown(tab) == [5443, 6507, 5347, 5504, 5676]

  turn(tab, :fountain)
  expect tab.is_visible("Noor’s burden grows by 84%, or 4,781 can-paces.")
  expect tab.is_visible("Loads are up to 53% from fair. 3 swaps would make that 7%.")
  expect loads_shown(tab) == [5443, 8552, 5347, 5504, 10_457]

  tab.click("Make all 3 swaps")
  expect tab.texts(css("#leaf-plum ul:last-of-type li"))
    == ["Alder 15 lent to Tobias", "Larch 23 lent to Mabel", "Willow 25 lent to Wren"]
  expect loads_shown(tab) == [6514, 8552, 7069, 6608, 6560] and tab.count(css(".swaps li")) == 1

  expect tab.is_enabled("Print the map and leaves")
  tab.set_printing(true)
  expect tab.texts(css("#leaf-ochre li"))[0] == "Willow 25 for Noor 7 cans × 246 paces 1,722"
  expect tab.texts(css("#leaf-ochre .total")) == ["10 trees, 43 cans 7,069 can-paces"]
}

test "a deal during a booked absence leaves the booking, so the absentee still comes back" {
  set_time_limit(120s)
  tab = open_tab("/")
  book(tab, "Idris away", "06-07", "06-07")
  (hours, news) = each(
    ("8", "The rounds are dealt, and 15 trees changed hands."),
    ("3", "No better deal was found, so nothing has moved."),
  )
  tab.type("Noor’s hours a week", hours)
  tab.press("enter")
  tab.click("Deal the rounds")
  expect tab.is_visible(news) and bookings_shown(tab) == ["Idris away, 7 June"]
  move_on(tab)
  expect tab.is_visible("It’s now the week of 14 June. Idris is back.")
  expect tab.texts(css(".gardeners .load"))[1] == "9 trees, 7,201 can-paces"
  expect bookings_shown(tab).is_empty()
}

test "after a week with nobody here, the first who's back borrows all that's still lent" {
  set_time_limit(120s)
  tab = open_tab("/")
  for name in ["Mabel", "Idris", "Wren", "Tobias", "Noor"] {
    book(tab, "{name} away", "06-14", "06-14")
  }

  book(tab, "Idris away", "06-21", "06-21")
  move_on(tab, times: 2)
  expect tab.texts(css(".gardeners .load"))[0] == "22 trees, 13,496 can-paces"
  expect tab.texts(css("#leaf-madder li")).count(line => line.contains(" for Idris ")) == 9
  move_on(tab)
  expect loads_shown(tab) == [6295, 7201, 5993, 5976, 3012]
}

test "a booking with swaps says so if there are none to make" {
  set_time_limit(120s)
  tab = open_tab("/")
  for name in ["Idris", "Wren", "Tobias", "Noor"] { tab.click("{name} is away") }
  book(tab, "Fountain Tap shut", "06-14", "06-14", with_swaps: true)
  move_on(tab)
  expect tab.is_visible(
    "It’s now the week of 14 June. The Fountain Tap is shut. There were no swaps to make."
  )
  expect tab.texts(css(".gardeners .load"))[0] == "50 trees, 35,303 can-paces"
}

test "with every tap shut, a loan shows as uncovered, but it stands and can be passed on" {
  set_time_limit(120s)
  tab = open_tab("/")
  tab.click("Wren is away")
  turn_every_tap(tab)
  expect tree_label(tab, 35) == "Rowan 35, in Wren’s round, but uncovered"
  tab.click(css("#tree-35"))
  expect tab.is_visible("Noor has it now")
  tab.click("Give to Mabel")
  expect tab.is_visible(
    "Rowan 35 goes from Noor to Mabel. Noor now carries 0 can-paces, and Mabel 0. "
      + "It’s still on loan from Wren. It’s uncovered until a tap is back on."
  )
  expect tab.count(css(".sapling .loan-tag")) == 0
  turn_every_tap(tab)
  expect tree_label(tab, 35) == "Rowan 35, in Wren’s round, lent to Mabel"
  expect tab.count(css(".sapling .loan-tag")) == 10
}

test "starting over puts back the week and the diary too, and so does undoing that" {
  set_time_limit(120s)
  tab = open_tab("/")
  book(tab, "Mabel away", "06-14", "06-21")
  move_on(tab)
  for target in ["Start over", "Replace my plan"] { tab.click(target) }
  expect tab.is_visible("The park is as you first found it. Undo brings your plan back.")
  expect tab.is_visible("It’s now the week of 7 June 2027.") and bookings_shown(tab).is_empty()
  expect tab.count(css(".turnover")) == 0

  tab.click("Undo")
  expect tab.is_visible("It’s now the week of 14 June 2027.") and tab.is_checked("Mabel is away")
  expect bookings_shown(tab) == ["Mabel away, 14 to 21 June"] and tab.count(css(".turnover")) == 5
  move_on(tab, times: 2)
  expect not tab.is_checked("Mabel is away") and loads_shown(tab)[0] == 6295
}

test "Undo reaches back just 200 steps" {
  set_time_limit(480s)
  tab = open_tab("/")
  give(tab, 44, "Wren")
  for _ in 0..100 {
    for target in ["An hour more for Noor", "An hour less for Noor"] { tab.click(target) }
  }

  for _ in 0..200 {
    expect tab.is_enabled("Undo")
    tab.click("Undo")
  }

  expect tab.is_disabled("Undo") and tab.value("Noor’s hours a week") == "3"
  expect tree_label(tab, 44) == "Cedar 44, in Wren’s round"
}
