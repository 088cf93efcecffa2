import json
import test_tabs { BrowserTab, css, open_tab }
import ../example
import ../pages { book, bookings_shown, catch_up, loads_shown, open_season, read_map, turn }
import ../samples { away, booked, every_tap_shut_in, moved_on, shut_off }

with test_tabs

fn dateline(tab: BrowserTab) -> Text { tab.texts(css("#dateline"))[0] }

test "a week to come is marked as one, and looking at it changes nothing" {
  tab = open_season(booked([away(:madder, 2, 3)]))
  (saved, at_first) = (tab.stored(:local, "summer"), read_map(tab))
  tab.press_in("Open the week of 21 June", "enter")
  expect dateline(tab) == "The week of 21 June 2027, a week to come"
  expect tab.is_focused(css("#dateline")) and tab.is_visible("A week to come: 21 June.")
  expect loads_shown(tab) == [8872, 7801, 8042, 3762]
  if each(false, true) { tab.reload() } else { tab.click("Back to this week") }
  catch_up(tab)
  expect dateline(tab) == "The week of 7 June 2027" and loads_shown(tab)[0] == 6295
  expect tab.stored(:local, "summer") == saved and read_map(tab) == at_first
  expect tab.is_disabled("Undo")
}

test "it has its burdens and its trouble, and no offer of swaps" {
  tab = open_season(booked([shut_off(:fountain, 1, 2), away(:indigo, 2, 2), away(:plum, 2, 2)]))
  tab.click("Open the week of 14 June")
  expect tab.texts(css(".burdens li"))[0] == "Noor’s burden grows by 153%, or 4,623 can-paces."
  expect tab.texts(css(".balance")) == ["Loads are up to 102% from fair."]
  expect tab.count(css(".swaps, .sapling .suggested")) == 0
  tab.click("Open the week of 21 June")
  expect tab.is_visible("The week of 21 June is short-handed by 5½ hours.")
}

test "a week with every tap shut lists all fifty trees, and the next is like the one before" {
  tab = open_season(booked(every_tap_shut_in(2)))
  tab.click("Open the week of 14 June")
  before = read_map(tab)
  tab.click("Open the week of 21 June")
  expect tab.texts(css(".uncovered-trees .tree-name")).size == 50
  tab.click("Open the week of 28 June")
  expect read_map(tab) == before
}

test "nothing but bookings can be changed from a week to come" {
  tab = open_tab("/")
  for target in ["An hour more for Wren", "Noor is away", "Undo", "Open the week of 14 June"] {
    tab.click(target)
  }

  saved = tab.stored(:local, "summer")
  controls = [
    "Undo", "Redo", "Deal the rounds", "Change the staff", "Wren is away", "Wren’s hours a week",
    "An hour more for Wren", "An hour less for Wren", "Set another Monday", "Move on to 14 June",
    "Start over",
  ]
  expect controls.all(control => tab.is_disabled(control))
  for key in ["ctrl+z", "ctrl+shift+z"] { tab.press(key) }
  turn(tab, :lodge)
  expect tab.is_visible("This is a week to come. Go back to this week to change that.")
  tab.click(css("#tree-4"))
  expect tab.is_disabled("Pin to Wren") and tab.is_disabled("Take out the pin")
  tab.press("escape")
  tab.click(css("#tree-44"))
  expect tab.is_disabled("Give to Wren")
  expect tab.stored(:local, "summer") == saved
  tab.press("escape")
  tab.click("Back to this week")
  expect controls.all(control => tab.is_enabled(control))
}

test "a booking can be made and undone from there, and the week follows it" {
  tab = open_tab("/")
  for target in ["An hour more for Noor", "An hour less for Noor", "Open the week of 21 June"] {
    tab.click(target)
  }

  book(tab, "Mabel away", "06-21", "06-28")
  expect dateline(tab) == "The week of 21 June 2027, a week to come, still catching up"
  catch_up(tab)
  expect loads_shown(tab) == [8872, 7801, 8042, 3762]
  tab.click("Undo")
  expect loads_shown(tab)[0] == 6295 and tab.is_disabled("Undo")
  tab.click("Redo")
  expect bookings_shown(tab) == ["Mabel away, 21 to 28 June"]
}

test "from there, Undo and Redo go through bookings, and stop at any other step" {
  tab = open_tab("/")
  book(tab, "Mabel away", "06-21", "06-21")
  tab.click("An hour more for Noor")
  book(tab, "Wren away", "06-28", "06-28")
  for target in ["Open the week of 14 June", "Undo"] { tab.click(target) }
  expect bookings_shown(tab) == ["Mabel away, 21 June"] and tab.is_disabled("Undo")
  for target in ["Back to this week", "Undo", "Undo", "Open the week of 14 June"] {
    tab.click(target)
  }

  expect bookings_shown(tab).is_empty()
  tab.click("Redo")
  expect bookings_shown(tab) == ["Mabel away, 21 June"]
  expect tab.is_disabled("Redo") and tab.is_enabled("Undo")
}

test "if another tab moves on to the week that's open, it's this week from then on" {
  tab = open_tab("/")
  tab.click("Open the week of 14 June")
  tab.store(:local, "summer", json.encode(moved_on(example.season, 1)))
  expect dateline(tab) == "The week of 14 June 2027" and tab.is_enabled("Deal the rounds")
  tab.store(:local, "summer", json.encode(example.season))
  expect dateline(tab) == "The week of 7 June 2027"
}

test "the printed map gives its week, and the diary isn't printed" {
  tab = open_tab("/")
  tab.click("Open the week of 21 June")
  tab.set_printing(true)
  expect dateline(tab) == "The week of 21 June 2027, a week to come"
  expect not tab.is_visible("The Diary") and not tab.is_visible("Back to this week")
}
