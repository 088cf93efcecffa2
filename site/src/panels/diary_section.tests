import test_tabs { open_tab, role, wait }
import ../example
import ../pages { loads_shown, move_on, open_season, open_with, read_map }
import ../samples { away, booked, changed, shut_off }

with test_tabs

test "only she moves on, and the week is saved" {
  tab = open_tab("/")
  wait(200h)
  expect tab.is_visible("It’s now the week of 7 June 2027.")
  tab.click("Move on to 14 June")
  expect tab.is_visible("It’s now the week of 14 June. Nothing began or ended.")
  tab.reload()
  expect tab.is_visible("It’s now the week of 14 June 2027.")
}

test "moving on makes the booked swaps, and is one step of Undo" {
  tab = open_season(booked([shut_off(:fountain, 1, 2, with_swaps: true)]))
  at_first = read_map(tab)
  move_on(tab)
  expect tab.is_visible(
    "It’s now the week of 14 June. The Fountain Tap is shut. 3 swaps were made."
  )
  expect loads_shown(tab)[4] == 3690
  tab.click("Undo")
  expect tab.is_visible("It’s now the week of 7 June 2027.") and tab.is_disabled("Undo")
  expect tab.is_checked(role(:switch, "Fountain Tap")) and read_map(tab) == at_first
  move_on(tab)
  expect loads_shown(tab)[4] == 3690
}

test "the page says what ended and began, in the order that it happened" {
  tab = open_season(booked([
    away(:madder, 1, 1), away(:ochre, 0, 0), shut_off(:orchard, 1, 1), shut_off(:lodge, 0, 0),
  ]))
  move_on(tab)
  expect tab.is_visible(
    "It’s now the week of 14 June. The Lodge Tap is back on. The Orchard Pump is shut. "
      + "Wren is back. Mabel is away."
  )
}

test "it says so if a booking ends while the switch that she set is still on" {
  tab = open_season(booked([away(:ochre, 1, 1)]))
  tab.click("Wren is away")
  move_on(tab, times: 2)
  expect tab.is_checked("Wren is away")
    and tab.is_visible(
      "It’s now the week of 21 June. Wren’s booking has ended, but the switch still says away."
    )
}

test "an old plan can be given another Monday, but not a Tuesday, and no tree moves" {
  tab = open_with(changed(example.plan, [:set_away(:madder, true), :set_tap(:fountain, true)]))
  at_first = read_map(tab)
  expect tab.is_visible("It’s now the week of 7 June 2027.")
  tab.click("Set another Monday")
  tab.type("This week’s Monday", "2027-05-04")
  tab.click("Set the Monday")
  expect tab.is_visible("A week is named by its Monday, and 4 May 2027 is a Tuesday.")
  tab.type("This week’s Monday", "2027-05-03")
  tab.click("Set the Monday")
  expect tab.is_visible("It’s now the week of 3 May 2027.") and read_map(tab) == at_first
  tab.click("Undo")
  expect tab.is_visible("It’s now the week of 7 June 2027.")
}

test "no other Monday is offered while anything is booked" {
  expect not open_season(booked([away(:madder, 9, 9)])).is_visible("Set another Monday")
}

test "holding Enter moves on just one week" {
  tab = open_tab("/")
  tab.focus("Move on to 14 June")
  tab.key_down("enter")
  for _ in 0..3 { tab.key_repeat("enter") }
  tab.key_up("enter")
  expect tab.is_visible("It’s now the week of 14 June 2027.")
}
