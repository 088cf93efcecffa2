// The diary in a narrow window, and by keyboard alone.
import test_tabs { css, open_tab }
import ../pages { bookings_shown, open_season }
import ../samples { away, booked, shut_off }

with test_tabs

test "the diary, its form and a week to come fit a phone, even with the longest name" {
  set_time_limit(120s)
  var season = booked([away(:madder, 15, 16), away(:indigo, 16, 16), shut_off(:glasshouse, 16, 17)])
  season.apply(:by_hand(:rename(:madder, "W".repeat(24))))
  tab = open_season(season)
  width = each(320, 390, 800)
  tab.resize(width, 640)
  tab.click("Open the week of 27 September")
  expect not tab.overflows_horizontally(css("html"))
  sheet = tab.bounding_box(css(".weeks-ahead"))
  for part in tab.bounding_boxes(css("#diary :is(.gauge, .ribbon, .overruns, .trouble)")) {
    expect part.x + part.width < sheet.x + sheet.width
  }

  // The way back is still in sight from the diary, and doesn't cover what has the focus.
  tab.focus("Add a booking")
  banner = tab.bounding_box(css(".ahead-banner"))
  expect banner.y == 0.0 and not banner.overlaps(tab.bounding_box("Add a booking"))
  tab.press("enter")
  expect not tab.overflows_horizontally(css("dialog"))
  expect width > 767 or tab.bounding_boxes(css("#diary .week")).all(it => it.height >= 36.0)
}

test "a booking can be made and canceled by keyboard, and the focus isn't lost" {
  set_time_limit(120s)
  tab = open_tab("/")
  tab.press_in("Add a booking", "enter")
  expect tab.is_focused("Who or what")
  tab.press("down")
  tab.press_in("Last week", "enter")
  expect bookings_shown(tab) == ["Idris away, 14 June"] and tab.is_focused("Add a booking")
  for key in ["tab", "tab", "enter"] { tab.press(key) }
  expect bookings_shown(tab).is_empty() and tab.is_focused(css(".bookings"))
}
