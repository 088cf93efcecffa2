import test_tabs { css, open_tab }
import ../pages { book, catch_up, diary_row, loads_shown, move_on, open_season }
import ../samples { away, booked, every_tap_shut_in, everyone_away_in, shut_off }

with test_tabs

test "the diary gives each of twenty weeks the hours that it needs and has" {
  tab = open_tab("/")
  book(tab, "Mabel away", "06-21", "06-28")
  catch_up(tab)
  expect tab.texts(css("#diary .figure"))
    == List.filled_by(20, at => "19 hours of {if at is 2..=3 { 22 } else { 28 }}")
  expect diary_row(tab, 2) == ["21 June", "Mabel", "", "19 hours of 22", ""]
  expect diary_row(tab, 19)[0] == "18 October" and tab.count(css(".trouble")) == 0
}

test "it says who would overrun, and booking swaps mends that" {
  tab = open_season(booked([shut_off(:fountain, 1, 2)]))
  expect diary_row(tab, 1)
    == ["14 June", "", "Fountain Tap", "23½ hours of 28", "Noor (7,635) would overrun."]
  for target in ["Change Fountain Tap shut, 14 to 21 June", "With swaps", "Change it"] {
    tab.click(target)
  }

  catch_up(tab)
  expect diary_row(tab, 2) == ["21 June", "", "Fountain Tap", "23½ hours of 28", ""]
}

test "a short-handed week stands out, is named beforehand, and arrives as it was foretold" {
  tab = open_season(booked([away(:indigo, 4, 5), away(:plum, 5, 6), shut_off(:fountain, 5, 5)]))
  expect tab.texts(css(".trouble")) == [
    "Looking ahead, the week of 12 July is short-handed by 5½ hours.",
    "Short-handed by 5½ hours.",
  ]
  expect diary_row(tab, 5) == [
    "12 July",
    "Idris Noor",
    "Fountain Tap",
    "23½ hours of 18",
    "Short-handed by 5½ hours. Mabel (11,933), Wren (11,702) and Tobias (11,668) would overrun.",
  ]
  move_on(tab, times: 5)
  catch_up(tab)
  expect loads_shown(tab) == [11_933, 11_702, 11_668]
  expect tab.texts(css(".remarks .trouble")) == ["This week is short-handed by 5½ hours."]
}

test "a week with uncovered trees says that instead" {
  (bookings, hours) =
    each((every_tap_shut_in(2), "0 hours of 28"), (everyone_away_in(2), "19 hours of 0"))
  tab = open_season(booked(bookings))
  expect diary_row(tab, 2)[3..] == [hours, "50 trees uncovered."]
  expect tab.is_visible("Looking ahead, the week of 21 June has 50 trees uncovered.")
}

test "the forecast follows a change, which shows first, and says so meanwhile" {
  tab = open_season(booked([away(:madder, 2, 2), away(:plum, 2, 2)]))
  tab.click("An hour less for Idris")
  expect tab.value("Idris’s hours a week") == "6"
  expect tab.texts(css(".catching-up, .status-line")) == List.filled(2, "The diary is catching up…")
  catch_up(tab)
  expect diary_row(tab, 2)[3] == "19 hours of 18"
  expect tab.is_visible("Looking ahead, the week of 21 June is short-handed by 1 hour.")
}

test "with nothing booked, there's no wait, and what she starts by hand is in every week" {
  tab = open_tab("/")
  tab.click("Wren is away")
  expect tab.texts(css("#diary .ribbon")) == List.filled(20, "Wren")
}
