// The press that opens a menu never picks from it.
import test_tabs { BrowserTab, css, wait }
import ./example
import ./pages { open_in_window }
import ./presses { Press, press_long }
import ./samples { changed }

with test_tabs

// Each kind of press has to leave the page as a plain click does, with the menu open and in sight.
fn expect_only_to_open(tab: BrowserTab, opener: Str) {
  // On a phone, this slides the map to the tree.
  tab.focus(opener)
  wait(1s)
  closed = tab.screen()
  saved = tab.stored(:local, "summer")
  tab.click(opener)
  wait(1s)
  (opened, place) = (tab.screen(), tab.bounding_box(opener))
  expect opened != closed
  for kind in Press.all {
    tab.press("escape")
    tab.focus(opener)
    press_long(tab, opener, kind)
    wait(1s)
    expect tab.screen() == opened and tab.bounding_box(opener).overlaps(place)
    expect tab.stored(:local, "summer") == saved
  }
}

// Their first entries are a gift, a pin, a loan, and a pin that asks first.
test "however a tree is pressed, its menu opens and stays open, and nothing changes" {
  set_time_limit(240s)
  (away, number) = each((false, 44), (false, 26), (true, 30), (true, 26))
  (width, height) = each((1400, 900), (320, 570))
  tab = open_in_window(width, height, saved: changed(example.plan, [:set_away(:indigo, away)]))
  expect_only_to_open(tab, css("#tree-{number}"))
}

test "the same goes for a week to come, where the menu has nothing to pick" {
  set_time_limit(120s)
  tab = open_in_window(1400, 900, saved: example.plan)
  tab.click("Open the week of 14 June")
  expect_only_to_open(tab, css("#tree-26"))
}

test "the same goes for the menus of the index" {
  set_time_limit(120s)
  tab = open_in_window(1400, 900, saved: example.plan)
  tab.click("Index of trees")
  expect_only_to_open(tab, each("Filter by Keeper", "Columns"))
}
