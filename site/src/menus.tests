// The press that opens a menu never picks from it.
import test_tabs { BrowserTab, css, wait }
import ./pages { hold, open_in_window }
import ./plan
import ./samples { changed }

with test_tabs

type Press = enter | space | mouse | finger

fn press_long(tab: BrowserTab, target: Str, press: Press) {
  tab.focus(target)
  match press {
    :enter | :space => hold(tab, press.name)
    :mouse => {
      tab.hover(target)
      tab.pointer_down()
      wait(1s)
      tab.pointer_up()
    }
    :finger => tab.tap(target)
  }

  wait(1s)
}

// Each kind of press has to leave the page as a plain click does, with the menu open and in sight.
fn expect_only_to_open(tab: BrowserTab, opener: Str) {
  // On a phone, this slides the map to the tree.
  tab.focus(opener)
  wait(1s)
  closed = tab.screen()
  saved = tab.stored(:local, "summer")
  tab.click(opener)
  wait(1s)
  (opened, place) = (tab.screen(), tab.bounding_box(opener))
  expect opened != closed
  for press in Press.all {
    tab.press("escape")
    press_long(tab, opener, press)
    expect tab.screen() == opened and tab.bounding_box(opener).overlaps(place)
    expect tab.stored(:local, "summer") == saved
  }
}

// Their first entries are a gift, a pin, a loan, and a pin that asks first.
test "however a tree is pressed, its menu opens and stays open, and nothing changes" {
  set_time_limit(240s)
  (away, number) = each((false, 44), (false, 26), (true, 30), (true, 26))
  (width, height) = each((1400, 900), (320, 570))
  tab = open_in_window(changed(plan.example, [:set_away(:indigo, away)]), width, height)
  expect_only_to_open(tab, css("#tree-{number}"))
}

test "the same goes for a week to come, where the menu has nothing to pick" {
  set_time_limit(120s)
  tab = open_in_window(plan.example, 1400, 900)
  tab.click("Open the week of 14 June")
  expect_only_to_open(tab, css("#tree-26"))
}

test "the same goes for the menus of the index" {
  set_time_limit(120s)
  tab = open_in_window(plan.example, 1400, 900)
  tab.click("Index of trees")
  expect_only_to_open(tab, each("Filter by Keeper", "Columns"))
}
