import test_tabs { css, open_tab }
import ../pages { loads_shown, open_with, tree_label, turn_every_tap }
import ../samples { ada_and_ben }

with test_tabs

test "each gardener's load is given, drawn and compared with their share" {
  tab = open_with(ada_and_ben())
  expect tab.texts(css(".gardeners .load"))
    == ["7 trees, 3,281 can-paces", "43 trees, 25,196 can-paces"]
  expect tab.texts(css(".verdict")) == ["42% under", "11% over"]
  expect tab.attribute(css("li:first-child .usual"), "style") == "width: 13%;"
  expect tab.attribute(css("li:first-child .share"), "style") == "left: 23%;"
}

test "new hours change the shares at once, and the trees at the next deal" {
  tab = open_with(ada_and_ben())
  tab.type("Ben’s hours a week", "7")
  tab.press("enter")
  tab.click("An hour more for Ada")
  expect tab.texts(css(".verdict")) == ["77% under", "77% over"]
  tab.click("Deal the rounds")
  expect tab.texts(css(".verdict")) == ["fair", "fair"]
  tab.click("Deal the rounds")
  expect tab.is_visible("No better deal was found, so nothing has moved.")
}

test "hours that make no sense are turned down" {
  set_time_limit(120s)
  tab = open_with(ada_and_ben(then: [:set_hours(:madder, 2)]))
  tab.click("An hour less for Ada")
  expect tab.is_disabled("An hour less for Ada")
  tab.type("Ben’s hours a week", each("0", "41", "", "lots"))
  tab.press("enter")
  tab.reload()
  expect tab.value("Ben’s hours a week") == "24" and tab.value("Ada’s hours a week") == "1"
}

test "when hours are turned down, the page gives the range" {
  tab = open_tab("/")
  tab.type("Wren’s hours a week", each("41", "0", "2.5"))
  tab.press("enter")
  expect tab.is_visible("Hours are a whole number from 1 to 40. Wren keeps 6.")
  expect tab.value("Wren’s hours a week") == "6" and tab.is_disabled("Undo")
}

test "an absentee's trees are lent out, and come home even after a reload" {
  tab = open_with(ada_and_ben())
  tab.click("Ada is away")
  expect tab.is_visible("Ada is away, with 7 trees lent out. No other tree has moved.")
  expect tab.texts(css(".gardeners .load"))
    == ["Away, with 7 trees to come home to", "50 trees, 28,477 can-paces"]
  tab.reload()
  expect tree_label(tab, 1) == "Apple 1, in Ada’s round, lent to Ben"
  tab.click("Ada is away")
  expect tab.is_visible("Ada is back, and 7 trees came home.")
  expect tree_label(tab, 1) == "Apple 1, in Ada’s round"
}

test "with every tap shut, an absentee's trees are called uncovered, and are lent once there's water" {
  tab = open_tab("/")
  turn_every_tap(tab)
  tab.click("Wren is away")
  expect tab.is_visible("Wren is away. Every tree is uncovered until a tap is back on.")
  expect tab.texts(css(".uncovered-trees .tree-name")).size == 50
  turn_every_tap(tab)
  expect tab.texts(css(".loans")) == ["Wren is away, with 10 trees on loan."]
  tab.click("Wren is away")
  expect tab.is_visible("Wren is back, and 10 trees came home.") and loads_shown(tab)[2] == 5993
}
