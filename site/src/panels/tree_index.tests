import test_tabs { css }
import ../pages { open_with }
import ../plan { Change }
import ../samples { ada_and_ben, every_tap_shut }

with test_tabs

test "the index gives a tree's present tap, labor, keeper and lender" {
  tab = open_with(ada_and_ben(then: [:set_tap(:orchard, true), :set_away(:madder, true)]))
  tab.click("Index of trees")
  expect tab.texts(css("dialog tbody tr:first-child > *"))
    == ["1", "Apple", "The Orchard", "Lodge Tap", "4", "323", "1,292", "Ben", "Ada"]
}

test "with every tap shut, the index calls a tree uncovered, though it's still in a round" {
  tab = open_with(ada_and_ben(then: every_tap_shut))
  tab.click("Index of trees")
  expect tab.texts(css("dialog tbody tr:first-child > *"))[7..] == ["Uncovered", ""]
}

test "the index shows a loan for a tap, and gives a tree that's at home no lender" {
  lend = Change.swap([plan.Handover { tree: 0, taker: :indigo }])
  tab = open_with(ada_and_ben(then: [:set_tap(:orchard, true), lend]))
  tab.click("Index of trees")
  expect tab.texts(css("dialog tbody tr:first-child > *"))[7..] == ["Ben", "Ada"]
  expect tab.texts(css("dialog tbody tr:nth-child(2) > *"))[7..] == ["Ada", ""]
}
