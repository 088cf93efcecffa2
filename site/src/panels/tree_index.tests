import test_tabs { css }
import ../pages { open_with }
import ../park { Tap }
import ../plan { Change }
import ../samples { ada_and_ben }

with test_tabs

test "the index gives a tree's present tap, labor and keeper" {
  tab = open_with(ada_and_ben(then: [:set_tap(:orchard, true), :set_away(:madder, true)]))
  tab.click("Index of trees")
  expect tab.texts(css("tbody tr:first-child > *"))
    == ["1", "Apple", "The Orchard", "Lodge Tap", "4", "323", "1,292", "Ben"]
}

test "with every tap shut, the index calls a tree uncovered, though it's still in a round" {
  tab = open_with(ada_and_ben(then: Tap.all.map(tap => Change.set_tap(tap, true))))
  tab.click("Index of trees")
  expect tab.texts(css("tbody tr:first-child > *")).last() == "Uncovered"
}
