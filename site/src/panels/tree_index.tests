import test_tabs { css }
import ../pages { open_with }
import ../samples { ada_and_ben }

with test_tabs

test "the index gives a tree's present tap, labor and keeper" {
  tab = open_with(ada_and_ben(then: [:set_tap(:orchard, true), :set_away(:madder, true)]))
  tab.click("Index of trees")
  expect tab.texts(css("tbody tr:first-child > *"))
    == ["1", "Apple", "The Orchard", "Lodge Tap", "4", "323", "1,292", "Ben"]
}
