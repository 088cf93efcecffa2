import test_tabs { css, open_tab }
import ../pages { open_with }
import ../samples { ada_and_ben }

with test_tabs

test "a leaf lists its gardener's trees, adds them up and compares the load" {
  tab = open_with(ada_and_ben())
  expect tab.texts(css("#leaf-madder h4, #leaf-madder li, #leaf-madder footer p")) == [
    "From the Orchard Pump",
    "Apple 1 4 cans × 159 paces 636",
    "Pear 2 3 cans × 123 paces 369",
    "Apple 3 4 cans × 99 paces 396",
    "Quince 4 5 cans × 135 paces 675",
    "Medlar 5 3 cans × 85 paces 255",
    "Cherry 6 4 cans × 135 paces 540",
    "Apple 7 5 cans × 82 paces 410",
    "7 trees, 28 cans 3,281 can-paces",
    "About 2¼ hours a week, with 6 hours to give",
  ]
  expect tab.texts(css(".comparison"))[0]
    == "Ada’s load is too light: 12% of the carrying for 20% of the hours, "
      + "and tree for tree it’s light work."
  expect tab.texts(css("#leaf-madder .stop text")) == ["1", "2", "3", "4", "5", "6", "7"]
}

test "a leaf sends its gardener to the taps that are working" {
  tab = open_with(ada_and_ben(then: [:set_tap(:orchard, true)]))
  expect tab.texts(css("#leaf-madder h4, #leaf-madder li"))[..4] == [
    "From the Glasshouse Tap", "Apple 3 4 cans × 278 paces 1,112",
    "From the Lodge Tap", "Apple 1 4 cans × 323 paces 1,292",
  ]
}

test "a loan is on both leaves, and each names the other gardener" {
  tab = open_with(ada_and_ben(then: [:pin(0, :madder), :set_away(:madder, true)]))
  expect tab.texts(css("#leaf-madder li"))[0] == "Apple 1 lent to Ben"
  expect tab.texts(css("#leaf-indigo li"))[0] == "Apple 1 for Ada 4 cans × 159 paces 636"
  expect tab.count(css(`.leaf [aria-label="pinned"]`)) == 2
  tab.click("Ben is away")
  expect tab.texts(css("#leaf-madder li"))[0] == "Apple 1 uncovered"
}

test "Mabel's leaf says first that her load is fair, and its map names her taps, in print too" {
  tab = open_tab("/")
  tab.set_printing(each(false, true))
  expect tab.texts(css("#leaf-madder .comparison"))[0].starts_with("Mabel’s load is fair: ")
  expect tab.texts(css("#leaf-madder .tap-name")) == ["Orchard Pump", "Lodge Tap"]
}

test "an absentee's map names the taps of the trees that it shows" {
  tab = open_with(ada_and_ben(then: [:set_away(:madder, true)]))
  expect tab.texts(css("#leaf-madder .tap-name")) == ["Orchard Pump"]
}

test "no tree covers a tap's name, even in a round of all fifty" {
  tab = open_with(ada_and_ben(then: [:dismiss(:indigo)]))
  (names, stops) = (tab.bounding_boxes(css(".tap-name")), tab.bounding_boxes(css(".stop")))
  expect names.size == 5 and stops.size == 50
  for name in names { expect not stops.any(stop => stop.overlaps(name)) }
}
