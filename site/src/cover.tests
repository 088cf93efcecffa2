// Cover for an absence or a shut tap ends when its cause does. These tests follow the head gardener
// through the page, from the example.
import test_tabs { BrowserTab, css, open_tab, role }
import ./pages { tree_label }
import ./park

with test_tabs

// What the map says of all fifty trees.
fn read_map(tab: BrowserTab) -> List<Text> { park.tree_ids.map(tree => tree_label(tab, tree + 1)) }

fn make_all_swaps(tab: BrowserTab) { tab.click(css(".remarks button", showing: "Make all")) }

fn turn(tab: BrowserTab, tap: park.Tap) { tab.click(role(:switch, tap.label)) }

test "the swaps for overlapping absences move only loans, and leave no trace" {
  tab = open_tab("/")
  at_first = read_map(tab)
  for target in ["Mabel is away", "Idris is away", "Mabel is away"] { tab.click(target) }
  expect tab.texts(css(".verdict"))[0] == "23% under"

  offered = tab.texts(css(".suggested ~ .numeral"))
  make_all_swaps(tab)
  tab.click("Idris is away")
  expect read_map(tab) == at_first
  expect offered.all(numeral => numeral.to_int() is some(26..=34))
}

test "the swaps for a shut tap end when it's back on, even after a reload" {
  tab = open_tab("/")
  at_first = read_map(tab)
  turn(tab, :fountain)
  make_all_swaps(tab)
  swapped = read_map(tab)
  tab.reload()
  turn(tab, :fountain)
  expect tab.texts(css(".gardeners .load")) == [
    "13 trees, 6,295 can-paces", "9 trees, 7,201 can-paces", "10 trees, 5,993 can-paces",
    "11 trees, 5,976 can-paces", "7 trees, 3,012 can-paces",
  ]
  expect read_map(tab) == at_first

  tab.click("Undo")
  expect not tab.is_checked(role(:switch, "Fountain Tap")) and read_map(tab) == swapped
  expect tab.texts(css(".sapling:has(.loan-tag) .numeral")) == ["20", "23", "25"]
}
