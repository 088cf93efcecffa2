// Cover for an absence or a shut tap ends when its cause does. These tests follow the head gardener
// through the page, from the example.
import test_tabs { BrowserTab, css, open_tab, role }
import ./pages { make_all_swaps, read_map, tree_label, turn }
import ./park

with test_tabs

fn on_loan(tab: BrowserTab) -> List<Text> { tab.texts(css(".sapling:has(.loan-tag) .numeral")) }

test "the swaps for overlapping absences move only loans, and leave no trace" {
  tab = open_tab("/")
  at_first = read_map(tab)
  for target in ["Mabel is away", "Idris is away", "Mabel is away"] { tab.click(target) }
  expect tab.texts(css(".verdict"))[0] == "23% under"

  offered = tab.texts(css(".suggested ~ .numeral"))
  make_all_swaps(tab)
  tab.click("Idris is away")
  expect read_map(tab) == at_first
  expect offered.all(numeral => numeral.to_int() is some(26..=34))
}

test "the swaps for a shut tap end when it's back on, even after a reload" {
  tab = open_tab("/")
  at_first = read_map(tab)
  turn(tab, :fountain)
  make_all_swaps(tab)
  swapped = read_map(tab)
  tab.reload()
  turn(tab, :fountain)
  expect tab.is_visible("The Fountain Tap is back on, and 3 trees came home.")
  expect tab.texts(css(".gardeners .load")) == [
    "13 trees, 6,295 can-paces", "9 trees, 7,201 can-paces", "10 trees, 5,993 can-paces",
    "11 trees, 5,976 can-paces", "7 trees, 3,012 can-paces",
  ]
  expect read_map(tab) == at_first

  tab.click("Undo")
  expect not tab.is_checked(role(:switch, "Fountain Tap")) and read_map(tab) == swapped
  expect on_loan(tab) == ["20", "23", "25"]
}

test "a loan is ended by any tap that was shut when it was made, but not by a later one" {
  tab = open_tab("/")
  turn(tab, :fountain)
  make_all_swaps(tab)
  turn(tab, :orchard)
  tab.click("Swap: Mabel lends Apple 1 to Wren")
  expect on_loan(tab) == ["1", "20", "23", "25"]

  turn(tab, :orchard)
  expect tab.is_visible("The Orchard Pump is back on, and 1 tree came home.")
  expect on_loan(tab) == ["20", "23", "25"]
  tab.click("Undo")
  turn(tab, :fountain)
  expect on_loan(tab).is_empty()
}

fn with_willow_lent() -> BrowserTab {
  tab = open_tab("/")
  turn(tab, :fountain)
  tab.click("Swap: Noor lends Willow 25 to Wren")
  tab
}

test "a tree that's lent for a tap goes home when its borrower goes away" {
  tab = with_willow_lent()
  before = read_map(tab)
  tab.click("Wren is away")
  expect tab.is_visible(
    "Wren is away, with 10 trees lent out and 1 borrowed sent home. No other tree has moved."
  )
  after = read_map(tab)
  expect after[24] == "Willow 25, in Noor’s round"
  expect on_loan(tab) == ["35", "36", "37", "38", "39", "40", "41", "42", "43", "45"]
  expect park.tree_ids.count(tree => after[tree] != before[tree]) == 11
}

test "if its owner goes away, it stays with its borrower until their return" {
  tab = with_willow_lent()
  tab.click("Noor is away")
  turn(tab, :fountain)
  expect tree_label(tab, 25) == "Willow 25, in Noor’s round, lent to Wren"
  tab.click("Noor is away")
  expect tab.is_visible("Noor is back, and 7 trees came home.") and on_loan(tab).is_empty()
}

test "a deal is for good, so it leaves nothing for the tap to bring home" {
  tab = open_tab("/")
  turn(tab, :fountain)
  make_all_swaps(tab)
  tab.type("Noor’s hours a week", "10")
  tab.press("enter")
  tab.click("Deal the rounds")
  expect tab.has_text(css(".toast"), "giving 3 trees lent for a tap to their borrowers, for good.")
  expect on_loan(tab).is_empty()

  dealt = read_map(tab)
  turn(tab, :fountain)
  expect read_map(tab) == dealt
}

test "a pin ends a loan for a tap, and asks nothing" {
  tab = with_willow_lent()
  planter = each("Noor", "Wren", "Idris")
  tab.click(css("#tree-25"))
  tab.click("Pin to {planter}")
  expect on_loan(tab).is_empty()
  turn(tab, :fountain)
  expect tree_label(tab, 25) == "Willow 25, pinned to {planter}"
}
