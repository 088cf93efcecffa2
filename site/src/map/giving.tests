// Giving a tree to another gardener, from its menu.
import test_tabs { BrowserTab, css, open_tab }
import ../example
import ../pages {
  catch_up, diary_row, give, loads_shown, move_on, open_season, open_with, read_map, tree_label,
  turn,
}
import ../samples { away, booked, changed, everyone_away_in, shut_off }

with test_tabs

fn offers(tab: BrowserTab) -> List<Text> { tab.texts(css(".gifts .entry")) }

test "Cedar 44 goes to Wren with no pin, no other tree moves, and it's saved" {
  set_time_limit(120s)
  tab = open_tab("/")
  var trees = read_map(tab)
  tab.click(css("#tree-44"))
  expect offers(tab) == ["Give to Idris", "Give to Wren", "Give to Tobias", "Give to Noor"]
  expect tab.texts(css("#gift-terms")).join("") == ""
  tab.click("Give to Wren")
  expect tab.is_visible(
    "Cedar 44 goes from Mabel to Wren. Mabel now carries 5,839 can-paces, and Wren 6,449."
  )

  if each(false, true) { tab.reload() }
  trees[43] = "Cedar 44, in Wren’s round"
  expect read_map(tab) == trees
  loads = tab.texts(css(".gardeners .load"))
  expect (loads[0], loads[2]) == ("12 trees, 5,839 can-paces", "11 trees, 6,449 can-paces")
  expect tab.texts(css(".gardeners .verdict"))[2] == "6% over"
  expect tab.texts(css("#leaf-ochre h4")).last() == "From the Lodge Tap"
  expect tab.texts(css("#leaf-ochre ul:last-of-type li")).has("Cedar 44 4 cans × 114 paces 456")
  expect tab.count(css(`#leaf-ochre [aria-label="pinned"]`)) == 0
  tab.click("Index of trees")
  tab.click(css("dialog button", text: "2"))
  expect tab.texts(css("dialog tbody tr:nth-child(19) > *"))
    == ["44", "Cedar", "Lodge Green", "Lodge Tap", "4", "114", "456", "Wren", ""]
}

test "a newcomer can be given her first tree" {
  tab = open_with(changed(example.plan, [:hire("Ada", 2)]))
  give(tab, 1, "Ada")
  expect tab.texts(css("#leaf-teal li")) == ["Apple 1 4 cans × 159 paces 636"]
  expect loads_shown(tab) == [5659, 7201, 5993, 5976, 3012, 636]
}

test "each gift is one step of Undo" {
  tab = open_tab("/")
  for taker in ["Wren", "Tobias"] { give(tab, 44, taker) }
  expect loads_shown(tab) == [5839, 7201, 5993, 6432, 3012]
  tab.click("Undo")
  expect tree_label(tab, 44) == "Cedar 44, in Wren’s round"
  tab.click("Undo")
  expect tree_label(tab, 44) == "Cedar 44, in Mabel’s round" and loads_shown(tab)[0] == 6295
  expect tab.is_disabled("Undo")
}

test "a gift is made even if it's unfair, and the page then suggests swaps" {
  tab = open_tab("/")
  give(tab, 25, "Idris")
  expect loads_shown(tab) == [6295, 7992, 5993, 5976, 2221]
  verdicts = tab.texts(css(".gardeners .verdict"))
  expect (verdicts[1], verdicts[4]) == ("12% over", "27% under")
  expect tab.count(css(".swaps li")) > 0
}

test "a deal may move a tree that was given" {
  tab = open_tab("/")
  give(tab, 1, "Noor")
  expect tree_label(tab, 1) == "Apple 1, in Noor’s round"
  tab.click("Deal the rounds")
  expect tree_label(tab, 1) == "Apple 1, in Mabel’s round"
}

test "both leaves tell of a gift, until it's given back" {
  tab = open_tab("/")
  move_on(tab)
  turnovers = css(":is(#leaf-madder, #leaf-ochre) .turnover")
  give(tab, 44, "Wren")
  expect tab.texts(turnovers) == [
    "Since the week before, Mabel has given up Cedar 44.",
    "Since the week before, Wren has taken on Cedar 44.",
  ]
  give(tab, 44, "Mabel")
  expect tab.texts(turnovers) == [
    "Nothing has changed in Mabel’s list since the week before.",
    "Nothing has changed in Wren’s list since the week before.",
  ]
}

test "the diary follows a gift" {
  tab = open_season(booked([shut_off(:fountain, 1, 1)]))
  expect diary_row(tab, 1)[4] == "Noor (7,635) would overrun."
  give(tab, 23, "Tobias")
  expect loads_shown(tab)[3..] == [6324, 2664]
  catch_up(tab)
  expect diary_row(tab, 1)[4] == "Noor (6,564) would overrun."
}

test "a pinned tree can be given only once its pin is out, and the menu says so" {
  tab = open_tab("/")
  tab.click(css("#tree-4"))
  expect offers(tab).size == 4 and offers(tab).all(offer => tab.is_disabled(offer))
  expect tab.is_visible("Take out the pin before you give it away.")
  tab.click("Take out the pin")
  give(tab, 4, "Wren")
  expect tree_label(tab, 4) == "Quince 4, in Wren’s round"
}

test "an absentee's pinned tree is offered to neither them nor its borrower, and comes home" {
  tab = open_tab("/")
  at_first = read_map(tab)
  for target in ["Mabel is away", css("#tree-4")] { tab.click(target) }
  expect offers(tab) == ["Give to Wren", "Give to Tobias", "Give to Noor"]
  expect tab.texts(css(".passed-over")) == ["Mabel isn’t here", "Idris has it now"]
  expect tab.is_visible("Giving it passes on the loan, and it still comes home to Mabel.")
  tab.click("Give to Wren")
  expect tree_label(tab, 4) == "Quince 4, pinned to Mabel, lent to Wren"
  tab.click("Mabel is away")
  expect read_map(tab) == at_first
}

test "a booked loan that's given on keeps its date, and one that's given to its owner is home" {
  tab = open_season(booked([shut_off(:fountain, 0, 1, with_swaps: true)]))
  give(tab, 25, "Idris")
  catch_up(tab)
  expect tree_label(tab, 25) == "Willow 25, in Noor’s round, lent to Idris, due home on 21 June"
  give(tab, 25, "Noor")
  expect tree_label(tab, 25) == "Willow 25, in Noor’s round"
}

test "while a tap is shut, the menu warns that a gift is for good, and it is" {
  tab = open_tab("/")
  turn(tab, :fountain)
  tab.click(css("#tree-25"))
  expect tab.is_visible("A gift is for good, and won’t be undone when the tap is back on.")
  tab.click("Give to Wren")
  turn(tab, :fountain)
  expect tree_label(tab, 25) == "Willow 25, in Wren’s round"
}

test "with nobody here, nobody is offered a tree" {
  tab = open_season(booked(everyone_away_in(0)))
  tab.click(css("#tree-4"))
  expect offers(tab).is_empty() and tab.texts(css("#gift-terms")).join("") == ""
  expect tab.is_enabled("Pin to Wren")
}

test "a tree is given by keyboard, where left and right go between a gift and a pin" {
  tab = open_tab("/")
  tab.press_in(css("#tree-44"), "enter")
  expect tab.is_focused("Give to Idris")

  // Mabel has the tree, so there's nothing to the left of her pin.
  for key in ["right", "up", "left"] { tab.press(key) }
  expect tab.is_focused("Pin to Mabel")
  for key in ["home", "down", "right"] { tab.press(key) }
  expect tab.is_focused("Pin to Wren")
  for key in ["left", "enter"] { tab.press(key) }
  expect tree_label(tab, 44) == "Cedar 44, in Wren’s round" and tab.is_focused(css("#tree-44"))
}
