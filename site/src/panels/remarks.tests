import test_tabs { BrowserTab, css, open_tab, role }
import ../example
import ../pages { make_all_swaps, open_with, tree_label, turn, turn_every_tap }
import ../park { Tap }
import ../plan { Change }
import ../samples { ada_and_ben, changed }

with test_tabs

test "shutting a tap shows whose burden grows, and opening it puts that right" {
  tab = open_with(ada_and_ben())
  tab.click(role(:switch, "Fountain Tap"))

  // The extra 6,826 is 24% of the park's 28,477, 27% of Ben's 25,196, and 21% of his new load.
  expect tab.is_visible("With the Fountain Tap shut, there is 24% more to carry.")
  expect tab.texts(css(".burdens li")) == ["Ben’s burden grows by 27%, or 6,826 can-paces."]
  expect tab.attribute(css("li:last-child .extra"), "style") == "width: 21%;"
  tab.press_in(role(:switch, "Fountain Tap"), "space")
  expect tab.count(css(".burdens li")) == 0
}

test "a burden that grows only a little isn't said to grow by 0%" {
  tab = open_with(ada_and_ben(then: [:pin(15, :madder), :set_tap(:fountain, true)]))
  expect tab.texts(css(".burdens li"))[1].starts_with("Ada’s burden grows by less than 1%, or ")
}

test "with every tap shut, all fifty trees are listed as uncovered" {
  tab = open_tab("/")
  turn_every_tap(tab)
  expect tab.is_visible("50 trees are uncovered, because every tap is shut.")
  expect tab.texts(css(".uncovered-trees p"))[0].split(',').list().size == 50
  expect tab.count(css(".sapling.uncovered")) == 50
}

test "the last one here is overworked, and when they go too the trees are uncovered" {
  tab = open_with(ada_and_ben(then: [:set_away(:indigo, true)]))
  expect tab.is_visible("Ada will need more hours than they have.")
  tab.click("Ada is away")
  expect tab.is_visible("50 trees are uncovered, because nobody is here.")
}

test "when pins stand in the way, the page says so" {
  tab = open_with(ada_and_ben(then: park.tree_ids[7..].map(tree => Change.pin(tree, :indigo))))
  expect tab.has_text(css(".balance"), "up to 42% from fair, and no single swap would do much good")
  expect not tab.has_text(css(".balance"), "Only loans")
}

test "when no loan can help, the page gives the real gap, and says that only loans are swapped" {
  // Cy has no trees to lend.
  tab = open_with(ada_and_ben(then: [:hire("Cy", 5), :set_away(:ochre, true)]))
  expect tab.texts(css(".balance, .swaps li > span")) == [
    "Loads are up to 42% from fair, and no single swap would do much good. "
      + "Only loans are swapped during an absence. A new deal may help.",
  ]
}

fn with_bandstand_shut() -> BrowserTab {
  open_with(changed(example.plan, [:set_tap(:bandstand, true)]))
}

test "the suggested swaps are ringed on the map, and do what they promise" {
  tab = with_bandstand_shut()
  expect tab.texts(css(".balance, .swaps li > span, .terms")) == [
    "Loads are up to 32% from fair. 3 swaps would make that 3%.",
    "Wren lends Cherry 39 to Tobias",
    "Wren lends Walnut 43 to Mabel",
    "Idris lends Oak 31 to Noor",
    "A swap lasts until the Bandstand Tap is back on.",
  ]
  expect tab.texts(css(".sapling .suggested ~ .numeral")) == ["31", "39", "43"]
  expect tab.attribute(css("#tree-31 .suggested"), "stroke") == "#85438a"
  tab.click("Make all 3 swaps")
  expect tree_label(tab, 31)
    == "Oak 31, in Idris’s round, lent to Noor until the Bandstand Tap is back on"
  expect tab.is_visible(
    "Every tree has a keeper, and every load is within about 3% of a fair share."
  )
}

test "swaps that leave the widest gap as it is are offered for the gap that they do narrow" {
  tab = open_tab("/")
  tab.type("Idris’s hours a week", "40")
  tab.press("enter")

  // Four people are far over their shares, and three swaps can't reach them all. Noor is the last.
  expect tab.texts(css(".verdict"))
    == ["125% over", "61% under", "114% over", "113% over", "115% over"]
  expect tab.texts(css(".balance"))[0]
    == "Loads are up to 125% from fair. "
      + "3 swaps wouldn’t change that, but would narrow Noor’s gap from 115% to 59%."
  tab.click("Make all 3 swaps")
  expect tab.texts(css(".verdict"))
    == ["125% over", "45% under", "72% over", "74% over", "59% over"]
}

test "a double click makes just one swap" {
  tab = with_bandstand_shut()
  tab.double_click("Swap: Wren lends Cherry 39 to Tobias")
  expect tree_label(tab, 39)
    == "Cherry 39, in Wren’s round, lent to Tobias until the Bandstand Tap is back on"
  tab.click("Undo")
  expect tree_label(tab, 39) == "Cherry 39, in Wren’s round" and tab.is_disabled("Undo")
}

test "the first screen says how unfair ten trees each could be" {
  // These are 172 + 255 + 258 + 282 + 288 + 300 + 318 + 320 + 327 + 348, and
  // 1,182 + 1,176 + 1,104 + 952 + 864 + 848 + 828 + 800 + 791 + 750.
  expect open_tab("/")
    .has_text(css(".ten-each"), "to 2,868 can-paces, and the heaviest ten to 9,295.")
}

test "while a tap is shut, the offer warns that a deal is for good" {
  tab = open_tab("/")
  turn(tab, :fountain)
  expect tab.texts(css(".terms, .remarks .link, .deal-warning")) == [
    "A swap lasts until the Fountain Tap is back on.",
    "or deal afresh",
    "A deal is for good, and won’t be undone when the tap is back on.",
  ]
}

test "it warns whether or not there are swaps to offer, but not with every tap on" {
  pins = park.tree_ids[each(7, 50)..].map(tree => Change.pin(tree, :indigo))
  tab = open_with(ada_and_ben(then: pins))
  expect tab.has_text(css(".remarks"), "deal") and tab.count(css(".deal-warning")) == 0
  for tap in [Tap.fountain, :bandstand] { turn(tab, tap) }
  expect tab.is_visible("or deal afresh") == pins.is_empty()
  expect tab.is_visible("A deal is for good, and won’t be undone when the taps are back on.")
}

test "the trees that are lent for taps are counted by the taps that would bring them home" {
  tab = open_tab("/")
  turn(tab, :fountain)
  expect tab.count(css(".loans")) == 0
  make_all_swaps(tab)
  expect tab.texts(css(".loans")) == ["3 trees are lent until the Fountain Tap is back on."]
  turn(tab, :orchard)
  tab.click("Swap: Mabel lends Apple 1 to Wren")
  expect tab.texts(css(".loans")) == [
    "1 tree is lent until the Orchard Pump or Fountain Tap is back on.",
    "3 trees are lent until the Fountain Tap is back on.",
  ]
}

test "each absentee's loans are counted, and one that's passed on isn't counted for the tap" {
  tab = open_tab("/")
  tab.click("Mabel is away")
  expect tab.texts(css(".loans")) == ["Mabel is away, with 13 trees on loan."]
  turn(tab, :fountain)
  make_all_swaps(tab)
  expect tab.texts(css(".loans")) == [
    "Mabel is away, with 13 trees on loan.",
    "2 trees are lent until the Fountain Tap is back on.",
  ]
  turn(tab, :fountain)
  tab.click("Noor is away")
  expect tab.texts(css(".loans"))
    == ["Mabel is away, with 13 trees on loan.", "Noor is away, with 7 trees on loan."]
}

test "she's invited to send someone away only if nobody is" {
  tab = open_tab("/")
  expect tab.texts(css(".invitation"))
    == ["Try shutting off a tap on the map, or sending someone away."]
  tab.click("Mabel is away")
  expect tab.texts(css(".invitation")) == ["Try shutting off a tap on the map."]
}

test "two swaps are called both" {
  tab = with_bandstand_shut()
  tab.click("Swap: Wren lends Cherry 39 to Tobias")
  tab.click("Make both swaps")
  expect tab.is_visible("3 trees are lent until the Bandstand Tap is back on.")
}
