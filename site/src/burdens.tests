// Each load is compared with what that gardener would carry if every tap were turned on now. These
// tests follow the head gardener through the page, from the example.
import test_tabs { BrowserTab, css, open_tab }
import ./example
import ./pages { loads_shown, make_all_swaps, open_with, turn }
import ./park { Tap }
import ./samples { ada_and_ben, changed, every_tap_shut }

with test_tabs

fn burdens(tab: BrowserTab) -> List<Text> { tab.texts(css(".burdens li")) }

// The solid and the hatched part of the bar in this row, as parts of the longest bar.
fn bar(tab: BrowserTab, row: Int) -> List<Text> {
  [".usual", ".extra"].filter_map(
    part => tab.attribute(css(".gardeners li:nth-child({row}) {part}"), "style")
  )
}

test "swaps that relieve Noor are shown to relieve her" {
  tab = open_tab("/")
  turn(tab, :fountain)
  expect burdens(tab) == [
    "Noor’s burden grows by 153%, or 4,623 can-paces.",
    "Idris’s burden grows by 28%, or 2,045 can-paces.",
    "Tobias’s burden grows by 3%, or 158 can-paces.",
  ]

  make_all_swaps(tab)
  expect burdens(tab) == [
    "Wren’s burden grows by 29%, or 1,722 can-paces.",
    "Idris’s burden grows by 28%, or 2,045 can-paces.",
    "Noor’s burden grows by 23%, or 678 can-paces.",
    "Tobias’s burden grows by 22%, or 1,310 can-paces.",
    "Mabel’s burden grows by 17%, or 1,071 can-paces.",
  ]
  expect tab.is_visible("With the Fountain Tap shut, there is 24% more to carry.")
  expect tab.is_visible("Compared with what each would carry if you turned every tap on now:")

  // These are 3,012 and 678, beside Idris's 9,246.
  expect bar(tab, 5) == ["width: 33%;", "width: 7%;"]
}

test "those who carry more only because of a swap are listed too" {
  tab = open_tab("/")
  turn(tab, :bandstand)
  make_all_swaps(tab)
  expect burdens(tab) == [
    "Tobias’s burden grows by 26%, or 1,576 can-paces.",
    "Noor’s burden grows by 23%, or 700 can-paces.",
    "Wren’s burden grows by 22%, or 1,318 can-paces.",
    "Idris’s burden grows by 19%, or 1,358 can-paces.",
    "Mabel’s burden grows by 13%, or 800 can-paces.",
  ]
}

test "a load that falls comes last, and has no hatching" {
  tab = open_with(changed(example.plan, [:set_hours(:madder, 3)]))
  turn(tab, :glasshouse)
  expect tab.texts(css(".suggested ~ .numeral")) == ["15", "46", "49"]
  make_all_swaps(tab)
  expect burdens(tab) == [
    "Wren’s burden grows by 24%, or 1,454 can-paces.",
    "Tobias’s burden grows by 22%, or 1,306 can-paces.",
    "Idris’s burden grows by 19%, or 1,398 can-paces.",
    "Mabel’s burden falls by 23%, or 1,454 can-paces.",
  ]

  // The 2,704 that's left after her fall is 9% of 28,477.
  expect tab.is_visible("With the Glasshouse Tap shut, there is 9% more to carry.")

  // This is her 4,841, beside Idris's share of 8,731.
  expect bar(tab, 1) == ["width: 55%;", "width: 0%;"]
}

test "someone who would carry nothing comes first, with no percentage" {
  tab = open_with(changed(example.plan, [:hire("Ada", 6)]))
  turn(tab, :fountain)
  tab.click("Swap: Noor lends Willow 25 to Ada")
  expect burdens(tab) == [
    "Ada’s burden grows by 1,722 can-paces, from nothing.",
    "Noor’s burden grows by 96%, or 2,901 can-paces.",
    "Idris’s burden grows by 28%, or 2,045 can-paces.",
    "Tobias’s burden grows by 3%, or 158 can-paces.",
  ]
}

test "an absentee's loan counts for whoever has it now, since no tap would end it" {
  tab = open_tab("/")
  tab.click("Mabel is away")
  turn(tab, :fountain)
  expect tab.is_visible("Swap: Noor gives the loan of Walnut 49 to Tobias")
  make_all_swaps(tab)
  expect burdens(tab) == [
    "Noor’s burden grows by 61%, or 1,830 can-paces.",
    "Idris’s burden grows by 23%, or 2,045 can-paces.",
    "Wren’s burden grows by 22%, or 1,722 can-paces.",
    "Tobias’s burden grows by 14%, or 1,229 can-paces.",
  ]

  before = loads_shown(tab)
  turn(tab, :fountain)
  expect loads_shown(tab)
    == [before[0] - 2045, before[1] - 1722, before[2] - 1229, before[3] - 1830]
}

test "with every tap shut, no load is said to fall, and the bars are empty" {
  tab = open_with(ada_and_ben(then: every_tap_shut))
  expect burdens(tab).is_empty() and bar(tab, 1) == ["width: 0%;", "width: 0%;"]
}
