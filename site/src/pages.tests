// Helpers for the page's tests.
import json
import test_tabs { BrowserTab, css, open_blank_tab, role }
import ./park { Tap }
import ./plan { Plan }

pub fn open_with(summer: Plan) -> BrowserTab {
  tab = open_blank_tab()
  tab.store(:local, "summer", json.encode(summer))
  tab.visit("/")
  tab
}

// What the map says of the tree with this number.
pub fn tree_label(tab: BrowserTab, number: Int) -> Text {
  tab.attribute(css("#tree-{number}"), "aria-label") else panic("no such tree")
}

pub fn make_all_swaps(tab: BrowserTab) { tab.click(css(".remarks button", showing: "Make ")) }

pub fn turn(tab: BrowserTab, tap: Tap) { tab.click(role(:switch, tap.label)) }

// The number that comes before "can-paces" in a line of the page.
pub fn can_paces_in(line: Str) -> Int {
  figure = line.cut_text(" can-paces").0.cut_last(' ').1 else panic("no can-paces")
  figure.replace(",", "").to_int() else panic("not a number")
}
