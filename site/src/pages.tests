// Helpers for the page's tests.
import json
import test_tabs { BrowserTab, becomes_true, css, open_blank_tab, role }
import ./park { Tap }
import ./plan { Plan }
import ./season { Season }

// The plan is saved as it was before there was a diary.
pub fn open_with(summer: Plan) -> BrowserTab { open_saved(open_blank_tab(), json.encode(summer)) }

pub fn open_season(saved: Season) -> BrowserTab {
  tab = open_saved(open_blank_tab(), json.encode(saved))
  catch_up(tab)
  tab
}

pub fn catch_up(tab: BrowserTab) {
  expect becomes_true(30s, () => not tab.is_visible("The diary is catching up…"))
}

// The cells of the diary's row for the week that's this many after the present one.
pub fn diary_row(tab: BrowserTab, at: Int) -> List<Text> {
  tab.texts(css("#diary tbody tr:nth-child({at + 1}) > *"))
}

// The window has a touch screen, and takes the mouse and keys too. With no plan, it's a first
// visit.
pub fn open_in_window(width: Int, height: Int, saved: Plan? = none) -> BrowserTab {
  tab = open_blank_tab()
  tab.resize(width, height)
  tab.add_touch_screen()
  open_saved(tab, saved.map(summer => json.encode(summer)))
}

fn open_saved(take tab: BrowserTab, saved: Str?) -> BrowserTab {
  if saved is some(text) { tab.store(:local, "summer", text) }
  tab.visit("/")
  tab
}

// Fills in the form for a new booking, such as "Mabel away", with dates such as "06-21" in 2027.
pub fn book(tab: BrowserTab, what: Str, first: Str, last: Str, with_swaps: Bool = false) {
  tab.click("Add a booking")
  tab.type("Who or what", what)
  tab.type("First week", "2027-{first}")
  tab.type("Last week", "2027-{last}")
  if with_swaps { tab.click("With swaps") }
  tab.click("Book it")
}

pub fn bookings_shown(tab: BrowserTab) -> List<Text> { tab.texts(css(".bookings li p")) }

pub fn move_on(tab: BrowserTab, times: Int = 1) {
  for _ in 0..times { tab.click(css("#diary button", showing: "Move on to ")) }
}

// What the map says of all fifty trees.
pub fn read_map(tab: BrowserTab) -> List<Text> {
  park.tree_ids.map(tree => tree_label(tab, tree + 1))
}

// The loads of those who are here, in their listed order.
pub fn loads_shown(tab: BrowserTab) -> List<Int> {
  tab.texts(css(".gardeners li:not(.away) .load")).map(line => can_paces_in(line))
}

// What the map says of the tree with this number.
pub fn tree_label(tab: BrowserTab, number: Int) -> Text {
  tab.attribute(css("#tree-{number}"), "aria-label") else panic("no such tree")
}

pub fn give(tab: BrowserTab, number: Int, taker: Str) {
  tab.click(css("#tree-{number}"))
  tab.click("Give to {taker}")
}

pub fn make_all_swaps(tab: BrowserTab) { tab.click(css(".remarks button", showing: "Make ")) }

pub fn turn(tab: BrowserTab, tap: Tap) { tab.click(role(:switch, tap.label)) }

pub fn turn_every_tap(tab: BrowserTab) {
  for tap in Tap.all { turn(tab, tap) }
}

// The number that comes before "can-paces" in a line of the page.
pub fn can_paces_in(line: Str) -> Int {
  figure = line.cut_text(" can-paces").0.cut_last(' ').1 else panic("no can-paces")
  figure.replace(",", "").to_int() else panic("not a number")
}
