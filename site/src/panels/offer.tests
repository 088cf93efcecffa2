// A swap button makes just the swaps that it showed as she pressed it, or none.
import json
import test_tabs { BrowserTab, css, open_blank_tab }
import ../pages { loads_shown, read_map, turn }
import ../plan { Plan }

with test_tabs

const notice = "The offer has changed, so no swap was made."

fn open_wide(summer: Plan) -> BrowserTab {
  tab = open_blank_tab()
  tab.resize(1400, 900)
  tab.add_touch_screen()
  tab.store(:local, "summer", json.encode(summer))
  tab.visit("/")
  tab
}

fn offer(tab: BrowserTab) -> List<Text> { tab.texts(css(".swaps li > span")) }

type Pointer = mouse | finger

fn press(tab: BrowserTab, button: Str, pointer: Pointer) {
  if pointer == :finger { return tab.tap(button) }
  tab.hover(button)
  tab.pointer_down()
  tab.pointer_up()
}

fn with_noor_on_two_hours() -> BrowserTab {
  tab = open_wide(plan.example)
  tab.type("Noor’s hours a week", "2")
  tab.press("enter")
  tab
}

test "if the hours that she has just typed change the offer, no tree moves until she clicks again" {
  set_time_limit(120s)
  tab = with_noor_on_two_hours()
  before = read_map(tab)
  tab.type("Wren’s hours a week", "4")
  expect offer(tab)[0] == "Noor gives Willow 25 to Tobias"
  press(tab, "Make all 3 swaps", :mouse)
  expect read_map(tab) == before and tab.is_visible(notice)
  expect tab.value("Noor’s hours a week") == "2" and tab.value("Wren’s hours a week") == "4"
  expect offer(tab) == [
    "Wren gives Willow 42 to Tobias",
    "Noor gives Willow 25 to Idris",
    "Wren gives Mulberry 41 to Mabel for Cedar 44",
  ]
  press(tab, "Make all 3 swaps", :mouse)
  expect loads_shown(tab) == [6459, 7992, 4653, 7152, 2221]
}

test "the same goes for a single swap, by mouse or by finger" {
  set_time_limit(120s)
  tab = open_wide(plan.example)
  turn(tab, :fountain)
  tab.type("Wren’s hours a week", "4")
  press(tab, "Swap: Noor lends Willow 25 to Wren", each(Pointer.mouse, :finger))
  expect tab.count(css(".sapling .loan-tag")) == 0 and tab.is_visible(notice)
  tab.reload()
  expect tab.value("Wren’s hours a week") == "4"
}

test "once the hours are entered, one click makes the swaps" {
  set_time_limit(120s)
  tab = with_noor_on_two_hours()
  press(tab, "Make all 3 swaps", :mouse)
  expect loads_shown(tab)[2..] == [6131, 6767, 2083] and not tab.is_visible(notice)
}
