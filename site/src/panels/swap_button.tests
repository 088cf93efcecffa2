import json
import random
import test_tabs { BrowserTab, css }
import ../crew { Hours }
import ../example
import ../pages { loads_shown, open_in_window, read_map, turn }
import ../plan { Plan }
import ../presses { Press, let_go, press, press_down, press_long }
import ../samples { changed, drawn_plan }
import ../season { Season }
import ../wording/about_swaps

with test_tabs

const notice = "The offer has changed, so no swap was made."

fn open_wide(summer: Plan) -> BrowserTab { open_in_window(1400, 900, saved: summer) }

fn offer(tab: BrowserTab) -> List<Text> { tab.texts(css(".swaps li > span")) }

fn with_noor_on_two_hours() -> BrowserTab {
  tab = open_wide(example.plan)
  tab.type("Noor’s hours a week", "2")
  tab.press("enter")
  tab
}

test "if the hours that she has just typed change the offer, no tree moves until she clicks again" {
  set_time_limit(120s)
  tab = with_noor_on_two_hours()
  before = read_map(tab)
  tab.type("Wren’s hours a week", "4")
  expect offer(tab)[0] == "Noor gives Willow 25 to Tobias"
  press(tab, "Make all 3 swaps", :mouse)
  expect read_map(tab) == before and tab.is_visible(notice)
  expect tab.value("Noor’s hours a week") == "2" and tab.value("Wren’s hours a week") == "4"
  expect offer(tab) == [
    "Wren gives Willow 42 to Tobias",
    "Noor gives Willow 25 to Idris",
    "Wren gives Mulberry 41 to Mabel for Cedar 44",
  ]
  press(tab, "Make all 3 swaps", :mouse)
  expect loads_shown(tab) == [6459, 7992, 4653, 7152, 2221]
}

test "the same goes for a single swap, by mouse or by finger" {
  set_time_limit(120s)
  tab = open_wide(example.plan)
  turn(tab, :fountain)
  tab.type("Wren’s hours a week", "4")
  press(tab, "Swap: Noor lends Willow 25 to Wren", each(Press.mouse, :finger))
  expect tab.count(css(".sapling .loan-tag")) == 0 and tab.is_visible(notice)
  tab.reload()
  expect tab.value("Wren’s hours a week") == "4"
}

test "if they change the offer but leave the swap that she pressed, that one alone is made" {
  set_time_limit(120s)
  tab = open_wide(example.plan)
  turn(tab, :fountain)
  before = read_map(tab)
  tab.type("Mabel’s hours a week", "5")
  if each(false, true) {
    press(tab, "Make all 3 swaps", :mouse)
    expect read_map(tab) == before and tab.is_visible(notice)
  } else {
    press(tab, "Swap: Noor lends Willow 25 to Wren", :mouse)
    expect tab.texts(css(".sapling:has(.loan-tag) .numeral")) == ["25"]
    expect (loads_shown(tab)[2], loads_shown(tab)[4]) == (7715, 5913) and not tab.is_visible(notice)
  }

  expect saved_plan(tab).rota.staff.get(:madder)?.hours == 5
}

test "once the hours are entered, one click makes the swaps" {
  set_time_limit(120s)
  tab = with_noor_on_two_hours()
  press(tab, "Make all 3 swaps", :mouse)
  expect loads_shown(tab)[2..] == [6131, 6767, 2083] and not tab.is_visible(notice)
}

fn saved_plan(tab: BrowserTab) -> Plan {
  json.decode<Season>(tab.stored(:local, "summer") else panic("nothing is saved")).plan()
}

data Button { label: Text, shown: List<Swap> }

fn buttons_for(summer: Plan) -> List<Button> {
  offered = swaps.suggest(summer)
  singles =
    offered.map(it => Button { label: "Swap: {about_swaps.proposal(summer, it)}", shown: [it] })
  if offered.size < 2 { return singles }
  label = if offered.size == 2 { "Make both swaps" } else { "Make all 3 swaps" }
  singles + [Button { label, shown: offered.sorted_by(it => it.tree) }]
}

// New hours may also move the button from under the pointer, or take the whole offer away.
test "whatever hours are half entered, a button makes what it showed, or she's told why not" {
  set_time_limit(480s)
  var outcomes = Set<(Press, Bool)>()
  for seed in 0..24 {
    var rng = random.new(u32(seed))
    summer = drawn_plan(u32(seed))
    buttons = buttons_for(summer)
    if buttons.is_empty() { continue }
    button = buttons[rng.below(buttons.size)]
    badge = summer.rota.staff.keys()[rng.below(summer.rota.staff.size)]
    hours = Hours(1 + rng.below(12))
    kind = [Press.mouse, :finger][rng.below(2)]

    tab = open_wide(summer)
    tab.type("{wording.name_of(summer, badge)}’s hours a week", "{hours}")
    press(tab, button.label, kind)

    typed = changed(summer, [:set_hours(badge, hours)])
    still_stands = buttons_for(typed).any(it => it.shown == button.shown)
    expect saved_plan(tab)
      == if still_stands { changed(typed, [swaps.change_for(button.shown)]) } else { typed }
    expect tab.is_visible(notice) != still_stands
    outcomes.add((kind, still_stands))
    tab.close()
  }

  expect outcomes.size == 4
}

// Three swaps aren't enough here, so a second offer takes the place of the first.
const lopsided = changed(example.plan, [:set_hours(:indigo, 40)])

test "a press that's held or doubled doesn't go on to make the next offer" {
  set_time_limit(120s)
  button = buttons_for(lopsided)[each(0, 3)]
  tab = open_wide(lopsided)
  if each(false, true) {
    tab.double_click(button.label)
  } else {
    press_long(tab, button.label, each(Press.enter, :space))
  }

  expect saved_plan(tab) == changed(lopsided, [swaps.change_for(button.shown)])
  expect offer(tab).size == 3
}

test "if another tab changes the offer in the middle of a press, no swap is made" {
  set_time_limit(120s)
  summer = changed(example.plan, [:set_tap(:fountain, true)])
  newer = changed(summer, [:set_hours(:ochre, 4)])
  button = each("Swap: Noor lends Willow 25 to Wren", "Make all 3 swaps")
  kind = each(Press.space, :mouse, :finger)
  tab = open_wide(summer)
  tab.focus(button)
  tab.hover(button)
  press_down(tab, button, kind)
  tab.store(:local, "summer", json.encode(newer))
  let_go(tab, kind)
  expect saved_plan(tab) == newer
}
