import json
import test_tabs { css, open_tab, role }
import ./pages { open_with, tree_label, turn }
import ./samples { ada_and_ben }

with test_tabs

test "the map letters its groves" {
  expect open_tab("/").texts(css(".grove"))[..2] == ["The Orchard", "Lime Walk"]
}

test "a change can be undone and redone, by button or by key" {
  tab = open_tab("/")
  tab.click("Deal the rounds")
  expect tab.is_disabled("Undo")
  tab.click("Wren is away")
  tab.click("Undo")
  expect not tab.is_checked("Wren is away") and tab.is_disabled("Undo")
  tab.click("Redo")
  expect tab.is_checked("Wren is away")
  tab.press("ctrl+z")
  expect not tab.is_checked("Wren is away")
}

test "while a tap is shut, Deal the rounds warns that a deal is for good" {
  tab = open_tab("/")
  expect not tab.has_text(css(".masthead"), "for good")
  turn(tab, :fountain)
  expect tab.attribute("Deal the rounds", "aria-describedby") == "for-good"
  expect tab.texts(css("#for-good"))
    == ["A deal is for good, and won’t be undone when the tap is back on."]
}

test "two tabs share one plan, and neither can undo the other's work" {
  (first, second) = (open_tab("/"), open_tab("/"))
  first.click("Wren is away")
  second.click("Noor is away")
  expect first.is_checked("Noor is away") and second.is_checked("Wren is away")
  expect first.is_disabled("Undo")
}

// Cy has taken Ada's place, and so wears her color.
const after_adas_time = ada_and_ben(then: [:dismiss(:madder), :hire("Cy", 4), :pin(0, :madder)])

test "agreeing to remove Ada doesn't remove whoever has replaced her meanwhile" {
  tab = open_with(ada_and_ben())
  tab.click("Change the staff")
  tab.click("Remove Ada")
  tab.store(:local, "summer", json.encode(after_adas_time))
  tab.click("Remove for good")
  expect tab.texts(css(".gardeners .name")) == ["Ben", "Cy"]
}

test "Undo in a tab that was asleep doesn't erase another tab's work" {
  tab = open_with(ada_and_ben())
  tab.click("Ben is away")
  tab.store(:local, "summer", json.encode(after_adas_time), is_heard: false)
  tab.click("Undo")
  expect tab.texts(css(".gardeners .name")) == ["Ben", "Cy"]
}

test "no control changes a plan that this tab hasn't shown her" {
  set_time_limit(120s)
  errands: List<List<Text>> = [
    ["Undo"],
    ["Redo"],
    ["Start over", "Replace my plan"],
    ["Deal the rounds"],
    ["Ada is away"],
    ["An hour more for Ada"],
    [role(:switch, "Lodge Tap")],
    [css(".swaps li:first-child button")],
    [css("#tree-9"), "Give to Ada"],
    [css("#tree-9"), "Pin to Ada"],
    ["Change the staff", "Remove Ada", "Remove for good"],
    ["Move on to 14 June"],
    ["Set another Monday", "Set the Monday"],
    ["Add a booking", "Book it"],
  ]

  tab = open_with(ada_and_ben())
  for target in ["An hour more for Ben", "An hour less for Ada", "Undo"] { tab.click(target) }
  newer = json.encode(after_adas_time)
  tab.store(:local, "summer", newer, is_heard: false)
  for target in errands[each(0..errands.size)] { tab.click(target) }
  expect tab.stored(:local, "summer") == newer
  expect tab.texts(css(".gardeners .name")) == ["Ben", "Cy"]
}

test "changes that couldn't be saved are kept, and saved once there's room" {
  tab = open_with(ada_and_ben())
  tab.set_storage_full(true)
  for target in ["Ada is away", "Ben is away", "Undo"] { tab.click(target) }
  tab.set_storage_full(false)
  tab.click("An hour more for Ben")
  tab.reload()
  expect tab.is_checked("Ada is away") and not tab.is_checked("Ben is away")
  expect tab.value("Ben’s hours a week") == "25"
}

test "starting over can be undone" {
  tab = open_with(ada_and_ben())
  tab.click("Start over")
  tab.click("Replace my plan")
  expect tab.texts(css(".gardeners .name")) == ["Mabel", "Idris", "Wren", "Tobias", "Noor"]
  tab.click("Undo")
  expect tab.texts(css(".gardeners .name")) == ["Ada", "Ben"]
}

test "a stray click on Start over doesn't cost her the plan" {
  tab = open_with(ada_and_ben())
  tab.click("Start over")
  if each(false, true) { tab.click("Cancel") }
  tab.reload()
  expect tab.texts(css(".gardeners .name")) == ["Ada", "Ben"]
}

// Undo doesn't outlast a reload, so it can't be all that guards her work.
test "no button with a label of its own loses a gardener or a pin at one click" {
  set_time_limit(120s)
  tab = open_with(ada_and_ben(then: [:pin(9, :madder)]))
  labels = tab.texts(css("button:enabled")).filter(it => it != "" and tab.count(it) == 1)
  expect labels.has("Deal the rounds") and labels.has("Start over")
  tab.click(labels[each(0..labels.size)])
  tab.reload()
  expect tab.texts(css(".gardeners .name")) == ["Ada", "Ben"]
  expect tree_label(tab, 10) == "Lime 10, pinned to Ada"
}

test "wherever she types hours, they're either taken or she's given the range" {
  set_time_limit(120s)
  entries: List<(Text, Int?)> = [
    ("1", 1),
    ("40", 40),
    (" 07 ", 7),
    ("７", 7),
    ("0", none),
    ("41", none),
    ("-3", none),
    ("2.5", none),
    ("lots", none),
    ("", none),
    ("9".repeat(30), none),
  ]

  (typed, hours) = entries[each(0..entries.size)]
  tab = open_with(ada_and_ben())
  name = each("Ada", "Cy")
  if name == "Cy" {
    tab.click("Change the staff")
    tab.type("A new gardener", name)
  }

  tab.type(if name == "Cy" { "Hours" } else { "Ada’s hours a week" }, typed)
  tab.press("enter")
  expect tab.screen().contains("Hours are a whole number from 1 to 40.") == (hours is none)
  tab.reload()
  match hours {
    some(taken) => expect tab.value("{name}’s hours a week") == "{taken}"
    none => expect tab.stored(:local, "summer") == json.encode(ada_and_ben())
  }
}

test "the page says so if the saved plan can't be read" {
  tab = open_tab("/")
  tab.store(:local, "summer", "not a plan")
  tab.reload()
  expect tab.is_visible("Your saved plan couldn’t be read, so this is the example.")
}

test "the page fits a phone, even with the longest name" {
  tab = open_with(ada_and_ben(then: [:rename(:madder, "W".repeat(24)), :set_tap(:orchard, true)]))
  tab.resize(360, 740)
  expect not tab.overflows_horizontally(css("html"))
}

test "clicking about at random breaks nothing" {
  set_time_limit(120s)
  open_tab("/").run_random_steps(40)
}
