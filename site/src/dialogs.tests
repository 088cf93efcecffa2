// Every dialog fits a phone, with no sliding sideways.
import test_tabs { css, wait }
import ./boxes { fits_across, window }
import ./example
import ./pages { open_in_window }
import ./samples { changed }

with test_tabs

const widest_name = "W".repeat(24)

// These are the clicks that lead to each dialog, or to an objection in one.
const errands: List<List<Text>> = [
  ["Change the staff"],
  ["Change the staff", "Take on"],
  ["Change the staff", "Remove {widest_name}"],
  ["Index of trees"],
  ["Add a booking"],
  ["Give a last week to {widest_name}"],
  ["Set another Monday"],
  ["Start over"],
  [css("#tree-4"), "Pin to Wren"],
]

test "each dialog fits the window, and its fields and buttons fit it, even with the widest name" {
  set_time_limit(240s)
  errand = errands[each(0..errands.size)]
  summer = changed(example.plan, [:rename(:madder, widest_name), :set_away(:madder, true)])
  tab = open_in_window(320, 640, saved: summer)
  for target in errand {
    if target == "Take on" { tab.type("A new gardener", widest_name) }
    tab.click(target)
  }

  for width in [320, 360, 390, 480, 667] {
    tab.resize(width, 640)
    wait(1s)
    expect not tab.overflows_horizontally(css("html, dialog"))
    for part in tab.bounding_boxes(css("dialog, dialog :is(input, select, button):not(table *)")) {
      expect fits_across(part, window(width, 640))
    }
  }
}
