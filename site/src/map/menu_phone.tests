// A tree's menu with a full staff, in a narrow window.
import test_tabs { BrowserTab, css, role, wait }
import ../boxes { is_within, window }
import ../example
import ../pages { open_in_window, tree_label }
import ../plan { Change }
import ../samples { changed }

with test_tabs

// The last name is as wide as one can be.
const names: List<Text> = [
  "Mabel",
  "Idris",
  "Wren",
  "Tobias",
  "Noor",
  "Ada",
  "Bartholomew Featherstone",
  "W".repeat(24),
]

// Apple 1 is Ada's.
fn open_with_eight(width: Int, height: Int, then: [Change] = []) -> BrowserTab {
  hires = names[5..].map(name => Change.hire(name, 2))
  summer = changed(example.plan, hires + [Change.give(0, :teal)] + then)
  open_in_window(width, height, saved: summer)
}

test "with eight gardeners, the arrows bring every entry wholly into view" {
  set_time_limit(240s)
  (width, height) = each((390, 800), (320, 570), (667, 375))
  tab = open_with_eight(width, height)
  tab.press_in(css("#tree-1"), "enter")
  wait(1s)

  gifts = names.filter(name => name != "Ada").map(name => "Give to {name}")
  for entry in gifts + names.map(name => "Pin to {name}") {
    (menu, button) = (tab.bounding_box(role(:menu)), tab.bounding_box(entry))
    expect tab.is_focused(entry) and button.height >= 36.0
    expect is_within(tab.bounding_box(css(":focus .entry")), button, slack: 1.0)
    expect is_within(button, menu, slack: 1.0)
      and is_within(menu, window(width, height), slack: 1.0)
    expect not tab.overflows_horizontally(css(":focus .entry"))
    tab.press("down")
  }

  expect not tab.overflows_horizontally(role(:menu))
}

// Without the pause, two touches of the tree would be a double tap, and zoom the map.
fn touch_entry(tab: BrowserTab, entry: Str) {
  tab.tap(css("#tree-1"))
  wait(1s)
  tab.tap(entry)
}

test "a finger can pick each of those entries" {
  set_time_limit(480s)
  tab = open_with_eight(390, 800)
  for name in names {
    touch_entry(tab, "Give to {name}")
    expect tree_label(tab, 1) == "Apple 1, in {name}’s round"
  }

  for name in names {
    touch_entry(tab, "Pin to {name}")
    expect tree_label(tab, 1) == "Apple 1, pinned to {name}"
  }
}

test "in a short window, a finger scrolls the menu to its last entry, and picks nothing meanwhile" {
  set_time_limit(120s)
  tab = open_with_eight(320, 570, then: [:pin(0, :teal)])
  tab.tap(css("#tree-1"))
  wait(1s)
  menu = tab.bounding_box(role(:menu))
  expect not is_within(tab.bounding_box("Take out the pin"), menu, slack: 1.0)
  for _ in 0..3 {
    tab.finger_down(role(:menu), 220.0, menu.height - 20.0)
    for y in [menu.height - 60.0, 20.0] { tab.finger_move(role(:menu), 220.0, y) }
    tab.finger_up()
    wait(1s)
  }

  // A swipe past the menu's end may scroll the page, and then the menu follows its tree.
  menu_now = tab.bounding_box(role(:menu))
  expect is_within(menu_now, window(320, 570), slack: 1.0)
  expect is_within(tab.bounding_box("Take out the pin"), menu_now, slack: 1.0)
    and tab.is_disabled("Undo")
  tab.tap("Take out the pin")
  expect tree_label(tab, 1) == "Apple 1, in Ada’s round"
}
