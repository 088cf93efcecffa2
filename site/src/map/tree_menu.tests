import test_tabs { BrowserTab, css, open_tab, role }
import ../pages { loads_shown, tree_label }
import ../presses { press_long }

with test_tabs

test "a pin holds through a deal, until it's taken out" {
  tab = open_tab("/")
  tab.click(css("#tree-1"))
  expect tab.is_visible("4 cans × 159 paces from the Orchard Pump")
  tab.click("Pin to Noor")
  tab.click("Deal the rounds")
  expect tree_label(tab, 1) == "Apple 1, pinned to Noor"

  tab.click(css("#tree-1"))
  tab.click("Take out the pin")
  expect tree_label(tab, 1) == "Apple 1, in Noor’s round"
  tab.click("Deal the rounds")
  expect tree_label(tab, 1) == "Apple 1, in Mabel’s round"
}

test "the menu opens from the keyboard, and Escape leaves the tree as it was" {
  tab = open_tab("/")
  tab.press_in(css("#tree-4"), "enter")
  expect tab.is_checked("Pin to Mabel") and not tab.is_checked("Pin to Noor")
  tab.press("escape")
  expect not tab.is_visible("Pin to Noor") and tab.is_focused(css("#tree-4"))
  expect tab.is_disabled("Undo")
}

test "holding Space on a tree only opens its menu, and a fresh press then picks" {
  set_time_limit(120s)
  tab = open_tab("/")
  press_long(tab, css("#tree-26"), :space)
  expect tree_label(tab, 26) == "Willow 26, pinned to Idris" and tab.is_disabled("Undo")
  expect tab.is_visible(role(:menu, "Give or pin Willow 26"))
  tab.press("escape")

  press_long(tab, css("#tree-44"), :space)
  expect tree_label(tab, 44) == "Cedar 44, in Mabel’s round" and tab.is_focused("Give to Idris")
  if each(false, true) { press_long(tab, "Give to Idris", :space) } else { tab.press("space") }
  expect loads_shown(tab)[..2] == [5839, 7657] and not tab.is_visible(role(:menu))
}

fn pin_in_mabels_absence(number: Int, planter: Str) -> BrowserTab {
  tab = open_tab("/")
  for target in ["Mabel is away", css("#tree-{number}"), "Pin to {planter}"] { tab.click(target) }
  tab
}

test "a pin takes an absentee's tree only if she agrees" {
  tab = pin_in_mabels_absence(1, "Wren")
  expect tab.is_visible("Pin Apple 1 to Wren?")
  expect tab.is_visible("Mabel is away, and this tree won’t come home to them.")

  (answer, keeping, count) = each(
    ("Cancel", "in Mabel’s round, lent to Tobias", 13),
    ("Pin it anyway", "pinned to Wren", 12),
  )
  tab.click(answer)
  expect tree_label(tab, 1) == "Apple 1, {keeping}" and tab.is_focused(css("#tree-1"))
  tab.click("Mabel is away")
  expect tab.is_visible("Mabel is back, and {count} trees came home.")
}

test "a pin that takes nothing from an absentee asks nothing" {
  (number, planter) = each((1, "Mabel"), (9, "Mabel"), (9, "Wren"))
  tab = pin_in_mabels_absence(number, planter)
  expect tree_label(tab, number).contains("pinned to {planter}")
  expect not tab.is_visible("Pin it anyway")
}

test "agreeing to a pin does nothing if another tab has changed the plan meanwhile" {
  tab = pin_in_mabels_absence(1, "Wren")
  open_tab("/").click("Mabel is away")
  tab.click("Pin it anyway")
  expect tree_label(tab, 1) == "Apple 1, in Mabel’s round"
}
