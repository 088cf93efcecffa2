import test_tabs { css, open_tab }
import ../pages { tree_label }

with test_tabs

test "a pin holds through a deal, until it's taken out" {
  tab = open_tab("/")
  tab.click(css("#tree-1"))
  expect tab.is_visible("4 cans × 159 paces from the Orchard Pump")
  tab.click("Pin to Noor")
  tab.click("Deal the rounds")
  expect tree_label(tab, 1) == "Apple 1, pinned to Noor"

  tab.click(css("#tree-1"))
  tab.click("Take out the pin")
  expect tree_label(tab, 1) == "Apple 1, in Noor’s round"
  tab.click("Deal the rounds")
  expect tree_label(tab, 1) == "Apple 1, in Mabel’s round"
}

test "the menu opens from the keyboard, and Escape leaves the tree as it was" {
  tab = open_tab("/")
  tab.press_in(css("#tree-4"), "enter")
  expect tab.is_checked("Pin to Mabel") and not tab.is_checked("Pin to Noor")
  tab.press("escape")
  expect not tab.is_visible("Pin to Noor") and tab.is_focused(css("#tree-4"))
  expect tab.is_disabled("Undo")
}
