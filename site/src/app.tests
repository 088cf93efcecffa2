import test_tabs { css, open_tab }

with test_tabs

test "the map letters its groves" {
  expect open_tab("/").texts(css(".grove"))[..2] == ["The Orchard", "Lime Walk"]
}

test "a change can be undone and redone, by button or by key" {
  tab = open_tab("/")
  tab.click("Deal the rounds")
  expect tab.is_disabled("Undo")
  tab.click("Wren is away")
  tab.click("Undo")
  expect not tab.is_checked("Wren is away") and tab.is_disabled("Undo")
  tab.click("Redo")
  expect tab.is_checked("Wren is away")
  tab.press("ctrl+z")
  expect not tab.is_checked("Wren is away")
}

test "two tabs share one plan, and neither can undo the other's work" {
  (first, second) = (open_tab("/"), open_tab("/"))
  first.click("Wren is away")
  second.click("Noor is away")
  expect first.is_checked("Noor is away") and second.is_checked("Wren is away")
  expect first.is_disabled("Undo")
}
