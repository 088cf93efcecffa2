import test_tabs { open_tab, role }

with test_tabs

test "holding Enter on a tap shuts it, and it stays shut" {
  tab = open_tab("/")
  fountain = role(:switch, "Fountain Tap")
  tab.focus(fountain)
  tab.key_down("enter")
  for _ in 0..3 {
    expect not tab.is_checked(fountain)
    tab.key_repeat("enter")
  }

  tab.key_up("enter")
  expect not tab.is_checked(fountain)
  tab.press("enter")
  expect tab.is_checked(fountain)
}
