import test_tabs { BrowserTab, css, wait }
import ../boxes { fits_across }
import ../example
import ../pages { open_in_window, open_with, tree_label }
import ../plan { Change }
import ../samples { ada_and_ben }

with test_tabs

test "a newcomer has no trees until the next deal" {
  tab = open_with(ada_and_ben())
  tab.click("Change the staff")
  tab.click("Take on")
  expect tab.is_visible("A gardener needs a name.")
  tab.type("A new gardener", " Cy ")
  tab.type("Hours", "10")
  tab.click("Take on")
  tab.click("Done")
  expect tab.value("Cy’s hours a week") == "10" and tab.texts(css(".verdict"))[2] == "100% under"
  tab.click("Deal the rounds")
  expect tab.texts(css(".verdict")) == ["fair", "fair", "fair"]
}

test "a gardener can be renamed, but not to another's name" {
  tab = open_with(ada_and_ben())
  tab.click("Change the staff")
  tab.type("Ada’s name", "ben")
  tab.press("enter")
  expect tab.is_visible("There’s already someone called Ben.") and tab.value("Ada’s name") == "Ada"
  tab.type("Ada’s name", "Zoë")
  tab.click("Done")
  expect tree_label(tab, 1) == "Apple 1, in Zoë’s round"
}

test "removing a gardener asks first, and then hands on their trees" {
  tab = open_with(ada_and_ben(then: [:pin(0, :madder)]))
  tab.click("Change the staff")
  tab.click("Remove Ada")
  tab.click("Cancel")
  expect tab.value("Ada’s name") == "Ada"
  tab.click("Remove Ada")
  tab.click("Remove for good")
  tab.click("Done")
  expect tree_label(tab, 1) == "Apple 1, in Ben’s round"
}

test "with no staff the trees are uncovered, and the first to be taken on has them all" {
  tab = open_with(plan.Plan())
  expect tab.is_visible("50 trees are uncovered, because nobody is here.")
  tab.click("Change the staff")
  tab.type("A new gardener", "Cy")
  tab.press("enter")
  tab.click("Done")
  expect tab.texts(css(".gardeners .load")) == ["50 trees, 28,477 can-paces"]
}

test "a full staff takes nobody else" {
  tab = open_with(ada_and_ben(then: List.filled_by(6, at => Change.hire("Hand {at}", 5))))
  tab.click("Change the staff")
  expect tab.is_visible("The map has colors for 8 gardeners, so the staff is full.")
  expect not tab.is_visible("Take on")
}

fn expect_staff_list_to_fit(tab: BrowserTab) {
  dialog = tab.bounding_box(css("dialog"))
  for control in tab.bounding_boxes(css("dialog :is(input, button)")) {
    expect fits_across(control, dialog)
    expect control.width >= 36.0 and control.height >= 36.0
  }

  // A field overflows if it's too narrow to show the name in it.
  expect not tab.overflows_horizontally(css("dialog, dialog :is(input, button)"))
}

test "the staff list fits a phone, and still does as a finger fills it" {
  set_time_limit(240s)
  tab = open_in_window(each(320, 360, 390), 640, saved: example.plan)
  tab.tap("Change the staff")
  wait(1s)
  expect_staff_list_to_fit(tab)
  for name in ["Ada", "Bartholomew Featherstone", "Cy"] {
    tab.type("A new gardener", name)
    tab.tap("Take on")
    wait(1s)
    expect_staff_list_to_fit(tab)
  }

  for button in ["Remove Bartholomew Featherstone", "Remove for good", "Done"] {
    tab.tap(button)
    wait(1s)
  }

  expect tab.texts(css(".gardeners .name"))[5..] == ["Ada", "Cy"]
  expect not tab.is_visible("The Staff")
}
