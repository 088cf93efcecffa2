// The map in a narrow window, and under a finger.
import test_tabs { BoundingBox, BrowserTab, css, role, wait }
import ../boxes { is_within }
import ../pages { open_in_window }

with test_tabs

// The compass is part of a picture, in which it runs from (882, 564) to (962, 662).
fn compass(tab: BrowserTab) -> BoundingBox {
  ornaments = tab.bounding_box(css(".endpaper image"))
  pace = ornaments.width / 1000.0
  BoundingBox {
    x: ornaments.x + 882.0 * pace,
    y: ornaments.y + 564.0 * pace,
    width: 80.0 * pace,
    height: 98.0 * pace,
  }
}

test "on a phone, no button covers the compass" {
  set_time_limit(120s)
  tab = open_in_window(390, 800)
  tab.press_in(css(".zoomable-frame"), "0")
  wait(1s)
  buttons = tab.bounding_boxes(css(".endpaper button"))
  rose = compass(tab)
  expect buttons.size == 3 and not buttons.any(button => button.overlaps(rose))
}

// The map can be slid, so anything on it could come under a button that's over the frame.
test "at any width, the buttons are clear of the map and its legend" {
  set_time_limit(120s)
  tab = open_in_window(each(320, 390, 800, 1000, 1400), 800)
  buttons = tab.bounding_boxes(css(".endpaper button"))
  for part in tab.bounding_boxes(css(".zoomable-frame, .legend")) {
    expect buttons.size == 3 and not buttons.any(button => button.overlaps(part))
  }
}

test "on a phone, every number can be read and every tree touched without zooming" {
  set_time_limit(120s)
  (width, height) = each((390, 800), (320, 570), (667, 375))
  tab = open_in_window(width, height)
  (numerals, trees) = (tab.bounding_boxes(css(".numeral")), tab.bounding_boxes(css(".reach")))
  expect numerals.size == 50 and numerals.all(numeral => numeral.height >= 12.0)
  expect trees.size == 50 and trees.all(tree => tree.width >= 36.0)

  // No tree takes a touch that's meant for its neighbor.
  for at, tree in trees {
    for other in trees[..at] {
      across = tree.x + tree.width / 2.0 - other.x - other.width / 2.0
      down = tree.y + tree.height / 2.0 - other.y - other.height / 2.0
      expect (across * across + down * down).sqrt() >= (tree.width + other.width) / 2.0
    }
  }

  expect tab.bounding_box(css(".zoomable-frame")).height < 0.75 * F64(height)
  expect tab.is_visible("Slide the map") and not tab.overflows_horizontally(css("html"))
}

test "a finger slides the map to the far side, even from a tap, and then touches a tree" {
  set_time_limit(120s)
  tab = open_in_window(390, 800)
  (frame, pump) = (tab.bounding_box(css("#map")), tab.bounding_box(css("#tap-orchard circle")))
  expect not tab.bounding_box(css("#tree-32")).overlaps(frame)

  (x, y) = (pump.x + 15.0 - frame.x, pump.y + 15.0 - frame.y)
  for _ in 0..4 {
    tab.finger_down(css("#map"), x, y)
    for slid in [20.0, 200.0] { tab.finger_move(css("#map"), x - slid, y) }
    tab.finger_up()
    wait(500ms)
  }

  expect tab.is_disabled("Undo") and tab.bounding_box(css("#tree-32")).overlaps(frame)
  tab.tap(css("#tree-32"))
  expect tab.is_visible(role(:menu, "Give or pin Chestnut 32"))
}

fn shows_whole_park(tab: BrowserTab) -> Bool {
  is_within(park_box(tab), tab.bounding_box(css(".zoomable-frame")), slack: 1.0)
}

fn park_box(tab: BrowserTab) -> BoundingBox { tab.bounding_box(css(".zoomable-picture")) }

test "the map follows the window's width but not its height, and is printed whole" {
  set_time_limit(120s)
  tab = open_in_window(1280, 800)
  expect shows_whole_park(tab) and not tab.is_visible("Slide the map")
  (width, height) = each((390, 800), (667, 375))
  tab.resize(width, height)
  expect park_box(tab).width > tab.bounding_box(css(".zoomable-frame")).width + 1.0
  tab.set_printing(true)
  expect shows_whole_park(tab)
  tab.set_printing(false)
  tab.click("Show all")
  tab.resize(width, height - 60)
  wait(1s)
  expect shows_whole_park(tab)
}
