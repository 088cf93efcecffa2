// The map in a narrow window, and under a finger.
import test_tabs { BoundingBox, BrowserTab, css, open_blank_tab, wait }

with test_tabs

fn open_at(width: Int, height: Int) -> BrowserTab {
  tab = open_blank_tab()
  tab.resize(width, height)
  tab.add_touch_screen()
  tab.visit("/")
  tab
}

// The compass is part of a picture, in which it runs from (882, 564) to (962, 662).
fn compass(tab: BrowserTab) -> BoundingBox {
  ornaments = tab.bounding_box(css(".endpaper image"))
  pace = ornaments.width / 1000.0
  BoundingBox {
    x: ornaments.x + 882.0 * pace,
    y: ornaments.y + 564.0 * pace,
    width: 80.0 * pace,
    height: 98.0 * pace,
  }
}

test "on a phone, no button covers the compass" {
  tab = open_at(390, 800)
  tab.press_in(css(".zoomable-frame"), "0")
  wait(1s)
  buttons = tab.bounding_boxes(css(".endpaper button"))
  rose = compass(tab)
  expect buttons.size == 3 and not buttons.any(button => button.overlaps(rose))
}

// The map can be slid, so anything on it could come under a button that's over the frame.
test "at any width, the buttons are clear of the map and its legend" {
  tab = open_at(each(320, 390, 800, 1000, 1400), 800)
  buttons = tab.bounding_boxes(css(".endpaper button"))
  for part in tab.bounding_boxes(css(".zoomable-frame, .legend")) {
    expect buttons.size == 3 and not buttons.any(button => button.overlaps(part))
  }
}
