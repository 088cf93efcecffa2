import test_tabs { BrowserTab, css, role, wait }
import ../boxes { is_within }
import ../example
import ../pages { open_with, tree_label }
import ../presses { Press }
import ../samples { ada_and_ben }

with test_tabs

test "each tree is drawn in its keeper's color, with their initial" {
  tab = open_with(ada_and_ben())
  expect tab.count(css(`.sapling .crown[fill="#b5432f"]`)) == 7
  expect tab.count(css(`.sapling .crown[fill="#34599c"]`)) == 43
  expect tab.texts(css(".sapling .initial")).join("") == "A".repeat(7) + "B".repeat(43)
  expect tree_label(tab, 8) == "Lime 8, in Ben’s round"
}

test "a lent tree has its borrower's color, and its owner's pin and tag" {
  tab = open_with(ada_and_ben(then: [:pin(0, :madder), :set_away(:madder, true)]))
  expect tab.attribute(css("#tree-1 .crown"), "fill") == "#34599c"
  expect tab.attribute(css(".sapling .pin circle"), "fill") == "#b5432f"
  expect tab.count(css(`.sapling .loan-tag[fill="#b5432f"]`)) == 7
}

test "each walk is drawn from the nearest working tap" {
  tab = open_with(ada_and_ben(then: [:set_tap(:orchard, true)]))
  expect tab.attribute(css(".endpaper .walk-1.longer"), "d") == "M262 535L96 258"
  expect tab.attribute(css(".endpaper .walk-15:not(.longer)"), "d")
    == "M462 158L546 172L590 172L602 118"
}

// Trees 1 and 2 are neighbors, and tree 50 is far from both.
expect patch_under([0, 1, 49])
  == "M96 258L96 258M96 258L146 248M146 248L96 258M146 248L146 248M168 530L168 530"

test "resting on a name picks out that gardener's trees" {
  tab = open_with(ada_and_ben())
  tab.hover(css(".gardeners .name", text: "Ben"))
  expect tab.texts(css(".dimmed .numeral")) == ["1", "2", "3", "4", "5", "6", "7"]
  tab.hover(css("h1"))
  expect tab.count(css(".dimmed")) == 0
}

test "a key that's held on the map does no more than its first press did" {
  set_time_limit(120s)
  tab = open_with(ada_and_ben(then: [:set_tap(:lodge, true), :set_away(:madder, true)]))
  mark =
    each(role(:switch, "Fountain Tap"), role(:switch, "Lodge Tap"), css("#tree-1"), css("#tree-9"))
  key = each(Press.enter, :space).name
  tab.focus(mark)

  // On a tree, this goes on to "Pin to Ben", which asks first if the tree is Ada's.
  if each(false, true) {
    for step in [key, "end"] { tab.press(step) }
  }

  tab.key_down(key)
  pressed = (tab.stored(:local, "summer"), tab.screen())
  for _ in 0..3 {
    wait(600ms)
    tab.key_repeat(key)
    expect (tab.stored(:local, "summer"), tab.screen()) == pressed
  }
}

fn open_zoomed_in() -> BrowserTab {
  tab = open_with(ada_and_ben())
  tab.click("Zoom in")
  wait(1s)
  tab
}

// How many of the marks that match this selector are wholly inside the map's frame.
fn count_in_frame(tab: BrowserTab, selector: Str) -> Int {
  frame = tab.bounding_box(css(".zoomable-frame"))
  tab.bounding_boxes(css(selector)).count(mark => is_within(mark, frame))
}

test "the printed map has every tree, even if she has zoomed in" {
  tab = open_zoomed_in()
  expect count_in_frame(tab, ".sapling") < 50
  tab.set_printing(true)
  expect count_in_frame(tab, ".sapling") == 50
}

fn zoom_in(tab: BrowserTab, times: Int) {
  for _ in 0..times {
    tab.press_in(css(".zoomable-frame"), "+")
    wait(1s)
  }
}

test "Pear 2 comes into view when Tab reaches it on a zoomed map" {
  tab = open_with(example.plan)
  zoom_in(tab, 3)
  tab.press_in(css("#tree-1"), "tab")
  wait(1s)
  expect tab.is_focused(css("#tree-2")) and count_in_frame(tab, "#tree-2") == 1
}

test "every tap and tree is in the frame and in the window when Tab reaches it" {
  set_time_limit(480s)
  (width, height, zooms, start, key) = each(
    (1280, 800, 6, css(".zoomable-frame"), "tab"),
    (900, 400, 2, role(:button, "Zoom in"), "shift+tab"),
    (390, 800, 0, css(".zoomable-frame"), "tab"),
  )

  tab = open_with(example.plan)
  tab.resize(width, height)
  zoom_in(tab, zooms)
  tab.focus(start)
  for _ in 0..Tap.all.size + park.tree_count {
    tab.press(key)
    expect count_in_frame(tab, ":is(.tap, .sapling):focus") == 1
    mark = tab.bounding_box(css(":focus"))
    expect mark.y > -1.0 and mark.y + mark.height < F64(height + 1)
  }
}

test "a click on a tree at the frame's edge doesn't move the map from under the pointer" {
  tab = open_zoomed_in()
  before = tab.bounding_box(css("#tree-41"))
  tab.click(css("#tree-8"))
  wait(1s)
  expect tab.is_visible(role(:menu, "Give or pin Lime 8"))
    and tab.bounding_box(css("#tree-41")) == before
}

test "what's printed is the plan, whatever she was looking at" {
  set_time_limit(120s)
  (plain, tab) = (open_with(ada_and_ben()), open_with(ada_and_ben()))
  match each("moving about", "a name", "a tree") {
    "moving about" => {
      for key in ["+", "+", "left", "up"] { tab.press_in(css(".zoomable-frame"), key) }
    }
    "a name" => tab.hover(css(".gardeners .name", text: "Ben"))
    else => tab.click(css("#tree-9"))
  }

  wait(1s)
  for it in [plain, tab] { it.set_printing(true) }
  expect tab.screen() == plain.screen() and tab.texts(css(".leaf li")).size == 50
  expect tab.bounding_boxes(css(".numeral, .leaf")) == plain.bounding_boxes(css(".numeral, .leaf"))
}
