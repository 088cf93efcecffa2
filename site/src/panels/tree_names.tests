import test_tabs { BrowserTab, css }
import ../example
import ../pages { open_with }
import ../park { tree_ids, tree_name }
import ../samples { ada_and_ben, changed, every_tap_shut }

with test_tabs

// A name can be measured only if it's marked, so this expects all of them to be.
fn expect_whole_names(tab: BrowserTab, part: Str) {
  text = tab.texts(css(part)).join(" ")
  mentions = tree_ids.sum(tree => text.split_text(tree_name(tree)).list().size - 1)
  for width in [320, 390, 700, 1400] {
    tab.resize(width, 800)
    names = tab.bounding_boxes(css("{part} .tree-name"))
    expect mentions > 0 and names.size == mentions
    expect names.all(name => name.height < 24.0)
  }
}

test "each uncovered tree's name and number are on one line, at any width" {
  set_time_limit(120s)
  tab = open_with(ada_and_ben(then: every_tap_shut))
  expect_whole_names(tab, ".uncovered-trees")
}

test "so are those in an offer of swaps, and on the leaves" {
  set_time_limit(120s)
  summer = changed(example.plan, [
    :rename(:madder, "W".repeat(24)),
    :set_away(:madder, true),
    :set_tap(:fountain, true),
  ])
  expect_whole_names(open_with(summer), ":is(.remarks, .leaves)")
}
