// Cover for an absence or a shut tap ends when its cause does. These tests follow the head gardener
// through the page, from the example.
import test_tabs { BrowserTab, css, open_tab }
import ./pages { tree_label }
import ./park

with test_tabs

// What the map says of all fifty trees.
fn read_map(tab: BrowserTab) -> List<Text> { park.tree_ids.map(tree => tree_label(tab, tree + 1)) }

fn make_all_swaps(tab: BrowserTab) { tab.click(css(".remarks button", showing: "Make all")) }

test "the swaps for overlapping absences move only loans, and leave no trace" {
  tab = open_tab("/")
  at_first = read_map(tab)
  for target in ["Mabel is away", "Idris is away", "Mabel is away"] { tab.click(target) }
  expect tab.texts(css(".verdict"))[0] == "23% under"

  offered = tab.texts(css(".suggested ~ .numeral"))
  make_all_swaps(tab)
  tab.click("Idris is away")
  expect read_map(tab) == at_first
  expect offered.all(numeral => numeral.to_int() is some(26..=34))
}
