import test_tabs { css, open_tab }

with test_tabs

test "the map letters its groves" {
  expect open_tab("/").texts(css(".grove"))[..2] == ["The Orchard", "Lime Walk"]
}
