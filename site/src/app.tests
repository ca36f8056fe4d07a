import test_tabs { css, open_tab }

with test_tabs

test "the station has twelve berths, and a node for each good" {
  tab = open_tab("/")
  expect tab.count(css(".berth")) == 12 and tab.count(css(".node")) == 12
}
