import test_tabs { css, open_tab }

test "the page draws four kitchens, each with a table" with test_tabs {
  tab = open_tab("/")
  expect tab.count(css(".scene")) == 4
  expect tab.count(css(".scene [data-kind=table]")) == 4
}
