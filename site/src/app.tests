import test_tabs { css, open_tab }

with test_tabs

test "the sheet names every street" {
  tab = open_tab("/")
  expect tab.count(css(".street-name")) == 8
}
