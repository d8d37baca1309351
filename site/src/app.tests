import test_tabs { css, open_tab, wait }

with test_tabs

test "the sheet names every street" {
  tab = open_tab("/")
  expect tab.count(css(".street-name")) == 8
}

test "the example's 276 panels all begin milled, and all end open" {
  tab = open_tab("/")
  tab.type("Time of day", "419")
  expect tab.count(css(".pavement .surface-milled")) == 276
  tab.type("Time of day", "1020")
  tab.click("Play the day")
  wait(5s)
  expect tab.count(css(".pavement .surface-open")) == 276
  expect tab.is_visible("Play the day") and tab.is_visible("Everyone can get out")
}
