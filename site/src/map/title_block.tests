import test_tabs { css, open_tab }
import ../driver { select_pass, set_clock }

with test_tabs

test "the legend explains every surface and mark on the streets, and the dots on Wren Court" {
  tab = open_tab("/")
  set_clock(tab, 11, 30)
  keys = [
    (".surface-untouched", "No work"),
    (".surface-milled", "Milled"),
    (".surface-hot", "Hot, closed"),
    (".surface-open", "Cool, open"),
    (".flag", "No way out"),
    (".stranded", "Pavement that's walled in"),
  ]

  for (symbol, meaning) in keys {
    expect tab.count(css(".sheet {symbol}")) > 1
    expect tab.texts(css(".legend {symbol} + text")) == [meaning]
  }
}

test "the legend explains the held paver and its route" {
  tab = open_tab("/")
  set_clock(tab, 12, 20)
  select_pass(tab, 6)
  for (symbol, meaning) in [
    (".held-tag", "Crew forced to stand"),
    (".paver-route", "Paver's route"),
  ] {
    expect tab.count(css(".sheet > {symbol}")) == 1
    expect tab.texts(css(".legend {symbol} + text")) == [meaning]
  }
}
