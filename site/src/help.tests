import test_tabs { css }
import ./driver { open_two_passes }

test "Help gives the plan's cooling rule, and the length of lunch" with test_tabs {
  tab = open_two_passes()
  tab.click("Help")
  expect tab.has_text(css("dialog"), "40 minutes for each inch")
  expect tab.has_text(css("dialog"), "after the day's start, and lasts 30 minutes")
}
