import test_tabs { css }
import ../driver { open_plan }
import ../rules/helpers { pass_on, plan_of }
import ../rules/pass { Pass }

test "the worst off come first, and each leads to the moment that it's cut off" with test_tabs {
  later = Pass { ..pass_on(:wren, :right, 2, 3), wait: 120 }
  tab = open_plan(plan_of([pass_on(:depot, :right, 0, 18), later]))
  tab.click("Addresses")
  rows = tab.texts(css("tbody tr"))
  expect rows[0] == "6 Wren Court 7:09 AM – 8:29 AM 9:28 AM – 10:49 AM 2 h 41 min"
  expect rows[1] == "4 Depot Street 7:02 AM – 8:23 AM 1 h 21 min"
  expect rows[6] == "3 Mill Road Open all day 0 min"

  tab.click("6 Wren Court")
  expect tab.texts(css(".readout .time")) == ["7:09 AM"]
    and tab.is_visible("No way out until 8:29 AM")
}
