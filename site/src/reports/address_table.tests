import test_tabs { css, open_tab, wait }
import ../driver { go_to, open_plan }
import ../labels
import ../rules/helpers { depot_west_lane, pass_on, plan_of }
import ../rules/pass { Pass }

test "the worst off come first, and each leads to the moment that it's cut off" with test_tabs {
  later = Pass { ..pass_on(:wren, :right, 2, 3), wait: 120 }
  tab = open_plan(plan_of([depot_west_lane, later]))
  go_to(tab, :addresses)
  rows = tab.texts(css("tbody tr"))
  expect rows[0] == "6 Wren Court 7:09 AM – 8:29 AM 9:28 AM – 10:49 AM 2 h 41 min"
  expect rows[1] == "4 Depot Street 7:02 AM – 8:23 AM 1 h 21 min"
  expect rows[6] == "3 Mill Road Open all day 0 min"

  tab.click("6 Wren Court")
  expect tab.texts(css(".readout .time")) == ["7:09 AM"]
    and tab.is_visible("No way out until 8:29 AM")
}

test "a search keeps the addresses that match, with the worst off still first" with test_tabs {
  tab = open_tab("/")
  go_to(tab, :addresses)
  tab.type(labels.address_search, "wren")
  wait(1s)
  expect tab.texts(css("tbody tr .link")) == [18, 12, 6, 17].map(number => "{number} Wren Court")
  expect tab.texts(css("tbody tr > :last-child"))
    == ["2 h 15 min", "2 h 10 min", "2 h 5 min", "1 h 52 min"]
}
