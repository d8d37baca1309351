import test_tabs { BrowserTab, css, open_tab }
import ../driver { bar_times, click_map, open_plan, select_pass, set_clock }
import ../labels
import ../rules/helpers { busy_plan, depot_west_lane, plan_of }

with test_tabs

fn card(tab: BrowserTab) -> List<Text> { tab.texts(css(".address-status p > *")) }
fn route(tab: BrowserTab) -> Text { tab.attribute(css(".route"), "points") else "" }

test "a house shows its way out, loses it to the minute, and gets it back" {
  tab = open_plan(plan_of([depot_west_lane]))
  set_clock(tab, 6, 30)
  click_map(tab, 262, 103)
  expect card(tab) == ["6 Wren Court", "Can get out until 7:09 AM"]
  expect bar_times(tab, "Address", ".outage") == "7:09 AM – 8:29 AM"
  expect route(tab).starts_with("262.5,122.0 262.5,162.5") and route(tab).ends_with(" 337.5,12.5")

  // Now it has to cross to the east lane, just ahead of the paver.
  set_clock(tab, 7, 8)
  expect route(tab).contains("337.5,187.5 362.5,187.5") and route(tab).ends_with(" 362.5,12.5")

  set_clock(tab, 7, 9)
  expect card(tab)[1] == "No way out until 8:29 AM" and tab.count(css(".route")) == 0
  expect tab.count(css(".address-status.broken")) == 1
  set_clock(tab, 8, 29)
  expect card(tab)[1] == "Can get out from now on" and tab.count(css(".route")) == 1
  expect tab.count(css(".address-status.broken")) == 0
  tab.press("escape")
  expect card(tab).is_empty()
}

// An SVG paints its later elements over its earlier ones.
fn over_the_route(selector: Str) -> Text { css(".way-out ~ {selector}") }

test "the way out of 33 Heron Way runs under pass 7's number and pass 9's arrowhead" {
  tab = open_tab("/")
  set_clock(tab, 15, 0)
  tab.click(css(".address text", text: "33"))
  expect card(tab)[0] == "33 Heron Way"
  expect tab.texts(over_the_route(".arrow .order")).has("7")
  expect tab.count(over_the_route(`.arrow path[transform^="translate(925.0 612.5)"]`)) == 1
}

test "a way out covers no number or arrowhead, and no pass's line covers it" {
  set_time_limit(120s)
  plan = busy_plan(each(1, 2))
  tab = open_plan(plan)
  tab.type(labels.clock, "{plan.start - 1}")
  select_pass(tab, 0)
  click_map(tab, 262, 103)
  count = plan.sequence.passes.size
  expect [".order", "path", "polyline"].map(part => tab.count(over_the_route(".arrow {part}")))
    == [count, count, 0]
}
