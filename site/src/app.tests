import test_tabs { css, open_tab }
import ./driver { go_to, lunch_hours, notice_lines, open_plan, pass_lanes, totals, verdicts }
import ./labels
import ./rules/helpers { plan_of }
import ./rules/network { panels }
import ./rules/pass { Pass }
import ./rules/plan { Plan }

with test_tabs

test "the largest and slowest plan that can be drawn still opens" {
  set_time_limit(120s)
  passes = panels.map(
    panel => Pass {
      lane: panel.lane,
      from: panel.station + 1,
      to: panel.station,
      width: 16,
      thickness: 16,
      wait: 240,
    }.narrowed()
  )

  tab = open_plan(Plan { ..plan_of(passes), delivery: 50, cooling: 120 })

  // There are 128 panels of 9.6 tons, 200 of 8.4 and 106 of 7.2.
  expect totals(tab)[0] == "3,672.0 tons"
  go_to(tab, :notices)
  expect tab.is_visible("Print 8 notices")
  go_to(tab, :crew)
  expect tab.count(css(".pass-line")) == panels.size
}

test "nothing that's done at random breaks the page" {
  set_time_limit(180s)
  open_tab("/").run_random_steps(60)
}

test "the example in README.md runs as it's shown" {
  tab = open_tab("/")
  expect pass_lanes(tab).size == 10 and totals(tab)[3] == "6:03 PM"
  expect verdicts(tab)[1] == "Cut off 2:53 PM – 3:15 PM"
  tab.type(labels.lunch, "After 5 hours")
  expect lunch_hours(tab) == "12:18 PM – 12:48 PM" and totals(tab)[3] == "6:27 PM"
  expect verdicts(tab) == ["Cut off 8:52 AM – 9:13 AM", "Open for dismissal, 2:30 PM – 3:15 PM"]
  go_to(tab, :notices)
  expect notice_lines(tab).has("11 Schoolhouse Loop 11:58 AM – 12:24 PM 2:39 PM – 4:01 PM")
  tab.click("Print 5 notices")
  expect tab.is_visible("This plan still cuts off a protected place.")
}
