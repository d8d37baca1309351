import test_tabs { css, open_tab }
import ./driver { go_to, open_plan, totals }
import ./rules/helpers { plan_of }
import ./rules/network { panels }
import ./rules/pass { Pass }
import ./rules/plan { Plan }

with test_tabs

test "the largest and slowest plan that can be drawn still opens" {
  set_time_limit(120s)
  passes = panels.map(
    panel => Pass {
      lane: panel.lane,
      from: panel.station + 1,
      to: panel.station,
      width: 16,
      thickness: 16,
      wait: 240,
    }.narrowed()
  )

  tab = open_plan(Plan { ..plan_of(passes), delivery: 50, cooling: 120 })

  // There are 128 panels of 9.6 tons, 200 of 8.4 and 106 of 7.2.
  expect totals(tab)[0] == "3,672.0 tons"
  go_to(tab, :notices)
  expect tab.is_visible("Print 8 notices")
  go_to(tab, :crew)
  expect tab.count(css(".pass-line")) == panels.size
}

test "nothing that's done at random breaks the page" {
  set_time_limit(180s)
  open_tab("/").run_random_steps(60)
}
