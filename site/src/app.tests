import test_tabs { css, open_tab, wait }
import ./driver { click_map, go_to, open_plan, select_pass, totals, wide_plan, width_warnings }
import ./labels
import ./rules/helpers { plan_of }
import ./rules/network { panels }
import ./rules/pass { Pass }
import ./rules/plan { Plan }

with test_tabs

test "the sheet names every street" {
  tab = open_tab("/")
  expect tab.count(css(".street-name")) == 8
}

test "the example's 276 panels all begin milled, and all end open" {
  tab = open_tab("/")
  tab.type(labels.clock, "419")
  expect tab.count(css(".pavement .surface-milled")) == 276
  tab.type(labels.clock, "1020")
  tab.click("Play the day")
  wait(5s)
  expect tab.count(css(".pavement .surface-open")) == 276
  expect tab.is_visible("Play the day") and tab.is_visible("Everyone can get out")
}

test "the example's mats all fit, and none is narrowed" {
  tab = open_tab("/")
  expect totals(tab) == ["1,004.4 tons", "2 h 15 min", "4:43 PM", "6:03 PM"]
  expect tab.count(css(".width-warning, .toast")) == 0
}

test "every screen fits a phone, and picking a pass doesn't scroll the map away" {
  set_time_limit(120s)
  tab = open_tab("/")
  tab.resize(390, 700)
  before = tab.bounding_box(css(".sheet"))
  click_map(tab, 1100, 637)
  expect tab.has_text(css(".pass-editor"), "4+50 to 0+00")
  expect tab.bounding_box(css(".sheet")) == before
  for screen in ["Plan sheet", "Addresses", "Door notices", "Crew sheet"] {
    tab.click(screen)
    expect not tab.overflows_horizontally(css("html"))
  }
}

test "the largest and slowest plan that can be drawn still opens" {
  set_time_limit(120s)
  passes = panels.map(
    panel => Pass {
      lane: panel.lane,
      from: panel.station + 1,
      to: panel.station,
      width: 16,
      thickness: 16,
      wait: 240,
    }.narrowed()
  )

  tab = open_plan(Plan { ..plan_of(passes), delivery: 50, cooling: 120 })

  // There are 128 panels of 9.6 tons, 200 of 8.4 and 106 of 7.2.
  expect totals(tab)[0] == "3,672.0 tons"
  go_to(tab, :notices)
  expect tab.is_visible("Print 8 notices")
  go_to(tab, :crew)
  expect tab.count(css(".pass-line")) == panels.size
}

test "a click on the next row isn't lost when it finishes an entry that ends the warnings" {
  tab = open_tab("/")
  tab.store(:unsent, "plan", wide_plan)
  select_pass(tab, 0)
  tab.type(labels.width, "10")
  before = tab.bounding_boxes(css(".pass"))
  select_pass(tab, 1)
  expect tab.value(labels.width) == "12" and width_warnings(tab) == ["", ""]
  expect tab.bounding_boxes(css(".pass")) == before
}

test "nothing that's done at random breaks the page" {
  set_time_limit(180s)
  open_tab("/").run_random_steps(60)
}
