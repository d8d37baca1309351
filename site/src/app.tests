import json
import test_tabs { css, open_blank_tab, open_tab, wait }
import ./driver {
  clear_plan, click_map, go_to, open_plan, open_two_passes, pass_lanes, select_pass, totals,
  width_warnings,
}
import ./labels
import ./rules/helpers { pass_on, plan_of }
import ./rules/network { panels }
import ./rules/pass { Pass }
import ./rules/plan { Plan }
import ./rules/saved_plan { SavedPlan }

with test_tabs

test "the sheet names every street" {
  tab = open_tab("/")
  expect tab.count(css(".street-name")) == 8
}

test "the example's 276 panels all begin milled, and all end open" {
  tab = open_tab("/")
  tab.type(labels.clock, "419")
  expect tab.count(css(".pavement .surface-milled")) == 276
  tab.type(labels.clock, "1020")
  tab.click("Play the day")
  wait(5s)
  expect tab.count(css(".pavement .surface-open")) == 276
  expect tab.is_visible("Play the day") and tab.is_visible("Everyone can get out")
}

test "the example's mats all fit, and none is narrowed" {
  tab = open_tab("/")
  expect totals(tab) == ["1,004.4 tons", "2 h 15 min", "4:43 PM", "6:03 PM"]
  expect tab.count(css(".width-warning, .toast")) == 0
}

test "every screen fits a phone, and picking a pass doesn't scroll the map away" {
  set_time_limit(120s)
  tab = open_tab("/")
  tab.resize(390, 700)
  before = tab.bounding_box(css(".sheet"))
  click_map(tab, 1100, 637)
  expect tab.has_text(css(".pass-editor"), "4+50 to 0+00")
  expect tab.bounding_box(css(".sheet")) == before
  for screen in ["Plan sheet", "Addresses", "Door notices", "Crew sheet"] {
    tab.click(screen)
    expect not tab.overflows_horizontally(css("html"))
  }
}

test "the largest and slowest plan that can be drawn still opens" {
  set_time_limit(120s)
  passes = panels.map(
    panel => Pass {
      lane: panel.lane,
      from: panel.station + 1,
      to: panel.station,
      width: 16,
      thickness: 16,
      wait: 240,
    }.narrowed()
  )

  tab = open_plan(Plan { ..plan_of(passes), delivery: 50, cooling: 120 })

  // There are 128 panels of 9.6 tons, 200 of 8.4 and 106 of 7.2.
  expect totals(tab)[0] == "3,672.0 tons"
  go_to(tab, :notices)
  expect tab.is_visible("Print 8 notices")
  go_to(tab, :crew)
  expect tab.count(css(".pass-line")) == panels.size
}

test "a saved plan that can't be read gives way to the example, and the page says so" {
  tab = open_tab("/")
  tab.store(each(:unsent, :local), "plan", `{"delivery":0}`)
  tab.reload()
  expect pass_lanes(tab).size == 10
  warning = "Your saved plan couldn't be read, so this isn't it."
  expect tab.is_visible(warning)
  clear_plan(tab)
  expect not tab.is_visible(warning)
}

// A test can't kill the browser, so this takes away all that a kill can.
test "the plan and the notices' details outlast the loss of the browser's plain storage" {
  tab = open_tab("/")
  tab.click("Delete pass 1")
  go_to(tab, :notices)
  tab.type(labels.phone, "555-0142")
  for key in tab.stored_keys(:local) { tab.store(:local, key, none, is_heard: false) }
  tab.reload()
  go_to(tab, :notices)
  expect pass_lanes(tab).size == 9 and tab.value(labels.phone) == "555-0142"
}

test "what an earlier version saved still opens, and can be edited" {
  tab = open_blank_tab()
  passes = [pass_on(:birch, :left, 0, 5), pass_on(:wren, :left, 0, 5)]
  tab.store(:local, "plan", json.encode(SavedPlan(plan_of(passes))))
  tab.store(:local, "notice-details", `{"phone":"555-0142"}`)
  tab.visit("/")
  tab.click("Delete pass 2")
  go_to(tab, :notices)
  tab.type(labels.paving_date, "2027-06-15")
  tab.press("enter")
  tab.reload()
  go_to(tab, :notices)
  expect pass_lanes(tab) == ["Birch Street, east lane"]
  expect tab.texts(css(".door-notice b")) == ["Tuesday, June 15, 2027", "555-0142"]
}

// This is what the page saved when any mat could be 16 feet wide.
const wide_plan = `{"sequence":{"passes":[`
  + `{"lane":{"street":"heron","side":"left"},"from":18,"to":0,"width":16,"thickness":8,"wait":0},`
  + `{"lane":{"street":"heron","side":"right"},"from":18,"to":0,"width":16,"thickness":8,"wait":0}`
  + `]},"start":420,"delivery":180,"cooling":40,"protects_fire_station":true,`
  + `"protects_school":true,"dismissal":870,"dismissal_minutes":45}`

test "a saved plan's mats are narrowed to leave room for traffic, and the page says so" {
  tab = open_tab("/")
  tab.store(each(:unsent, :local), "plan", wide_plan, is_heard: false)
  tab.reload()
  expect pass_lanes(tab) == ["Heron Way, north lane", "Heron Way, south lane"]
  expect totals(tab)[0] == "129.6 tons" and tab.is_disabled("Undo")
  expect width_warnings(tab) == ["2-foot overlap", "2-foot overlap"]
  wait(10m)
  expect tab.count(css(".passes [role=alert]")) == 0
  expect tab.texts(css(".toast")) == [
    "Narrowed 2 passes to leave 10 feet for traffic. Notices already printed may be out of date. ×",
  ]

  // The next edit saves the narrowed plan, and Undo goes no further back than that.
  tab.click("Delete pass 1")
  tab.click("Undo")
  tab.reload()
  expect totals(tab)[0] == "129.6 tons" and tab.count(css(".toast")) == 0
}

test "a click on the next row isn't lost when it finishes an entry that ends the warnings" {
  tab = open_tab("/")
  tab.store(:unsent, "plan", wide_plan)
  select_pass(tab, 0)
  tab.type(labels.width, "10")
  before = tab.bounding_boxes(css(".pass"))
  select_pass(tab, 1)
  expect tab.value(labels.width) == "12" and width_warnings(tab) == ["", ""]
  expect tab.bounding_boxes(css(".pass")) == before
}

test "a wide mat is narrowed when a tab that still runs an earlier version saves it" {
  tab = open_two_passes()
  tab.store(:unsent, "plan", wide_plan.replace(`"heron","side":"left"`, `"mill","side":"left"`))
  expect totals(tab)[0] == "151.2 tons"
  expect tab.has_text(css(".toast"), "Narrowed 1 pass to")

  // The message stays until it's closed, and mustn't end up on a door notice.
  tab.set_printing(true)
  expect not tab.is_visible(css(".toast"))
}

test "nothing that's done at random breaks the page" {
  set_time_limit(180s)
  open_tab("/").run_random_steps(60)
}
