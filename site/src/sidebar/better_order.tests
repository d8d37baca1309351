import test_tabs { css, open_tab, wait }
import ../driver {
  begin_search, lunch_hours, open_plan, pass_lanes, pass_times, row_holds, search, totals, verdicts,
}
import ../rules/helpers {
  apron, back_drive, depot_west_lane, down_and_back, pass_on, plan_of, short_day, wait_then_court,
}
import ../rules/pass { Pass }

with test_tabs

// This takes 83 minutes, which is long enough for one driveway to cool before the other is paved.
const long_pass = Pass { ..pass_on(:schoolhouse, :right, 0, 46), thickness: 12 }

test "the cost of an order adds up everyone's time" {
  tab = open_plan(plan_of([depot_west_lane]))

  // Two homes on Depot Street wait 81 minutes each, and four on Wren Court wait 80.
  expect tab.texts(css(".impact"))
    == ["This order cuts off 6 addresses, for 8 h 2 min in all. The crew is held for 0 min."]
}

test "the search keeps the fire station open, as one step that Undo takes back" {
  set_time_limit(120s)
  tab = open_plan(plan_of([apron, back_drive, long_pass]))
  (times, tons) = (pass_times(tab), totals(tab)[0])
  search(tab)
  expect pass_lanes(tab)[1] == "Schoolhouse Loop, outer lane" and totals(tab)[0] == tons
  expect tab.is_visible("Open all day") and tab.has_text(css(".toast"), "now stay open")
  tab.click("Undo")
  expect pass_times(tab) == times and tab.is_disabled("Undo")
}

test "the search ends a hold, and says so" {
  set_time_limit(120s)
  tab = open_plan(plan_of(down_and_back))
  search(tab)
  expect row_holds(tab) == ["", ""]
  expect tab.has_text(css(".toast"), "Time held went from 1 h 14 min to 0 min.")
}

test "the search leaves the example with both protections kept, and no hold" {
  set_time_limit(180s)
  tab = open_tab("/")
  search(tab)
  expect verdicts(tab) == ["Open all day", "Open for dismissal, 2:30 PM – 3:15 PM"]
  expect tab.has_text(css(".impact"), "The crew is held for 0 min.")
}

test "it says so when no order that it tried keeps the fire station open" {
  set_time_limit(120s)
  tab = open_plan(plan_of([apron, back_drive]))
  search(tab)
  expect tab.has_text(css(".toast"), "A protected place is still cut off")
}

test "Stop leaves the plan alone, and an edit during the search isn't overwritten" {
  set_time_limit(120s)
  tab = open_plan(plan_of([apron, back_drive, long_pass]))
  begin_search(tab)
  tab.click("Stop")
  wait(2s)
  expect tab.is_disabled("Undo")

  begin_search(tab)
  tab.click("Delete pass 3")
  wait(2s)
  expect pass_lanes(tab) == ["Mill Road, north lane", "Depot Street, east lane"]
  expect tab.has_text(css(".toast"), "the search stopped")
}

const lunchtime_note = "All is laid by lunchtime, so there's no lunch."

// Putting Wren Court first would end the hold, but would pave until 10:38 or later with no lunch.
test "the search keeps lunch, though an order without one would have no hold" {
  set_time_limit(120s)
  tab = open_plan(wait_then_court())
  expect lunch_hours(tab) == "10:22 AM – 10:52 AM" and row_holds(tab) == ["", "Held 37 min"]
  search(tab)
  expect pass_lanes(tab) == ["Depot Street, west lane", "Wren Court, south lane"]
  expect pass_times(tab)[1].starts_with("11:35 AM – 11:46 AM")
  expect lunch_hours(tab) == "10:22 AM – 10:52 AM"
  expect tab.has_text(css(".toast"), "Reordered.") and not tab.has_text(css(".toast"), "lunch")
}

test "the search may drop lunch if all is laid by then, and says so only when it does" {
  set_time_limit(120s)
  tab = open_plan(short_day())
  expect lunch_hours(tab) == "10:27 AM – 10:57 AM"
  search(tab)
  expect pass_lanes(tab)[2] == "Depot Street, west lane" and row_holds(tab) == ["", "", ""]
  expect totals(tab)[2] == "9:34 AM" and tab.has_text(css(".toast"), lunchtime_note)
  wait(15s)
  search(tab)
  expect tab.texts(css(".toast")) == ["No better order turned up. ×"]
}

test "the whole message gives the time held, the time cut off, and why there's no lunch" {
  set_time_limit(120s)
  tab = open_plan(short_day())
  search(tab)
  expect tab.texts(css(".toast")) == [
    "Reordered. Time held went from 1 h 7 min to 0 min. Time cut off, over all addresses, went "
      + "from 13 h 36 min to 13 h 26 min. All is laid by lunchtime, so there's no lunch. ×",
  ]
}

test "the report gives the old cost and then the new" {
  before = Score { breach_minutes: 0, held_minutes: 0, cut_off_minutes: 200, all_open: 900 }
  expect report(before, Score { ..before, cut_off_minutes: 120 }, false)
    .ends_with("from 3 h 20 min to 2 h.")
  expect report(before, before, false) == "No better order turned up."
}
