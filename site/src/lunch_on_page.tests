// Days with lunch, as the setting, the list, the editor and the notices give them.
import test_tabs { BrowserTab, open_tab }
import ./driver {
  enter_wait, go_to, lunch_hours, move_and_holds, notice_lines, open_plan, pass_lanes, pass_times,
  row_holds, search, totals,
}
import ./labels
import ./rules/helpers { heron_then_wren, plan_of, walled_off_court }
import ./rules/pass { Pass }
import ./rules/plan { Plan }

with test_tabs

fn example_with_lunch(hours: Int) -> BrowserTab {
  tab = open_tab("/")
  tab.type(labels.lunch, "After {hours} hours")
  tab
}

fn expect_lunch_after_pass_six(tab: BrowserTab) {
  expect lunch_hours(tab) == "12:18 PM – 12:48 PM" and row_holds(tab).all(it => it == "")
  expect pass_times(tab)[5..7]
    == ["10:48 AM – 12:18 PM · open 1:38 PM", "1:03 PM – 2:25 PM · open 3:45 PM"]
  expect totals(tab)[2..] == ["5:07 PM", "6:27 PM"]
  expect tab.is_visible("Open for dismissal, 2:30 PM – 3:15 PM")
  go_to(tab, :notices)
  expect notice_lines(tab).has("11 Schoolhouse Loop 11:58 AM – 12:24 PM 2:39 PM – 4:01 PM")
  go_to(tab, :sheet)
}

test "lunch replaces the example's hold and frees the school, and a reload keeps that" {
  set_time_limit(120s)
  hours = each(4, 5)
  tab = example_with_lunch(hours)
  expect_lunch_after_pass_six(tab)
  tab.reload()
  expect tab.value(labels.lunch) == "{hours}"
  expect_lunch_after_pass_six(tab)
}

test "Undo takes lunch away, and so does choosing None" {
  tab = example_with_lunch(5)
  if each(true, false) { tab.click("Undo") } else { tab.type(labels.lunch, "None") }
  expect tab.value(labels.lunch) == "" and lunch_hours(tab) == ""
  expect row_holds(tab)[6] == "Held 6 min" and totals(tab)[2] == "4:43 PM"
}

test "an earlier lunch moves the example's hold, and a later one comes after pass 7" {
  tab = example_with_lunch(3)
  expect lunch_hours(tab) == "10:05 AM – 10:35 AM" and pass_times(tab)[4].starts_with("10:40 AM")
  expect move_and_holds(tab, 6)[1..] == ["Held 12:48 PM – 12:54 PM: no way for the paver"]
  tab.type(labels.lunch, "After 6 hours")
  expect lunch_hours(tab) == "2:01 PM – 2:31 PM" and pass_times(tab)[7].starts_with("2:36 PM")
}

test "lunch follows the day's start, even past midnight" {
  tab = example_with_lunch(5)
  tab.type(labels.start, "8:00 PM")
  expect lunch_hours(tab) == "1:18 AM next day – 1:48 AM next day"
}

test "a pass that ends a minute too soon leaves no lunch, and the page says so" {
  tab = open_plan(heron_then_wren(160))
  expect lunch_hours(tab) == "10:00 AM – 10:30 AM"
  expect pass_times(tab)
    == ["9:40 AM – 10:00 AM · open 11:20 AM", "10:41 AM – 10:52 AM · open 12:12 PM"]
  enter_wait(tab, 0, 159)
  expect lunch_hours(tab) == "No lunch in this plan"
  expect pass_times(tab)
    == ["9:39 AM – 9:59 AM · open 11:19 AM", "10:10 AM – 10:21 AM · open 11:41 AM"]
}

test "lunch shortens a hold, and isn't counted as time held" {
  tab = open_plan(plan_of([Pass { ..walled_off_court[0], wait: 180 }, walled_off_court[1]]))
  times = "11:36 AM – 11:47 AM · open 1:07 PM"
  expect row_holds(tab) == ["", "Held 67 min"] and pass_times(tab)[1] == times
  tab.type(labels.lunch, "After 3 hours")
  expect lunch_hours(tab) == "10:22 AM – 10:52 AM"
  expect row_holds(tab) == ["", "Held 37 min"] and pass_times(tab)[1] == times
  expect move_and_holds(tab, 1)[1..] == ["Held 10:52 AM – 11:29 AM: no way for the paver"]
  expect tab.is_visible("Held 37 min in all")
}

test "a plan with no passes has no lunch" {
  tab = open_plan(Plan { lunch_after: 3 })
  expect lunch_hours(tab) == "No lunch in this plan"
}

test "the search keeps the setting, and lunch follows the first pass to end from noon on" {
  set_time_limit(180s)
  tab = example_with_lunch(5)
  before = pass_lanes(tab)
  search(tab)
  expect pass_lanes(tab) != before and tab.value(labels.lunch) == "5"
  ends = pass_times(tab).map(times => "{times.split_text(" – ").list()[1].cut_text(" · ").0}")
  first = ends.first_where(end => end.ends_with("PM")) else panic("no pass ends after noon")
  expect lunch_hours(tab).starts_with("{first} – ")
}
