// Days with holds and detours, as the list, the editor and the notices give them.
import test_tabs { BrowserTab, css, open_tab }
import ./driver {
  enter, go_to, move_and_holds, notice_lines, open_plan, pass_times, row_holds, split_pass,
  street_hours, totals, verdicts,
}
import ./labels
import ./rules/helpers { detour, down_and_back, plan_of, trucks_shut_out, walled_off_court }

with test_tabs

fn all_notice_hours(tab: BrowserTab) -> List<Text> {
  go_to(tab, :notices)
  hours = street_hours(tab) + notice_lines(tab)
  go_to(tab, :sheet)
  hours
}

const truck_hold = "Held 7:26 AM – 8:40 AM: no way for the trucks"

fn expect_hold_in_mid_pass(tab: BrowserTab) {
  expect pass_times(tab)[1] == "7:25 AM – 8:59 AM · open 10:19 AM"
  expect row_holds(tab) == ["", "Held 74 min"] and totals(tab)[0] == "118.8 tons"
  expect move_and_holds(tab, 1) == ["Move: 25 ft, 5 min with setup", truck_hold]
  expect tab.has_text(css(".impact"), "The crew is held for 1 h 14 min.")
  expect tab.texts(css(".readout .count + p")) == ["Held 1 h 14 min in all"]
  expect all_notice_hours(tab).has("8 Heron Way 7:25 AM – 8:40 AM 8:43 AM – 10:04 AM")
}

test "reversing a pass ends its hold, and Undo brings that back" {
  tab = open_plan(plan_of(down_and_back))
  expect_hold_in_mid_pass(tab)
  tab.click("Reverse pass 2")
  expect pass_times(tab)[1] == "7:27 AM – 7:47 AM · open 9:07 AM"
  expect row_holds(tab) == ["", ""] and totals(tab)[0] == "118.8 tons"
  expect tab.texts(css(".readout .count + p")) == ["Held 0 min in all"]
  tab.click("Undo")
  expect_hold_in_mid_pass(tab)
}

test "a split at a hold gives it to the later part, and leaves the notices as they were" {
  tab = open_plan(plan_of(down_and_back))
  before = all_notice_hours(tab)
  split_pass(tab, 1, "0+25")
  expect pass_times(tab)[1..]
    == ["7:25 AM – 7:26 AM · open 8:46 AM", "8:40 AM – 8:59 AM · open 10:19 AM"]
  expect row_holds(tab) == ["", "", "Held 74 min"]
  expect move_and_holds(tab, 2) == ["No move", truck_hold]
  expect all_notice_hours(tab) == before and totals(tab)[0] == "118.8 tons"
}

test "a wait shortens the paver's hold, and a longer one replaces it" {
  tab = open_plan(plan_of(walled_off_court))
  (move, times) = ("Move: 575 ft, 7 min with setup", "8:36 AM – 8:47 AM · open 10:07 AM")
  expect move_and_holds(tab, 1) == [move, "Held 7:22 AM – 8:29 AM: no way for the paver"]
  expect row_holds(tab) == ["", "Held 67 min"] and pass_times(tab)[1] == times

  enter(tab, labels.wait_first, 30)
  expect move_and_holds(tab, 1) == [move, "Held 7:52 AM – 8:29 AM: no way for the paver"]
  expect row_holds(tab) == ["", "Held 37 min"] and pass_times(tab)[1] == times

  enter(tab, labels.wait_first, 120)
  expect move_and_holds(tab, 1) == ["Move: 525 ft, 7 min with setup", "No holds"]
  expect row_holds(tab) == ["", ""] and pass_times(tab)[1] == "9:29 AM – 9:40 AM · open 11:00 AM"
}

test "a pass that trucks can't reach starts when they can" {
  tab = open_plan(plan_of(trucks_shut_out))
  expect move_and_holds(tab, 1)
    == ["Move: 25 ft, 5 min with setup", "Held 7:15 AM – 8:29 AM: no way for the trucks"]
  expect pass_times(tab)[1] == "8:29 AM – 8:40 AM · open 10:00 AM"
}

test "a detour takes longer, and is no hold" {
  tab = open_plan(plan_of(detour))
  expect move_and_holds(tab, 2) == ["Move: 925 ft, 9 min with setup", "No holds"]
  expect row_holds(tab) == ["", "", ""] and pass_times(tab)[2] == "7:36 AM – 7:46 AM · open 9:06 AM"
}

test "the example has a long detour and one hold, and its warnings follow the new times" {
  tab = open_tab("/")
  expect move_and_holds(tab, 1) == ["Move: 2,250 ft, 16 min with setup", "No holds"]
  expect pass_times(tab)[1].starts_with("8:46 AM")
  expect row_holds(tab) == ["", "", "", "", "", "", "Held 6 min", "", "", ""]
  expect move_and_holds(tab, 6)[1..] == ["Held 12:18 PM – 12:24 PM: no way for the paver"]
  expect tab.texts(css(".impact"))
    == ["This order cuts off 53 addresses, for 94 h 3 min in all. The crew is held for 6 min."]
  expect verdicts(tab) == ["Cut off 8:52 AM – 9:13 AM", "Cut off 2:53 PM – 3:15 PM"]
}
