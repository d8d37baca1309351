import test_tabs { css }
import ../driver { bar_times, enter, flagged, go_to, open_plan, select_pass, set_clock, verdicts }
import ../labels
import ../rules/example { example_plan }
import ../rules/helpers { apron, at, back_drive, pass_on, plan_of }
import ../rules/pass { Pass }
import ../rules/plan { Plan }

with test_tabs

test "the fire station is flagged while both driveways are hot, and a wait mends that" {
  tab = open_plan(plan_of([apron, back_drive]))
  expect verdicts(tab)[0] == "Cut off 7:08 AM – 8:22 AM"
  set_clock(tab, 7, 7)
  expect flagged(tab).is_empty() and tab.count(css(".address .flag")) == 1
  tab.click("Show me")
  expect flagged(tab) == ["Fire station"] and tab.count(css(".address .flag")) == 2
  expect bar_times(tab, "Fire station", ".outage") == "7:08 AM – 8:22 AM"

  // A minute earlier, its way out is by the back drive.
  set_clock(tab, 7, 7)
  expect tab.count(css(`.route[points^="403.0,362.5 362.5,362.5"]`)) == 1

  select_pass(tab, 1)
  for (wait, verdict) in [(73, "Cut off 8:21 AM – 8:22 AM"), (74, "Open all day")] {
    enter(tab, labels.wait_first, wait)
    expect verdicts(tab)[0] == verdict
  }
}

// The paver reaches the bus loop's second end at 1:10, and its first end has cooled by 2:22.
test "the school only counts as cut off during dismissal, and only while it's protected" {
  tab = open_plan(Plan { ..plan_of([pass_on(:schoolhouse, :left, 18, 27)]), start: at(13, 0) })
  expect verdicts(tab) == ["Open all day", "Open for dismissal, 2:30 PM – 3:15 PM"]
  tab.type(labels.dismissal_begins, "2:15 PM")
  expect verdicts(tab)[1] == "Cut off 2:15 PM – 2:22 PM"
  tab.type(labels.dismissal_begins, "2:00 PM")
  tab.type(labels.dismissal_lasts, "15 min")
  expect verdicts(tab)[1] == "Cut off 2:00 PM – 2:15 PM"

  expect bar_times(tab, "School", ".protected") == "2:00 PM – 2:15 PM"
  expect bar_times(tab, "School", ".outage") == "1:10 PM – 2:22 PM"
  expect bar_times(tab, "Paver", ".laying") == "1:00 PM – 1:11 PM"
  expect bar_times(tab, "Paver", ".cooling") == "1:00 PM – 2:31 PM"

  tab.click("Protect the fire station all day")
  expect tab.count(css(".bar.protected")) == 1
  tab.click("Undo")

  tab.click("Protect the school")
  expect verdicts(tab) == ["Open all day"] and tab.count(css(".bar.protected")) == 1
}

// The thick apron is hot until 9:43. The back drive is hot from 7:09 until 7:50, and is then walled
// in by its three neighbors, from when the last of them closes until the first opens.
test "a protected place that's cut off twice is warned of both times, and only it is marked" {
  thin = [
    back_drive,
    Pass { ..pass_on(:depot, :left, 15, 16), wait: 50 },
    pass_on(:depot, :right, 14, 15),
    pass_on(:depot, :left, 13, 14),
  ].map(pass => Pass { ..pass, thickness: 4 })

  tab = open_plan(plan_of([Pass { ..apron, thickness: 16 }] + thin))
  expect tab.texts(css(".protections .broken p"))
    == ["Cut off 7:09 AM – 7:50 AM, 8:11 AM – 8:40 AM"]
}

test "a night's work that runs into the next day's dismissal is warned of" {
  tab = open_plan(Plan { ..example_plan(), start: at(20, 0), delivery: 50, dismissal: at(13, 15) })
  expect bar_times(tab, "School", ".outage") == "1:13 PM next day – 2:03 PM next day"
  expect verdicts(tab)[1] == "Cut off 1:15 PM next day – 2:00 PM next day"
  expect bar_times(tab, "School", ".protected") == "1:15 PM next day – 2:00 PM next day"
  expect bar_times(tab, "Fire station", ".protected") == "7:00 PM – 7:00 PM next day"
  go_to(tab, :notices)
  expect tab.is_visible("This plan still cuts off a protected place.")
}
