import test_tabs { BrowserTab, css }
import ../driver { flagged, open_plan, set_clock }
import ../rules/helpers { at, pass_on, plan_of }
import ../rules/plan { Plan }

with test_tabs

fn verdicts(tab: BrowserTab) -> List<Text> { tab.texts(css(".protections .verdict p")) }

test "the fire station is flagged while both driveways are hot, and a wait mends that" {
  tab = open_plan(plan_of([pass_on(:mill, :left, 19, 20), pass_on(:depot, :left, 14, 15)]))
  expect verdicts(tab)[0] == "Cut off 7:08 AM – 8:22 AM"
  set_clock(tab, 7, 7)
  expect flagged(tab).is_empty() and tab.count(css(".address .flag")) == 1
  tab.click("Show me")
  expect flagged(tab) == ["Fire station"] and tab.count(css(".address .flag")) == 2

  tab.click(css(".pass-number", text: "2"))
  for (wait, verdict) in [("73", "Cut off 8:21 AM – 8:22 AM"), ("74", "Open all day")] {
    tab.type("Wait first, in minutes", wait)
    tab.press("enter")
    expect verdicts(tab)[0] == verdict
  }
}

// The paver reaches the bus loop's second end at 1:10, and its first end has cooled by 2:22.
test "the school only counts as cut off during dismissal, and only while it's protected" {
  tab = open_plan(Plan { ..plan_of([pass_on(:schoolhouse, :left, 18, 27)]), start: at(13, 0) })
  expect verdicts(tab) == ["Open all day", "Open for dismissal, 2:30 PM – 3:15 PM"]
  tab.type("Dismissal begins", "2:15 PM")
  expect verdicts(tab)[1] == "Cut off 2:15 PM – 2:22 PM"
  tab.type("Dismissal begins", "2:00 PM")
  tab.type("Dismissal lasts", "15 min")
  expect verdicts(tab)[1] == "Cut off 2:00 PM – 2:15 PM"

  // The timeline runs from noon to five.
  expect drawn_minutes(tab, ".track[aria-label=School] .protected") == (120, 135)
  expect drawn_minutes(tab, ".track[aria-label=School] .outage") == (70, 142)
  expect drawn_minutes(tab, ".bar.laying") == (60, 71)
    and drawn_minutes(tab, ".bar.cooling") == (60, 151)

  tab.click("Protect the school")
  expect verdicts(tab) == ["Open all day"]
}

fn drawn_minutes(tab: BrowserTab, selector: Str) -> (Int, Int) {
  (tracks, bar) = (tab.bounding_box(css(".tracks")), tab.bounding_box(css(selector)))
  ends = [bar.x, bar.x + bar.width].map(
    x => (300.0 * (x - tracks.x) / tracks.width).round().to_int_clamped(-1, 301)
  )
  (ends[0], ends[1])
}
