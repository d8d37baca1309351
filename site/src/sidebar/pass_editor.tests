import test_tabs { css, open_tab }
import ../driver {
  click_map, enter, enter_width, go_to, move_and_holds, open_plan, open_two_passes, pass_times,
  select_pass, split_pass, tap_map, totals, two_pass_times,
}
import ../labels
import ../rules/helpers { pass_on, plan_of }

with test_tabs

test "a pass's width, thickness and wait change its own times and the later ones" {
  tab = open_two_passes()
  select_pass(tab, 0)
  tab.type(labels.width, "14")
  tab.type(labels.thickness, "3 in")
  enter(tab, labels.wait_first, 10)
  expect tab.texts(css(".facts")) == ["0+00 to 5+00 · 500 ft · 126.0 tons"]
  expect pass_times(tab) == ["7:10 AM – 7:52 AM · open 9:52 AM", "7:58 AM – 8:10 AM · open 9:30 AM"]
  expect totals(tab) == ["162.0 tons", "2 h 2 min", "8:10 AM", "9:52 AM"]
  for _ in 0..3 { tab.click("Undo") }
  expect pass_times(tab) == two_pass_times
}

// The second pass becomes 63 tons, which takes 21 minutes to lay and 120 to cool.
test "the fields change the selected pass, and leave an earlier one alone" {
  tab = open_two_passes()
  select_pass(tab, 1)
  tab.type(labels.width, "14")
  tab.type(labels.thickness, "3 in")
  enter(tab, labels.wait_first, 10)
  expect pass_times(tab) == [two_pass_times[0], "7:40 AM – 8:01 AM · open 10:01 AM"]
}

test "splitting leaves the tonnage and the day's times as they were" {
  tab = open_two_passes()
  before = totals(tab)
  split_pass(tab, 1, "2+25")
  expect tab.texts(css(".facts")) == ["2+50 to 2+25 · 25 ft · 3.6 tons"]
  expect move_and_holds(tab, 1) == ["Move: 275 ft, 6 min with setup", "No holds"]
  expect pass_times(tab)[2] == "7:32 AM – 7:42 AM · open 9:02 AM"
  expect totals(tab) == before and not tab.is_visible("Split pass")
}

test "the editor first offers to split a pass in the middle" {
  tab = open_tab("/")
  select_pass(tab, 0)
  expect tab.value(labels.split_station) == "{575 / 25}"
  tab.click("Split pass")
  expect tab.texts(css(".facts")) == ["11+50 to 5+75 · 575 ft · 89.7 tons"]
  expect pass_times(tab)[0].starts_with("7:00 AM – 7:45 AM")
  expect pass_times(tab)[1].starts_with("7:45 AM – 8:30 AM")
  expect totals(tab)[0] == "1,004.4 tons" and totals(tab)[3] == "6:03 PM"
}

test "a width that's left unfinished goes to its own pass, and not to the next one chosen" {
  tab = open_two_passes()
  select_pass(tab, 0)
  tab.type(labels.width, "8")
  select_pass(tab, 1)
  expect tab.value(labels.width) == "12" and totals(tab)[0] == "84.0 tons"
}

test "a wait that's just been typed is kept when a finger lays the next pass" {
  tab = open_two_passes()
  select_pass(tab, 0)
  tab.type(labels.wait_first, "30")
  tap_map(tab, 860, 187)
  expect pass_times(tab).size == 3 and pass_times(tab)[0] == "7:30 AM – 7:54 AM · open 9:14 AM"
}

type Gesture = select | lay | split

test "whatever is done next on the map, an unfinished entry goes to its own pass" {
  set_time_limit(180s)
  tab = open_two_passes()
  (gesture, label) = (each(Gesture.all), each(labels.width, labels.wait_first))
  if gesture == :split { tab.click("Split") }
  select_pass(tab, 0)
  tab.type(label, "9")

  x = if gesture == :lay { 860.0 } else { 550.0 }
  if each(false, true) { tap_map(tab, x, 187) } else { click_map(tab, x, 187) }
  expect tab.texts(css(".pass.selected .pass-number")) == [if gesture == :lay { "3" } else { "2" }]
  expect pass_times(tab).size == if gesture == :select { 2 } else { 3 }
  expect tab.value(label) != "9"
  select_pass(tab, 0)
  expect tab.value(label) == "9"
}

test "the editor follows its pass up the order, and closes when it's deleted" {
  tab = open_two_passes()
  select_pass(tab, 1)
  tab.click("Delete pass 1")
  expect tab.texts(css(".pass-editor h2")) == ["Pass 1: Alder Avenue, inner lane"]
  tab.click("Delete pass 1")
  expect tab.count(css(".pass-editor")) == 0
}

test "a mat that would leave no room to drive past is refused, and the widest that does is laid" {
  tab = open_plan(plan_of([pass_on(:heron, :left, 18, 0)]))
  for feet in [16, 13] {
    enter_width(tab, 0, feet)
    expect totals(tab)[0] == "59.4 tons" and tab.is_disabled("Undo")
    expect tab.value(labels.width) == "11"
  }

  enter_width(tab, 0, 12)
  expect totals(tab)[0] == "64.8 tons" and pass_times(tab) == ["7:00 AM – 7:22 AM · open 8:42 AM"]
  go_to(tab, :notices)
  expect tab.texts(css(".door-notice dl div:has(.muted)"))
    == [8, 14, 20, 26, 34].map(number => "{number} Heron Way Open all day")
}

test "each street takes the widths that its editor gives, and says why it refuses others" {
  set_time_limit(120s)
  (street, across, widest) =
    each((Street.mill, 26, 16), (Street.depot, 24, 14), (Street.wren, 22, 12))
  tab = open_plan(plan_of([pass_on(street, :left, 0, 10)]))
  too_wide = "{street.title} is {across} feet wide, and a mat must leave 10 feet for traffic. "
    + "The widest is {widest} feet."
  too_narrow: Text = "The screed can't lay a mat narrower than 8 feet."
  for (allowed, refused, reason) in [(widest, widest + 1, too_wide), (8, 7, too_narrow)] {
    enter_width(tab, 0, allowed)
    saved = tab.stored(:unsent, "plan")
    enter_width(tab, 0, refused)
    expect tab.has_text(css(".toast"), reason) and tab.value(labels.width) == "{allowed}"
    expect tab.stored(:unsent, "plan") == saved
  }

  expect tab.is_visible("The street is {across} feet wide. A mat may be 8 to {widest} feet.")
  for _ in 0..2 { tab.click("Undo") }
  expect tab.is_disabled("Undo")
}
