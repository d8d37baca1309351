import test_tabs { css, open_tab }
import ../driver {
  clear_plan, flagged, open_two_passes, pass_lanes, pass_times, set_clock, two_pass_times,
}

with test_tabs

test "dragging a pass up retimes the day, and Undo brings back the times and the map" {
  tab = open_two_passes()
  set_clock(tab, 7, 10)
  expect pass_times(tab) == two_pass_times and flagged(tab) == ["11", "17"]

  tab.drag(
    css(".pass b", text: "Alder Avenue, inner lane"),
    css(".pass b", text: "Alder Avenue, outer lane"),
  )
  reordered: List<Text> = ["7:00 AM – 7:12 AM · open 8:32 AM", "7:17 AM – 7:41 AM · open 9:01 AM"]
  expect pass_times(tab) == reordered and flagged(tab) == ["12", "18"]

  tab.click("Undo")
  expect pass_times(tab) == two_pass_times and flagged(tab) == ["11", "17"]
  expect tab.is_disabled("Undo")
  tab.press("ctrl+shift+z")
  expect pass_times(tab) == reordered
}

test "a pass that's dragged past two others leaves those in their order" {
  tab = open_tab("/")
  before = pass_lanes(tab)
  tab.drag(css("#pass-2 b"), css("#pass-0 b"))
  expect pass_lanes(tab) == [before[2], before[0], before[1]] + before[3..]
}

test "reversing a pass moves its number and its arrowhead, and reaches other homes first" {
  tab = open_two_passes()
  set_clock(tab, 7, 7)
  expect flagged(tab) == ["11"]
  tab.click("Reverse pass 1")
  expect flagged(tab) == ["29", "35"]
  expect tab.count(css(`.order[transform="translate(862.5 162.5)"]`)) == 1
  expect tab.count(css(`.arrow path[transform="translate(375.0 162.5) rotate(180)"]`)) == 1
}

test "deleting a pass brings the next one forward, and an empty plan offers the example" {
  tab = open_two_passes()
  tab.click("Delete pass 1")
  expect pass_times(tab) == ["7:00 AM – 7:12 AM · open 8:32 AM"]
  clear_plan(tab)
  tab.click("Load the example day")
  expect pass_lanes(tab).size == 10
  for _ in 0..3 { tab.press("ctrl+z") }
  expect pass_times(tab) == two_pass_times
}
