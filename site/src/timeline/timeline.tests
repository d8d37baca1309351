import test_tabs { BrowserTab, css, wait }
import ../driver { open_plan, open_two_passes, paver_bars, set_clock }
import ../labels
import ../rules/helpers {
  depot_west_lane, down_and_back, heron_then_wren, plan_of, walled_off_court,
}
import ../rules/pass { Pass }
import ../rules/plan { Plan }

with test_tabs

fn shown_time(tab: BrowserTab) -> Text { tab.texts(css(".readout .time")).join("") }

test "the needle stays under the pointer as it's dragged over the tracks" {
  tab = open_two_passes()
  tracks = tab.bounding_box(css(".tracks"))
  tab.point_at(css(".tracks"), 300, 60)
  tab.pointer_down()

  // The tracks show the eleven hours from 6 AM.
  for hours in [1.0, 10.0] {
    x = tracks.width * hours / 11.0
    tab.point_at(css(".tracks"), x, 60)
    expect (tab.bounding_box(css(".needle")).x + 1.0 - tracks.x - x).abs() < 1.5
  }

  tab.pointer_up()
  expect tab.texts(css(".hour-marks span"))[10] == "4 PM" and shown_time(tab) == "4:00 PM"
}

test "setting the clock stops the play, and playing from the end starts over" {
  tab = open_two_passes()
  tab.click("Play the day")
  set_clock(tab, 9, 0)
  wait(1s)
  expect shown_time(tab) == "9:00 AM"
  set_clock(tab, 17, 0)
  tab.click("Play the day")
  wait(500ms)
  expect shown_time(tab) == "6:12 AM"
}

test "the slider keeps up with the clock when the day's hours move" {
  tab = open_two_passes()
  tab.type(labels.start, "8:00 PM")
  expect tab.value(labels.clock) == "{19 * 60}"
  tab.click("Undo")
  expect shown_time(tab) == "11:30 AM" and tab.value(labels.clock) == "690"
}

test "a hold in mid-pass breaks the pass's bar, and Undo brings both back" {
  tab = open_plan(plan_of(down_and_back))
  tab.click("Reverse pass 2")
  expect tab.count(css(".bar.hold")) == 0 and tab.texts(css(".bar.laying")) == ["1", "2"]
  tab.click("Undo")
  expect paver_bars(tab, ".hold") == ["7:26 AM – 8:40 AM"] and tab.is_visible(css(".hold span"))
  expect tab.texts(css(".bar.laying")) == ["1", "2", "2"]
  laying = paver_bars(tab, ".laying")
  expect laying[1].starts_with("7:25 AM") and laying[2] == "8:40 AM – 8:59 AM"
}

test "neither the wait before a hold nor the move after it is marked as held" {
  tab = open_plan(plan_of([walled_off_court[0], Pass { ..walled_off_court[1], wait: 30 }]))
  expect paver_bars(tab, ".hold") == ["7:52 AM – 8:29 AM"]
  expect paver_bars(tab, ".laying") == ["7:00 AM – 7:22 AM", "8:36 AM – 8:47 AM"]
}

test "lunch has a bar of its own, apart from the hold that follows it" {
  tab = open_plan(plan_of([Pass { ..walled_off_court[0], wait: 180 }, walled_off_court[1]]))
  tab.type(labels.lunch, "After 3 hours")
  expect paver_bars(tab, ".lunch") == ["10:22 AM – 10:52 AM"] and tab.is_visible(css(".lunch svg"))
  expect paver_bars(tab, ".hold") == ["10:52 AM – 11:29 AM"]
  tab.click("Undo")
  expect tab.count(css(".bar.lunch")) == 0 and paver_bars(tab, ".hold") == ["10:22 AM – 11:29 AM"]
}

test "a lunch that's set but not taken isn't marked" {
  tab = open_plan(each(Plan { lunch_after: 3 }, heron_then_wren(159)))
  expect tab.count(css(".bar.lunch")) == 0
}

test "the chart counts the addresses that are cut off, through the day" {
  tab = open_plan(plan_of([depot_west_lane]))

  // These are 4 Depot Street, then Wren Court, then 26 Depot Street.
  expect tab.attribute(css(".chart path"), "d")
    == "M360 0 H422 V-1 H429 V-5 H435 V-6 H503 V-5 H509 V-1 H516 V0"
  expect tab.is_visible("peak 6")
}
