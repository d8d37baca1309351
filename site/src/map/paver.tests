import test_tabs { BrowserTab, css }
import ../driver { move_and_holds, open_plan, set_clock }
import ../rules/helpers {
  depot_west_lane, down_and_back, pass_on, plan_of, trucks_shut_out, walled_off_court,
}

with test_tabs

// Where the paver is drawn as held at this time, or "" if it isn't.
fn held_at(tab: BrowserTab, hour: Int, minute: Int) -> Text {
  set_clock(tab, hour, minute)
  is_held = tab.count(css(".paver.held")) == 1
  expect tab.count(css(".sheet > .held-tag")) == if is_held { 1 } else { 0 }
  if is_held { tab.attribute(css(".paver"), "transform") else "" } else { "" }
}

// Heron Way begins at x = 925.
test "a paver that's held in mid-pass stands at the end of its mat, and all ahead stays milled" {
  tab = open_plan(plan_of(down_and_back))
  for (hour, minute) in [(7, 26), (8, 0), (8, 39)] {
    expect held_at(tab, hour, minute) == "translate(950.0 637.5) rotate(0)"
    expect tab.count(css(".pavement .surface-milled")) == 17
  }

  for (hour, minute) in [(7, 25), (8, 40)] {
    expect held_at(tab, hour, minute) == "" and tab.count(css(".paver")) == 1
  }
}

test "a held paver stands where it stopped, or at the next pass once it has moved" {
  tab = open_plan(plan_of(walled_off_court))
  expect held_at(tab, 7, 22) == "translate(337.5 450.0) rotate(90)" and held_at(tab, 8, 29) == ""
  other = open_plan(plan_of(trucks_shut_out))
  expect held_at(other, 7, 14) == ""
    and held_at(other, 7, 15) == "translate(325.0 187.5) rotate(180)"
}

test "a paver that's held on the sheet's top edge has its tag below it, wholly on the sheet" {
  set_time_limit(120s)
  passes = [pass_on(:depot, :left, 18, 0), depot_west_lane.reversed(), pass_on(:wren, :left, 10, 0)]
  tab = open_plan(plan_of(passes))
  expect move_and_holds(tab, 2)[1..] == ["Held 7:51 AM – 9:02 AM: no way for the paver"]
  expect held_at(tab, 7, 51) == "translate(337.5 0.0) rotate(270)"
  sheet = tab.bounding_box(css(".sheet"))
  (paver, tag) = (tab.bounding_box(css(".paver")), tab.bounding_box(css(".sheet > .held-tag")))
  expect tag.y > paver.y + paver.height / 2.0
  expect sheet.y <= tag.y and tag.y + tag.height <= sheet.y + sheet.height
  expect sheet.x <= tag.x and tag.x + tag.width <= sheet.x + sheet.width
}
