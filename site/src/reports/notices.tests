import test_tabs { css, open_tab }
import ../driver { open_plan, open_two_passes }
import ../rules/helpers { pass_on, plan_of }
import ../rules/pass { Pass }

with test_tabs

const depot_pass = pass_on(:depot, :right, 0, 18)

// The tests of the map see these same minutes, for the same pass.
test "a street that's walled in gets a notice, though it isn't paved" {
  tab = open_plan(plan_of([depot_pass]))
  tab.click("Door notices")
  expect tab.texts(css(".door-notice h2")) == ["Depot Street", "Wren Court"]
  expect tab.texts(css(".street-hours li")) == ["7:02 AM – 8:36 AM", "7:09 AM – 8:29 AM"]
  expect tab.texts(css(".door-notice dl div"))[..4] == [
    "4 Depot Street 7:02 AM – 8:23 AM",
    "21 Depot Street Open all day",
    "26 Depot Street 7:15 AM – 8:36 AM",
    "6 Wren Court 7:09 AM – 8:29 AM",
  ]
  expect tab.is_visible("Print 2 notices") and tab.count(css(".print-bar .broken")) == 0
}

// The first pass ends at 7:22, and the move of 350 feet takes 6 minutes.
test "an address that's cut off twice is told both times, and the notices follow edits and Undo" {
  tab = open_plan(plan_of([depot_pass, Pass { ..pass_on(:wren, :right, 2, 3), wait: 120 }]))
  tab.click("Door notices")
  twice = "6 Wren Court 7:09 AM – 8:29 AM 9:28 AM – 10:49 AM"
  expect tab.texts(css(".door-notice dl div"))[3] == twice
  tab.click("Delete pass 1")
  expect tab.texts(css(".street-hours li")) == ["9:00 AM – 10:22 AM"]
  tab.click("Undo")
  expect tab.texts(css(".door-notice dl div"))[3] == twice
  tab.click("Clear")
  expect tab.is_visible("This plan cuts nobody off, so there are no notices to print.")
}

test "the date and the phone number go on the notice, and are remembered" {
  tab = open_two_passes()
  tab.click("Door notices")
  tab.type("Paving date", "2027-06-15")
  tab.type("Phone for questions", "555-0142")
  tab.reload()
  tab.click("Door notices")
  expect tab.texts(css(".door-notice b")) == ["Tuesday, June 15, 2027", "555-0142"]
}

test "a broken protection is pointed out before printing, and only the notices are printed" {
  tab = open_tab("/")
  tab.click("Door notices")
  expect tab.is_visible("This plan still cuts off a protected place.")
  tab.set_printing(true)
  expect not tab.is_visible(css(".top, .sidebar, .print-bar"))
  last = tab.bounding_box(css(".door-notice:last-child"))
  expect last.y + last.height <= tab.bounding_box(css(".planner")).height + 1.0
}
