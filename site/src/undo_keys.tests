// The Undo and Redo keys, with the cursor in a field.
import test_tabs { BrowserTab, css, open_tab }
import ./driver { enter, enter_width, pass_lanes, totals }

with test_tabs

const delivery = "Delivery, in tons an hour"
const cooling = "Cooling, in minutes for each inch"
const width = "Width, in feet"
const phone = "Phone for questions"

// Only a real browser has an Undo of its own, and measuring the page moves a test there.
fn open_example() -> BrowserTab {
  tab = open_tab("/")
  _ = tab.bounding_box(css("h1"))
  tab
}

fn click_title(tab: BrowserTab) { tab.click(css("h1")) }

// Cooling, the number of passes, and when all is open.
fn outline(tab: BrowserTab) -> (Text, Int, Text) {
  (tab.value(cooling), pass_lanes(tab).size, totals(tab)[3])
}

test "in a field with no entry, the keys undo and redo the plan's edits" {
  set_time_limit(120s)
  tab = open_example()
  enter(tab, cooling, 60)
  tab.click("Delete pass 1")
  tab.press_in(delivery, "ctrl+z")
  click_title(tab)
  expect outline(tab) == ("60", 10, "8:01 PM")
  tab.press_in(cooling, "ctrl+z")
  expect outline(tab) == ("40", 10, "6:03 PM")
  for _ in 0..2 { tab.press("ctrl+shift+z") }
  expect outline(tab) == ("60", 9, "5:37 PM")
}

test "Ctrl+Z takes back a width that was just entered, and its tons" {
  set_time_limit(120s)
  tab = open_example()
  enter_width(tab, 0, 15)
  expect totals(tab)[0] == "1,032.0 tons"
  tab.press("ctrl+z")
  expect tab.value(width) == "13" and totals(tab)[0] == "1,004.4 tons"
}

test "Ctrl+Z drops an unfinished entry and nothing else, and Ctrl+Y doesn't bring it back" {
  set_time_limit(120s)
  tab = open_example()
  tab.click("Delete pass 1")
  tab.type(cooling, "60")
  tab.press("ctrl+z")
  expect outline(tab) == ("40", 9, "4:17 PM")
  click_title(tab)
  tab.press("ctrl+y")
  click_title(tab)
  expect outline(tab) == ("40", 9, "4:17 PM")
}

test "Ctrl+Z in the phone number, the date or the search leaves the notices' hours alone" {
  set_time_limit(120s)
  tab = open_example()
  enter(tab, cooling, 60)
  (screen, field, text) = each(
    ("Door notices", phone, "555"),
    ("Door notices", "Paving date", "2027-06-15"),
    ("Addresses", "Search", "mill"),
  )
  tab.click(screen)
  tab.type(field, text)
  for _ in 0..5 { tab.press("ctrl+z") }
  tab.click("Door notices")
  tab.click(css(".print-bar button"))
  expect tab.value(cooling) == "60"
  expect tab.texts(css(".door-notice dl div")).has("3 Mill Road 8:26 AM – 10:28 AM")
}
