import test_tabs { css, open_tab, wait }
import ./driver { click_map, open_two_passes, pass_lanes }

with test_tabs

test "the sheet names every street" {
  tab = open_tab("/")
  expect tab.count(css(".street-name")) == 8
}

test "the example's 276 panels all begin milled, and all end open" {
  tab = open_tab("/")
  tab.type("Time of day", "419")
  expect tab.count(css(".pavement .surface-milled")) == 276
  tab.type("Time of day", "1020")
  tab.click("Play the day")
  wait(5s)
  expect tab.count(css(".pavement .surface-open")) == 276
  expect tab.is_visible("Play the day") and tab.is_visible("Everyone can get out")
}

test "the keys do what Help says, and leave a field its typing" {
  tab = open_two_passes()
  tab.click("Help")
  expect tab.has_text(css("dialog"), "40 minutes for each inch")
  tab.click("Close")

  tab.press("s")
  click_map(tab, 570, 162)
  tab.press("r")
  expect tab.has_text(css(".facts"), "2+00 to 0+00")
  tab.press_in("Width, in feet", "delete")
  expect pass_lanes(tab).size == 3
  tab.press_in("Close pass", "delete")
  expect pass_lanes(tab).size == 2
  tab.press("l")
  tab.press("p")
  expect tab.attribute("Lay", "aria-pressed") == "true" and tab.is_visible("Pause")
}

test "every screen fits a phone, and picking a pass doesn't scroll the map away" {
  set_time_limit(120s)
  tab = open_tab("/")
  tab.resize(390, 700)
  before = tab.bounding_box(css(".sheet"))
  click_map(tab, 1100, 637)
  expect tab.has_text(css(".pass-editor"), "4+50 to 0+00")
  expect tab.bounding_box(css(".sheet")) == before
  for screen in ["Plan sheet", "Addresses", "Door notices"] {
    tab.click(screen)
    expect not tab.overflows_horizontally(css("html"))
  }
}
