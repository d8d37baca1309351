import test_tabs { BrowserTab, css, open_tab }
import ../driver { clear_plan, enter, open_two_passes, pass_lanes, totals }
import ../labels
import ../rules/helpers { at }

with test_tabs

test "Clear asks first, and Cancel, Escape or a reload changes nothing" {
  set_time_limit(120s)
  tab = open_tab("/")
  tab.click("Clear")
  expect tab.is_visible("Clear all 10 passes?")
  expect tab.texts(css("dialog button")).sorted() == ["Cancel", "Clear"]
  match each("Cancel", "Escape", "reload") {
    "Cancel" => tab.click("Cancel")
    "Escape" => tab.press("escape")
    else => tab.reload()
  }

  expect tab.count(css("dialog")) == 0 and pass_lanes(tab).size == 10 and tab.is_disabled("Undo")
}

test "Clear asks about a single pass too" {
  tab = open_two_passes()
  tab.click("Delete pass 1")
  tab.click("Clear")
  expect tab.is_visible("Clear the only pass?")
}

test "confirming Clear is one step for Undo" {
  tab = open_tab("/")
  clear_plan(tab)
  expect pass_lanes(tab) == []
  tab.click("Undo")
  expect pass_lanes(tab).size == 10 and totals(tab)[3] == "6:03 PM" and tab.is_disabled("Undo")
}

fn settings(tab: BrowserTab) -> List<Text> {
  [labels.start, labels.cooling, labels.lunch].map(label => tab.value(label))
}

test "Clear keeps the settings, and loading the example replaces them" {
  set_time_limit(120s)
  tab = open_tab("/")
  tab.type(labels.start, "8:00 AM")
  enter(tab, labels.cooling, 60)
  tab.type(labels.lunch, "After 4 hours")
  chosen: List<Text> = ["{at(8, 0)}", "60", "4"]
  clear_plan(tab)
  expect settings(tab) == chosen
  expect tab.is_disabled("Clear") and tab.is_disabled("Find a better order")
  tab.click("Load the example day")
  expect settings(tab) == ["{at(7, 0)}", "40", ""] and totals(tab)[3] == "6:03 PM"
  tab.click("Undo")
  expect pass_lanes(tab) == [] and settings(tab) == chosen
}
