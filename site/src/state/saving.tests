// Saving the plan, opening what earlier versions saved, and sharing it with other tabs.
import json
import test_tabs { BrowserTab, css, open_blank_tab, open_tab, wait }
import ../driver {
  clear_plan, go_to, open_plan, open_two_passes, pass_lanes, pass_times, save_plan, saved_plan,
  totals, two_pass_times, wide_plan, width_warnings,
}
import ../labels
import ../rules/helpers { back_drive, pass_on, plan_of }
import ./edits { Edit, make }

with test_tabs

test "the plan is saved, and Undo can't erase another tab's work" {
  tab = open_two_passes()
  tab.click("Reverse pass 2")
  other = open_tab("/")
  other.click("Delete pass 1")
  expect pass_lanes(tab) == ["Alder Avenue, inner lane"] and tab.is_disabled("Undo")
  tab.reload()
  expect pass_lanes(tab) == ["Alder Avenue, inner lane"]
}

test "the plan can still be edited when the browser can't save it" {
  tab = open_two_passes()
  tab.set_storage_full(true)
  tab.click("Delete pass 1")
  expect pass_lanes(tab) == ["Alder Avenue, inner lane"]
  tab.press("ctrl+z")
  expect pass_times(tab) == two_pass_times
}

test "a saved plan that can't be read gives way to the example, and the page says so" {
  tab = open_tab("/")
  tab.store(each(:unsent, :local), "plan", `{"delivery":0}`)
  tab.reload()
  expect pass_lanes(tab).size == 10
  warning = "Your saved plan couldn't be read, so this isn't it."
  expect tab.is_visible(warning)
  clear_plan(tab)
  expect not tab.is_visible(warning)
}

// A test can't kill the browser, so this takes away all that a kill can.
test "the plan and the notices' details outlast the loss of the browser's plain storage" {
  tab = open_tab("/")
  tab.click("Delete pass 1")
  go_to(tab, :notices)
  tab.type(labels.phone, "555-0142")
  for key in tab.stored_keys(:local) { tab.store(:local, key, none, is_heard: false) }
  tab.reload()
  go_to(tab, :notices)
  expect pass_lanes(tab).size == 9 and tab.value(labels.phone) == "555-0142"
}

test "what an earlier version saved still opens, and can be edited" {
  tab = open_blank_tab()
  passes = [pass_on(:birch, :left, 0, 5), pass_on(:wren, :left, 0, 5)]
  tab.store(:local, "plan", json.encode(SavedPlan(plan_of(passes))))
  tab.store(:local, "notice-details", `{"phone":"555-0142"}`)
  tab.visit("/")
  tab.click("Delete pass 2")
  go_to(tab, :notices)
  tab.type(labels.paving_date, "2027-06-15")
  tab.press("enter")
  tab.reload()
  go_to(tab, :notices)
  expect pass_lanes(tab) == ["Birch Street, east lane"]
  expect tab.texts(css(".door-notice b")) == ["Tuesday, June 15, 2027", "555-0142"]
}

test "a saved plan's mats are narrowed to leave room for traffic, and the page says so" {
  tab = open_tab("/")
  tab.store(each(:unsent, :local), "plan", wide_plan, is_heard: false)
  tab.reload()
  expect pass_lanes(tab) == ["Heron Way, north lane", "Heron Way, south lane"]
  expect totals(tab)[0] == "129.6 tons" and tab.is_disabled("Undo")
  expect width_warnings(tab) == ["2-foot overlap", "2-foot overlap"]
  wait(10m)
  expect tab.count(css(".passes [role=alert]")) == 0
  expect tab.texts(css(".toast")) == [
    "Narrowed 2 passes to leave 10 feet for traffic. Notices already printed may be out of date. ×",
  ]

  // The next edit saves the narrowed plan, and Undo goes no further back than that.
  tab.click("Delete pass 1")
  tab.click("Undo")
  tab.reload()
  expect totals(tab)[0] == "129.6 tons" and tab.count(css(".toast")) == 0
}

test "a wide mat is narrowed when a tab that still runs an earlier version saves it" {
  tab = open_two_passes()
  tab.store(:unsent, "plan", wide_plan.replace(`"heron","side":"left"`, `"mill","side":"left"`))
  expect totals(tab)[0] == "151.2 tons"
  expect tab.has_text(css(".toast"), "Narrowed 1 pass to")

  // The message stays until it's closed, and mustn't end up on a door notice.
  tab.set_printing(true)
  expect not tab.is_visible(css(".toast"))
}

fn other_tabs_plan() -> Plan { plan_of([pass_on(:birch, :left, 0, 5)]) }

test "a tab that was frozen shows the newest plan when it's used again" {
  tab = open_plan(example_plan())
  tab.hide()
  save_plan(tab, other_tabs_plan(), is_heard: false)
  tab.show()
  tab.click("Protect the school")
  expect saved_plan(tab) == Plan { ..other_tabs_plan(), protects_school: false }
  expect pass_lanes(tab) == ["Birch Street, east lane"]
}

// Takes the step just after a save that the tab hasn't heard of.
fn expect_no_overwrite(tab: BrowserTab, step: fn()) {
  save_plan(tab, other_tabs_plan(), is_heard: false)
  step()
  expect saved_plan(tab) == other_tabs_plan()
  expect pass_lanes(tab) == ["Birch Street, east lane"]
  expect tab.is_disabled("Undo") and tab.is_disabled("Redo")
}

test "no kind of edit overwrites a plan that the tab hasn't shown" {
  set_time_limit(300s)
  tab = open_plan(Plan {})
  two_passes = plan_of([pass_on(:mill, :left, 18, 20), back_drive])
  for kind in Edit.all {
    shown = if kind == :load_example { Plan {} } else { two_passes }
    save_plan(tab, shown)
    tab.reload()
    expect_no_overwrite(tab, () => make(tab, kind, shown, 0))
  }
}

test "another tab's change withdraws the question that Clear asked" {
  tab = open_plan(example_plan())
  tab.click("Clear")
  expect tab.is_visible("Clear all 10 passes?")
  save_plan(tab, other_tabs_plan())
  expect tab.count(css("dialog")) == 0 and saved_plan(tab) == other_tabs_plan()
}

test "neither Undo nor Redo overwrites one, and the page says why nothing happened" {
  set_time_limit(120s)
  tab = open_plan(example_plan())
  for button in ["Reverse pass 1", "Reverse pass 2", "Undo"] { tab.click(button) }
  button = each("Undo", "Redo")
  expect_no_overwrite(tab, () => tab.click(button))
  expect tab.has_text(css(".toast"), "Another tab has changed the plan")
}

test "looking for another tab's changes doesn't drop edits that couldn't be saved" {
  tab = open_plan(example_plan())
  tab.set_storage_full(true)
  tab.click("Delete pass 1")
  tab.hide()
  tab.show()
  tab.click("Delete pass 1")
  expect pass_lanes(tab).size == 8
  tab.click("Undo")
  expect pass_lanes(tab).size == 9
}
