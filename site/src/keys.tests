// The shortcuts, the keys while something is open over the page, and Undo and Redo in a field.
import test_tabs { BrowserTab, css, open_tab }
import ./driver {
  click_map, enter, enter_width, go_to, notice_lines, open_in_chromium, open_two_passes, pass_lanes,
  select_pass, totals,
}
import ./labels
import ./rules/example { example_plan }

with test_tabs

test "the keys do what Help says, and leave a field its typing" {
  tab = open_two_passes()
  tab.click("Help")
  tab.click("Close")

  tab.press("s")
  click_map(tab, 570, 162)
  tab.press("r")
  expect tab.has_text(css(".facts"), "2+00 to 0+00")
  tab.press_in(labels.width, "delete")
  expect pass_lanes(tab).size == 3
  tab.press_in("Close pass", "delete")
  expect pass_lanes(tab).size == 2
  tab.press("l")
  tab.press("p")
  expect tab.attribute("Lay", "aria-pressed") == "true" and tab.is_visible("Pause")
}

test "the keys reverse and delete the selected pass, and not the first" {
  tab = open_two_passes()
  select_pass(tab, 1)
  tab.press("r")
  expect tab.has_text(css(".facts"), "0+00 to 2+50")
  tab.press("delete")
  expect pass_lanes(tab) == ["Alder Avenue, outer lane"]
}

// All that opens over the page. `opener` is its button's text, and `contents` shows while it's
// open.
table Popup     | opener: Str | contents: Str {
  street_filter | "Street"    | "Wren Court"
  columns       | "Columns"   | "Street"
  add_menu      | "Add"       | "Mill Road, north lane"
  help          | "Help"      | "Keys"
}

fn Popup.is_open(self, tab: BrowserTab) -> Bool {
  tab.is_visible(css(".table-choices span, [role=menuitem], dialog h2", text: @contents))
}

test "while anything is open over the page, no plain key acts behind it, and Escape closes it" {
  set_time_limit(180s)
  (popup, tool) = (each(Popup.all), each("Lay", "Split"))
  tab = open_two_passes()
  tab.click(tool)
  select_pass(tab, 1)
  before = tab.screen()
  for command in commands.filter(it => it.id != :cancel and not it.keys.starts_with("mod+")) {
    go_to(tab, :addresses)
    tab.click(css("button", text: popup.opener))

    // The table's lists stay open when the cursor leaves them.
    if tool == "Split" and popup is :street_filter | :columns { tab.focus("Close pass") }
    tab.press(command.keys)
    expect popup.is_open(tab)
    tab.press("escape")
    expect not popup.is_open(tab)
    go_to(tab, :sheet)
    expect tab.screen() == before
  }
}

test "Undo and Redo still work while a list is open, and leave it open" {
  set_time_limit(120s)
  popup = each(Popup.street_filter, Popup.columns)
  tab = open_tab("/")
  tab.click("Delete pass 1")
  go_to(tab, :addresses)
  tab.click(css("button", text: popup.opener))
  tab.press("ctrl+z")
  expect pass_lanes(tab).size == 10 and tab.has_text(css(".impact"), "for 94 h 3 min")
  expect popup.is_open(tab)
  tab.press("ctrl+shift+z")
  expect pass_lanes(tab).size == 9 and popup.is_open(tab)
}

test "no key acts behind Clear's question, and Escape closes only that" {
  set_time_limit(120s)
  tab = open_tab("/")
  tab.click("Reverse pass 3")
  select_pass(tab, 1)
  tab.click("Clear")
  for key in ["r", "delete", "ctrl+z"] {
    tab.press(key)
    expect tab.is_visible("Clear all 10 passes?") and pass_lanes(tab).size == 10
    expect tab.has_text(css(".impact"), "for 93 h 54 min")
  }

  tab.press("escape")
  expect tab.count(css("dialog")) == 0 and tab.texts(css(".pass.selected .pass-number")) == ["2"]
}

test "typing a street's name in the filter or the Columns list leaves the plan alone" {
  set_time_limit(120s)
  tab = open_tab("/")
  select_pass(tab, 1)
  go_to(tab, :addresses)
  opener = each(css("button", text: "Street"), css("button", text: "Columns"))
  tab.click(opener)
  for letter in "wrenschoolhouse loop".chars {
    tab.press(if letter == ' ' { "space" } else { "{letter}" })
  }

  tab.press("delete")
  expect pass_lanes(tab).size == 10 and tab.has_text(css(".impact"), "for 94 h 3 min")
  expect tab.is_disabled("Undo")
  tab.click(opener)
  tab.press("r")
  expect tab.has_text(css(".impact"), "for 93 h 45 min")
  go_to(tab, :sheet)
  expect tab.attribute("Lay", "aria-pressed") == "true" and tab.is_visible("Play the day")
  expect tab.texts(css(".readout .time")) == ["11:30 AM"]
}

test "Space still opens the filter and ticks a street, and Enter closes it" {
  tab = open_tab("/")
  go_to(tab, :addresses)
  opener = css("button[aria-label^='Filter by Street']")
  tab.press_in(opener, "space")
  tab.press_in(css("input[aria-label='Wren Court']"), "space")
  expect tab.count(css("tbody tr")) == 4 and tab.is_visible(css(".table-choices"))
  tab.press_in(opener, "enter")
  expect not tab.is_visible(css(".table-choices"))
}

fn click_title(tab: BrowserTab) { tab.click(css("h1")) }

// Cooling, the number of passes, and when all is open.
fn outline(tab: BrowserTab) -> (Text, Int, Text) {
  (tab.value(labels.cooling), pass_lanes(tab).size, totals(tab)[3])
}

test "in a field with no entry, the keys undo and redo the plan's edits" {
  set_time_limit(120s)
  tab = open_in_chromium(example_plan())
  enter(tab, labels.cooling, 60)
  tab.click("Delete pass 1")
  tab.press_in(labels.delivery, "ctrl+z")
  click_title(tab)
  expect outline(tab) == ("60", 10, "8:01 PM")
  tab.press_in(labels.cooling, "ctrl+z")
  expect outline(tab) == ("40", 10, "6:03 PM")
  for _ in 0..2 { tab.press("ctrl+shift+z") }
  expect outline(tab) == ("60", 9, "5:37 PM")
}

test "Ctrl+Z takes back a width that was just entered, and its tons" {
  set_time_limit(120s)
  tab = open_in_chromium(example_plan())
  enter_width(tab, 0, 15)
  expect totals(tab)[0] == "1,032.0 tons"
  tab.press("ctrl+z")
  expect tab.value(labels.width) == "13" and totals(tab)[0] == "1,004.4 tons"
}

test "an entry with a leading zero is undone once it's finished, and one with a bare point is dropped" {
  set_time_limit(120s)
  tab = open_in_chromium(example_plan())
  tab.type(labels.cooling, "060")
  for key in ["enter", "ctrl+z"] { tab.press(key) }
  expect outline(tab) == ("40", 10, "6:03 PM")
  tab.press("ctrl+shift+z")
  for key in ["end", ".", "ctrl+z"] { tab.press(key) }
  expect outline(tab) == ("60", 10, "8:01 PM")
}

test "Ctrl+Z drops an unfinished entry and nothing else, and Ctrl+Y doesn't bring it back" {
  set_time_limit(120s)
  tab = open_in_chromium(example_plan())
  tab.click("Delete pass 1")
  tab.type(labels.cooling, "60")
  tab.press("ctrl+z")
  expect outline(tab) == ("40", 9, "4:17 PM")
  click_title(tab)
  tab.press("ctrl+y")
  click_title(tab)
  expect outline(tab) == ("40", 9, "4:17 PM")
}

test "Ctrl+Z drops a refused entry with its reason, and later entries still count" {
  set_time_limit(120s)
  tab = open_in_chromium(example_plan())
  enter(tab, labels.cooling, 60)
  enter(tab, labels.cooling, 999)
  expect tab.has_text(css("#notices"), "120")
  tab.press("ctrl+z")
  expect outline(tab) == ("60", 10, "8:01 PM") and tab.texts(css("#notices *")) == []

  // The last entry is the number that the field had before the dropped one.
  for key in ["7", "ctrl+z", "ctrl+z"] { tab.press(key) }
  expect outline(tab) == ("40", 10, "6:03 PM")
  enter(tab, labels.cooling, 60)
  expect outline(tab) == ("60", 10, "8:01 PM")
}

test "Ctrl+Z in the phone number, the date or the search leaves the notices' hours alone" {
  set_time_limit(120s)
  tab = open_in_chromium(example_plan())
  enter(tab, labels.cooling, 60)
  (screen, field, text) = each(
    ("Door notices", labels.phone, "555"),
    ("Door notices", labels.paving_date, "2027-06-15"),
    ("Addresses", labels.address_search, "mill"),
  )
  tab.click(screen)
  tab.type(field, text)
  for _ in 0..5 { tab.press("ctrl+z") }
  go_to(tab, :notices)
  tab.click(css(".print-bar button"))
  expect tab.value(labels.cooling) == "60"
  expect notice_lines(tab).has("3 Mill Road 8:26 AM – 10:28 AM")
}
