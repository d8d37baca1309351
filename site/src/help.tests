import test_tabs { BrowserTab, css, open_tab }
import ./driver { go_to, open_two_passes, pass_lanes, select_pass }
import ./keys { commands }

with test_tabs

// All that opens over the page. `opener` is its button's text, and `contents` shows while it's
// open.
table Popup     | opener: Str | contents: Str {
  street_filter | "Street"    | "Wren Court"
  columns       | "Columns"   | "Street"
  add_menu      | "Add"       | "Mill Road, north lane"
  help          | "Help"      | "Keys"
}

fn Popup.is_open(self, tab: BrowserTab) -> Bool {
  tab.is_visible(css(".table-choices span, [role=menuitem], dialog h2", text: @contents))
}

test "while anything is open over the page, no plain key acts behind it, and Escape closes it" {
  set_time_limit(180s)
  (popup, tool) = (each(Popup.all), each("Lay", "Split"))
  tab = open_two_passes()
  tab.click(tool)
  select_pass(tab, 1)
  before = tab.screen()
  for command in commands.filter(it => it.id != :cancel and not it.keys.starts_with("mod+")) {
    go_to(tab, :addresses)
    tab.click(css("button", text: popup.opener))

    // The table's lists stay open when the cursor leaves them.
    if tool == "Split" and popup is :street_filter | :columns { tab.focus("Close pass") }
    tab.press(command.keys)
    expect popup.is_open(tab)
    tab.press("escape")
    expect not popup.is_open(tab)
    go_to(tab, :sheet)
    expect tab.screen() == before
  }
}

test "Undo and Redo still work while a list is open, and leave it open" {
  set_time_limit(120s)
  popup = each(Popup.street_filter, Popup.columns)
  tab = open_tab("/")
  tab.click("Delete pass 1")
  go_to(tab, :addresses)
  tab.click(css("button", text: popup.opener))
  tab.press("ctrl+z")
  expect pass_lanes(tab).size == 10 and tab.has_text(css(".impact"), "for 94 h 3 min")
  expect popup.is_open(tab)
  tab.press("ctrl+shift+z")
  expect pass_lanes(tab).size == 9 and popup.is_open(tab)
}

test "no key acts behind Clear's question, and Escape closes only that" {
  set_time_limit(120s)
  tab = open_tab("/")
  tab.click("Reverse pass 3")
  select_pass(tab, 1)
  tab.click("Clear")
  for key in ["r", "delete", "ctrl+z"] {
    tab.press(key)
    expect tab.is_visible("Clear all 10 passes?") and pass_lanes(tab).size == 10
    expect tab.has_text(css(".impact"), "for 93 h 54 min")
  }

  tab.press("escape")
  expect tab.count(css("dialog")) == 0 and tab.texts(css(".pass.selected .pass-number")) == ["2"]
}
