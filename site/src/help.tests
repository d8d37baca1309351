import test_tabs { BrowserTab, css }
import ./driver { go_to, open_two_passes, select_pass }

with test_tabs

// All that opens over the page. `opener` is its button's text, and `contents` shows while it's
// open.
table Popup     | opener: Str | contents: Str {
  street_filter | "Street"    | "Wren Court"
  columns       | "Columns"   | "Street"
  add_menu      | "Add"       | "Mill Road, north lane"
  help          | "Help"      | "Keys"
}

fn Popup.is_open(self, tab: BrowserTab) -> Bool {
  tab.is_visible(css(".table-choices span, [role=menuitem], dialog h2", text: @contents))
}

test "while anything is open over the page, no plain key acts behind it, and Escape closes it" {
  set_time_limit(180s)
  (popup, tool) = (each(Popup.all), each("Lay", "Split"))
  tab = open_two_passes()
  tab.click(tool)
  select_pass(tab, 1)
  before = tab.screen()
  for command in commands.filter(it => it.id != :cancel and not it.keys.starts_with("mod+")) {
    go_to(tab, :addresses)
    tab.click(css("button", text: popup.opener))

    // The table's lists stay open when the cursor leaves them.
    if tool == "Split" and popup is :street_filter | :columns { tab.focus("Close pass") }
    tab.press(command.keys)
    expect popup.is_open(tab)
    tab.press("escape")
    expect not popup.is_open(tab)
    go_to(tab, :sheet)
    expect tab.screen() == before
  }
}
