// What fits, and what stays put, in a short window, a narrow one and a phone's.
import test_tabs { BoundingBox, BrowserTab, css, open_tab }
import ./driver { click_map, open_plan, select_pass }
import ./labels
import ./rules/helpers { at, busy_plan, down_and_back, pass_on, plan_of }
import ./rules/pass { Pass }
import ./rules/plan { Plan }
import ./rules/streets { Street }

with test_tabs

test "every screen fits a phone, and picking a pass doesn't scroll the map away" {
  set_time_limit(120s)
  tab = open_tab("/")
  tab.resize(390, 700)
  before = tab.bounding_box(css(".sheet"))
  click_map(tab, 1100, 637)
  expect tab.has_text(css(".pass-editor"), "4+50 to 0+00")
  expect tab.bounding_box(css(".sheet")) == before
  for screen in ["Plan sheet", "Addresses", "Door notices", "Crew sheet"] {
    tab.click(screen)
    expect not tab.overflows_horizontally(css("html"))
  }
}

// This allows for a scroll that's rounded to a pixel.
fn is_between(box: BoundingBox, top: F64, bottom: F64) -> Bool {
  box.y >= top - 0.5 and box.y + box.height <= bottom + 0.5
}

fn expect_room_to_reorder(tab: BrowserTab, selected: Int) {
  tab.resize(1280, 640)
  select_pass(tab, selected)
  (sidebar, list) = (tab.bounding_box(css(".sidebar")), tab.bounding_box(css(".pass-list")))
  (top, bottom) = (max(list.y, sidebar.y), min(list.y + list.height, 640.0))
  expect tab.bounding_boxes(css(".pass")).count(row => is_between(row, top, bottom)) >= 5
  expect is_between(tab.bounding_box(css(".pass.selected")), top, bottom)
  for field in [labels.width, labels.thickness, labels.wait_first] {
    expect is_between(tab.bounding_box(field), sidebar.y, 640.0)
  }
}

test "a short window shows five of the example's rows, and the selected pass's fields" {
  expect_room_to_reorder(open_tab("/"), 8)
}

test "a short window shows five rows whatever their warnings, times and breaches" {
  set_time_limit(120s)
  (seed, selected) = each((1, 0), (2, 9), (3, 12), (4, 6))
  expect_room_to_reorder(open_plan(busy_plan(u64(seed))), selected)
}

// The thin lane is laid faster than the thick one beside it opens, so it's held at every panel.
test "a short window shows five rows when the selected pass has many holds" {
  set_time_limit(120s)
  beside = [
    Pass { ..pass_on(:heron, :left, 0, 18), thickness: 16 },
    Pass { ..pass_on(:heron, :right, 0, 18), thickness: 4, width: 8 },
  ]

  others = [Street.birch, :wren, :quarry, :depot].map(street => pass_on(street, :left, 10, 0))
  tab = open_plan(Plan { ..plan_of(others + beside), start: each(at(7, 0), at(20, 0)) })
  expect_room_to_reorder(tab, 5)
  expect tab.count(css(".holds .time-held")) > 10
}

test "a hold that comes or goes moves no row and no button" {
  tab = open_plan(plan_of(down_and_back))
  before = tab.bounding_boxes(css(".pass, .pass .icon"))
  tab.click("Reverse pass 2")
  expect tab.bounding_boxes(css(".pass, .pass .icon")) == before
}

fn line_counts(tab: BrowserTab, selector: Str) -> List<F64> {
  tab.bounding_boxes(css(selector)).map(box => (box.height / 15.0).round())
}

// A short window gives the sidebar and the list a scroll bar each. A test's browser draws none, so
// a window that's 339 pixels wide stands in for the room that they leave.
test "the example's times fit on one line, even beside two scroll bars" {
  tab = open_tab("/")
  tab.resize(each(1280, 339), 640)
  select_pass(tab, 4)
  expect line_counts(tab, ".pass small") == List.filled(10, 1.0)
}

test "a row that has to wrap never breaks a time before its AM or PM" {
  tab = open_tab("/")
  tab.resize(320, 640)
  expect line_counts(tab, ".pass small").has(2.0)
  expect line_counts(tab, ".pass small span") == List.filled(30, 1.0)
}
