import test_tabs { BoundingBox, BrowserTab, css, open_tab, role }
import ../driver {
  clear_plan, enter_width, flagged, go_to, open_plan, open_two_passes, pass_lanes, pass_times,
  select_pass, set_clock, split_pass, totals, two_pass_times, width_warnings,
}
import ../labels
import ../rules/helpers { at, busy_plan, down_and_back, pass_on, plan_of }
import ../rules/pass { Pass }
import ../rules/plan { Plan }
import ../rules/streets { Street }

with test_tabs

test "dragging a pass up retimes the day, and Undo brings back the times and the map" {
  tab = open_two_passes()
  set_clock(tab, 7, 10)
  expect pass_times(tab) == two_pass_times and flagged(tab) == ["11", "17"]

  tab.drag(
    css(".pass b", text: "Alder Avenue, inner lane"),
    css(".pass b", text: "Alder Avenue, outer lane"),
  )
  reordered: List<Text> = ["7:00 AM – 7:12 AM · open 8:32 AM", "7:17 AM – 7:41 AM · open 9:01 AM"]
  expect pass_times(tab) == reordered and flagged(tab) == ["12", "18"]

  tab.click("Undo")
  expect pass_times(tab) == two_pass_times and flagged(tab) == ["11", "17"]
  expect tab.is_disabled("Undo")
  tab.press("ctrl+shift+z")
  expect pass_times(tab) == reordered
}

test "a pass that's dragged past two others leaves those in their order" {
  tab = open_tab("/")
  before = pass_lanes(tab)
  tab.drag(css("#pass-2 b"), css("#pass-0 b"))
  expect pass_lanes(tab) == [before[2], before[0], before[1]] + before[3..]
}

test "reversing a pass moves its number and its arrowhead, and reaches other homes first" {
  tab = open_two_passes()
  set_clock(tab, 7, 7)
  expect flagged(tab) == ["11"]
  tab.click("Reverse pass 1")
  expect flagged(tab) == ["29", "35"]
  expect tab.count(css(`.order[transform="translate(862.5 162.5)"]`)) == 1
  expect tab.count(css(`.arrow path[transform="translate(375.0 162.5) rotate(180)"]`)) == 1
}

test "deleting a pass brings the next one forward, and an empty plan offers the example" {
  tab = open_two_passes()
  tab.click("Delete pass 1")
  expect pass_times(tab) == ["7:00 AM – 7:12 AM · open 8:32 AM"]
  clear_plan(tab)
  tab.click("Load the example day")
  expect pass_lanes(tab).size == 10
  for _ in 0..3 { tab.press("ctrl+z") }
  expect pass_times(tab) == two_pass_times
}

test "a narrow mat warns of a bare strip, alone or beside another" {
  tab = open_plan(plan_of([pass_on(:depot, :left, 18, 0)]))
  enter_width(tab, 0, 8)
  expect width_warnings(tab) == ["4-foot bare strip"]
  tab.click("Add")
  tab.click(role(:menuitem, "Depot Street, west lane"))
  enter_width(tab, 1, 14)
  expect width_warnings(tab) == ["2-foot bare strip", "2-foot bare strip"]
}

test "mats that overlap both warn until they fit, and the notices don't mention it" {
  tab = open_plan(plan_of([pass_on(:heron, :left, 18, 0), pass_on(:heron, :right, 18, 0)]))
  overlaps: List<Text> = ["1-foot overlap", "1-foot overlap"]
  enter_width(tab, 0, 12)
  expect width_warnings(tab) == overlaps and totals(tab)[0] == "124.2 tons"
  enter_width(tab, 1, 10)
  expect tab.count(css(".width-warning")) == 0 and totals(tab)[0] == "118.8 tons"
  expect pass_times(tab)[1] == "7:29 AM – 7:47 AM · open 9:07 AM"
  tab.click("Undo")
  expect width_warnings(tab) == overlaps and totals(tab)[0] == "124.2 tons"
  go_to(tab, :notices)
  expect not tab.has_text(css(".door-notice"), "overlap")

  // A wide mat with nothing across from it needs no warning.
  tab.click("Delete pass 2")
  expect width_warnings(tab) == [""]
}

test "a pass can warn of both faults, in its row and its editor, in any order or direction" {
  tab = open_plan(plan_of([pass_on(:heron, :left, 18, 0), pass_on(:heron, :right, 18, 0)]))
  split_pass(tab, 1, "2+25")
  enter_width(tab, 2, 8)
  enter_width(tab, 0, 12)
  warnings: List<Text> = [
    "1-foot overlap · 2-foot bare strip",
    "1-foot overlap",
    "2-foot bare strip",
  ]
  expect width_warnings(tab) == warnings and totals(tab)[0] == "116.1 tons"
  expect tab.texts(css(".pass-editor .width-warning")) == [warnings[0]]

  for number in 1..=2 { tab.click("Reverse pass {number}") }
  tab.drag(css("#pass-2 b"), css("#pass-0 b"))
  expect width_warnings(tab) == [warnings[2], warnings[0], warnings[1]]
  expect totals(tab)[0] == "116.1 tons"
}

// Walks across the street from the pass's own curb, a foot at a time, and counts the mats
// underfoot.
fn warning_by_hand(pass: Pass, passes: [Pass]) -> Text {
  street = pass.lane.street
  var doubled = 0, bare = 0
  for station in pass.low()..pass.high() {
    mats = passes.filter(it => it.lane.street == street and it.low() <= station < it.high())

    // A lane that nobody paves today is left out.
    layers = List.filled_by(mats.size * street.lane_feet, foot => mats.count(mat => {
      mat.width > if mat.lane == pass.lane { foot } else { 2 * street.lane_feet - 1 - foot }
    }))

    doubled = max(doubled, layers.count(it => it == 2))
    bare = max(bare, layers.count(it => it == 0))
  }

  faults: List<Text> = ["{doubled}-foot overlap", "{bare}-foot bare strip"]
  faults.filter(fault => not fault.starts_with("0")).join(" · ")
}

test "each row warns of just what a walk across the street finds" {
  set_time_limit(120s)
  plan = busy_plan(each(1, 2, 3, 4, 5, 6))
  passes = plan.sequence.passes
  expect width_warnings(open_plan(plan)) == passes.map(pass => warning_by_hand(pass, passes))
}

// This allows for a scroll that's rounded to a pixel.
fn is_between(box: BoundingBox, top: F64, bottom: F64) -> Bool {
  box.y >= top - 0.5 and box.y + box.height <= bottom + 0.5
}

fn expect_room_to_reorder(tab: BrowserTab, selected: Int) {
  tab.resize(1280, 640)
  select_pass(tab, selected)
  (sidebar, list) = (tab.bounding_box(css(".sidebar")), tab.bounding_box(css(".pass-list")))
  (top, bottom) = (max(list.y, sidebar.y), min(list.y + list.height, 640.0))
  expect tab.bounding_boxes(css(".pass")).count(row => is_between(row, top, bottom)) >= 5
  expect is_between(tab.bounding_box(css(".pass.selected")), top, bottom)
  for field in [labels.width, labels.thickness, labels.wait] {
    expect is_between(tab.bounding_box(field), sidebar.y, 640.0)
  }
}

test "a short window shows five of the example's rows, and the selected pass's fields" {
  expect_room_to_reorder(open_tab("/"), 8)
}

test "a short window shows five rows whatever their warnings, times and breaches" {
  set_time_limit(120s)
  (seed, selected) = each((1, 0), (2, 9), (3, 12), (4, 6))
  expect_room_to_reorder(open_plan(busy_plan(u64(seed))), selected)
}

// The thin lane is laid faster than the thick one beside it opens, so it's held at every panel.
test "a short window shows five rows when the selected pass has many holds" {
  set_time_limit(120s)
  beside = [
    Pass { ..pass_on(:heron, :left, 0, 18), thickness: 16 },
    Pass { ..pass_on(:heron, :right, 0, 18), thickness: 4, width: 8 },
  ]

  others = [Street.birch, :wren, :quarry, :depot].map(street => pass_on(street, :left, 10, 0))
  tab = open_plan(Plan { ..plan_of(others + beside), start: each(at(7, 0), at(20, 0)) })
  expect_room_to_reorder(tab, 5)
  expect tab.count(css(".holds .time-held")) > 10
}

test "a hold that comes or goes moves no row and no button" {
  tab = open_plan(plan_of(down_and_back))
  before = tab.bounding_boxes(css(".pass, .pass .icon"))
  tab.click("Reverse pass 2")
  expect tab.bounding_boxes(css(".pass, .pass .icon")) == before
}

fn line_counts(tab: BrowserTab, selector: Str) -> List<F64> {
  tab.bounding_boxes(css(selector)).map(box => (box.height / 15.0).round())
}

// A short window gives the sidebar and the list a scroll bar each. A test's browser draws none, so
// a window that's 339 pixels wide stands in for the room that they leave.
test "the example's times fit on one line, even beside two scroll bars" {
  tab = open_tab("/")
  tab.resize(each(1280, 339), 640)
  select_pass(tab, 4)
  expect line_counts(tab, ".pass small") == List.filled(10, 1.0)
}

test "a row that has to wrap never breaks a time before its AM or PM" {
  tab = open_tab("/")
  tab.resize(320, 640)
  expect line_counts(tab, ".pass small").has(2.0)
  expect line_counts(tab, ".pass small span") == List.filled(30, 1.0)
}
