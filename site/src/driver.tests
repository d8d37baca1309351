// Steps and readings that the page tests share.
import json
import test_tabs { BoundingBox, BrowserTab, css, open_tab, role, wait }
import ./labels
import ./rules/helpers { at, pass_on, plan_of }
import ./rules/plan { Plan }
import ./rules/saved_plan { SavedPlan }
import ./rules/span { Span }
import ./state/navigation { Screen }
import ./wording

// Saves it as another tab would. A tab that the browser has frozen doesn't hear of that.
pub fn save_plan(tab: BrowserTab, plan: Plan, is_heard: Bool = true) {
  tab.store(:unsent, "plan", json.encode(SavedPlan(plan)), is_heard: is_heard)
}

pub fn saved_plan(tab: BrowserTab) -> Plan {
  json.try_decode<SavedPlan>(tab.stored(:unsent, "plan") else "")?.open()
    else panic("no plan is saved")
}

// This is what the page saved when any mat could be 16 feet wide.
pub const wide_plan = `{"sequence":{"passes":[`
  + `{"lane":{"street":"heron","side":"left"},"from":18,"to":0,"width":16,"thickness":8,"wait":0},`
  + `{"lane":{"street":"heron","side":"right"},"from":18,"to":0,"width":16,"thickness":8,"wait":0}`
  + `]},"start":420,"delivery":180,"cooling":40,"protects_fire_station":true,`
  + `"protects_school":true,"dismissal":870,"dismissal_minutes":45}`

pub fn open_plan(plan: Plan) -> BrowserTab {
  tab = open_tab("/")
  save_plan(tab, plan, is_heard: false)
  tab.reload()
  tab
}

// Only a real browser has an Undo of its own, and measuring the page moves a test there.
pub fn open_in_chromium(plan: Plan) -> BrowserTab {
  tab = open_plan(plan)
  _ = tab.bounding_box(css("h1"))
  tab
}

// At 180 tons an hour these take 24 minutes and 12, and each needs 80 to cool. The move between
// them is 275 feet, so it takes 6.
pub fn open_two_passes() -> BrowserTab {
  open_plan(plan_of([pass_on(:alder, :left, 0, 20), pass_on(:alder, :right, 10, 0)]))
}

pub const two_pass_times: List<Text> = [
  "7:00 AM – 7:24 AM · open 8:44 AM",
  "7:30 AM – 7:42 AM · open 9:02 AM",
]

pub fn go_to(tab: BrowserTab, screen: Screen) { tab.click(role(:tab, screen.title)) }

pub fn set_clock(tab: BrowserTab, hour: Int, minute: Int) {
  tab.type(labels.clock, "{at(hour, minute)}")
}

// `at` counts from 0, so it's one less than the number on the page.
pub fn select_pass(tab: BrowserTab, at: Int) {
  if tab.count(css("#pass-{at}.selected")) == 0 { tab.click(css("#pass-{at} .pass-number")) }
}

pub fn enter(tab: BrowserTab, label: Str, number: Int) {
  tab.type(label, "{number}")
  tab.press("enter")
}

pub fn enter_width(tab: BrowserTab, at: Int, feet: Int) {
  select_pass(tab, at)
  enter(tab, labels.width, feet)
}

pub fn enter_wait(tab: BrowserTab, at: Int, minutes: Int) {
  select_pass(tab, at)
  enter(tab, labels.wait_first, minutes)
}

pub fn split_pass(tab: BrowserTab, at: Int, station: Str) {
  select_pass(tab, at)
  tab.type(labels.split_station, station)
  tab.click("Split pass")
}

pub fn begin_search(tab: BrowserTab) { tab.click("Find a better order") }

pub fn search(tab: BrowserTab) {
  begin_search(tab)
  wait(2s)
}

pub fn clear_plan(tab: BrowserTab) {
  tab.click("Clear")
  tab.click(css("dialog button", text: "Clear"))
}

pub fn pass_lanes(tab: BrowserTab) -> List<Text> { tab.texts(css(".pass b")) }
pub fn pass_times(tab: BrowserTab) -> List<Text> { tab.texts(css(".pass small")) }

// Each row's width warning, or "" if it has none.
pub fn width_warnings(tab: BrowserTab) -> List<Text> {
  List.filled_by(pass_lanes(tab).size, at => tab.texts(css("#pass-{at} .width-warning")).join(""))
}

// What each row says of its holds, or "" if it has none.
pub fn row_holds(tab: BrowserTab) -> List<Text> {
  List.filled_by(pass_lanes(tab).size, at => tab.texts(css("#pass-{at} .time-held")).join(""))
}

// Selects the pass, and reads its editor.
pub fn move_and_holds(tab: BrowserTab, at: Int) -> List<Text> {
  select_pass(tab, at)
  tab.texts(css(".pass-editor .move, .pass-editor .holds li"))
}

// What the Lunch setting says beside it.
pub fn lunch_hours(tab: BrowserTab) -> Text { tab.texts(css("#lunch-hours")).join("") }

// What's said of each place that's protected, with the fire station first.
pub fn verdicts(tab: BrowserTab) -> List<Text> { tab.texts(css(".protections .verdict p")) }

// Each address on the door notices, with its hours.
pub fn notice_lines(tab: BrowserTab) -> List<Text> { tab.texts(css(".door-notice dl div")) }

// The hours at the head of each door notice.
pub fn street_hours(tab: BrowserTab) -> List<Text> { tab.texts(css(".street-hours li")) }

pub fn flagged(tab: BrowserTab) -> List<Text> { tab.texts(css(".address.cut-off text")) }

// The asphalt, the longest cut off, and when it's all laid and all open.
pub fn totals(tab: BrowserTab) -> List<Text> { tab.texts(css(".title-block .figure")) }

pub fn point_at(tab: BrowserTab, x: F64, y: F64) { tab.point_at(css(".sheet"), x, y) }

pub fn click_map(tab: BrowserTab, x: F64, y: F64) {
  point_at(tab, x, y)
  tab.pointer_down()
  tab.pointer_up()
}

pub fn tap_map(tab: BrowserTab, x: F64, y: F64) {
  tab.finger_down(css(".sheet"), x, y)
  tab.finger_up()
}

// Measures a bar on the timeline, and gives the times that it covers.
pub fn bar_times(tab: BrowserTab, track: Str, bar: Str) -> Text {
  times_of(tab, tab.bounding_box(css(".track[aria-label='{track}'] {bar}")))
}

// The same for each of the paver's bars of one kind.
pub fn paver_bars(tab: BrowserTab, bar: Str) -> List<Text> {
  tab.bounding_boxes(css(".track[aria-label='Paver'] {bar}")).map(box => times_of(tab, box))
}

fn times_of(tab: BrowserTab, box: BoundingBox) -> Text {
  wording.span(Span { from: minute_at(tab, box.x), to: minute_at(tab, box.x + box.width) })
}

fn minute_at(tab: BrowserTab, x: F64) -> Int {
  first = tab.attribute(labels.clock, "min")?.to_int() else panic("the slider has no min")
  last = tab.attribute(labels.clock, "max")?.to_int() else panic("the slider has no max")
  tracks = tab.bounding_box(css(".tracks"))
  elapsed = (F64(last - first) * (x - tracks.x) / tracks.width).round()
  first + (elapsed.to_int() else panic("the tracks have no width"))
}
