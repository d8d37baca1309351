import test_tabs { BrowserTab, css, open_tab }
import ../driver {
  clear_plan, flagged, go_to, notice_lines, open_plan, open_two_passes, street_hours,
}
import ../labels
import ../rules/helpers { busy_plan, depot_west_lane, pass_on, plan_of }
import ../rules/pass { Pass }
import ../rules/span { Span }

with test_tabs

// The tests of the map see these same minutes, for the same pass.
test "a street that's walled in gets a notice, though it isn't paved" {
  tab = open_plan(plan_of([depot_west_lane]))
  go_to(tab, :notices)
  expect tab.texts(css(".door-notice h2")) == ["Depot Street", "Wren Court"]
  expect street_hours(tab) == ["7:02 AM – 8:36 AM", "7:09 AM – 8:29 AM"]
  expect notice_lines(tab)[..4] == [
    "4 Depot Street 7:02 AM – 8:23 AM",
    "21 Depot Street Open all day",
    "26 Depot Street 7:15 AM – 8:36 AM",
    "6 Wren Court 7:09 AM – 8:29 AM",
  ]
  expect tab.is_visible("Print 2 notices") and tab.count(css(".print-bar .broken")) == 0
}

// The first pass ends at 7:22, and the move of 350 feet takes 6 minutes.
test "an address that's cut off twice is told both times, and the notices follow edits and Undo" {
  tab = open_plan(plan_of([depot_west_lane, Pass { ..pass_on(:wren, :right, 2, 3), wait: 120 }]))
  go_to(tab, :notices)
  twice = "6 Wren Court 7:09 AM – 8:29 AM 9:28 AM – 10:49 AM"
  expect notice_lines(tab)[3] == twice
  expect street_hours(tab)[1..] == ["7:09 AM – 8:29 AM", "9:28 AM – 10:49 AM"]
  tab.click("Delete pass 1")
  expect street_hours(tab) == ["9:00 AM – 10:22 AM"]
  tab.click("Undo")
  expect notice_lines(tab)[3] == twice
  clear_plan(tab)
  expect tab.is_visible("This plan cuts nobody off, so there are no notices to print.")
}

test "the date and the phone number go on the notice, and are remembered" {
  tab = open_two_passes()
  go_to(tab, :notices)
  tab.type(labels.paving_date, "2027-06-15")
  tab.type(labels.phone, "555-0142")
  tab.reload()
  go_to(tab, :notices)
  expect tab.texts(css(".door-notice b")) == ["Tuesday, June 15, 2027", "555-0142"]
}

test "a broken protection is pointed out before printing, and only the notices are printed" {
  tab = open_tab("/")
  go_to(tab, :notices)
  expect tab.is_visible("This plan still cuts off a protected place.")
  on_screen = tab.texts(css(".door-notice"))
  tab.set_printing(true)
  expect tab.texts(css(".door-notice")) == on_screen
  expect not tab.is_visible(css(".top, .sidebar, .print-bar"))
  last = tab.bounding_box(css(".door-notice:last-child"))
  expect last.y + last.height <= tab.bounding_box(css(".planner")).height + 1.0
}

test "either protection alone gives the warning beside Print, and neither gives none" {
  tab = open_tab("/")
  go_to(tab, :notices)
  (fire_station, school) = ("Protect the fire station all day", "Protect the school")
  for (switch, warns) in [(fire_station, true), (school, false), (fire_station, true)] {
    tab.click(switch)
    expect tab.is_visible("This plan still cuts off a protected place.") == warns
  }
}

// Reads "7:09 AM" or "1:00 AM 2 days later" as a resident would, without the page's own code.
fn read_time(text: Str) -> Int {
  words = text.replace(":", " ").words().list().map(word => "{word}")
  numbers = words.filter_map(word => word.to_int())
  days = if words.has("next") { 1 } else { numbers.get(2) else 0 }
  (days * 24 + numbers[0] % 12 + if words[2] == "PM" { 12 } else { 0 }) * 60 + numbers[1]
}

// `label` is what the map writes on the building.
data Printed { label: Text, spans: List<Span> = [] }

fn label_of(title: Str) -> Text {
  if title.ends_with("(fire station)") { return "Fire station" }
  if title.ends_with("(school)") { "Millbrook School" } else { title.cut(' ').0 }
}

fn read_notices(tab: BrowserTab) -> List<Printed> {
  var printed = List<Printed>()
  for line in tab.texts(css(".door-notice dt, .door-notice dd:not(.muted)")) {
    match line.cut_text(" – ") {
      (from, some(to)) =>
        printed[printed.size - 1].spans.push(Span { from: read_time(from), to: read_time(to) })
      (title, none) => printed.push(Printed { label: label_of(title) })
    }
  }

  printed
}

// Sets the clock to both ends of the day, and to both sides of up to `most` of the printed times.
fn compare_notices_with_map(tab: BrowserTab, most: Int) {
  go_to(tab, :notices)
  printed = read_notices(tab)
  go_to(tab, :sheet)

  changes = Set.of(printed.flat_map(it => it.spans.flat_map(span => [span.from, span.to]))).keys()
  var minutes = ["min", "max"].filter_map(end => tab.attribute(labels.clock, end)?.to_int())
  for at in 0..min(most, changes.size) {
    change = changes[at * changes.size / min(most, changes.size)]
    minutes.extend([max(change - 1, 0), change])
  }

  for minute in minutes {
    tab.type(labels.clock, "{minute}")
    expect tab.texts(css(".readout .time")).map(shown => read_time(shown)) == [minute]
    warned = printed.filter(it => it.spans.any(span => span.from <= minute < span.to))
    expect flagged(tab) == warned.map(it => it.label)

    // A home's flag is placed apart from its color.
    homes = warned.count(it => it.label.to_int() is not none)
    expect tab.count(css(".home .flag")) == homes and tab.count(css(".home.cut-off .flag")) == homes
  }
}

test "the example's printed hours are when the map flags those addresses" {
  set_time_limit(180s)
  compare_notices_with_map(open_tab("/"), 20)
}

// Each plan takes seconds, so these come from a few seeds, and not from a parameter's 200 runs.
test "a generated plan's printed hours agree with its flags too" {
  set_time_limit(180s)
  compare_notices_with_map(open_plan(busy_plan(each(1, 2, 3, 4, 5, 6))), 8)
}
