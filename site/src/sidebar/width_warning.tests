import test_tabs { css, open_tab, role }
import ../driver {
  enter_width, go_to, open_plan, pass_times, select_pass, split_pass, totals, wide_plan,
  width_warnings,
}
import ../labels
import ../rules/helpers { busy_plan, pass_on, plan_of }

with test_tabs

test "the example's mats all fit, and none is narrowed" {
  tab = open_tab("/")
  expect totals(tab) == ["1,004.4 tons", "2 h 15 min", "4:43 PM", "6:03 PM"]
  expect tab.count(css(".width-warning, .toast")) == 0
}

test "a narrow mat warns of a bare strip, alone or beside another" {
  tab = open_plan(plan_of([pass_on(:depot, :left, 18, 0)]))
  enter_width(tab, 0, 8)
  expect width_warnings(tab) == ["4-foot bare strip"]
  tab.click("Add")
  tab.click(role(:menuitem, "Depot Street, west lane"))
  enter_width(tab, 1, 14)
  expect width_warnings(tab) == ["2-foot bare strip", "2-foot bare strip"]
}

test "mats that overlap both warn until they fit, and the notices don't mention it" {
  tab = open_plan(plan_of([pass_on(:heron, :left, 18, 0), pass_on(:heron, :right, 18, 0)]))
  overlaps: List<Text> = ["1-foot overlap", "1-foot overlap"]
  enter_width(tab, 0, 12)
  expect width_warnings(tab) == overlaps and totals(tab)[0] == "124.2 tons"
  enter_width(tab, 1, 10)
  expect tab.count(css(".width-warning")) == 0 and totals(tab)[0] == "118.8 tons"
  expect pass_times(tab)[1] == "7:29 AM – 7:47 AM · open 9:07 AM"
  tab.click("Undo")
  expect width_warnings(tab) == overlaps and totals(tab)[0] == "124.2 tons"
  go_to(tab, :notices)
  expect not tab.has_text(css(".door-notice"), "overlap")

  // A wide mat with nothing across from it needs no warning.
  tab.click("Delete pass 2")
  expect width_warnings(tab) == [""]
}

test "a pass can warn of both faults, in its row and its editor, in any order or direction" {
  tab = open_plan(plan_of([pass_on(:heron, :left, 18, 0), pass_on(:heron, :right, 18, 0)]))
  split_pass(tab, 1, "2+25")
  enter_width(tab, 2, 8)
  enter_width(tab, 0, 12)
  warnings: List<Text> = [
    "1-foot overlap · 2-foot bare strip",
    "1-foot overlap",
    "2-foot bare strip",
  ]
  expect width_warnings(tab) == warnings and totals(tab)[0] == "116.1 tons"
  expect tab.texts(css(".pass-editor .width-warning")) == [warnings[0]]

  for number in 1..=2 { tab.click("Reverse pass {number}") }
  tab.drag(css("#pass-2 b"), css("#pass-0 b"))
  expect width_warnings(tab) == [warnings[2], warnings[0], warnings[1]]
  expect totals(tab)[0] == "116.1 tons"
}

// Walks across the street from the pass's own curb, a foot at a time, and counts the mats
// underfoot.
fn warning_by_hand(pass: Pass, passes: [Pass]) -> Text {
  street = pass.lane.street
  var doubled = 0, bare = 0
  for station in pass.low()..pass.high() {
    mats = passes.filter(it => it.lane.street == street and it.low() <= station < it.high())

    // A lane that nobody paves today is left out.
    layers = List.filled_by(mats.size * street.lane_feet, foot => mats.count(mat => {
      mat.width > if mat.lane == pass.lane { foot } else { 2 * street.lane_feet - 1 - foot }
    }))

    doubled = max(doubled, layers.count(it => it == 2))
    bare = max(bare, layers.count(it => it == 0))
  }

  faults: List<Text> = ["{doubled}-foot overlap", "{bare}-foot bare strip"]
  faults.filter(fault => not fault.starts_with("0")).join(" · ")
}

test "each row warns of just what a walk across the street finds" {
  set_time_limit(120s)
  plan = busy_plan(each(1, 2, 3, 4, 5, 6))
  passes = plan.sequence.passes
  expect width_warnings(open_plan(plan)) == passes.map(pass => warning_by_hand(pass, passes))
}

test "a click on the next row isn't lost when it finishes an entry that ends the warnings" {
  tab = open_tab("/")
  tab.store(:unsent, "plan", wide_plan)
  select_pass(tab, 0)
  tab.type(labels.width, "10")
  before = tab.bounding_boxes(css(".pass"))
  select_pass(tab, 1)
  expect tab.value(labels.width) == "12" and width_warnings(tab) == ["", ""]
  expect tab.bounding_boxes(css(".pass")) == before
}
