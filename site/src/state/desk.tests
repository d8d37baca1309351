import random
import test_tabs { BrowserTab, css, role, wait }
import ../driver {
  clear_plan, click_map, enter, flagged, open_plan, pass_lanes, pass_times, point_at, save_plan,
  saved_plan, search, select_pass, totals, verdicts,
}
import ../labels
import ../map/geometry { lane_center, panel_center }
import ../rules/example { example_plan }
import ../rules/helpers { back_drive, detour, pass_on, plan_of }
import ../wording

with test_tabs

// Every control that changes the plan.
type Edit =
  | stroke
  | click_lane
  | add_from_menu
  | split_on_map
  | split_in_editor
  | move
  | reverse
  | reverse_by_key
  | delete
  | delete_by_key
  | width
  | thickness
  | wait
  | start
  | lunch
  | delivery
  | cooling
  | protect_fire_station
  | protect_school
  | dismissal
  | dismissal_minutes
  | search
  | clear
  | load_example

const settings: List<Text> = [
  labels.start,
  labels.lunch,
  labels.delivery,
  labels.cooling,
  labels.dismissal_begins,
  labels.dismissal_lasts,
]

// The plan that's saved, and what the page shows of it.
data Reading { plan: Plan, shown: List<List<Text>> }

fn read(tab: BrowserTab) -> Reading {
  shown: List<List<Text>> = [
    pass_lanes(tab),
    pass_times(tab),
    totals(tab),
    flagged(tab),
    verdicts(tab),
    tab.texts(css(".impact, .protect:has(:checked)")),
    tab.texts(css(".pass .time-held, #lunch-hours")),
    settings.map(label => tab.value(label)),
  ]

  Reading { plan: saved_plan(tab), shown }
}

// Makes the edit with a value that differs from the plan's. One that needs a pass takes that at
// `at`.
fn make(tab: BrowserTab, kind: Edit, plan: Plan, at: Size) {
  passes = plan.sequence.passes
  gap = plan.sequence.first_gaps().max_by(it => it.panel_count()) else panic("the map is full")
  if kind is :split_in_editor | :reverse_by_key | :delete_by_key | :width | :thickness | :wait {
    select_pass(tab, at)
  }

  match kind {
    :stroke => {
      (from, to) = (panel_center(gap.panel_after(5)), panel_center(gap.panel_after(1)))
      point_at(tab, from.x, from.y)
      tab.pointer_down()
      point_at(tab, to.x, to.y)
      tab.pointer_up()
    }
    :click_lane => {
      middle = panel_center(gap.panel_after(3))
      click_map(tab, middle.x, middle.y)
    }
    :add_from_menu => {
      tab.click("Add")
      tab.click(role(:menuitem, gap.lane.title()))
    }
    :split_on_map => {
      cut = lane_center(passes[at].lane, F64(passes[at].low() + 1))
      tab.click("Split")
      click_map(tab, cut.x, cut.y)
      tab.click("Lay")
    }
    :split_in_editor => tab.click("Split pass")
    :move => tab.drag(css("#pass-1 b"), css("#pass-0 b"))
    :reverse => tab.click("Reverse pass {at + 1}")
    :reverse_by_key => tab.press_in("Close pass", "r")
    :delete => tab.click("Delete pass {at + 1}")
    :delete_by_key => tab.press_in("Close pass", "delete")
    :width => enter(tab, labels.width, 8 + (passes[at].width + 1) % 8)
    :thickness => tab.type(labels.thickness, wording.inches(passes[at].thickness + 3))
    :wait => enter(tab, labels.wait, passes[at].wait + 25)
    :start => tab.type(labels.start, wording.time(plan.start + 45))
    :lunch => tab.type(labels.lunch, "After 3 hours")
    :delivery => enter(tab, labels.delivery, plan.delivery + 35)
    :cooling => enter(tab, labels.cooling, plan.cooling + 15)
    :protect_fire_station => tab.click("Protect the fire station all day")
    :protect_school => tab.click("Protect the school")
    :dismissal => tab.type(labels.dismissal_begins, wording.time(plan.dismissal - 90))
    :dismissal_minutes => tab.type(labels.dismissal_lasts, "{plan.dismissal_minutes - 15} min")
    :search => {
      search(tab)

      // Its report covers part of the map until it fades.
      wait(13s)
    }
    :clear => clear_plan(tab)
    :load_example => tab.click("Load the example day")
  }
}

// What was read after each edit that can still be reached, and which of those should be showing.
data Trail { readings: List<Reading>, at: Int = 0 }

fn Trail.compare(self, tab: BrowserTab) {
  expect read(tab) == @readings[@at]
  expect tab.is_disabled("Undo") == (@at == 0)
  expect tab.is_disabled("Redo") == (@at == @readings.size - 1)

  // The selection isn't part of the history, but its fields have to follow the plan.
  if tab.texts(css(".pass.selected .pass-number")).first()?.to_int() is some(number) {
    pass = @readings[@at].plan.sequence.passes[number - 1]
    expect [labels.width, labels.thickness, labels.wait].map(label => tab.value(label))
      == ["{pass.width}", "{pass.thickness}", "{pass.wait}"]
  }
}

fn Trail.record(edit self, tab: BrowserTab, kind: Edit, edit dice: random.Rng) {
  before = copy @readings[@at].plan
  passes = before.sequence.passes
  splittable = List.filled_by(passes.size, at => at).filter(at => passes[at].panel_count() > 1)
  make(
    tab,
    kind,
    before,
    if passes.is_empty() { 0 } else { splittable[dice.below(splittable.size)] },
  )
  after = read(tab)
  if kind is :split_on_map | :split_in_editor | :move | :reverse | :reverse_by_key | :search {
    expect after.plan.sequence.pounds() == before.sequence.pounds()
  }

  // A search that finds nothing better is no step.
  expect after.plan != before or kind == :search
  if after.plan != before {
    @at += 1
    @readings.truncate(@at)
    @readings.push(after)
  }

  @compare(tab)
}

fn Trail.walk_to(edit self, tab: BrowserTab, goal: Int) {
  while @at != goal {
    tab.click(if goal < @at { "Undo" } else { "Redo" })
    @at += if goal < @at { -1 } else { 1 }
    @compare(tab)
  }
}

test "a mixed run of every kind of edit is undone and redone, a step at a time" {
  set_time_limit(300s)
  var dice = random.new(each(1, 2))
  var kinds = Edit.all.filter(kind => kind is not :clear | :load_example)
  dice.shuffle(edit kinds)

  // The example is only offered once the plan is clear.
  cleared_at = dice.below(kinds.size)
  kinds.insert(cleared_at, :clear)
  kinds.insert(cleared_at + 1, :load_example)

  tab = open_plan(example_plan())
  var trail = Trail { readings: [read(tab)] }
  for kind in kinds {
    trail.record(tab, kind, edit dice)

    // Now and then an edit is taken back, so that the next one has to drop what could be redone.
    if kind != :clear and dice.below(4) == 0 {
      trail.record(tab, :delete, edit dice)
      trail.walk_to(tab, trail.at - 1)
    }
  }

  trail.walk_to(tab, 0)
  trail.walk_to(tab, trail.readings.size - 1)
}

test "an edit that changes nothing is no step, and leaves what could be redone" {
  set_time_limit(120s)
  tab = open_plan(plan_of([pass_on(:alder, :left, 0, 1)]))
  tab.click("Reverse pass 1")
  reversed = saved_plan(tab)
  tab.click("Undo")
  search(tab)
  expect tab.has_text(css(".toast"), "No better order turned up.") and tab.is_disabled("Undo")
  tab.click("Redo")
  expect saved_plan(tab) == reversed
}

// A reload ends Undo, so what one press saves may be lost for good.
test "no single press, on anything that Tab reaches, loses more than one pass" {
  set_time_limit(300s)
  three_passes = plan_of(detour)
  tab = open_plan(three_passes)
  var pressed = Set<Text>()
  for tabs in 1..=tab.count(css("button, input, select, [tabindex]")) {
    save_plan(tab, three_passes)
    tab.reload()
    for _ in 0..tabs { tab.press("tab") }
    for text in tab.texts(css("button:focus")) { pressed.add(text) }
    tab.press("enter")
    expect saved_plan(tab).sequence.passes.size >= 2
  }

  expect pressed.has("Clear")
}

fn other_tabs_plan() -> Plan { plan_of([pass_on(:birch, :left, 0, 5)]) }

test "a tab that was frozen shows the newest plan when it's used again" {
  tab = open_plan(example_plan())
  tab.hide()
  save_plan(tab, other_tabs_plan(), is_heard: false)
  tab.show()
  tab.click("Protect the school")
  expect saved_plan(tab) == Plan { ..other_tabs_plan(), protects_school: false }
  expect pass_lanes(tab) == ["Birch Street, east lane"]
}

// Takes the step just after a save that the tab hasn't heard of.
fn expect_no_overwrite(tab: BrowserTab, step: fn()) {
  save_plan(tab, other_tabs_plan(), is_heard: false)
  step()
  expect saved_plan(tab) == other_tabs_plan()
  expect pass_lanes(tab) == ["Birch Street, east lane"]
  expect tab.is_disabled("Undo") and tab.is_disabled("Redo")
}

test "no kind of edit overwrites a plan that the tab hasn't shown" {
  set_time_limit(300s)
  tab = open_plan(Plan {})
  two_passes = plan_of([pass_on(:mill, :left, 18, 20), back_drive])
  for kind in Edit.all {
    shown = if kind == :load_example { Plan {} } else { two_passes }
    save_plan(tab, shown)
    tab.reload()
    expect_no_overwrite(tab, () => make(tab, kind, shown, 0))
  }
}

test "another tab's change withdraws the question that Clear asked" {
  tab = open_plan(example_plan())
  tab.click("Clear")
  expect tab.is_visible("Clear all 10 passes?")
  save_plan(tab, other_tabs_plan())
  expect tab.count(css("dialog")) == 0 and saved_plan(tab) == other_tabs_plan()
}

test "neither Undo nor Redo overwrites one, and the page says why nothing happened" {
  set_time_limit(120s)
  tab = open_plan(example_plan())
  for button in ["Reverse pass 1", "Reverse pass 2", "Undo"] { tab.click(button) }
  button = each("Undo", "Redo")
  expect_no_overwrite(tab, () => tab.click(button))
  expect tab.has_text(css(".toast"), "Another tab has changed the plan")
}

test "looking for another tab's changes doesn't drop edits that couldn't be saved" {
  tab = open_plan(example_plan())
  tab.set_storage_full(true)
  tab.click("Delete pass 1")
  tab.hide()
  tab.show()
  tab.click("Delete pass 1")
  expect pass_lanes(tab).size == 8
  tab.click("Undo")
  expect pass_lanes(tab).size == 9
}
