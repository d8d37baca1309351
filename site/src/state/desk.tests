import random
import test_tabs { BrowserTab, css }
import ../driver {
  flagged, open_plan, pass_lanes, pass_times, save_plan, saved_plan, search, totals, verdicts,
}
import ../labels
import ../rules/example { example_plan }
import ../rules/helpers { detour, pass_on, plan_of }
import ./edits { Edit, make }

with test_tabs

const settings: List<Text> = [
  labels.start,
  labels.lunch,
  labels.delivery,
  labels.cooling,
  labels.dismissal_begins,
  labels.dismissal_lasts,
]

// The plan that's saved, and what the page shows of it.
data Reading { plan: Plan, shown: List<List<Text>> }

fn read(tab: BrowserTab) -> Reading {
  shown: List<List<Text>> = [
    pass_lanes(tab),
    pass_times(tab),
    totals(tab),
    flagged(tab),
    verdicts(tab),
    tab.texts(css(".impact, .protect:has(:checked)")),
    tab.texts(css(".pass .time-held, #lunch-hours")),
    settings.map(label => tab.value(label)),
  ]

  Reading { plan: saved_plan(tab), shown }
}

// What was read after each edit that can still be reached, and which of those should be showing.
data Trail { readings: List<Reading>, at: Int = 0 }

fn Trail.compare(self, tab: BrowserTab) {
  expect read(tab) == @readings[@at]
  expect tab.is_disabled("Undo") == (@at == 0)
  expect tab.is_disabled("Redo") == (@at == @readings.size - 1)

  // The selection isn't part of the history, but its fields have to follow the plan.
  if tab.texts(css(".pass.selected .pass-number")).first()?.to_int() is some(number) {
    pass = @readings[@at].plan.sequence.passes[number - 1]
    expect [labels.width, labels.thickness, labels.wait_first].map(label => tab.value(label))
      == ["{pass.width}", "{pass.thickness}", "{pass.wait}"]
  }
}

fn Trail.record(edit self, tab: BrowserTab, kind: Edit, edit dice: random.Rng) {
  before = copy @readings[@at].plan
  passes = before.sequence.passes
  splittable = List.filled_by(passes.size, at => at).filter(at => passes[at].panel_count() > 1)
  make(
    tab,
    kind,
    before,
    if passes.is_empty() { 0 } else { splittable[dice.below(splittable.size)] },
  )
  after = read(tab)
  if kind is :split_on_map | :split_in_editor | :move | :reverse | :reverse_by_key | :search {
    expect after.plan.sequence.pounds() == before.sequence.pounds()
  }

  // A search that finds nothing better is no step.
  expect after.plan != before or kind == :search
  if after.plan != before {
    @at += 1
    @readings.truncate(@at)
    @readings.push(after)
  }

  @compare(tab)
}

fn Trail.walk_to(edit self, tab: BrowserTab, goal: Int) {
  while @at != goal {
    tab.click(if goal < @at { "Undo" } else { "Redo" })
    @at += if goal < @at { -1 } else { 1 }
    @compare(tab)
  }
}

test "a mixed run of every kind of edit is undone and redone, a step at a time" {
  set_time_limit(300s)
  var dice = random.new(each(1, 2))
  var kinds = Edit.all.filter(kind => kind is not :clear | :load_example)
  dice.shuffle(edit kinds)

  // The example is only offered once the plan is clear.
  cleared_at = dice.below(kinds.size)
  kinds.insert(cleared_at, :clear)
  kinds.insert(cleared_at + 1, :load_example)

  tab = open_plan(example_plan())
  var trail = Trail { readings: [read(tab)] }
  for kind in kinds {
    trail.record(tab, kind, edit dice)

    // Now and then an edit is taken back, so that the next one has to drop what could be redone.
    if kind != :clear and dice.below(4) == 0 {
      trail.record(tab, :delete, edit dice)
      trail.walk_to(tab, trail.at - 1)
    }
  }

  trail.walk_to(tab, 0)
  trail.walk_to(tab, trail.readings.size - 1)
}

test "an edit that changes nothing is no step, and leaves what could be redone" {
  set_time_limit(120s)
  tab = open_plan(plan_of([pass_on(:alder, :left, 0, 1)]))
  tab.click("Reverse pass 1")
  reversed = saved_plan(tab)
  tab.click("Undo")
  search(tab)
  expect tab.has_text(css(".toast"), "No better order turned up.") and tab.is_disabled("Undo")
  tab.click("Redo")
  expect saved_plan(tab) == reversed
}

// A reload ends Undo, so what one press saves may be lost for good.
test "no single press, on anything that Tab reaches, loses more than one pass" {
  set_time_limit(300s)
  three_passes = plan_of(detour)
  tab = open_plan(three_passes)
  var pressed = Set<Text>()
  for tabs in 1..=tab.count(css("button, input, select, [tabindex]")) {
    save_plan(tab, three_passes)
    tab.reload()
    for _ in 0..tabs { tab.press("tab") }
    for text in tab.texts(css("button:focus")) { pressed.add(text) }
    tab.press("enter")
    expect saved_plan(tab).sequence.passes.size >= 2
  }

  expect pressed.has("Clear")
}
