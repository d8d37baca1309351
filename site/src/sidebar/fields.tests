import random
import test_tabs { BrowserTab, css, open_tab }
import ../driver { enter, go_to, open_in_chromium, saved_plan, select_pass, totals }
import ../labels
import ../rules/helpers { down_and_back, plan_of }
import ../rules/plan { Plan }

with test_tabs

test "each field takes the numbers at its limits" {
  set_time_limit(120s)
  (label, number, all_open) = each(
    (labels.delivery, 50, "5:36 AM next day"),
    (labels.delivery, 400, "2:26 PM"),
    (labels.cooling, 10, "4:39 PM"),
    (labels.cooling, 120, "3:20 AM next day"),
    (labels.wait_first, 240, "10:03 PM"),
  )
  tab = open_tab("/")
  select_pass(tab, 0)
  enter(tab, label, number)
  expect totals(tab)[3] == all_open
}

test "a number that's just past a limit is refused, and the limit is given" {
  set_time_limit(120s)
  (label, number, limit) = each(
    (labels.delivery, 49, 50),
    (labels.cooling, 9, 10),
    (labels.cooling, 121, 120),
    (labels.wait_first, 241, 240),
  )
  tab = open_tab("/")
  select_pass(tab, 0)
  enter(tab, label, number)
  expect tab.has_text(css("#notices"), " {limit}.")
  expect totals(tab)[3] == "6:03 PM" and tab.is_disabled("Undo")
}

// The plan's number fields. Each takes `least` and the next two numbers, and refuses 999.
table Field | label: Str        | least: Int {
  delivery  | labels.delivery   | 179
  cooling   | labels.cooling    | 39
  width     | labels.width      | 10
  wait      | labels.wait_first | 0
}

fn Field.value_in(self, plan: Plan) -> Int {
  match self {
    :delivery => plan.delivery
    :cooling => plan.cooling
    :width => plan.sequence.passes[0].width
    :wait => plan.sequence.passes[0].wait
  }
}

type Cursor = in_field(Field) | in_phone | outside

// What the page should hold: each plan that Undo and Redo can reach, and any text that's been typed
// at the cursor but isn't in the plan.
data Model { plans: List<Plan>, at: Int = 0, cursor: Cursor = :outside, entry: Text? = none }

fn Model.record(edit self, make_change: fn(edit Plan)) {
  var next = copy @plans[@at]
  make_change(edit next)
  if next == @plans[@at] { return }
  @at += 1
  @plans.truncate(@at)
  @plans.push(next)
}

fn Model.finish_entry(edit self) {
  :in_field(field) = copy @cursor else return
  number = @entry?.to_int() else return
  if number == 999 {
    // Width puts the plan's value back as it refuses. The others keep the text, to be put right.
    if field == :width { @entry = none }
    return
  }

  @entry = none
  @record(plan => match field {
    :delivery => plan.delivery = number
    :cooling => plan.cooling = number
    :width => plan.sequence.set_width(0, number)
    :wait => plan.sequence.set_wait(0, number)
  })
}

fn Model.move_to(edit self, cursor: Cursor) {
  if cursor == @cursor { return }
  @finish_entry()
  (@cursor, @entry) = (cursor, none)
}

fn Model.compare(self, tab: BrowserTab) {
  expect saved_plan(tab) == @plans[@at]
  expect tab.is_disabled("Undo") == (@at == 0)
  expect tab.is_disabled("Redo") == (@at == @plans.size - 1)
  for field in Field.all {
    entry = if @cursor == :in_field(field) { copy @entry } else { none }
    expect tab.value(field.label) == (entry else "{field.value_in(@plans[@at])}")
  }

  if @cursor is :in_field(field) { expect tab.is_focused(field.label) }
}

type Step = visit | type_entry | enter | type_phone | reverse | undo | redo | ctrl_y | undo_in_help

fn Model.take_step(edit self, tab: BrowserTab, step: Step, edit dice: random.Rng) {
  field = Field.all[dice.below(Field.all.size)]
  match step {
    :visit => {
      tab.focus(field.label)
      @move_to(:in_field(field))
    }
    :type_entry => {
      :in_field(current) = copy @cursor else return
      text = if dice.below(4) == 0 { "999" } else { "{current.least + dice.below(3)}" }
      tab.type(current.label, text)
      @entry = text
    }
    :enter => if @cursor is :in_field(_) {
      tab.press("enter")
      @finish_entry()
    }
    :type_phone => {
      tab.type(labels.phone, "555")
      @move_to(:in_phone)
    }
    :reverse => {
      tab.click("Reverse pass 2")
      @move_to(:outside)
      @record(plan => plan.sequence.reverse(1))
    }
    :undo => {
      tab.press("ctrl+z")
      if @entry.take() is none and @cursor != :in_phone and @at > 0 { @at -= 1 }
    }
    :redo => {
      tab.press("ctrl+shift+z")
      if @cursor != :in_phone and @at < @plans.size - 1 { (@at, @entry) = (@at + 1, none) }
    }
    :ctrl_y => tab.press("ctrl+y")
    :undo_in_help => {
      tab.click("Help")
      for key in ["ctrl+z", "escape"] { tab.press(key) }
      @move_to(:outside)
    }
  }
}

test "whatever is typed, undone and redone, each field shows the plan or the entry at the cursor" {
  set_time_limit(300s)
  var dice = random.new(each(1, 2, 3))
  plan = plan_of(down_and_back)
  tab = open_in_chromium(plan)
  select_pass(tab, 0)
  go_to(tab, :notices)

  // Typing and the two keys come up most, so that they often follow each other in one field.
  common: List<Step> = [:visit, :type_entry, :type_entry, :type_entry, :enter, :undo, :undo, :redo]
  steps = common + Step.all
  var model = Model { plans: [plan] }
  for _ in 0..100 {
    model.take_step(tab, steps[dice.below(steps.size)], edit dice)
    model.compare(tab)
  }
}
