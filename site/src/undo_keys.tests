// The Undo and Redo keys, with the cursor in a field.
import random
import test_tabs { BrowserTab, css }
import ./driver {
  enter, enter_width, go_to, notice_lines, open_plan, pass_lanes, saved_plan, select_pass, totals,
}
import ./labels
import ./rules/example { example_plan }
import ./rules/helpers { down_and_back, plan_of }
import ./rules/plan { Plan }

with test_tabs

// Only a real browser has an Undo of its own, and measuring the page moves a test there.
fn open_in_chromium(plan: Plan) -> BrowserTab {
  tab = open_plan(plan)
  _ = tab.bounding_box(css("h1"))
  tab
}

fn click_title(tab: BrowserTab) { tab.click(css("h1")) }

// Cooling, the number of passes, and when all is open.
fn outline(tab: BrowserTab) -> (Text, Int, Text) {
  (tab.value(labels.cooling), pass_lanes(tab).size, totals(tab)[3])
}

test "in a field with no entry, the keys undo and redo the plan's edits" {
  set_time_limit(120s)
  tab = open_in_chromium(example_plan())
  enter(tab, labels.cooling, 60)
  tab.click("Delete pass 1")
  tab.press_in(labels.delivery, "ctrl+z")
  click_title(tab)
  expect outline(tab) == ("60", 10, "8:01 PM")
  tab.press_in(labels.cooling, "ctrl+z")
  expect outline(tab) == ("40", 10, "6:03 PM")
  for _ in 0..2 { tab.press("ctrl+shift+z") }
  expect outline(tab) == ("60", 9, "5:37 PM")
}

test "Ctrl+Z takes back a width that was just entered, and its tons" {
  set_time_limit(120s)
  tab = open_in_chromium(example_plan())
  enter_width(tab, 0, 15)
  expect totals(tab)[0] == "1,032.0 tons"
  tab.press("ctrl+z")
  expect tab.value(labels.width) == "13" and totals(tab)[0] == "1,004.4 tons"
}

test "an entry with a leading zero is undone once it's finished, and one with a bare point is dropped" {
  set_time_limit(120s)
  tab = open_in_chromium(example_plan())
  tab.type(labels.cooling, "060")
  for key in ["enter", "ctrl+z"] { tab.press(key) }
  expect outline(tab) == ("40", 10, "6:03 PM")
  tab.press("ctrl+shift+z")
  for key in ["end", ".", "ctrl+z"] { tab.press(key) }
  expect outline(tab) == ("60", 10, "8:01 PM")
}

test "Ctrl+Z drops an unfinished entry and nothing else, and Ctrl+Y doesn't bring it back" {
  set_time_limit(120s)
  tab = open_in_chromium(example_plan())
  tab.click("Delete pass 1")
  tab.type(labels.cooling, "60")
  tab.press("ctrl+z")
  expect outline(tab) == ("40", 9, "4:17 PM")
  click_title(tab)
  tab.press("ctrl+y")
  click_title(tab)
  expect outline(tab) == ("40", 9, "4:17 PM")
}

test "Ctrl+Z drops a refused entry with its reason, and later entries still count" {
  set_time_limit(120s)
  tab = open_in_chromium(example_plan())
  enter(tab, labels.cooling, 60)
  enter(tab, labels.cooling, 999)
  expect tab.has_text(css("#notices"), "120")
  tab.press("ctrl+z")
  expect outline(tab) == ("60", 10, "8:01 PM") and tab.texts(css("#notices *")) == []

  // The last entry is the number that the field had before the dropped one.
  for key in ["7", "ctrl+z", "ctrl+z"] { tab.press(key) }
  expect outline(tab) == ("40", 10, "6:03 PM")
  enter(tab, labels.cooling, 60)
  expect outline(tab) == ("60", 10, "8:01 PM")
}

test "Ctrl+Z in the phone number, the date or the search leaves the notices' hours alone" {
  set_time_limit(120s)
  tab = open_in_chromium(example_plan())
  enter(tab, labels.cooling, 60)
  (screen, field, text) = each(
    ("Door notices", labels.phone, "555"),
    ("Door notices", labels.paving_date, "2027-06-15"),
    ("Addresses", labels.address_search, "mill"),
  )
  tab.click(screen)
  tab.type(field, text)
  for _ in 0..5 { tab.press("ctrl+z") }
  go_to(tab, :notices)
  tab.click(css(".print-bar button"))
  expect tab.value(labels.cooling) == "60"
  expect notice_lines(tab).has("3 Mill Road 8:26 AM – 10:28 AM")
}

// The plan's number fields. Each takes `least` and the next two numbers, and refuses 999.
table Field | label: Str      | least: Int {
  delivery  | labels.delivery | 179
  cooling   | labels.cooling  | 39
  width     | labels.width    | 10
  wait      | labels.wait     | 0
}

fn Field.value_in(self, plan: Plan) -> Int {
  match self {
    :delivery => plan.delivery
    :cooling => plan.cooling
    :width => plan.sequence.passes[0].width
    :wait => plan.sequence.passes[0].wait
  }
}

type Cursor = in_field(Field) | in_phone | outside

// What the page should hold: each plan that Undo and Redo can reach, and any text that's been typed
// at the cursor but isn't in the plan.
data Model { plans: List<Plan>, at: Int = 0, cursor: Cursor = :outside, entry: Text? = none }

fn Model.record(edit self, make_change: fn(edit Plan)) {
  var next = copy @plans[@at]
  make_change(edit next)
  if next == @plans[@at] { return }
  @at += 1
  @plans.truncate(@at)
  @plans.push(next)
}

fn Model.finish_entry(edit self) {
  :in_field(field) = copy @cursor else return
  number = @entry?.to_int() else return
  if number == 999 {
    // Width puts the plan's value back as it refuses. The others keep the text, to be put right.
    if field == :width { @entry = none }
    return
  }

  @entry = none
  @record(plan => match field {
    :delivery => plan.delivery = number
    :cooling => plan.cooling = number
    :width => plan.sequence.set_width(0, number)
    :wait => plan.sequence.set_wait(0, number)
  })
}

fn Model.move_to(edit self, cursor: Cursor) {
  if cursor == @cursor { return }
  @finish_entry()
  (@cursor, @entry) = (cursor, none)
}

fn Model.compare(self, tab: BrowserTab) {
  expect saved_plan(tab) == @plans[@at]
  expect tab.is_disabled("Undo") == (@at == 0)
  expect tab.is_disabled("Redo") == (@at == @plans.size - 1)
  for field in Field.all {
    entry = if @cursor == :in_field(field) { copy @entry } else { none }
    expect tab.value(field.label) == (entry else "{field.value_in(@plans[@at])}")
  }

  if @cursor is :in_field(field) { expect tab.is_focused(field.label) }
}

type Step = visit | type_entry | enter | type_phone | reverse | undo | redo | ctrl_y | undo_in_help

fn Model.take_step(edit self, tab: BrowserTab, step: Step, edit dice: random.Rng) {
  field = Field.all[dice.below(Field.all.size)]
  match step {
    :visit => {
      tab.focus(field.label)
      @move_to(:in_field(field))
    }
    :type_entry => {
      :in_field(current) = copy @cursor else return
      text = if dice.below(4) == 0 { "999" } else { "{current.least + dice.below(3)}" }
      tab.type(current.label, text)
      @entry = text
    }
    :enter => if @cursor is :in_field(_) {
      tab.press("enter")
      @finish_entry()
    }
    :type_phone => {
      tab.type(labels.phone, "555")
      @move_to(:in_phone)
    }
    :reverse => {
      tab.click("Reverse pass 2")
      @move_to(:outside)
      @record(plan => plan.sequence.reverse(1))
    }
    :undo => {
      tab.press("ctrl+z")
      if @entry.take() is none and @cursor != :in_phone and @at > 0 { @at -= 1 }
    }
    :redo => {
      tab.press("ctrl+shift+z")
      if @cursor != :in_phone and @at < @plans.size - 1 { (@at, @entry) = (@at + 1, none) }
    }
    :ctrl_y => tab.press("ctrl+y")
    :undo_in_help => {
      tab.click("Help")
      for key in ["ctrl+z", "escape"] { tab.press(key) }
      @move_to(:outside)
    }
  }
}

test "whatever is typed, undone and redone, each field shows the plan or the entry at the cursor" {
  set_time_limit(300s)
  var dice = random.new(each(1, 2, 3))
  plan = plan_of(down_and_back)
  tab = open_in_chromium(plan)
  select_pass(tab, 0)
  go_to(tab, :notices)

  // Typing and the two keys come up most, so that they often follow each other in one field.
  common: List<Step> = [:visit, :type_entry, :type_entry, :type_entry, :enter, :undo, :undo, :redo]
  steps = common + Step.all
  var model = Model { plans: [plan] }
  for _ in 0..100 {
    model.take_step(tab, steps[dice.below(steps.size)], edit dice)
    model.compare(tab)
  }
}
