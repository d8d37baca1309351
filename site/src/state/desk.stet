// The plan that's being worked on, its history, and all that follows from it.
import storage
import extra/undo { History }
import widgets/toasts
import ../rules/day { Day }
import ../rules/example { example_plan }
import ../rules/plan { Plan }
import ../rules/saved_plan { SavedPlan }
import ../rules/streets { traffic_feet }

var history = History<Plan>.new()

// How many times another tab has changed the plan.
pub var outside_changes = 0

// Earlier versions of the page saved the plan here.
live older = storage.slot("plan", SavedPlan(example_plan()))

// This area outlasts a browser's crash.
live saved =
  storage.slot("plan", @older.value, area: :unsent, on.outside_change: yield_to_other_tab())

pub live plan = @saved.value.open()
pub live day = Day(@plan)
pub live holds = @day.holds()
pub live lacks_lunch = @plan.lunch_after is not none and @day.lunch() is none
pub live is_unreadable = @saved.is_unreadable or (@saved.found is none and @older.is_unreadable)
pub live can_undo = @history.can_undo()
pub live can_redo = @history.can_redo()

live narrowed_count = @saved.value.narrowed_count()

task report_narrowing {
  restart on @narrowed_count

  if @narrowed_count == 0 { return }
  toasts.show(
    "Narrowed {@narrowed_count.with_noun("pass", "passes")} to leave {traffic_feet} feet for "
      + "traffic. Notices already printed may be out of date.",
    kind: :warning,
    duration: 0s,
  )
}

// A tab that the browser has frozen doesn't hear of other tabs' saves.
task catch_up {
  loop {
    await Window.wait_for(["visibilitychange"])
    @saved.read_again()
  }
}

// Undo would erase another tab's work.
fn yield_to_other_tab() {
  @history.clear()
  @outside_changes += 1
}

// If the plan on the screen is out of date, this shows the newest one and returns false. An edit
// that was meant for the old plan is then dropped, since it could land on the wrong pass.
fn confirm_current() -> Bool {
  shown = copy @plan
  @saved.read_again()
  if @plan == shown { return true }
  toasts.show("Another tab has changed the plan. Look it over, and then try again.")
  false
}

// Every edit comes through here, as one step for Undo. Returns false if it was dropped.
pub fn change(make_change: fn(edit Plan)) -> ignorable Bool {
  if not confirm_current() { return false }
  var next = copy @plan
  @history.change(edit next, make_change)
  @saved.set(SavedPlan(next))
  true
}

pub fn undo() {
  if not confirm_current() { return }
  var next = copy @plan
  if @history.undo(edit next) { @saved.set(SavedPlan(next)) }
}

pub fn redo() {
  if not confirm_current() { return }
  var next = copy @plan
  if @history.redo(edit next) { @saved.set(SavedPlan(next)) }
}
