// The plan that's being worked on, its history, and all that follows from it.
import extra/undo { History }
import ../rules/day { Day }
import ../rules/plan { Plan }
import ./saving

var history = History<Plan>.new()

// How many times another tab has changed the plan.
pub var outside_changes = 0

live slot = saving.plan_slot(on.outside_change: yield_to_other_tab())

pub live plan = @slot.plan
pub live day = Day(@plan)
pub live holds = @day.holds()
pub live lacks_lunch = @plan.lunch_after is not none and @day.lunch() is none
pub live is_unreadable = @slot.is_unreadable
pub live can_undo = @history.can_undo()
pub live can_redo = @history.can_redo()

// Undo would erase another tab's work.
fn yield_to_other_tab() {
  @history.clear()
  @outside_changes += 1
}

// Every edit comes through here, as one step for Undo. Returns false if it was dropped.
pub fn change(make_change: fn(edit Plan)) -> ignorable Bool {
  if not @slot.confirm_current() { return false }
  var next = copy @plan
  @history.change(edit next, make_change)
  @slot.save(next)
  true
}

pub fn undo() { revisit(plan => @history.undo(edit plan)) }
pub fn redo() { revisit(plan => @history.redo(edit plan)) }

// `step` brings back a plan from the history, and returns false if there's none.
fn revisit(step: fn(edit Plan) -> Bool) {
  if not @slot.confirm_current() { return }
  var next = copy @plan
  if step(edit next) { @slot.save(next) }
}
