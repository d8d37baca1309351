// The plan that's being worked on, its history, and all that follows from it.
import storage
import extra/undo { History }
import ../rules/day { Day }
import ../rules/example { example_plan }
import ../rules/plan { Plan }

var history = History<Plan>.new()

// Undo would erase another tab's work, so its change ends this tab's history.
live saved = storage.slot("plan", example_plan(), on.outside_change: @history.clear())

pub live plan = @saved.value
pub live day = Day(@plan)
pub live can_undo = @history.can_undo()
pub live can_redo = @history.can_redo()

// Every edit comes through here, as one step for Undo.
pub fn change(make_change: fn(edit Plan)) {
  var next = copy @plan
  @history.change(edit next, make_change)
  @saved.set(next)
}

pub fn undo() {
  var next = copy @plan
  if @history.undo(edit next) { @saved.set(next) }
}

pub fn redo() {
  var next = copy @plan
  if @history.redo(edit next) { @saved.set(next) }
}
