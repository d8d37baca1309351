import widgets/dialog
import ../rules/sequence { Sequence }
import ../state/desk

pub view ClearButton() {
  live count = desk.plan.sequence.passes.size

  action ask() {
    skip if running

    question = if @count == 1 { "Clear the only pass?" } else { "Clear all {@count} passes?" }
    if await dialog.confirm(question, accept: "Clear", is_destructive: true) {
      desk.change(plan => plan.sequence = Sequence())
    }
  }

  // A yes to a question about the old plan would erase another tab's work.
  task withdraw_question {
    restart on desk.outside_changes

    ask.stop()
  }

  <button class="ghost small" disabled={@count == 0} on.click={ask()}>"Clear"</button>
}
