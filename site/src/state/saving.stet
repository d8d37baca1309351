// Keeps the plan in the browser, where earlier versions of the page and other tabs save it too.
import storage
import widgets/toasts
import ../rules/example { example_plan }
import ../rules/plan { Plan }
import ../rules/saved_plan { SavedPlan }
import ../rules/streets { traffic_feet }

pub helper plan_slot(on.outside_change) {
  // Earlier versions of the page saved the plan here.
  live older = storage.slot("plan", SavedPlan(example_plan()))

  // This area outlasts a browser's crash.
  live saved =
    storage.slot("plan", @older.value, area: :unsent, on.outside_change: on.outside_change())

  pub live plan = @saved.value.open()
  pub live is_unreadable = @saved.is_unreadable or (@saved.found is none and @older.is_unreadable)
  live narrowed_count = @saved.value.narrowed_count()

  pub fn save(next: Plan) { @saved.set(SavedPlan(next)) }

  // If the plan on the screen is out of date, this shows the newest one and returns false. An edit
  // that was meant for the old plan is then dropped, since it could land on the wrong pass.
  pub fn confirm_current() -> Bool {
    shown = copy @plan
    @saved.read_again()
    if @plan == shown { return true }
    toasts.show("Another tab has changed the plan. Look it over, and then try again.")
    false
  }

  // A tab that the browser has frozen doesn't hear of other tabs' saves.
  task catch_up {
    loop {
      await Window.wait_for(["visibilitychange"])
      @saved.read_again()
    }
  }

  task report_narrowing {
    restart on @narrowed_count

    if @narrowed_count == 0 { return }
    toasts.show(
      "Narrowed {@narrowed_count.with_noun("pass", "passes")} to leave {traffic_feet} feet for "
        + "traffic. Notices already printed may be out of date.",
      kind: :warning,
      duration: 0s,
    )
  }
}
