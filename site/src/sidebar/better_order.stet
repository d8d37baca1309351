import icons { Icon }
import widgets/toasts
import ../rules/improve { Improver, Score }
import ../state/desk
import ../wording

const tries = 300

var tried = 0

pub view BetterOrder() {
  <p class="impact">
    "This order cuts off " <b>{wording.addresses(desk.day.affected_count())}</b>
    ", for " <b>{wording.duration(desk.day.cut_off_minutes())}</b> " in all. " <br/>
    "The crew is held for " <b>{wording.duration(desk.day.held_minutes())}</b> "."
  </p>
  if find_order.running {
    <div class="searching">
      <progress aria-label="Orders tried" max={tries} value={@tried}></progress>
      <button on.click={find_order.stop()}>"Stop"</button>
    </div>
  } else {
    <button class="primary" disabled={desk.day.runs.is_empty()} on.click={find_order()}>
      <Icon name={icons.shuffle}/>"Find a better order"
    </button>
  }
}

action find_order() {
  skip if running

  original = copy desk.plan
  var improver = Improver(original, u64(Random.below(1_000_000)))
  before = copy improver.best_score
  for count in 0..tries {
    @tried = count

    // This lets the page draw, and take the person's clicks, between one try and the next.
    await sleep(1ms)
    if desk.plan != original {
      return toasts.show("The plan changed, so the search stopped.")
    }

    improver.try_another()
  }

  if not desk.change(plan => plan = copy improver.best) { return }
  toasts.show(report(before, improver.best_score, improver.has_dropped_lunch()), duration: 10s)
}

fn went(before: Int, after: Int) -> Text {
  "went from {wording.duration(before)} to {wording.duration(after)}"
}

fn report(before: Score, after: Score, has_dropped_lunch: Bool) -> Text {
  cut_off =
    "Time cut off, over all addresses, {went(before.cut_off_minutes, after.cut_off_minutes)}."
  outcome = if after == before {
    "No better order turned up."
  } else if after.held_minutes == before.held_minutes {
    "Reordered. {cut_off}"
  } else {
    "Reordered. Time held {went(before.held_minutes, after.held_minutes)}. {cut_off}"
  }

  protection = if after.breach_minutes > 0 {
    " A protected place is still cut off, so try splitting a pass or adding a wait."
  } else if before.breach_minutes > 0 {
    " The protected places now stay open."
  } else {
    ""
  }

  lunch = if has_dropped_lunch { " All is laid by lunchtime, so there's no lunch." } else { "" }
  "{outcome}{protection}{lunch}"
}
