// Times the passes. The paver moves as fast as the plant feeds it, so a wider or thicker mat is
// slower to lay. It holds while hot asphalt leaves no way for it, or for its trucks.
//
// There are three words for one 25-foot piece of a lane:
// - A panel is the piece itself, named by its lane and its station (streets.stet).
// - A place is that panel's position in `panels`. Routes and closures go by places (network.stet).
// - A slab is that panel as a pass lays it, with the times when it closes and opens (run.stet).
import ./access { first_way }
import ./lunch { lunch_before }
import ./network { network, panels, place_of }
import ./pass { Pass, pounds_per_ton }
import ./plan { Plan, TonsPerHour }
import ./routes { Network }
import ./run { Move, Run, Slab }
import ./schedule_spec {
  carries_straight_on, closures_of, closures_with, follows, is_laid, is_move_to, minutes_to_deliver,
}
import ./span { Span }
import ./streets { panel_feet }

pub const setup_minutes = 4
pub const travel_feet_per_minute = 200

pub fn time_passes(plan: Plan) -> List<Run> {
  claim result.map(run => run.pass) == plan.sequence.passes
  claim every at, run in result { follows(plan, result[..at], run) }

  // The paver begins the day at its first pass.
  claim if result.first() is some(first) { first.start() == plan.start + first.pass.wait }

  // It never lays mix that the plant hasn't had time to deliver.
  claim every i in 0..result.size {
    result[i].end()
      >= plan.start + minutes_to_deliver(
        plan.sequence.passes[..i + 1].sum(pass => pass.pounds()),
        plan.delivery,
      )
  }

  var runs = List<Run>(), closures = List<Span?>.filled(panels.size, none)
  for at, pass in plan.sequence.passes {
    invariant runs.map(run => run.pass) == plan.sequence.passes[..at]
    invariant closures == closures_of(runs)
    invariant every i, run in runs { follows(plan, runs[..i], run) }
    invariant every i, run in runs {
      run.end()
        >= plan.start
          + minutes_to_deliver(plan.sequence.passes[..i + 1].sum(it => it.pounds()), plan.delivery)
    }

    invariant if runs.first() is some(first) { first.start() == plan.start + first.pass.wait }

    run = time_pass(plan, runs, pass, edit closures)
    runs.push(run)
    proof extends_closures(plan, runs, at)
  }

  runs
}

// `closures` has only what's been laid so far, since nothing else can be in the crew's way.
fn time_pass(plan: Plan, earlier: [Run], pass: Pass, edit closures: List<Span?>) -> Run {
  proved require closures == closures_of(earlier)
  claim result.pass == pass and follows(plan, earlier, result)
  claim closures == closures_with(old closures, pass, result.slabs)
  claim if earlier.is_empty() { result.start() == plan.start + pass.wait }
  claim result.end() - result.wait.from
    >= minutes_to_deliver(result.pounds_before + pass.pounds(), plan.delivery)
      - minutes_to_deliver(result.pounds_before, plan.delivery)

  pounds_before = earlier.sum(run => run.pass.pounds())
  lunch = lunch_before(pass, plan, earlier)
  free = lunch?.to else earlier.last()?.end() else plan.start
  wait = Span { from: free, to: free + pass.wait }
  move = if earlier.last() is some(done) {
    find_move(done.pass, pass, closures, wait.to)
  } else {
    none
  }

  slabs = lay(plan, pass, edit closures, pounds_before, move?.span.to else wait.to)
  Run { pass, pounds_before, lunch, wait, move, slabs }
}

// Unless it's carrying straight on, the paver goes by the shortest way that's open as it leaves,
// and is set up again.
fn find_move(done: Pass, next: Pass, closures: [Span?], ready: Int) -> Move? {
  claim (result is none) == carries_straight_on(done, next)
  claim if result is some(move) {
    move.after == done and is_move_to(next, closures, ready, move)
  }

  if done.lane == next.lane and done.to == next.from { return none }
  (here, goal) = (place_of(done.last_panel()), place_of(next.panel_after(0)))

  // It may step off the hot panel that it stands on.
  var ahead: List<Span?> = copy closures
  ahead[here] = none
  (leaves, route) = first_way(Network { ..network, starts: [here] }, ahead, goal, ready)
  minutes = setup_minutes + ((route.size - 1) * panel_feet).ceil_div(travel_feet_per_minute)
  Move { after: done, route, span: Span { from: leaves, to: leaves + minutes } }
}

fn lay(
  plan: Plan,
  pass: Pass,
  edit closures: List<Span?>,
  pounds_before: Size,
  arrives: Int,
) -> List<Slab> {
  proved require closures.size == panels.size
  claim result.size == pass.panel_count()
  claim is_laid(plan, pass, old closures, pounds_before, arrives, result)
  claim closures == closures_with(old closures, pass, result)
  claim if every closed in old closures { closed is none } { result[0].entered == arrives }
  claim result[result.size - 1].laid - arrives
    >= minutes_to_deliver(pounds_before + pass.pounds(), plan.delivery)
      - minutes_to_deliver(pounds_before, plan.delivery)

  cooling_minutes = (plan.cooling * pass.thickness).ceil_div(4)
  var slabs = List<Slab>()
  for count in 0..pass.panel_count() {
    invariant slabs.size == count and closures == closures_with(old closures, pass, slabs)
    invariant is_laid(plan, pass, old closures, pounds_before, arrives, slabs)
    invariant (slabs.last()?.laid else arrives) - arrives
      >= minutes_to_deliver(pounds_before + count * pass.panel_pounds(), plan.delivery)
        - minutes_to_deliver(pounds_before, plan.delivery)
    invariant if count > 0 and (every closed in old closures { closed is none }) {
      slabs[0].entered == arrives
    }

    place = place_of(pass.panel_after(count))
    prove every other in 0..panels.size { other == place or panels[other] != panels[place] }
    ready = slabs.last()?.laid else arrives
    (entered, _) = first_way(network, closures, place, ready)

    // It's the whole day's weight that's rounded up to a minute, so a split shifts nothing.
    pounds = pounds_before + count * pass.panel_pounds()
    laid = entered
      + delivery_minutes(pounds + pass.panel_pounds(), plan.delivery)
      - delivery_minutes(pounds, plan.delivery)
    slab = Slab { ready, entered, laid, opens: laid + cooling_minutes }
    closures[place] = slab.hot_span()
    slabs.push(slab)
  }

  slabs
}

fn delivery_minutes(pounds: Int, tons_per_hour: TonsPerHour) -> Int {
  claim result == minutes_to_deliver(pounds, tons_per_hour)

  (pounds * 60).ceil_div(tons_per_hour * pounds_per_ton)
}

// No panel is paved twice, so the last run only adds closures.
proof fn extends_closures(plan: Plan, runs: [Run], last: Int) {
  require last >= 0 and last == runs.size - 1 and runs.size <= Size.max_items()
  require last < plan.sequence.passes.size
  require runs.map(run => run.pass) == plan.sequence.passes[..last + 1]
  claim closures_of(runs)
    == closures_with(closures_of(runs[..last]), runs[last].pass, runs[last].slabs)

  prove every i in 0..=last { runs[i].pass == plan.sequence.passes[i] }
  prove every other in runs[..last] { not other.pass.overlaps(runs[last].pass) }
}
