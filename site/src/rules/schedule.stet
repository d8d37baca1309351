// Times the passes. The paver moves as fast as the plant feeds it, so a wider or thicker mat is
// slower to lay. It holds while hot asphalt leaves no way for it, or for its trucks.
import ./access { first_way, is_first_chance, is_open_way }
import ./lunch { is_lunch_before, lunch_before }
import ./network { network, panels, place_of }
import ./pass { Pass, pounds_per_ton }
import ./plan { Plan, TonsPerHour }
import ./routes { Network }
import ./run { Move, Run, Slab, closure }
import ./span { Span }
import ./streets { panel_feet }

pub const setup_minutes = 4
pub const travel_feet_per_minute = 200

spec fn minutes_to_deliver(pounds: Int, tons_per_hour: TonsPerHour) -> Int {
  opaque
  (pounds * 60).ceil_div(tons_per_hour * 2000)
}

proof fn more_takes_longer(less: Int, more: Int, tons_per_hour: TonsPerHour) {
  require less <= more
  claim minutes_to_deliver(less, tons_per_hour) <= minutes_to_deliver(more, tons_per_hour)
}

fn delivery_minutes(pounds: Int, tons_per_hour: TonsPerHour) -> Int {
  claim result == minutes_to_deliver(pounds, tons_per_hour)

  (pounds * 60).ceil_div(tons_per_hour * pounds_per_ton)
}

// Whether the pass's next panel, after `count` others, takes as long as the plant needs to deliver
// its mix, and then cools by the plan's rule. That's in minutes for each inch, or four quarters.
spec fn is_paced(plan: Plan, pass: Pass, pounds_before: Int, count: Int, slab: Slab) -> Bool {
  slab.laid - slab.entered
      == minutes_to_deliver(pounds_before + (count + 1) * pass.panel_pounds(), plan.delivery)
        - minutes_to_deliver(pounds_before + count * pass.panel_pounds(), plan.delivery)
    and slab.opens == slab.laid + (plan.cooling * pass.thickness).ceil_div(4)
}

spec fn carries_straight_on(done: Pass, next: Pass) -> Bool {
  next.lane == done.lane and next.from == done.to
}

// When each place is hot, as far as these runs go.
pub spec fn closures_of(runs: [Run]) -> [Span?] { panels.map(panel => closure(runs, panel)) }

// The same, once these first slabs of another pass are down too.
pub spec fn closures_with(closures: [Span?], pass: Pass, slabs: [Slab]) -> [Span?] {
  require closures.size == panels.size

  range_list(0, panels.size).map(place => {
    count = pass.count_before(panels[place])
    is_new = pass.covers(panels[place]) and count < slabs.size
    if is_new { some(slabs[count].hot_span()) } else { closures[place] }
  })
}

// The paver may step off the panel that it last laid, so to the paver that one isn't hot.
pub spec fn leaving(closures: [Span?], here: Int) -> [Span?] {
  range_list(0, closures.size).map(place => if place == here { none } else { closures[place] })
}

// Whether the paver leaves at its first chance, by a route that's open, and takes the time for it.
spec fn is_move_to(next: Pass, closures: [Span?], ready: Int, move: Move) -> Bool {
  (here, goal) = (place_of(move.after.last_panel()), place_of(next.panel_after(0)))
  streets = Network { ..network, starts: [here] }
  ahead = leaving(closures, here)
  is_first_chance(streets, ahead, goal, ready, move.span.from)
    and is_open_way(streets, ahead, goal, move.span.from, move.route)
    and move.span.to == move.span.from + 4 + ((move.route.size - 1) * 25).ceil_div(200)
}

// Nobody is let onto mix that was laid less than the cooling time ago.
pub proof fn closes_long_enough(
  plan: Plan,
  pass: Pass,
  pounds_before: Int,
  count: Int,
  slab: Slab,
) {
  require is_paced(plan, pass, pounds_before, count, slab)
  claim slab.entered <= slab.laid and (slab.opens - slab.laid) * 4 >= plan.cooling * pass.thickness

  // The day's mix only grows, so no panel is laid before it's entered.
  more_takes_longer(
    pounds_before + count * pass.panel_pounds(),
    pounds_before + (count + 1) * pass.panel_pounds(),
    plan.delivery,
  )
}

// Whether the paver enters each panel at the trucks' first chance, and lays it at the plant's pace.
spec fn is_laid(
  plan: Plan,
  pass: Pass,
  closures: [Span?],
  pounds_before: Int,
  arrives: Int,
  slabs: [Slab],
) -> Bool {
  require closures.size == panels.size

  every count, slab in slabs {
    slab.ready == (if count == 0 { arrives } else { slabs[count - 1].laid })
      and is_first_chance(
        network,
        closures_with(closures, pass, slabs[..count]),
        place_of(pass.panel_after(count)),
        slab.ready,
        slab.entered,
      )
      and is_paced(plan, pass, pounds_before, count, slab)
  }
}

// Whether the run is timed by the plan's rules, given all the runs before it.
pub spec fn follows(plan: Plan, earlier: [Run], run: Run) -> Bool {
  arrives = run.move?.span.to else run.wait.to
  run.pounds_before == earlier.sum(it => it.pass.pounds())
    and is_lunch_before(run.pass, plan, earlier, run.lunch)
    and run.wait.from == (run.lunch?.to else earlier.last()?.end() else plan.start)
    and run.wait.to == run.wait.from + run.pass.wait
    and match (earlier.last(), run.move) {
      (some(done), some(move)) => not carries_straight_on(done.pass, run.pass)
        and move.after == done.pass
        and is_move_to(run.pass, closures_of(earlier), run.wait.to, move)
      (some(done), none) => carries_straight_on(done.pass, run.pass)
      (none, move) => move is none
    }
    and is_laid(plan, run.pass, closures_of(earlier), run.pounds_before, arrives, run.slabs)
}

pub fn time_passes(plan: Plan) -> List<Run> {
  claim result.map(run => run.pass) == plan.sequence.passes
  claim every at, run in result { follows(plan, result[..at], run) }

  // The paver begins the day at its first pass.
  claim if result.first() is some(first) { first.start() == plan.start + first.pass.wait }

  // It never lays mix that the plant hasn't had time to deliver.
  claim every i in 0..result.size {
    result[i].end()
      >= plan.start + minutes_to_deliver(
        plan.sequence.passes[..i + 1].sum(pass => pass.pounds()),
        plan.delivery,
      )
  }

  var runs = List<Run>(), closures = List<Span?>.filled(panels.size, none)
  for at, pass in plan.sequence.passes {
    invariant runs.map(run => run.pass) == plan.sequence.passes[..at]
    invariant closures == closures_of(runs)
    invariant every i, run in runs { follows(plan, runs[..i], run) }
    invariant every i, run in runs {
      run.end()
        >= plan.start
          + minutes_to_deliver(plan.sequence.passes[..i + 1].sum(it => it.pounds()), plan.delivery)
    }

    invariant if runs.first() is some(first) { first.start() == plan.start + first.pass.wait }

    run = time_pass(plan, runs, pass, edit closures)
    runs.push(run)
    proof extends_closures(plan, runs, at)
  }

  runs
}

// No panel is paved twice, so the last run only adds closures.
proof fn extends_closures(plan: Plan, runs: [Run], last: Int) {
  require last >= 0 and last == runs.size - 1 and runs.size <= Size.max_items()
  require last < plan.sequence.passes.size
  require runs.map(run => run.pass) == plan.sequence.passes[..last + 1]
  claim closures_of(runs)
    == closures_with(closures_of(runs[..last]), runs[last].pass, runs[last].slabs)

  prove every i in 0..=last { runs[i].pass == plan.sequence.passes[i] }
  prove every other in runs[..last] { not other.pass.overlaps(runs[last].pass) }
}

// `closures` has only what's been laid so far, since nothing else can be in the crew's way.
fn time_pass(plan: Plan, earlier: [Run], pass: Pass, edit closures: List<Span?>) -> Run {
  proved require closures == closures_of(earlier)
  claim result.pass == pass and follows(plan, earlier, result)
  claim closures == closures_with(old closures, pass, result.slabs)
  claim if earlier.is_empty() { result.start() == plan.start + pass.wait }
  claim result.end() - result.wait.from
    >= minutes_to_deliver(result.pounds_before + pass.pounds(), plan.delivery)
      - minutes_to_deliver(result.pounds_before, plan.delivery)

  pounds_before = earlier.sum(run => run.pass.pounds())
  lunch = lunch_before(pass, plan, earlier)
  free = lunch?.to else earlier.last()?.end() else plan.start
  wait = Span { from: free, to: free + pass.wait }
  move = if earlier.last() is some(done) {
    find_move(done.pass, pass, closures, wait.to)
  } else {
    none
  }

  slabs = lay(plan, pass, edit closures, pounds_before, move?.span.to else wait.to)
  Run { pass, pounds_before, lunch, wait, move, slabs }
}

// Unless it's carrying straight on, the paver goes by the shortest way that's open as it leaves,
// and is set up again.
fn find_move(done: Pass, next: Pass, closures: [Span?], ready: Int) -> Move? {
  claim (result is none) == carries_straight_on(done, next)
  claim if result is some(move) {
    move.after == done and is_move_to(next, closures, ready, move)
  }

  if done.lane == next.lane and done.to == next.from { return none }
  (here, goal) = (place_of(done.last_panel()), place_of(next.panel_after(0)))

  // It may step off the hot panel that it stands on.
  var ahead: List<Span?> = copy closures
  ahead[here] = none
  (leaves, route) = first_way(Network { ..network, starts: [here] }, ahead, goal, ready)
  minutes = setup_minutes + ((route.size - 1) * panel_feet).ceil_div(travel_feet_per_minute)
  Move { after: done, route, span: Span { from: leaves, to: leaves + minutes } }
}

fn lay(
  plan: Plan,
  pass: Pass,
  edit closures: List<Span?>,
  pounds_before: Size,
  arrives: Int,
) -> List<Slab> {
  proved require closures.size == panels.size
  claim result.size == pass.panel_count()
  claim is_laid(plan, pass, old closures, pounds_before, arrives, result)
  claim closures == closures_with(old closures, pass, result)
  claim if every closed in old closures { closed is none } { result[0].entered == arrives }
  claim result[result.size - 1].laid - arrives
    >= minutes_to_deliver(pounds_before + pass.pounds(), plan.delivery)
      - minutes_to_deliver(pounds_before, plan.delivery)

  cooling_minutes = (plan.cooling * pass.thickness).ceil_div(4)
  var slabs = List<Slab>()
  for count in 0..pass.panel_count() {
    invariant slabs.size == count and closures == closures_with(old closures, pass, slabs)
    invariant is_laid(plan, pass, old closures, pounds_before, arrives, slabs)
    invariant (slabs.last()?.laid else arrives) - arrives
      >= minutes_to_deliver(pounds_before + count * pass.panel_pounds(), plan.delivery)
        - minutes_to_deliver(pounds_before, plan.delivery)
    invariant if count > 0 and (every closed in old closures { closed is none }) {
      slabs[0].entered == arrives
    }

    place = place_of(pass.panel_after(count))
    prove every other in 0..panels.size { other == place or panels[other] != panels[place] }
    ready = slabs.last()?.laid else arrives
    (entered, _) = first_way(network, closures, place, ready)

    // It's the whole day's weight that's rounded up to a minute, so a split shifts nothing.
    pounds = pounds_before + count * pass.panel_pounds()
    laid = entered
      + delivery_minutes(pounds + pass.panel_pounds(), plan.delivery)
      - delivery_minutes(pounds, plan.delivery)
    slab = Slab { ready, entered, laid, opens: laid + cooling_minutes }
    closures[place] = slab.hot_span()
    slabs.push(slab)
  }

  slabs
}
