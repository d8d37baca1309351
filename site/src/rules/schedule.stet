// Times the passes. The paver moves as fast as the plant feeds it, so a wider or thicker mat is
// slower to lay.
import ./network { network, panels, place_of }
import ./pass { Pass }
import ./plan { Plan, TonsPerHour }
import ./routes { Network }
import ./span { Span }
import ./streets { Panel, panel_feet }

pub const pounds_per_ton = 2000
pub const setup_minutes = 4
pub const travel_feet_per_minute = 200

// A pass with its place in the day.
pub data Run {
  pass: Pass,
  move_minutes: Size,
  cooling_minutes: Size,
  // What the clock would read at this pass if laying took no time, so the day's start plus every
  // move and wait so far.
  base: Int,
  pounds_before: Size,
  delivery: TonsPerHour,
}

spec fn minutes_to_deliver(pounds: Int, tons_per_hour: TonsPerHour) -> Int {
  opaque
  (pounds * 60).ceil_div(tons_per_hour * 2000)
}

// The time when `count` of this pass's panels are down. It's rounded up once, from the whole day's
// weight, so that splitting a pass doesn't shift anything by a minute.
pub fn Run.time_after(self, count: Int) -> Int {
  claim result
    == @base + minutes_to_deliver(@pounds_before + count * @pass.panel_pounds(), @delivery)

  pounds = @pounds_before + count * @pass.panel_pounds()
  @base + (pounds * 60).ceil_div(@delivery * pounds_per_ton)
}

pub fn Run.start(self) -> Int { @time_after(0) }
pub fn Run.end(self) -> Int { @time_after(@pass.panel_count()) }
pub fn Run.opens(self) -> Int { @end() + @cooling_minutes }

pub fn Run.panels_entered(self, minute: Int) -> Int {
  var count = 0
  while count < @pass.panel_count() and @time_after(count) <= minute { count += 1 }
  count
}

// A panel is closed from when the paver enters it until all of it has cooled.
pub fn Run.hot_span(self, count: Int) -> Span {
  // Nobody is let onto mix that was laid less than the cooling time ago.
  claim result.minutes() >= @cooling_minutes

  Span { from: @time_after(count), to: @time_after(count + 1) + @cooling_minutes }
}

spec fn follows(done: Run, next: Run) -> Bool {
  next.start() == done.end() + next.move_minutes + next.pass.wait
}

// When `count` panels of the pass at `at` are down. That's the day's start, plus every move and
// wait so far, plus the time that the plant takes to deliver all the mix so far.
spec fn laid_by(plan: Plan, runs: [Run], at: Int, count: Int) -> Int {
  require 0 <= at < runs.size

  idle = runs[..at + 1].sum(run => run.move_minutes + run.pass.wait)
  pounds = runs[..at].sum(run => run.pass.pounds()) + count * runs[at].pass.panel_pounds()
  plan.start + idle + minutes_to_deliver(pounds, plan.delivery)
}

// The plan gives minutes for each inch, and a thickness is in quarters.
spec fn minutes_to_cool(plan: Plan, pass: Pass) -> Int {
  (plan.cooling * pass.thickness).ceil_div(4)
}

// Whether the runs go by the plan's start, delivery rate and cooling rule.
pub spec fn is_timed_by(plan: Plan, runs: [Run]) -> Bool {
  every at, run in runs {
    run.base == plan.start + runs[..at + 1].sum(it => it.move_minutes + it.pass.wait)
      and run.pounds_before == runs[..at].sum(it => it.pass.pounds())
      and run.delivery == plan.delivery
      and run.cooling_minutes == minutes_to_cool(plan, run.pass)
  }
}

// Whether `closed` lasts from when the paver enters this panel until all of it has cooled, and is
// none if no pass paves it.
pub spec fn is_closure_of(closed: Span?, panel: Panel, plan: Plan, runs: [Run]) -> Bool {
  span = closed else return every run in runs { not run.pass.covers(panel) }
  any at, run in runs {
    run.pass.covers(panel)
      and span.from == laid_by(plan, runs, at, run.pass.count_before(panel))
      and span.to
        == laid_by(plan, runs, at, run.pass.count_before(panel) + 1)
          + minutes_to_cool(plan, run.pass)
  }
}

pub fn time_passes(plan: Plan) -> List<Run> {
  claim result.map(run => run.pass) == plan.sequence.passes
  claim is_timed_by(plan, result)

  // The paver begins the day at its first pass, and moves from each one to the next.
  claim if result.first() is some(first) { first.start() == plan.start + first.pass.wait }
  claim every i in 1..result.size {
    result[i].move_minutes == minutes_to_move(result[i - 1].pass, result[i].pass)
  }

  // The paver is never on two passes at once.
  claim every i in 1..result.size { follows(result[i - 1], result[i]) }

  // It never lays mix that the plant hasn't had time to deliver.
  claim every i in 0..result.size {
    result[i].end()
      >= plan.start + minutes_to_deliver(
        plan.sequence.passes[..i + 1].sum(pass => pass.pounds()),
        plan.delivery,
      )
  }

  passes = plan.sequence.passes
  var runs = List<Run>(), base: Int = plan.start, pounds_before = 0
  for at, pass in passes {
    invariant base >= plan.start and pounds_before == passes[..at].sum(laid => laid.pounds())
    invariant if at > 0 { runs[at - 1].base == base and runs[0].move_minutes == 0 }
    invariant base == plan.start + runs.sum(run => run.move_minutes + run.pass.wait)
    invariant pounds_before == runs.sum(run => run.pass.pounds())
    invariant is_timed_by(plan, runs)
    invariant every i in 0..at {
      runs[i].base >= plan.start
        and runs[i].delivery == plan.delivery
        and runs[i].pounds_before + runs[i].pass.pounds()
          == passes[..i + 1].sum(laid => laid.pounds())
    }

    move_minutes = if at == 0 { 0 } else { minutes_to_move(passes[at - 1], pass) }
    cooling_minutes = (plan.cooling * pass.thickness).ceil_div(4)
    base += move_minutes + pass.wait
    runs.push(Run {
      pass,
      move_minutes,
      cooling_minutes,
      base,
      pounds_before,
      delivery: plan.delivery,
    })

    pounds_before += pass.pounds()
  }

  runs
}

// Unless it's carrying straight on, the paver goes by the shortest way along the streets, and is
// set up again.
fn minutes_to_move(done: Pass, next: Pass) -> Size {
  claim if next.from == done.to and next.lane == done.lane { result == 0 } else { result >= 4 }

  if done.lane == next.lane and done.to == next.from { return 0 }
  here = place_of(done.panel_after(done.panel_count() - 1))
  search = routes.search(Network { ..network, starts: [here] }, List.filled(panels.size, true))
  steps = search.way_back(place_of(next.panel_after(0))).size - 1
  setup_minutes + (steps * panel_feet).ceil_div(travel_feet_per_minute)
}

// When this panel is closed, or none if it isn't paved today.
pub fn closure(runs: [Run], panel: Panel) -> Span? {
  claim (result is none) == every run in runs { not run.pass.covers(panel) }
  claim every plan: Plan {
    if is_timed_by(plan, runs) { is_closure_of(result, panel, plan, runs) }
  }

  run = try runs.first_where(run => run.pass.covers(panel))
  run.hot_span(run.pass.count_before(panel))
}

// A milled surface is rough, but cars can use it.
pub type Surface = untouched | milled | hot | open

pub fn surface(closed: Span?, minute: Int) -> Surface {
  span = closed else return :untouched
  if minute < span.from { :milled } else if minute < span.to { :hot } else { :open }
}
