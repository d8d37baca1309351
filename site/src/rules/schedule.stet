// Times the passes. The paver moves as fast as the plant feeds it, so a wider or thicker mat is
// slower to lay.
import ./network { network, panels, place_of }
import ./pass { Pass }
import ./plan { Plan, TonsPerHour }
import ./routes { Network }
import ./run { Move, Run, Slab }
import ./span { Span }
import ./streets { panel_feet }

pub const pounds_per_ton = 2000
pub const setup_minutes = 4
pub const travel_feet_per_minute = 200

spec fn minutes_to_deliver(pounds: Int, tons_per_hour: TonsPerHour) -> Int {
  opaque
  (pounds * 60).ceil_div(tons_per_hour * 2000)
}

fn delivery_minutes(pounds: Int, tons_per_hour: TonsPerHour) -> Int {
  claim result == minutes_to_deliver(pounds, tons_per_hour)

  (pounds * 60).ceil_div(tons_per_hour * pounds_per_ton)
}

// Whether the pass's next panel, after `count` others, takes as long as the plant needs to deliver
// its mix, and then cools by the plan's rule. That's in minutes for each inch, or four quarters.
spec fn is_paced(plan: Plan, pass: Pass, pounds_before: Int, count: Int, slab: Slab) -> Bool {
  slab.laid - slab.entered
      == minutes_to_deliver(pounds_before + (count + 1) * pass.panel_pounds(), plan.delivery)
        - minutes_to_deliver(pounds_before + count * pass.panel_pounds(), plan.delivery)
    and slab.opens == slab.laid + (plan.cooling * pass.thickness).ceil_div(4)
}

spec fn carries_straight_on(done: Pass, next: Pass) -> Bool {
  next.lane == done.lane and next.from == done.to
}

// Whether the run is timed by the plan's rules, given all the runs before it.
spec fn follows(plan: Plan, earlier: [Run], run: Run) -> Bool {
  arrives = run.move?.span.to else run.wait.to
  run.pounds_before == earlier.sum(it => it.pass.pounds())
    and run.wait.from == (earlier.last()?.end() else plan.start)
    and run.wait.to == run.wait.from + run.pass.wait
    and match (earlier.last(), run.move) {
      (some(done), some(move)) => not carries_straight_on(done.pass, run.pass)
        and move.span.from == run.wait.to
        and move.span.to >= move.span.from + 4
      (some(done), none) => carries_straight_on(done.pass, run.pass)
      (none, move) => move is none
    }
    and every count, slab in run.slabs {
      slab.entered == (if count == 0 { arrives } else { run.slabs[count - 1].laid })
        and is_paced(plan, run.pass, run.pounds_before, count, slab)
    }
}

pub fn time_passes(plan: Plan) -> List<Run> {
  claim result.map(run => run.pass) == plan.sequence.passes
  claim every at, run in result { follows(plan, result[..at], run) }

  // The paver begins the day at its first pass.
  claim if result.first() is some(first) { first.start() == plan.start + first.pass.wait }

  // It never lays mix that the plant hasn't had time to deliver.
  claim every i in 0..result.size {
    result[i].end()
      >= plan.start + minutes_to_deliver(
        plan.sequence.passes[..i + 1].sum(pass => pass.pounds()),
        plan.delivery,
      )
  }

  var runs = List<Run>()
  for pass in plan.sequence.passes { runs.push(time_pass(plan, runs, pass)) }
  runs
}

fn time_pass(plan: Plan, earlier: [Run], pass: Pass) -> Run {
  claim result.pass == pass and follows(plan, earlier, result)

  pounds_before = earlier.sum(run => run.pass.pounds())
  free = earlier.last()?.end() else plan.start
  wait = Span { from: free, to: free + pass.wait }
  move = if earlier.last() is some(done) { find_move(done.pass, pass, wait.to) } else { none }
  slabs = lay(plan, pass, pounds_before, move?.span.to else wait.to)
  Run { pass, pounds_before, wait, move, slabs }
}

// Unless it's carrying straight on, the paver goes by the shortest way along the streets, and is
// set up again.
fn find_move(done: Pass, next: Pass, ready: Int) -> Move? {
  if done.lane == next.lane and done.to == next.from { return none }
  here = place_of(done.panel_after(done.panel_count() - 1))
  search = routes.search(Network { ..network, starts: [here] }, List.filled(panels.size, true))
  route = search.way_back(place_of(next.panel_after(0)))
  minutes = setup_minutes + ((route.size - 1) * panel_feet).ceil_div(travel_feet_per_minute)
  Move { route, span: Span { from: ready, to: ready + minutes } }
}

fn lay(plan: Plan, pass: Pass, pounds_before: Size, arrives: Int) -> List<Slab> {
  cooling_minutes = (plan.cooling * pass.thickness).ceil_div(4)
  var slabs = List<Slab>()
  for count in 0..pass.panel_count() {
    entered = slabs.last()?.laid else arrives

    // It's the whole day's weight that's rounded up to a minute, so a split shifts nothing.
    pounds = pounds_before + count * pass.panel_pounds()
    laid = entered
      + delivery_minutes(pounds + pass.panel_pounds(), plan.delivery)
      - delivery_minutes(pounds, plan.delivery)
    slabs.push(Slab { entered, laid, opens: laid + cooling_minutes })
  }

  slabs
}

// A milled surface is rough, but cars can use it.
pub type Surface = untouched | milled | hot | open

pub fn surface(closed: Span?, minute: Int) -> Surface {
  span = closed else return :untouched
  if minute < span.from { :milled } else if minute < span.to { :hot } else { :open }
}
