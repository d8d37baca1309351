import ./helpers {
  Sketch, Stroke, at, busy_plan, busy_plan_with_lunch, drawn_plan, pass_on, plan_of,
}
import ./hold { Cause, holds_of }
import ./run { closure }
import ./streets { Panel }

// This is 36 tons, which takes 12 minutes at 180 tons an hour, and then 80 to cool.
const ten_panels = pass_on(:alder, :left, 0, 10)

fn times(plan: Plan) -> List<(Int, Int, Int)> {
  time_passes(plan).map(run => (run.start(), run.end(), run.opens()))
}

test "a pass is timed from its width, its thickness and the delivery rate" {
  expect times(plan_of([ten_panels])) == [(at(7, 0), at(7, 12), at(8, 32))]
  expect times(plan_of([Pass { ..ten_panels, width: 14 }])) == [(at(7, 0), at(7, 14), at(8, 34))]
  expect times(plan_of([Pass { ..ten_panels, thickness: 12 }]))
    == [(at(7, 0), at(7, 18), at(9, 18))]
  expect times(Plan { ..plan_of([ten_panels]), delivery: 72, cooling: 10 })
    == [(at(7, 0), at(7, 30), at(7, 50))]
}

test "the move to the next pass depends on which end it starts from" {
  // The near end is 25 feet away, and the far one 250.
  expect times(plan_of([ten_panels, pass_on(:alder, :right, 10, 0)]))[1].0 == at(7, 17)
  expect times(plan_of([ten_panels, pass_on(:alder, :right, 0, 10)]))[1].0 == at(7, 18)
  expect times(plan_of([ten_panels, pass_on(:alder, :left, 10, 20)]))[1].0 == at(7, 12)
}

test "a wait delays its pass and all that follow" {
  plan = plan_of([Pass { ..ten_panels, wait: 30 }, pass_on(:alder, :left, 10, 20)])
  expect times(plan).map(time => time.0) == [at(7, 30), at(7, 42)]
}

test "panels close and open in the direction of travel" {
  first = Panel(:alder, :left, 0)
  expect closure(time_passes(plan_of([ten_panels])), first)
    == Span { from: at(7, 0), to: at(8, 22) }
  expect closure(time_passes(plan_of([ten_panels.reversed()])), first)
    == Span { from: at(7, 11), to: at(8, 32) }
}

test "splitting a pass changes no panel's times" (strokes: List<Stroke>, which: u8, offset: u8) {
  var plan = drawn_plan(strokes)
  before = time_passes(plan)
  if before.is_empty() { return }
  pass = before[which % before.size].pass
  plan.sequence.split(which % before.size, pass.low() + offset % pass.panel_count())
  after = time_passes(plan)
  expect panels.all(panel => closure(after, panel) == closure(before, panel))
}

// Spreads out from some places, a step at a time and onto nothing hot, until it meets the goal.
fn steps_to(goal: Panel, starts: [Int], is_hot: fn(Int) -> Bool) -> Int? {
  var seen = Set.of(starts), ring: List<Int> = copy starts, steps = 0
  while not ring.any(place => panels[place] == goal) {
    if ring.is_empty() { return none }
    near = Set.of(ring.flat_map(place => network.links[place])).keys()
    ring = near.filter(place => not seen.has(place) and not is_hot(place))
    for place in ring { seen.add(place) }
    steps += 1
  }

  steps
}

// A tick is so short that the plant takes a whole number of them, three, to deliver a pound.
data Crew {
  ticks_a_minute: Int,
  ticks: Int,
  closed: Map<Int, Span> = Map(),
  move_feet: List<Int> = [],
  held: List<(Cause, Int)> = [],
  lunches: List<Span> = [],
}

fn Crew.minute(self) -> Int { @ticks.ceil_div(@ticks_a_minute) }
fn Crew.spend(edit self, minutes: Int) { @ticks += minutes * @ticks_a_minute }

fn Crew.is_hot(self, place: Int) -> Bool {
  @closed.get(place) is some(span) and @minute() < span.to
}

fn Crew.hold(edit self, cause: Cause) {
  @held.push((cause, @minute()))
  @spend(1)
}

fn Crew.eat_if_due(edit self, plan: Plan) {
  hours = plan.lunch_after else return
  if @lunches.is_empty() and @minute() - plan.start >= hours * 60 {
    @lunches.push(Span { from: @minute(), to: @minute() + 30 })
    @spend(30)
  }
}

// Whether one pass could have been split to give these two.
fn are_parts(first: Pass, second: Pass) -> Bool {
  if second.to == first.from or second.lane != first.lane { return false }
  whole = Pass { ..first, to: second.to }
  whole.can_split_at(first.to) and whole.split_at(first.to) == (first, second)
}

fn Crew.move(edit self, from: Panel, to: Panel) {
  loop {
    if steps_to(to, [place_of(from)], place => @is_hot(place)) is some(steps) {
      @move_feet.push(steps * 25)
      return @spend(4 + (steps * 25).ceil_div(200))
    }

    @hold(:paver)
  }
}

fn Crew.await_trucks(edit self, panel: Panel) {
  loop {
    edges = network.starts.filter(place => not @is_hot(place))
    if steps_to(panel, edges, place => @is_hot(place)) is not none { return }
    @hold(:trucks)
  }
}

// Drives the paver a panel at a time, and holds it a minute at a time, by the rules in README.md.
fn drive_by_hand(plan: Plan) -> Crew {
  var crew = Crew { ticks_a_minute: plan.delivery * 100, ticks: plan.start * plan.delivery * 100 }
  var last: Panel? = none, stopped_at = 0
  for i, pass in plan.sequence.passes {
    step = if pass.to > pass.from { 1 } else { -1 }
    var station: Int = pass.from
    if i > 0 and not are_parts(plan.sequence.passes[i - 1], pass) { crew.eat_if_due(plan) }
    crew.spend(pass.wait)
    while station != pass.to {
      panel = Panel { lane: pass.lane, station: min(station, station + step) }
      if last is some(left) and (left.lane != pass.lane or stopped_at != station) {
        crew.move(left, panel)
      }

      crew.await_trucks(panel)
      entered = crew.minute()
      crew.ticks += 3 * (25 * pass.width * pass.thickness * 144 / 48)
      cooled = crew.minute() + (pass.thickness * plan.cooling).ceil_div(4)
      crew.closed[place_of(panel)] = Span { from: entered, to: cooled }
      station += step
      (last, stopped_at) = (panel, station)
    }
  }

  crew
}

fn compare_with_hand(plan: Plan) {
  (runs, crew) = (time_passes(plan), drive_by_hand(plan))
  for place, panel in panels { expect closure(runs, panel) == crew.closed.get(place) }
  expect runs.filter_map(run => run.move?.feet()) == crew.move_feet
  held = runs
    .flat_map(holds_of)
    .flat_map(hold => List.filled_by(hold.span.minutes(), i => (hold.cause, hold.span.from + i)))
  expect held == crew.held
  expect runs.filter_map(run => run.lunch) == crew.lunches
}

test "every panel's times, move, hold and lunch match a paver that's driven by hand" (
  sketch: Sketch,
) {
  set_time_limit(120s)
  compare_with_hand(sketch.plan())
}

test "so do those of a busy day, when much is hot at once" {
  set_time_limit(120s)
  compare_with_hand(busy_plan(u64(each(0..30))))
}

test "so do those of a busy day with lunch" {
  set_time_limit(120s)
  compare_with_hand(busy_plan_with_lunch(u64(each(0..30))))
}
