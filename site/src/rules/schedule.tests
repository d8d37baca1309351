import ./helpers { Sketch, Stroke, at, drawn_plan, pass_on, plan_of }
import ./run { closure }
import ./streets { Panel }

// This is 36 tons, which takes 12 minutes at 180 tons an hour, and then 80 to cool.
const ten_panels = pass_on(:alder, :left, 0, 10)

fn times(plan: Plan) -> List<(Int, Int, Int)> {
  time_passes(plan).map(run => (run.start(), run.end(), run.opens()))
}

test "a pass is timed from its width, its thickness and the delivery rate" {
  expect times(plan_of([ten_panels])) == [(at(7, 0), at(7, 12), at(8, 32))]
  expect times(plan_of([Pass { ..ten_panels, width: 14 }])) == [(at(7, 0), at(7, 14), at(8, 34))]
  expect times(plan_of([Pass { ..ten_panels, thickness: 12 }]))
    == [(at(7, 0), at(7, 18), at(9, 18))]
  expect times(Plan { ..plan_of([ten_panels]), delivery: 72, cooling: 10 })
    == [(at(7, 0), at(7, 30), at(7, 50))]
}

test "the move to the next pass depends on which end it starts from" {
  // The near end is 25 feet away, and the far one 250.
  expect times(plan_of([ten_panels, pass_on(:alder, :right, 10, 0)]))[1].0 == at(7, 17)
  expect times(plan_of([ten_panels, pass_on(:alder, :right, 0, 10)]))[1].0 == at(7, 18)
  expect times(plan_of([ten_panels, pass_on(:alder, :left, 10, 20)]))[1].0 == at(7, 12)
}

test "a wait delays its pass and all that follow" {
  plan = plan_of([Pass { ..ten_panels, wait: 30 }, pass_on(:alder, :left, 10, 20)])
  expect times(plan).map(time => time.0) == [at(7, 30), at(7, 42)]
}

test "panels close and open in the direction of travel" {
  first = Panel(:alder, :left, 0)
  expect closure(time_passes(plan_of([ten_panels])), first)
    == Span { from: at(7, 0), to: at(8, 22) }
  expect closure(time_passes(plan_of([ten_panels.reversed()])), first)
    == Span { from: at(7, 11), to: at(8, 32) }
}

test "splitting a pass changes no panel's times" (strokes: List<Stroke>, which: u8, offset: u8) {
  var plan = drawn_plan(strokes)
  before = time_passes(plan)
  if before.is_empty() { return }
  pass = before[which % before.size].pass
  plan.sequence.split(which % before.size, pass.low() + offset % pass.panel_count())
  after = time_passes(plan)
  expect panels.all(panel => closure(after, panel) == closure(before, panel))
}

test "a panel is milled, then hot, then open" {
  surfaces = [9, 10, 19, 20].map(minute => surface(Span { from: 10, to: 20 }, minute))
  expect surfaces == [:milled, :hot, :hot, :open]
  expect surface(none, 10) == :untouched
}

// Spreads out from one panel, a step at a time, until it meets the other.
fn steps_between(from: Panel, to: Panel) -> Int {
  var near = Set.of([place_of(from)]), steps = 0
  while not near.has(place_of(to)) {
    for next in near.keys().flat_map(place => network.links[place]) { near.add(next) }
    steps += 1
  }

  steps
}

// Drives the paver a panel at a time, by the rules in README.md. A tick is so short that the plant
// takes a whole number of them, three, to deliver a pound.
fn closures_by_hand(plan: Plan) -> Map<Panel, Span> {
  ticks_a_minute = plan.delivery * 100
  var closed = Map<Panel, Span>(), ticks = plan.start * ticks_a_minute
  var last: Panel? = none, stopped_at = 0
  for pass in plan.sequence.passes {
    step = if pass.to > pass.from { 1 } else { -1 }
    var station: Int = pass.from
    ticks += pass.wait * ticks_a_minute
    while station != pass.to {
      panel = Panel { lane: pass.lane, station: min(station, station + step) }
      if last is some(left) and (left.lane != pass.lane or stopped_at != station) {
        ticks += (4 + (steps_between(left, panel) * 25).ceil_div(200)) * ticks_a_minute
      }

      entered = ticks.ceil_div(ticks_a_minute)
      ticks += 3 * (25 * pass.width * pass.thickness * 144 / 48)
      cooled = ticks.ceil_div(ticks_a_minute) + (pass.thickness * plan.cooling).ceil_div(4)
      closed[panel] = Span { from: entered, to: cooled }
      station += step
      (last, stopped_at) = (panel, station)
    }
  }

  closed
}

test "every panel's times match a paver that's driven by hand" (sketch: Sketch) {
  plan = sketch.plan()
  (runs, expected) = (time_passes(plan), closures_by_hand(plan))
  for panel in panels { expect closure(runs, panel) == expected.get(panel) }
}
