// When and where the rules hold the crew. holds_on_page.tests reads the same days from the page.
import ./day { Day }
import ./example { example_plan }
import ./helpers {
  Sketch, at, busy_plan, busy_plan_with_lunch, detour, down_and_back, plan_of, trucks_shut_out,
  walled_off_court,
}
import ./plan { Plan }
import ./streets { Street }

fn described(hold: Hold) -> (Cause, Street, Int, Span) {
  (hold.cause, hold.pass.lane.street, hold.station(), hold.span)
}

fn holds_in(plan: Plan) -> List<(Cause, Street, Int, Span)> { Day(plan).holds().map(described) }

test "trucks hold the paver in mid-pass, while what it has laid goes on cooling" {
  plan = plan_of(down_and_back)
  expect holds_in(plan) == [(:trucks, :heron, 1, Span { from: at(7, 26), to: at(8, 40) })]
  run = Day(plan).runs[1]
  expect (run.start(), run.end(), run.opens()) == (at(7, 25), at(8, 59), at(10, 19))
  expect run.slabs[0].opens == at(8, 46)
}

test "a paver with no way is held where it stands, and leaves by the first route that opens" {
  plan = plan_of(walled_off_court)
  expect holds_in(plan) == [(:paver, :depot, 18, Span { from: at(7, 22), to: at(8, 29) })]
  expect Day(plan).runs[1].move?.feet() == 575
}

test "the paver can get in where its trucks can't" {
  expect holds_in(plan_of(trucks_shut_out))
    == [(:trucks, :wren, 0, Span { from: at(7, 15), to: at(8, 29) })]
}

test "a detour is no hold, and the example has just one" {
  expect holds_in(plan_of(detour)) == []
  expect holds_in(example_plan())
    == [(:paver, :mill, 46, Span { from: at(12, 18), to: at(12, 24) })]
}

test "splitting a pass changes no hold" (sketch: Sketch, which: u8, offset: u8) {
  set_time_limit(120s)
  var plan = sketch.plan()
  (passes, before) = (copy plan.sequence.passes, holds_in(plan))
  if passes.is_empty() { return }
  pass = passes[which % passes.size]
  plan.sequence.split(which % passes.size, pass.low() + offset % pass.panel_count())
  expect holds_in(plan) == before
}

test "a busy day that's split at every station keeps its holds, its lunch and its panels' times" {
  set_time_limit(120s)
  seed = u64(each(0..30))
  plan = if each(false, true) { busy_plan_with_lunch(seed) } else { busy_plan(seed) }
  var pieces = copy plan, at = 0
  while at < pieces.sequence.passes.size {
    pass = copy pieces.sequence.passes[at]
    pieces.sequence.split(at, if pass.from < pass.to { pass.from + 1 } else { pass.from - 1 })
    at += 1
  }

  expect pieces.sequence.passes.all(pass => pass.panel_count() == 1)
  expect holds_in(pieces) == holds_in(plan) and Day(pieces).closures == Day(plan).closures
  expect Day(pieces).lunch() == Day(plan).lunch()
}
