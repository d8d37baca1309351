// When the rules give the crew its lunch. lunch_on_page.tests reads that from the page.
import ./day { Day }
import ./example { example_plan }
import ./helpers { at, heron_then_wren, pass_on, plan_of }

fn half_hour_from(hour: Int, minute: Int) -> Span {
  Span { from: at(hour, minute), to: at(hour, minute + 30) }
}

// Its first pass's mix takes 19.8 minutes, so it's the list's rounded time that counts.
test "a pass that ends on the minute that lunch is due is followed by it, and an earlier one isn't" {
  expect Day(heron_then_wren(160)).runs.map(run => run.lunch) == [none, half_hour_from(10, 0)]
  expect Day(heron_then_wren(159)).lunch() is none
}

test "lunch never comes first, however long the first pass's wait" {
  expect Day(heron_then_wren(240)).runs.map(run => run.lunch) == [none, half_hour_from(11, 20)]
}

test "a day that runs past midnight still has just one lunch" {
  runs = Day(Plan { ..example_plan(), lunch_after: 3, delivery: 50, start: at(20, 0) }).runs
  expect runs.filter_map(run => run.lunch) == [half_hour_from(23, 36)]
}

// Pass 6 runs from 10:48 to 12:18, and lunch is due at noon.
test "splitting the pass that's under way when lunch is due moves neither lunch nor any panel" {
  plan = Plan { ..example_plan(), lunch_after: 5 }
  var split = copy plan
  split.sequence.split(5, each(1, 36, 37, 45))
  expect Day(split).lunch() == half_hour_from(12, 18) and Day(split).closures == Day(plan).closures
}

test "lunch comes before a pass that carries straight on, if no split could have made it" {
  (first, rest) =
    (Pass { ..pass_on(:alder, :left, 0, 10), wait: 168 }, pass_on(:alder, :left, 10, 20))
  expect Day(Plan { ..plan_of([first, rest]), lunch_after: 3 }).lunch() is none
  next = each(Pass { ..rest, wait: 1 }, Pass { ..rest, width: 11 }, Pass { ..rest, thickness: 9 })
  run = Day(Plan { ..plan_of([first, next]), lunch_after: 3 }).runs[1]
  expect run.lunch == half_hour_from(10, 0) and run.move is none
  expect run.start() == at(10, 30) + next.wait
}
