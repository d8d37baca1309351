import ./example { example_plan }
import ./helpers { at, pass_on, plan_of }
import ./protection { protections }

test "the example breaks both protections, and reordering alone mends them" {
  example = example_plan()
  expect protections(example).count(it => not it.breaches(Day(example)).is_empty()) == 2

  var improver = Improver(example, each(1, 2, 3))
  for _ in 0..100 {
    if improver.best_score.breach_minutes > 0 { improver.try_another() }
  }

  expect score(improver.best, Day(improver.best)).breach_minutes == 0
}

// The fire station is cut off from 7:08 until 8:22, and its back drive opens at 8:29.
test "a score counts the protected minutes and everyone's minutes, and when the day ends" {
  plan = plan_of([pass_on(:mill, :left, 19, 20), pass_on(:depot, :left, 14, 15)])
  expected = Score { breach_minutes: 74, cut_off_minutes: 74, all_open: at(8, 29) }
  expect score(plan, Day(plan)) == expected
  expect score(Plan { ..plan, protects_fire_station: false }, Day(plan))
    == Score { ..expected, breach_minutes: 0 }
}
