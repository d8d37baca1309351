import ./example { example_plan }
import ./protection { protections }

test "the example breaks both protections, and reordering alone mends them" {
  example = example_plan()
  expect protections(example).count(it => not it.breaches(Day(example)).is_empty()) == 2

  var improver = Improver(example, each(1, 2, 3))
  for _ in 0..100 {
    if improver.best_score.breach_minutes > 0 { improver.try_another() }
  }

  expect score(improver.best).breach_minutes == 0
}
