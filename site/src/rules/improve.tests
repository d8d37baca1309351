import ./example { example_plan }
import ./helpers {
  apron, at, back_drive, down_and_back, pass_on, plan_of, short_day, wait_then_court,
}
import ./pass { Pass }
import ./protection { all_day_for_fire, protections }

test "the example breaks both protections and has a hold, and reordering alone mends them" {
  example = example_plan()
  expect protections(example).count(it => not it.breaches(Day(example)).is_empty()) == 2

  var improver = Improver(example, each(1, 2, 3))
  for _ in 0..100 {
    best = improver.best_score
    if best.breach_minutes > 0 or best.held_minutes > 0 { improver.try_another() }
  }

  expect score(improver.best, Day(improver.best)).breach_minutes == 0
  expect Day(improver.best).holds() == []
}

// The fire station is cut off from 7:08 until 8:22, and its back drive opens at 8:29.
test "a score counts the protected minutes and everyone's minutes, and when the day ends" {
  plan = plan_of([apron, back_drive])
  expected = Score { breach_minutes: 74, held_minutes: 0, cut_off_minutes: 74, all_open: at(8, 29) }
  expect score(plan, Day(plan)) == expected
  expect score(Plan { ..plan, protects_fire_station: false }, Day(plan))
    == Score { ..expected, breach_minutes: 0 }
}

test "a score counts the minutes held, and the search ends a hold" {
  var improver = Improver(plan_of(down_and_back), each(1, 2, 3))
  expect improver.best_score.held_minutes == 74
  for _ in 0..30 { improver.try_another() }
  expect Day(improver.best).holds() == []
}

// The school's lane is paved between the fire station's two driveways, and gives the first one time
// to cool. Mill Road could take its place, but is quicker.
fn school_between_driveways() -> Plan {
  passes = [
    apron,
    Pass { ..pass_on(:schoolhouse, :left, 0, 46), thickness: 10 },
    back_drive,
    pass_on(:mill, :right, 0, 46),
  ]

  Plan { ..plan_of(passes), start: at(12, 45) }
}

// Another order frees the school's 41 minutes, by cutting the fire station off for 5.
test "the search doesn't cut off the fire station to free the school" {
  plan = school_between_driveways()
  var improver = Improver(plan, 1)
  expect all_day_for_fire.breaches(Day(plan)) == [] and improver.best_score.breach_minutes == 41
  for _ in 0..100 { improver.try_another() }
  expect all_day_for_fire.breaches(Day(improver.best)) == []
}

// Another order saves the school 22 minutes, and costs the fire station 7.
test "nor does it keep a fire station that's already cut off waiting longer" {
  plan = Plan { ..school_between_driveways(), cooling: 42 }
  expect all_day_for_fire.breaches(Day(plan)).sum(span => span.minutes()) == 1
  var improver = Improver(plan, 1)
  for _ in 0..100 { improver.try_another() }
  expect all_day_for_fire.breaches(Day(improver.best)).sum(span => span.minutes()) <= 1
}

test "every search of the example at 170 tons an hour leaves a lunch, from 1:00 PM on" {
  set_time_limit(180s)
  plan = Plan { ..example_plan(), delivery: 170, lunch_after: 6 }
  expect Day(plan).lunch()?.from == at(13, 0)
  var improver = Improver(plan, each(1, 2, 3))
  for _ in 0..300 { improver.try_another() }
  expect improver.best != plan
  expect Day(improver.best).lunch() is some(lunch) and lunch.from >= at(13, 0)
}

fn day_after_search(plan: Plan) -> Day {
  var improver = Improver(plan, 1)
  for _ in 0..300 { improver.try_another() }
  Day(improver.best)
}

test "lunch may go if all is laid on the minute that it's due, but not a minute later" {
  set_time_limit(120s)
  in_time = day_after_search(short_day(wait: 126))
  expect in_time.lunch() is none and in_time.paving_ends() == at(10, 0)
  expect day_after_search(short_day(wait: 127)).lunch() is not none
}

// With the shorter wait, Depot Street ends at 9:52, before lunch is due.
test "a plan that has no lunch may be given an order that paves past lunchtime without one" {
  set_time_limit(120s)
  plan = wait_then_court(wait: 150)
  expect Day(plan).lunch() is none
  day = day_after_search(plan)
  expect day.holds() == [] and day.lunch() is none and (day.paving_ends() else 0) > at(10, 0)
}

test "protection counts before holds, those before everyone's time, and that before an early finish" {
  middling = Score { breach_minutes: 5, held_minutes: 50, cut_off_minutes: 500, all_open: 900 }
  expect Score { breach_minutes: 4, held_minutes: 99, cut_off_minutes: 999, all_open: 999 }
    < middling
  expect Score { ..middling, held_minutes: 49, cut_off_minutes: 999, all_open: 999 } < middling
  expect Score { ..middling, cut_off_minutes: 499, all_open: 999 } < middling
  expect Score { ..middling, all_open: 899 } < middling
}
