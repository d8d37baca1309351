// What must never happen to the crew. The schedule only looks at what's been laid so far, so these
// judge its answer by the whole day's closures, which are what the map draws. Nothing here runs.
import ./access { open_places }
import ./day { Day }
import ./hold { is_paver_held }
import ./lunch { is_lunch_chance }
import ./network { network, panels, place_of }
import ./pass { Pass }
import ./plan { Plan, TonsPerHour }
import ./routes { Network, is_joined }
import ./run { Run, Slab, closure }
import ./schedule_spec {
  closures_of, closures_with, follows, is_paced, leaving, minutes_to_deliver,
}
import ./span { Span }

spec fn is_timed_by(plan: Plan, runs: [Run]) -> Bool {
  every at, run in runs { follows(plan, runs[..at], run) }
}

// Each proof about a day takes this as given, and `covers_every_day` shows that it always holds.
spec fn is_day_of(plan: Plan, day: Day) -> Bool {
  day.runs.map(run => run.pass) == plan.sequence.passes and is_timed_by(plan, day.runs)
}

pub proof fn covers_every_day(plan: Plan) {
  claim if Day(plan) returns day { is_day_of(plan, day) }
}

spec fn is_hot(closed: Span?, minute: Int) -> Bool { closed is some(span) and span.has(minute) }

// Whether the run's wait, its move and its panels come one after another.
spec fn is_forward(run: Run) -> Bool {
  arrives = run.move?.span.to else run.wait.to
  run.wait.from <= run.wait.to
    and (if run.move is some(move) { run.wait.to <= move.span.from < move.span.to })
    and every later, slab in run.slabs {
      arrives <= slab.entered <= slab.laid
        and every earlier in 0..later { run.slabs[earlier].laid <= slab.entered }
    }
}

// At no minute of a move is any of its route hot, but for the panel that the paver steps off.
pub proof fn paver_keeps_off_hot_asphalt(plan: Plan, day: Day, at: Int, minute: Int) {
  require is_day_of(plan, day) and 0 <= at < day.runs.size
  claim if day.runs[at].move is some(move) and move.span.has(minute) {
    every place in move.route {
      place == place_of(move.after.last_panel()) or not is_hot(day.closures[place], minute)
    }
  }

  if day.runs[at].move is some(move) and move.span.has(minute) {
    goes_forward(plan, day.runs[..at], day.runs[at])
    map_shows_what_is_laid(plan, day, at, 0, minute)
    prove every i in 0..at { day.runs[i].end() <= day.runs[at].wait.from } by {
      comes_first(plan, day.runs, i, at)
    }

    prove every i in 0..at { is_forward(day.runs[i]) }

    prove every closed in closures_of(day.runs[..at]) {
      if closed is some(span) { span.from <= move.span.from }
    }

    // What was open as the paver left stays open, since nothing is laid until it arrives.
    (here, laid) = (place_of(move.after.last_panel()), closures_of(day.runs[..at]))
    prove closures_with(laid, day.runs[at].pass, day.runs[at].slabs[..0]) == laid

    prove every place in move.route {
      open_places(leaving(laid, here), move.span.from).get(place) == true
    }

    prove every place in move.route {
      0 <= place < panels.size and (place == here or not is_hot(laid[place], move.span.from))
    }
  }
}

// At every minute that the paver is held before a move, the map has no open route for it.
pub proof fn paver_is_held_only_with_no_way(plan: Plan, day: Day, at: Int, minute: Int) {
  require is_day_of(plan, day) and 0 <= at < day.runs.size
  claim if day.runs[at].move is some(move) and is_paver_held(day.runs[at], minute) {
    here = place_of(move.after.last_panel())
    not is_joined(
      Network { ..network, starts: [here] },
      open_places(leaving(day.closures, here), minute),
      place_of(day.runs[at].pass.panel_after(0)),
    )
  }

  if day.runs[at].move is some(move) and is_paver_held(day.runs[at], minute) {
    here = place_of(move.after.last_panel())
    goes_forward(plan, day.runs[..at], day.runs[at])
    map_shows_what_is_laid(plan, day, at, 0, minute)
    prove open_places(leaving(day.closures, here), minute)
      == open_places(leaving(closures_of(day.runs[..at]), here), minute)
  }
}

// At every minute that it's held for trucks, the map has no open route to the panel ahead.
pub proof fn trucks_hold_only_with_no_way(plan: Plan, day: Day, at: Int, count: Int, minute: Int) {
  require is_day_of(plan, day) and 0 <= at < day.runs.size and 0 <= count < day.runs[at].slabs.size
  require day.runs[at].slabs[count].ready <= minute < day.runs[at].slabs[count].entered
  claim not is_joined(
    network,
    open_places(day.closures, minute),
    place_of(day.runs[at].pass.panel_after(count)),
  )

  run = day.runs[at]
  map_shows_what_is_laid(plan, day, at, count, minute)
  prove open_places(day.closures, minute)
    == open_places(closures_with(closures_of(day.runs[..at]), run.pass, run.slabs[..count]), minute)
}

// The crew takes one lunch at most, only if one is set, and never before it's due.
pub proof fn lunch_is_never_early_or_repeated(plan: Plan, day: Day, at: Int) {
  require is_day_of(plan, day) and 0 <= at < day.runs.size
  claim if day.runs[at].lunch is some(lunch) {
    plan.lunch_after is some(hours) and lunch.from >= plan.start + hours * 60
  }

  claim if day.runs[at].lunch is not none {
    every i in 0..at { day.runs[i].lunch is none }
  }
}

// Each pass is either finished before lunch, or isn't begun until after it, and nor is its wait.
pub proof fn lunch_interrupts_no_pass(plan: Plan, day: Day, at: Int, other: Int) {
  require is_day_of(plan, day) and 0 <= at < day.runs.size and 0 <= other < day.runs.size
  claim if day.runs[at].lunch is some(lunch) {
    day.runs[other].end() <= lunch.from
      or lunch.to <= day.runs[other].wait.from <= day.runs[other].start()
  }

  goes_forward(plan, day.runs[..other], day.runs[other])
  if other < at - 1 {
    comes_first(plan, day.runs, other, at - 1)
    goes_forward(plan, day.runs[..at - 1], day.runs[at - 1])
  } else if other > at {
    comes_first(plan, day.runs, at, other)
    goes_forward(plan, day.runs[..at], day.runs[at])
  }
}

// Once lunch is due, the crew begins no new pass without having eaten.
pub proof fn lunch_is_never_put_off(plan: Plan, day: Day, at: Int) {
  require is_day_of(plan, day) and 0 < at < day.runs.size
  claim if is_lunch_chance(plan, day.runs[at - 1], day.runs[at].pass) {
    any i in 0..=at { day.runs[i].lunch is not none }
  }
}

// Until the paver enters a panel, nothing that's laid from there on is hot.
proof fn map_shows_what_is_laid(plan: Plan, day: Day, at: Int, count: Int, minute: Int) {
  require is_day_of(plan, day) and 0 <= at < day.runs.size and 0 <= count < day.runs[at].slabs.size
  require minute < day.runs[at].slabs[count].entered
  claim every place, closed in closures_with(
    closures_of(day.runs[..at]),
    day.runs[at].pass,
    day.runs[at].slabs[..count],
  ) {
    is_hot(closed, minute) == is_hot(day.closures[place], minute)
  }

  runs = day.runs
  prove every i in at..runs.size { is_forward(runs[i]) } by {
    goes_forward(plan, runs[..i], runs[i])
  }

  prove every i in at + 1..runs.size { runs[at].end() <= runs[i].wait.from } by {
    comes_first(plan, runs, at, i)
  }

  prove every i in at + 1..runs.size {
    every slab in runs[i].slabs { minute < slab.entered }
  }

  prove every i in 0..runs.size { runs[i].pass == plan.sequence.passes[i] }
  prove every i in 0..at { not runs[i].pass.overlaps(runs[at].pass) }
}

proof fn goes_forward(plan: Plan, earlier: [Run], run: Run) {
  require follows(plan, earlier, run)
  claim is_forward(run)

  prove every count, slab in run.slabs { slab.entered <= slab.laid } by {
    closes_long_enough(plan, run.pass, run.pounds_before, count, slab)
  }
}

proof fn comes_first(plan: Plan, runs: [Run], earlier: Int, later: Int) {
  require is_timed_by(plan, runs) and 0 <= earlier < later < runs.size
  claim runs[earlier].end() <= runs[later].wait.from

  if earlier < later - 1 {
    comes_first(plan, runs, earlier, later - 1)
    goes_forward(plan, runs[..later - 1], runs[later - 1])
  }
}

// Nobody is let onto mix that was laid less than the cooling time ago.
pub proof fn closes_long_enough(
  plan: Plan,
  pass: Pass,
  pounds_before: Int,
  count: Int,
  slab: Slab,
) {
  require is_paced(plan, pass, pounds_before, count, slab)
  claim slab.entered <= slab.laid and (slab.opens - slab.laid) * 4 >= plan.cooling * pass.thickness

  // The day's mix only grows, so no panel is laid before it's entered.
  more_takes_longer(
    pounds_before + count * pass.panel_pounds(),
    pounds_before + (count + 1) * pass.panel_pounds(),
    plan.delivery,
  )
}

proof fn more_takes_longer(less: Int, more: Int, tons_per_hour: TonsPerHour) {
  require less <= more
  claim minutes_to_deliver(less, tons_per_hour) <= minutes_to_deliver(more, tons_per_hour)
}
