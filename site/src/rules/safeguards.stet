// What a new order may not give up, however much better it would rank. Each safeguard is measured
// against the plan that the search began with.
import ./addresses { fire_station, index_of }
import ./day { Day }
import ./lunch { lunch_due }
import ./plan { Plan }
import ./protection { Protection, protections }

// `before` is the plan's own day, and `after` is the day of the new order.
pub spec fn gives_up_nothing(plan: Plan, before: Day, after: Day) -> Bool {
  // A protected place that stayed open is never cut off, even to free the other one for longer.
  keeps_places = every protected in protections(plan) {
    if protected.is_kept(before) { protected.is_kept(after) }
  }

  // Whoever else would gain, a protected fire station is never cut off for longer than it was.
  spares_fire_station = if plan.protects_fire_station {
    fire_station_minutes(after) <= fire_station_minutes(before)
  }

  // A crew that had a lunch still has one, or else has ended every pass by the time that it's due.
  feeds_crew = if before.lunch() is not none and after.lunch() is none {
    plan.lunch_after is some(hours)
      and every run in after.runs { run.end() <= plan.start + hours * 60 }
  }

  keeps_places and spares_fire_station and feeds_crew
}

// What those rules need of the first plan's day, which is worked out once for a whole search.
pub type Safeguards {
  kept_open: List<Protection>,
  fire_station_limit: Int?,
  had_lunch: Bool,
  lunch_due: Int?,
}

pub fn Safeguards.new(plan: Plan, day: Day) -> Safeguards {
  claim every after: Day { result.allow(after) == gives_up_nothing(plan, day, after) }

  Safeguards {
    kept_open: protections(plan).filter(protected => protected.is_kept(day)),
    fire_station_limit: if plan.protects_fire_station { fire_station_minutes(day) } else { none },
    had_lunch: day.lunch() is not none,
    lunch_due: lunch_due(plan),
  }
}

pub fn Safeguards.allow(self, day: Day) -> Bool {
  @kept_open.all(protected => protected.is_kept(day))
    and not (@fire_station_limit is some(limit) and fire_station_minutes(day) > limit)
    and (not @is_lunch_dropped(day) or @is_laid_by_lunchtime(day))
}

pub fn Safeguards.is_lunch_dropped(self, day: Day) -> Bool { @had_lunch and day.lunch() is none }

fn Safeguards.is_laid_by_lunchtime(self, day: Day) -> Bool {
  @lunch_due is some(due) and day.runs.all(run => run.end() <= due)
}

fn fire_station_minutes(day: Day) -> Int { day.outages[index_of(fire_station)].minutes() }
