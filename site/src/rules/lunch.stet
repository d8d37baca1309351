// When the crew stops for lunch. Stopping in mid-pass leaves a cold joint, so it's between passes.
import ./pass { Pass }
import ./plan { Plan }
import ./run { Run }
import ./span { Span }

pub const lunch_minutes = 30

pub fn lunch_due(plan: Plan) -> Int? { plan.start + (try plan.lunch_after) * 60 }

// Whether lunch is due as this run ends, and the next pass is more than the rest of a split one.
pub spec fn is_lunch_chance(plan: Plan, done: Run, next: Pass) -> Bool {
  plan.lunch_after is some(hours)
    and done.end() - plan.start >= hours * 60
    and (next.lane != done.pass.lane
      or next.from != done.pass.to
      or next.width != done.pass.width
      or next.thickness != done.pass.thickness
      or next.wait > 0)
}

// Whether a crew that hasn't eaten takes its chance, for 30 minutes, and no other crew stops.
pub spec fn is_lunch_before(next: Pass, plan: Plan, earlier: [Run], lunch: Span?) -> Bool {
  done = earlier.last() else return lunch is none
  if is_lunch_chance(plan, done, next) and (every run in earlier { run.lunch is none }) {
    lunch is some(span) and span.from == done.end() and span.to == span.from + 30
  } else {
    lunch is none
  }
}

// The lunch that's taken after these runs and before the next pass, if that's where it falls.
pub fn lunch_before(next: Pass, plan: Plan, earlier: [Run]) -> Span? {
  claim is_lunch_before(next, plan, earlier, result)

  due = try lunch_due(plan)
  done = try earlier.last()
  if done.end() < due or earlier.any(run => run.lunch is not none) { return none }

  // Splitting a pass must change no times, so the cut is no place for lunch.
  if next.is_rest_of(done.pass) { return none }
  Span { from: done.end(), to: done.end() + lunch_minutes }
}
