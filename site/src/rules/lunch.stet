// When the crew stops for lunch. Stopping in mid-pass leaves a cold joint, so it's between passes.
import ./pass { Pass }
import ./plan { Plan }
import ./run { Run }
import ./span { Span }

pub const lunch_minutes = 30

// The lunch that's taken after these runs and before the next pass, if that's where it falls.
pub fn lunch_before(next: Pass, plan: Plan, earlier: [Run]) -> Span? {
  due = plan.start + (try plan.lunch_after) * 60
  done = try earlier.last()
  if done.end() < due or earlier.any(run => run.lunch is not none) { return none }

  // Splitting a pass must change no times, so the cut is no place for lunch.
  if next.is_rest_of(done.pass) { return none }
  Span { from: done.end(), to: done.end() + lunch_minutes }
}
