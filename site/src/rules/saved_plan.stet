// A plan as the browser keeps it. It has to admit all that any version of the page has saved, so
// it's apart from Plan, whose rules can then be stricter.
import json { Json }
import ./pass { Pass }
import ./plan { DismissalMinutes, LunchHours, MinutesPerInch, Plan, TimeOfDay, TonsPerHour }
import ./sequence { Sequence, are_apart }

type SavedSequence { passes: List<Pass> }
  claim are_apart(@passes)

pub SavedSequence is Json

pub type SavedPlan {
  sequence: SavedSequence = SavedSequence { passes: [] },
  start: TimeOfDay = 7 * 60,
  lunch_after: LunchHours? = none,
  delivery: TonsPerHour = 180,
  cooling: MinutesPerInch = 40,
  protects_fire_station: Bool = true,
  protects_school: Bool = true,
  dismissal: TimeOfDay = 14 * 60 + 30,
  dismissal_minutes: DismissalMinutes = 45,
}

pub SavedPlan is Json

pub fn SavedPlan.new(plan: Plan) -> SavedPlan {
  claim result.open() == plan

  SavedPlan {
    sequence: SavedSequence { passes: plan.sequence.passes },
    start: plan.start,
    lunch_after: plan.lunch_after,
    delivery: plan.delivery,
    cooling: plan.cooling,
    protects_fire_station: plan.protects_fire_station,
    protects_school: plan.protects_school,
    dismissal: plan.dismissal,
    dismissal_minutes: plan.dismissal_minutes,
  }
}

// A mat that's too wide for its street is narrowed, and all else is kept.
pub fn SavedPlan.open(self) -> Plan {
  claim result.sequence.passes == @sequence.passes.map(pass => pass.narrowed())
  claim (result.start, result.delivery, result.cooling) == (@start, @delivery, @cooling)
  claim result.lunch_after == @lunch_after
  claim (result.dismissal, result.dismissal_minutes) == (@dismissal, @dismissal_minutes)
  claim result.protects_fire_station == @protects_fire_station
  claim result.protects_school == @protects_school

  Plan {
    sequence: Sequence.narrowing(@sequence.passes),
    start: @start,
    lunch_after: @lunch_after,
    delivery: @delivery,
    cooling: @cooling,
    protects_fire_station: @protects_fire_station,
    protects_school: @protects_school,
    dismissal: @dismissal,
    dismissal_minutes: @dismissal_minutes,
  }
}

// How many passes `open` narrows.
pub fn SavedPlan.narrowed_count(self) -> Int {
  claim result == @sequence.passes.count(pass => pass.narrowed() != pass)

  @sequence.passes.count(pass => not pass.leaves_room())
}
