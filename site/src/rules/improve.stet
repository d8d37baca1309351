// Looks for a kinder order by trying small changes at random, and keeping each one that helps. It
// only moves and reverses passes. It needn't find the best order there is.
import random
import ./addresses { fire_station, index_of }
import ./day { Day }
import ./lunch { lunch_due }
import ./plan { Plan }
import ./protection { Protection, breaches, protections }
import ./sequence { Sequence }

// Lower is better, and each field only matters when those above it are equal.
pub data Score { breach_minutes: Int, held_minutes: Int, cut_off_minutes: Int, all_open: Int }
pub Score is Ordered

pub fn score(plan: Plan, day: Day) -> Score {
  claim (result.breach_minutes > 0) == not breaches(plan, day).is_empty()

  Score {
    breach_minutes: breaches(plan, day).sum(span => span.minutes()),
    held_minutes: day.held_minutes(),
    cut_off_minutes: day.cut_off_minutes(),
    all_open: day.all_open() else plan.start,
  }
}

fn fire_station_minutes(day: Day) -> Int { day.outages[index_of(fire_station)].minutes() }

fn is_laid_by_lunchtime(plan: Plan, day: Day) -> Bool {
  due = lunch_due(plan) else return false
  day.runs.all(run => run.end() <= due)
}

pub type Improver {
  original: Plan,
  kept: List<Protection>,
  fire_station_limit: Int,
  had_lunch: Bool,
  pub readonly best: Plan,
  pub readonly best_score: Score,
  dice: random.Rng,
}
  // Only the order and the directions differ from the plan that the search began with.
  claim @best == Plan { ..@original, sequence: @best.sequence }
  claim @best.sequence.is_reordering_of(@original.sequence)
  claim @best.sequence.weight() == @original.sequence.weight()

  // The score is that plan's own, and no worse than the first.
  claim @best_score == score(@best, Day(@best))
  claim @best_score <= score(@original, Day(@original))

  // A protected place that stayed open is never cut off, even to free the other one for longer.
  claim every protected in protections(@original) {
    @kept.has(protected) == protected.is_kept(Day(@original))
  }
  claim every protected in @kept { protected.is_kept(Day(@best)) }

  // Whoever else would gain, a protected fire station is never cut off for longer than it was.
  claim @fire_station_limit == fire_station_minutes(Day(@original))
  claim if @original.protects_fire_station {
    fire_station_minutes(Day(@best)) <= @fire_station_limit
  }

  // A crew that had a lunch still has one, or else has ended every pass by the time that it's due.
  claim @had_lunch == (Day(@original).lunch() is not none)
  claim if Day(@original).lunch() is not none and Day(@best).lunch() is none {
    @original.lunch_after is some(hours)
      and every run in Day(@best).runs { run.end() <= @original.start + hours * 60 }
  }

pub fn Improver.new(plan: Plan, seed: u64) -> Improver {
  claim result.original == plan and result.best == plan

  day = Day(plan)
  Improver {
    original: plan,
    kept: protections(plan).filter(protected => protected.is_kept(day)),
    fire_station_limit: fire_station_minutes(day),
    had_lunch: day.lunch() is not none,
    best: plan,
    best_score: score(plan, day),
    dice: random.new(seed),
  }
}

pub fn Improver.try_another(edit self) {
  claim @original == old @original
  claim @best.sequence.weight() == old @best.sequence.weight()
  claim @best_score.breach_minutes <= old @best_score.breach_minutes

  var candidate = @best

  // Some orders can only be improved by two changes at once.
  shuffle_once(edit candidate.sequence, edit @dice)
  if @dice.below(2) == 0 { shuffle_once(edit candidate.sequence, edit @dice) }

  day = Day(candidate)
  if not @kept.all(protected => protected.is_kept(day)) { return }
  if candidate.protects_fire_station and fire_station_minutes(day) > @fire_station_limit { return }
  if @had_lunch and day.lunch() is none and not is_laid_by_lunchtime(candidate, day) { return }
  candidate_score = score(candidate, day)
  if candidate_score < @best_score { (@best, @best_score) = (candidate, candidate_score) }
}

// This happens only if all is laid by lunchtime.
pub fn Improver.has_dropped_lunch(self) -> Bool { @had_lunch and Day(@best).lunch() is none }

fn shuffle_once(edit sequence: Sequence, edit dice: random.Rng) {
  claim sequence.weight() == old sequence.weight()
  claim sequence.is_reordering_of(old sequence)

  count = sequence.passes.size
  if count == 0 { return }
  at = dice.below(count)
  if dice.below(3) == 0 { sequence.reverse(at) } else { sequence.move(at, dice.below(count)) }
}
