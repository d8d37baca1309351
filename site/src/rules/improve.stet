// Looks for a kinder order by moving and reversing passes at random. It keeps a change only if that
// ranks better by its Score, and gives up none of the Safeguards. It needn't find the best order.
import random
import ./day { Day }
import ./plan { Plan }
import ./protection { breaches }
import ./safeguards { Safeguards, gives_up_nothing }
import ./sequence { Sequence }

// Lower is better, and each field only matters when those above it are equal.
pub data Score { breach_minutes: Int, held_minutes: Int, cut_off_minutes: Int, all_open: Int }
pub Score is Ordered

pub fn score(plan: Plan, day: Day) -> Score {
  claim (result.breach_minutes > 0) == not breaches(plan, day).is_empty()

  Score {
    breach_minutes: breaches(plan, day).sum(span => span.minutes()),
    held_minutes: day.held_minutes(),
    cut_off_minutes: day.cut_off_minutes(),
    all_open: day.all_open() else plan.start,
  }
}

pub type Improver {
  original: Plan,
  safeguards: Safeguards,
  pub readonly best: Plan,
  pub readonly best_score: Score,
  dice: random.Rng,
}
  // Only the order and the directions differ from the plan that the search began with.
  claim @best == Plan { ..@original, sequence: @best.sequence }
  claim @best.sequence.is_reordering_of(@original.sequence)
  claim @best.sequence.weight() == @original.sequence.weight()

  // The score is that plan's own, and no worse than the first.
  claim @best_score == score(@best, Day(@best))
  claim @best_score <= score(@original, Day(@original))

  // No order gets past the safeguards that gives up what the first plan had.
  claim every day: Day {
    if @safeguards.allow(day) { gives_up_nothing(@original, Day(@original), day) }
  }
  claim gives_up_nothing(@original, Day(@original), Day(@best))

pub fn Improver.new(plan: Plan, seed: u64) -> Improver {
  claim result.original == plan and result.best == plan

  day = Day(plan)
  Improver {
    original: plan,
    safeguards: Safeguards(plan, day),
    best: plan,
    best_score: score(plan, day),
    dice: random.new(seed),
  }
}

pub fn Improver.try_another(edit self) {
  claim @original == old @original
  claim @best_score.breach_minutes <= old @best_score.breach_minutes

  var candidate = @best

  // Some orders can only be improved by two changes at once.
  shuffle_once(edit candidate.sequence, edit @dice)
  if @dice.below(2) == 0 { shuffle_once(edit candidate.sequence, edit @dice) }

  day = Day(candidate)
  if not @safeguards.allow(day) { return }
  candidate_score = score(candidate, day)
  if candidate_score < @best_score { (@best, @best_score) = (candidate, candidate_score) }
}

// This happens only if all is laid by lunchtime.
pub fn Improver.has_dropped_lunch(self) -> Bool { @safeguards.is_lunch_dropped(Day(@best)) }

fn shuffle_once(edit sequence: Sequence, edit dice: random.Rng) {
  claim sequence.weight() == old sequence.weight()
  claim sequence.is_reordering_of(old sequence)

  count = sequence.passes.size
  if count == 0 { return }
  at = dice.below(count)
  if dice.below(3) == 0 { sequence.reverse(at) } else { sequence.move(at, dice.below(count)) }
}
