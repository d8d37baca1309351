// Looks for a kinder order by trying small changes at random, and keeping each one that helps. It
// only moves and reverses passes. It needn't find the best order there is.
import random
import ./day { Day }
import ./plan { Plan }
import ./protection { breaches }
import ./sequence { Sequence }

// Lower is better, and each field only matters when those above it are equal.
pub data Score { breach_minutes: Int, cut_off_minutes: Int, all_open: Int }
pub Score is Ordered

pub fn score(plan: Plan) -> Score {
  day = Day(plan)
  Score {
    breach_minutes: breaches(plan, day).sum(span => span.minutes()),
    cut_off_minutes: day.cut_off_minutes(),
    all_open: day.all_open() else plan.start,
  }
}

pub type Improver { pub readonly best: Plan, pub readonly best_score: Score, dice: random.Rng }

pub fn Improver.new(plan: Plan, seed: u64) -> Improver {
  Improver { best: plan, best_score: score(plan), dice: random.new(seed) }
}

pub fn Improver.try_another(edit self) {
  claim @best.sequence.weight() == old @best.sequence.weight()
  claim @best_score.breach_minutes <= old @best_score.breach_minutes

  var candidate = @best

  // Some orders can only be improved by two changes at once.
  shuffle_once(edit candidate.sequence, edit @dice)
  if @dice.below(2) == 0 { shuffle_once(edit candidate.sequence, edit @dice) }

  candidate_score = score(candidate)
  if candidate_score < @best_score { (@best, @best_score) = (candidate, candidate_score) }
}

fn shuffle_once(edit sequence: Sequence, edit dice: random.Rng) {
  claim sequence.weight() == old sequence.weight()

  count = sequence.passes.size
  if count == 0 { return }
  at = dice.below(count)
  if dice.below(3) == 0 { sequence.reverse(at) } else { sequence.move(at, dice.below(count)) }
}
