// What a search costs, and what the caller's effort pays for, in a Budget's steps.

import ../align/budget { Budget }
import ../align/fit
import ../align/problem { Problem }

pub const least_steps_per_effort = 20_000.0

// A unit of effort pays for trying about one alignment, or many if the problem is small.
pub fn budget_for(problem: Problem, effort: Size, max_round_steps: F64 = F64.infinity()) -> Budget {
  round = min(steps_per_round(problem), max_round_steps)
  Budget { steps: F64(effort) * (least_steps_per_effort + round) }
}

// Roughly what it costs to try one alignment.
pub fn steps_per_round(problem: Problem) -> F64 {
  count = F64(problem.count())
  rank = F64(problem.turned_rank())
  to_pair = if problem.allowed.order { count * count + count * rank * rank / 4.0 } else { 0.0 }
  F64(fit.steps_to_turn(problem)) + to_pair
}

// The least that the search for an agreement may cost, whatever the effort. It compares each tied
// group with all the vectors, to choose its landmarks, and then tries one alignment.
pub fn steps_to_start(problem: Problem) -> F64 {
  F64(problem.values.ties.size) * F64(problem.count()) + steps_per_round(problem)
}
