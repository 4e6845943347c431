// Finds the best alignment. The search is in layers. Each makes one choice, and hands the problem
// that's left to the next, once for every option that it tries. From the outside in, they are:
//
// 1. conjugation.stet, which chooses whether to conjugate the actual vectors.
// 2. groupings.stet, which chooses the actual vectors that fill each tied group.
// 3. faint.stet, which guesses the faint vectors whose partners point their way.
// 4. turning.stet, which chooses the turn. Given that, align/ fits all the other steps exactly.
//
// A layer has two functions. `best_over_…` finds the best alignment, whether or not it agrees.
// `agreeing_over_…` looks only for one that's within the limit, so it gives up much sooner. The
// second look below and the remedies use that one. The last layer's is in agreement.stet.

import ../align/fit
import ../align/problem { Problem, rounding }
import ../model/answer { Answer }
import ../model/options { Limits }
import ./allowance { Allowance }
import ./conjugation
import ./cost
import ./outcome { Goal, Outcome }
import ./turning

// A loose tolerance ties more values and trusts fewer directions, which can hide a copy from the
// search. So if there's room for doubt, this takes a second look for a copy at `default_limits`.
pub fn best_alignment(
  expected: Answer,
  actual: Answer,
  problem: Problem,
  default_limits: Limits,
  effort: Size,
) -> Outcome {
  claim problem.admits(result.best.transformation)

  var outcome = conjugation.best_over_conjugation(problem, Goal.exact(), effort)
  if not turning.needs_search(problem) or is_settled(problem, outcome) { return outcome }

  strict = Problem(expected, actual, problem.allowed, default_limits)
  if strict.error_limit >= problem.error_limit or not has_agreement(strict, effort) {
    return outcome
  }

  turn = conjugation.best_over_conjugation(strict, Goal.exact(), effort).best.transformation.turn
  var work = cost.budget_for(problem, effort)
  found = fit.refine(problem, turn, edit work)
  if found.error < outcome.best.error { outcome.best = found }
  outcome
}

// A pass whose error is no longer than a faint vector can be is only noisy, unless changes of basis
// have made up for a wrong turn.
fn is_settled(problem: Problem, outcome: Outcome) -> Bool {
  error = outcome.best.error
  if error > problem.error_limit { return outcome.is_conclusive }
  error <= rounding or (error <= problem.faint_length() and problem.values.ties.is_empty())
}

// Where there's none, this is far quicker than finding the best alignment.
fn has_agreement(problem: Problem, effort: Size) -> Bool {
  var allowance = Allowance(problem, effort)
  conjugation.agreeing_over_conjugation(problem, effort, edit allowance)
    .is_within(problem.error_limit)
}
