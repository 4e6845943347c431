// A loose tolerance ties more values and trusts fewer directions, which can hide a copy from the
// search. So if there's room for doubt, a copy is also looked for at the default tolerance.

import ../align/fit
import ../align/problem { Problem, rounding }
import ../model/answer { Answer }
import ../model/options { Limits }
import ./allowance { Allowance }
import ./conjugation
import ./search { Outcome }

pub fn best_alignment(
  expected: Answer,
  actual: Answer,
  problem: Problem,
  default_limits: Limits,
  effort: Size,
) -> Outcome {
  claim problem.admits(result.best.transformation)

  var outcome = conjugation.best_alignment(problem, effort)
  if not search.needs_search(problem) or is_settled(problem, outcome) { return outcome }

  strict = Problem(expected, actual, problem.allowed, default_limits)
  if strict.error_limit >= problem.error_limit or not has_agreement(strict, effort) {
    return outcome
  }

  turn = conjugation.best_alignment(strict, effort).best.transformation.turn
  var work = search.budget_for(problem, effort)
  found = fit.refine(problem, turn, edit work)
  if found.error < outcome.best.error { outcome.best = found }
  outcome
}

// A pass with a faint error is only noisy, unless changes of basis have made up for a wrong turn.
fn is_settled(problem: Problem, outcome: Outcome) -> Bool {
  error = outcome.best.error
  if error > problem.error_limit { return outcome.is_conclusive }
  error <= rounding or (error <= problem.faint_length() and problem.values.ties.is_empty())
}

// Where there's none, this is far quicker than finding the best alignment.
fn has_agreement(problem: Problem, effort: Size) -> Bool {
  var allowance = Allowance(problem, effort)
  conjugation.agreeing_alignment(problem, effort, edit allowance) is some(found)
    and found.error <= problem.error_limit
}
