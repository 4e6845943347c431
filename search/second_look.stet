// A loose tolerance ties more values and trusts fewer directions, which can hide a copy from the
// search. So if there's room for doubt, the turn is also looked for at the default tolerance.

import ../align/fit
import ../align/problem { Problem, rounding }
import ../model/answer { Answer }
import ../model/options { Limits }
import ./conjugation
import ./landmarks { Landmarks }
import ./search { Outcome }

pub fn best_alignment(
  expected: Answer,
  actual: Answer,
  problem: Problem,
  default_limits: Limits,
  effort: Size,
) -> Outcome {
  claim problem.admits(result.best.transformation)

  var outcome = conjugation.best_alignment(problem, effort)
  if not search.needs_search(problem) or outcome.best.error <= rounding { return outcome }

  strict = Problem(expected, actual, problem.allowed, default_limits)
  if not might_do_better(strict, problem, outcome) { return outcome }

  turn = conjugation.best_alignment(strict, effort).best.transformation.turn
  var work = search.budget_for(problem, effort)
  found = fit.refine(problem, turn, edit work)
  if found.error < outcome.best.error { outcome.best = found }
  outcome
}

fn might_do_better(strict: Problem, loose: Problem, outcome: Outcome) -> Bool {
  if strict.error_limit >= loose.error_limit { return false }

  // A pass with a faint error is left alone, unless changes of basis may have made up for a wrong
  // turn. It's only noisy, and so could be slow to fail at the default tolerance.
  error = outcome.best.error
  is_settled = if error > loose.error_limit {
    outcome.is_conclusive
  } else {
    loose.values.ties.is_empty() and error <= loose.faint_length()
  }

  not is_settled and not Landmarks(strict).rule_out_agreement(strict)
}
