// Compares numerical answers that may differ in sign, order, scale, rotation or choice of basis,
// and returns the transformation that best aligns them.

pub module

import ./align/problem { Problem }
import ./align/values
import ./linear/turn
import ./linear/vector
import ./model/answer
import ./model/comparison
import ./model/freedom { Allowed }
import ./model/options as settings
import ./model/pairing
import ./model/transformation as steps
import ./search/search

pub type Answer = answer.Answer
pub type CompareError = answer.CompareError
pub type Side = answer.Side
pub type Freedom = freedom.Freedom
pub type Options = settings.Options
pub type Tolerance = settings.Tolerance
pub type Comparison = comparison.Comparison
pub type Verdict = comparison.Verdict
pub type Transformation = steps.Transformation
pub type Pairing = pairing.Pairing
pub type Adjustment = steps.Adjustment
pub type BasisChange = steps.BasisChange
pub type Turn = turn.Turn

// Aligns `actual` with `expected`, and says whether they then agree. It fails only if they can't be
// compared at all.
pub fn compare(
  expected: Answer,
  actual: Answer,
  allowed: [Freedom] = [],
  options: Options = Options {},
) -> Comparison fails CompareError {
  claim if succeeds {
    steps.uses_only(result.transformation, Allowed.of(allowed))
      and steps.has_positive_factors(result.transformation)
  }

  claim if succeeds {
    sources = result.transformation.pairing.sources
    sources.size == expected.vectors.size
      and sources.size == actual.vectors.size
      and pairing.is_one_to_one(sources)
  }

  answer.check_comparable(expected, actual)
  if allowed.has(:basis) and expected.values.size != expected.vectors.size {
    fail CompareError.basis_without_values
  }

  limits = settings.limits_for(expected, options)
  problem = Problem(expected, actual, Allowed.of(allowed), limits)
  outcome = search.best_alignment(problem, options.search_effort)
  transformation = problem.in_original_units(outcome.best.transformation)
  if not steps.has_positive_factors(transformation) { fail CompareError.out_of_range }

  // The error is measured on the caller's own numbers, so a slip in the fitting can't cause a pass.
  distances = vector.distances(expected.vectors, transformation.apply(actual.vectors))
  error = vector.length(distances)
  value_error =
    values.largest_difference(expected.values, actual.values, transformation.pairing.sources)
  if not (error.is_finite() and value_error.is_finite()) { fail CompareError.out_of_range }

  Comparison {
    verdict: if error <= limits.error and value_error <= limits.value_error {
      :agree
    } else if outcome.is_conclusive or value_error > limits.value_error {
      :differ
    } else {
      :undecided
    },
    transformation,
    distances,
    error,
    error_limit: limits.error,
    value_error,
    value_error_limit: limits.value_error,
  }
}
