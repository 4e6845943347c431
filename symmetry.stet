// Compares numerical answers that may differ in sign, order, scale, rotation or choice of basis,
// and returns the transformation that best aligns them.

pub module

import ./linear/vector
import ./model/answer
import ./model/comparison
import ./model/options as settings

pub type Answer = answer.Answer
pub type CompareError = answer.CompareError
pub type Side = answer.Side
pub type Options = settings.Options
pub type Tolerance = settings.Tolerance
pub type Comparison = comparison.Comparison
pub type Verdict = comparison.Verdict

// Aligns `actual` with `expected`, and says whether they then agree. It fails only if they can't be
// compared at all.
pub fn compare(expected: Answer, actual: Answer, options: Options = Options {}) -> Comparison
    fails CompareError {
  answer.check_comparable(expected, actual)
  limits = settings.limits_for(expected, options)
  distances = vector.distances(expected.vectors, actual.vectors)
  error = vector.length(distances)
  value_error = vector.largest_magnitude(vector.difference(expected.values, actual.values))
  if not (error.is_finite() and value_error.is_finite()) { fail CompareError.out_of_range }

  Comparison {
    verdict: if error <= limits.error and value_error <= limits.value_error {
      :agree
    } else {
      :differ
    },
    distances,
    error,
    error_limit: limits.error,
    value_error,
    value_error_limit: limits.value_error,
  }
}
