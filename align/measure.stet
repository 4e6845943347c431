// Judges an alignment. It's measured on the caller's own numbers, so a slip in the fitting can't
// cause a pass.

import ../linear/vector
import ../model/answer { Answer, CompareError }
import ../model/comparison { Comparison, Verdict }
import ../model/options { Limits }
import ../model/transformation { Transformation, has_positive_factors }
import ./values

// `is_conclusive` says whether too large an error shows that no other alignment agrees.
pub fn measure(
  expected: Answer,
  actual: Answer,
  take steps: Transformation,
  limits: Limits,
  is_conclusive: Bool,
) -> Comparison {
  distances = if answer.either_is_complex(expected, actual) {
    vector.distances(expected.complex_vectors(), steps.apply_complex(actual.complex_vectors()))
  } else {
    vector.distances(expected.vectors, steps.apply(actual.vectors))
  }

  error = vector.length(distances)
  value_error = values.largest_difference(
    expected.complex_values(),
    actual.complex_values(),
    steps.pairing.sources,
  )
  if not (has_positive_factors(steps) and error.is_finite() and value_error.is_finite()) {
    fail CompareError.out_of_range
  }

  Comparison {
    verdict: verdict_for(error <= limits.error, value_error <= limits.value_error, is_conclusive),
    transformation: steps,
    distances,
    error,
    error_limit: limits.error,
    value_error,
    value_error_limit: limits.value_error,
  }
}

table verdict_for(vectors_agree: Bool, values_agree: Bool, is_conclusive: Bool) -> Verdict {
  true  | true | _     => :agree
  false | true | false => :undecided
  _     | _    | _     => :differ
}
