// How close two answers have to be.

import ../linear/centroid
import ../linear/vector
import ./answer { Answer }
import ./rules

// A shape that may be moved is one point if its size about its centroid is at most this share of
// its size about the origin.
const one_point_share = 1e-15

// Its limit then gains this share of each shape's size about the origin, to cover their rounding.
const rounding_share = 1e-14

// Accepts a difference of up to `absolute + relative * size`, for the expected answer's size.
pub data Tolerance { relative: F64 = 1e-8, absolute: F64 = 0.0 }

fn Tolerance.is_valid(self) -> Bool {
  @relative.is_finite() and @absolute.is_finite() and @relative >= 0.0 and @absolute >= 0.0
}

fn Tolerance.limit(self, size: F64) -> F64 { @absolute + @relative * size }

pub data Options {
  // For the error of all the vectors together, relative to the expected ones' Frobenius norm. With
  // `:translation`, that's taken about their centroid.
  tolerance: Tolerance = Tolerance {},
  // For each value, relative to the largest expected one. If it's none, `tolerance` is used.
  value_tolerance: Tolerance? = none,
  // Expected values that are this close are tied. If it's none, the values' tolerance is used.
  tie_tolerance: Tolerance? = none,
  // Limits the search that's needed if a rotation or a reflection is free together with signs,
  // order, lengths or bases, or if close values leave it open which vectors fill a tied group. Its
  // longest time is in proportion to this. It also limits the search for remedies.
  search_effort: Size = 100,
  // Whether to work out `remedies` when the answers don't agree, which takes further comparisons.
  finds_remedies: Bool = true,
}

// What the tolerances come to for one expected answer.
pub data Limits {
  error: F64,
  value_error: F64,
  tie: F64,
  // Whether it's a shape that may be moved, and whose points coincide but for rounding.
  is_one_point: Bool,
}

pub fn limits_for(
  expected: Answer,
  actual: Answer,
  options: Options,
  may_move: Bool = false,
) -> Limits {
  claim succeeds == rules.has_valid_tolerances(options)
  claim if succeeds {
    identical(result.error, rules.error_limit(expected, actual, options, may_move))
      and result.is_one_point == (may_move and rules.is_one_point(expected))
      and identical(result.value_error, rules.value_limit(expected, options))
      and identical(result.tie, rules.tie_limit(expected, options))
  }

  for_values = options.value_tolerance else options.tolerance
  for_ties = options.tie_tolerance else for_values
  if not (options.tolerance.is_valid() and for_values.is_valid() and for_ties.is_valid()) {
    fail answer.CompareError.bad_tolerance
  }

  size = if may_move { centroid.size_about(expected.vectors) } else { answer.size_of(expected) }
  is_one_point = may_move and size <= one_point_share * vector.total_length(expected.vectors)
  var error = options.tolerance.limit(size)
  if is_one_point { error += rounding_in(expected) + rounding_in(actual) }

  values = expected.complex_values()
  largest_value = vector.largest_magnitude(values)
  proof rules.largest_magnitude_is_found(values)
  Limits {
    error,
    value_error: for_values.limit(largest_value),
    tie: for_ties.limit(largest_value),
    is_one_point,
  }
}

fn rounding_in(shape: Answer) -> F64 { rounding_share * vector.total_length(shape.vectors) }
