// The terms in which `compare` states its claims. They restate README.md from the caller's own
// numbers, so don't merge them with the code that they check.

import ../linear/vector
import ./answer { Answer }
import ./options { Options, Tolerance }

pub spec fn error_limit(expected: Answer, options: Options) -> F64 {
  allowance(options.tolerance, vector.total_length(expected.vectors))
}

pub spec fn value_limit(expected: Answer, options: Options) -> F64 {
  allowance(options.value_tolerance else options.tolerance, largest_magnitude(expected.values))
}

spec fn allowance(tolerance: Tolerance, size: F64) -> F64 {
  tolerance.absolute + tolerance.relative * size
}

pub spec fn largest_magnitude(values: [F64]) -> F64 {
  last = values.last() else return 0.0
  max(largest_magnitude(values[..values.size - 1]), last.abs())
}

pub proof fn largest_magnitude_is_found(values: [F64]) {
  claim identical(vector.largest_magnitude(values), largest_magnitude(values))
}

// No paired values differ by more than `gap`, and unless it's 0, some differ by just that.
pub spec fn is_largest_gap(gap: F64, expected: [F64], actual: [F64], sources: [Int]) -> Bool {
  (every at in 0..expected.size { gap_at(at, expected, actual, sources) <= gap })
    and (gap == 0.0 or any at in 0..expected.size { gap_at(at, expected, actual, sources) == gap })
}

// How far expected value `at` is from its partner. It's a NaN if it has none.
pub spec fn gap_at(at: Int, expected: [F64], actual: [F64], sources: [Int]) -> F64 {
  if not (0 <= at < min(expected.size, sources.size) and 0 <= sources[at] < actual.size) {
    return F64.nan()
  }

  (expected[at] - actual[sources[at]]).abs()
}
