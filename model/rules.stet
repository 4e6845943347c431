// The terms in which `compare` states its claims. They restate README.md and NOTES.md from the
// caller's own numbers, so don't merge them with the code that they check.

import ../linear/centroid
import ../linear/scalar { Complex }
import ../linear/vector
import ./answer { Answer }
import ./freedom { Freedom }
import ./options { Options, Tolerance }

pub spec fn are_comparable(
  expected: Answer,
  actual: Answer,
  allowed: [Freedom],
  options: Options,
) -> Bool {
  have_one_shape(expected, actual)
    and (expected.values.size == expected.vectors.size or not allowed.has(:basis))
    and (are_real(expected, actual) or not (allowed.has(:rotation) or allowed.has(:reflection)))
    and (are_movable(expected, actual, allowed) or not allowed.has(:translation))
    and has_valid_tolerances(options)
}

pub spec fn are_movable(expected: Answer, actual: Answer, allowed: [Freedom]) -> Bool {
  are_real(expected, actual)
    and not (allowed.has(:sign)
      or allowed.has(:phase)
      or allowed.has(:length)
      or allowed.has(:basis))
}

pub spec fn are_real(expected: Answer, actual: Answer) -> Bool {
  expected.imaginary_parts is none and actual.imaginary_parts is none
}

pub spec fn have_one_shape(expected: Answer, actual: Answer) -> Bool {
  count = expected.vectors.size
  dimension = if count == 0 { 0 } else { expected.vectors[0].size }
  value_count = if expected.values.size == 0 { 0 } else { count }
  has_shape(expected, count, dimension, value_count)
    and has_shape(actual, count, dimension, value_count)
}

pub spec fn has_shape(answer: Answer, count: Int, dimension: Int, value_count: Int) -> Bool {
  is_finite_matrix(answer.vectors, count, dimension)
    and answer.values.size == value_count
    and are_finite(answer.values)
    and if answer.imaginary_parts is some(imaginary) {
      is_finite_matrix(imaginary.vectors, count, dimension)
        and (imaginary.values.size == 0 or imaginary.values.size == value_count)
        and are_finite(imaginary.values)
    }
}

spec fn is_finite_matrix(rows: [List<F64>], count: Int, dimension: Int) -> Bool {
  rows.size == count and every row in rows { row.size == dimension and are_finite(row) }
}

pub spec fn has_valid_tolerances(options: Options) -> Bool {
  is_valid(options.tolerance)
    and (if options.value_tolerance is some(given) { is_valid(given) } else { true })
    and (if options.tie_tolerance is some(given) { is_valid(given) } else { true })
}

spec fn is_valid(tolerance: Tolerance) -> Bool {
  0.0 <= tolerance.relative <= F64.max_value() and 0.0 <= tolerance.absolute <= F64.max_value()
}

pub spec fn error_limit(expected: Answer, actual: Answer, options: Options, may_move: Bool) -> F64 {
  size = if may_move {
    vector.total_length(centroid.centered(expected.vectors))
  } else if expected.imaginary_parts is none {
    vector.total_length(expected.vectors)
  } else {
    vector.total_length(expected.complex_vectors())
  }

  if not (may_move and is_one_point(expected)) { return allowance(options.tolerance, size) }

  // The sum of the two sizes might overflow.
  allowance(options.tolerance, size)
    + (1e-14 * vector.total_length(expected.vectors) + 1e-14 * vector.total_length(actual.vectors))
}

// With `:translation`, such an expected shape has no size but rounding.
pub spec fn is_one_point(expected: Answer) -> Bool {
  vector.total_length(centroid.centered(expected.vectors))
    <= 1e-15 * vector.total_length(expected.vectors)
}

pub spec fn value_limit(expected: Answer, options: Options) -> F64 {
  allowance(
    options.value_tolerance else options.tolerance,
    largest_magnitude(expected.complex_values()),
  )
}

pub spec fn tie_limit(expected: Answer, options: Options) -> F64 {
  for_values = options.value_tolerance else options.tolerance
  allowance(options.tie_tolerance else for_values, largest_magnitude(expected.complex_values()))
}

spec fn allowance(tolerance: Tolerance, size: F64) -> F64 {
  tolerance.absolute + tolerance.relative * size
}

pub spec fn imaginary_coordinate(answer: Answer, at: Int, i: Int) -> F64 {
  imaginary = answer.imaginary_parts else return 0.0
  row = imaginary.vectors.get(at) else return 0.0
  row.get(i) else 0.0
}

pub spec fn imaginary_value(answer: Answer, at: Int) -> F64 {
  imaginary = answer.imaginary_parts else return 0.0
  imaginary.values.get(at) else 0.0
}

spec fn magnitude(re: F64, im: F64) -> F64 {
  if im == 0.0 { re.abs() } else { re.hypot(im) }
}

pub spec fn gap_between(a: Complex, b: Complex) -> F64 { magnitude(a.re - b.re, a.im - b.im) }

pub spec fn largest_magnitude(values: [Complex]) -> F64 {
  last = values.last() else return 0.0
  max(largest_magnitude(values[..values.size - 1]), magnitude(last.re, last.im))
}

pub proof fn largest_magnitude_is_found(values: [Complex]) {
  claim identical(vector.largest_magnitude(values), largest_magnitude(values))
}

// No paired values differ by more than `gap`, and unless it's 0, some differ by just that.
pub spec fn is_largest_gap(
  gap: F64,
  expected: [Complex],
  actual: [Complex],
  sources: [Int],
) -> Bool {
  (every at in 0..expected.size { gap_at(at, expected, actual, sources) <= gap })
    and (gap == 0.0 or any at in 0..expected.size { gap_at(at, expected, actual, sources) == gap })
}

// How far expected value `at` is from its partner. It's a NaN if it has none.
pub spec fn gap_at(at: Int, expected: [Complex], actual: [Complex], sources: [Int]) -> F64 {
  if not (0 <= at < min(expected.size, sources.size) and 0 <= sources[at] < actual.size) {
    return F64.nan()
  }

  gap_between(expected[at], actual[sources[at]])
}

pub spec fn are_finite(numbers: [F64]) -> Bool {
  every number in numbers { number.is_finite() }
}

// Ties are read from the expected values, on the line or in the plane.
pub spec fn are_ties_of(groups: [List<Int>], expected: Answer, limit: F64) -> Bool {
  if expected.imaginary_parts is some(imaginary) and imaginary.values.size > 0 {
    are_tied_in_plane(groups, expected.complex_values(), limit)
  } else {
    are_tied_groups(groups, expected.values, limit)
  }
}

pub spec fn are_tied_groups(groups: [List<Int>], values: [F64], limit: F64) -> Bool {
  are_disjoint(groups)
    and every members in groups { members.size >= 2 and is_chain(members, values, limit) }
}

// Different positions, whose values are all joined by ties.
pub spec fn is_chain(members: [Int], values: [F64], limit: F64) -> Bool {
  (every at in members { 0 <= at < values.size })
    and members.all_distinct(at => at)
    and every at in members { is_linked(values[at], members, values, limit) }
}

// The value is the highest among the members', or is within `limit` of a higher one.
pub spec fn is_linked(value: F64, members: [Int], values: [F64], limit: F64) -> Bool {
  require every at in members { 0 <= at < values.size }

  (every at in members { values[at] <= value })
    or any at in members { value < values[at] and values[at] - value <= limit }
}

pub spec fn are_tied_in_plane(groups: [List<Int>], values: [Complex], limit: F64) -> Bool {
  are_disjoint(groups)
    and every members in groups { members.size >= 2 and is_connected(members, values, limit) }
}

pub spec fn is_connected(members: [Int], values: [Complex], limit: F64) -> Bool {
  any order: List<Int> {
    is_permutation(members, order) and grows_by_ties(order, values, limit)
  }
}

// Different positions, of which each but the first has a value within `limit` of an earlier one's.
pub spec fn grows_by_ties(order: [Int], values: [Complex], limit: F64) -> Bool {
  (every at in order { 0 <= at < values.size })
    and order.all_distinct(at => at)
    and every i in 1..order.size {
      any j in 0..i { gap_between(values[order[i]], values[order[j]]) <= limit }
    }
}

// No position is in two of the groups.
pub spec fn are_disjoint(groups: [List<Int>]) -> Bool {
  every i in 0..groups.size {
    every j in 0..i {
      every at in groups[i] { not groups[j].has(at) }
    }
  }
}
