// Lays an answer that's been moved or rescaled on top of the other. The best pairing and the best
// turn are then far quicker to find.

import ../linear/centroid
import ../linear/vector { Vector }
import ./problem { Problem, Vectors }

// Both answers about their centers, with the actual one multiplied by `factor` to make it as large.
// `center` is where the expected one's was.
pub data Overlay { expected: List<Vector>, actual: List<Vector>, factor: F64, center: Vector }

// Returns none if lengths are free, or either answer has no size.
pub fn overlaid(problem: Problem, actual: Vectors) -> Overlay? {
  if problem.allowed.length { return none }

  // What these freedoms can do depends on where the origin is, so it's the center.
  keeps_origin = problem.allowed.sign or problem.allowed.phase or problem.allowed.basis
  rows = problem.expected.rows
  (wanted, given, center) = if keeps_origin {
    (copy rows, copy actual.rows, List.filled(vector.width(rows), 0.0))
  } else {
    (centroid.centered(rows), centroid.centered(actual.rows), centroid.of(rows))
  }

  factor = vector.total_length(wanted) / vector.total_length(given)
  if not (factor > 0.0 and factor.is_finite()) { return none }
  Overlay { expected: wanted, actual: given.map(row => vector.scaled(row, factor)), factor, center }
}
