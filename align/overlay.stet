// Moving or rescaling a whole answer doesn't change which pairing is best, since it adds the same
// to the cost of each, or multiplies their differences alike. But the pairing is far quicker to
// find if the two answers lie on top of each other, and so is a turn.

import ../linear/centroid
import ../linear/vector { Vector }
import ./nearest
import ./problem { Problem, Vectors, rounding }

// Both answers about their centers, with the actual one multiplied by `factor` to make it as large.
// `center` is where the expected one's was.
pub data Overlay { expected: List<Vector>, actual: List<Vector>, factor: F64, center: Vector }

// Returns none if lengths are free, or either answer has no size.
pub fn overlaid(problem: Problem, actual: Vectors) -> Overlay? {
  if problem.allowed.length { return none }

  // What these freedoms can do depends on where the origin is, so it's the center.
  keeps_origin = problem.allowed.sign or problem.allowed.phase or problem.allowed.basis
  rows = problem.expected.rows
  (wanted, given, center) = if keeps_origin {
    (copy rows, copy actual.rows, List.filled(vector.width(rows), 0.0))
  } else {
    (centroid.centered(rows), centroid.centered(actual.rows), centroid.of(rows))
  }

  factor = vector.total_length(wanted) / vector.total_length(given)
  if not (factor > 0.0 and factor.is_finite()) { return none }
  Overlay { expected: wanted, actual: given.map(row => vector.scaled(row, factor)), factor, center }
}

// The actual vectors on top of the problem's expected ones, and the factor that took. Returns none
// unless most are then clearly nearer, which they aren't if a few strays set the answers apart.
pub fn for_pairing(problem: Problem, actual: Vectors) -> (Vectors, F64)? {
  gap = nearest.typical_gap(problem, actual)
  if gap <= rounding { return none }

  overlay = try overlaid(problem, actual)
  moved = Vectors(overlay.actual.map(row => vector.sum(row, overlay.center)))
  if 2.0 * nearest.typical_gap(problem, moved) > gap { return none }
  (moved, overlay.factor)
}
