// Least-squares fits of the freedoms that have an exact solution.

import math
import ../linear/vector { Vector }
import ../model/pairing { Pairing, is_in_order }
import ../model/transformation { Adjustment, Transformation, uses_only }
import ./assignment
import ./problem { Problem, Vectors }

pub fn best_transformation(problem: Problem) -> Transformation {
  claim uses_only(result, problem.allowed)

  pairing = best_pairing(problem, problem.actual)
  adjustments = List.filled_by(
    problem.count(),
    at => best_adjustment(problem, problem.actual, at, pairing.sources[at]),
  )
  var found = Transformation { pairing, adjustments, scale: 1.0 }
  if problem.allowed.scale and not problem.allowed.length {
    found.scale = best_scale(problem.expected.rows, found.apply(problem.actual.rows))
  }

  found
}

// A common scale doesn't change which pairing is best, so it's left out.
fn best_pairing(problem: Problem, actual: Vectors) -> Pairing {
  claim problem.allowed.order or is_in_order(result.sources)

  if not problem.allowed.order { return Pairing.in_order(problem.count()) }
  assignment.cheapest_pairing(
    problem.count(),
    (at, source) => pair_cost(problem, actual, at, source),
  )
}

// The squared distance that would be left between two vectors if they were paired.
fn pair_cost(problem: Problem, actual: Vectors, at: Int, source: Int) -> F64 {
  if not problem.values.may_pair(at, source) { return F64.infinity() }
  factor = best_adjustment(problem, actual, at, source).factor()
  vector.squared_gap(problem.expected.rows[at], actual.rows[source], factor)
}

// The sign and the stretch that bring vector `source` of `actual` nearest to expected vector `at`.
fn best_adjustment(problem: Problem, actual: Vectors, at: Int, source: Int) -> Adjustment {
  claim problem.allowed.sign or not result.is_negated
  claim problem.allowed.length or result.stretch == 1.0

  if not (problem.allowed.sign or problem.allowed.length) { return Adjustment {} }
  along = math.dot(problem.expected.rows[at], actual.directions[source])
  is_negated = problem.allowed.sign and along < 0.0
  if not problem.allowed.length { return Adjustment { is_negated } }

  reach = if is_negated { -along } else { along }
  stretch = positive_factor(reach, problem.expected.lengths[at], actual.lengths[source])
  Adjustment { is_negated, stretch }
}

fn best_scale(expected: [Vector], aligned: [Vector]) -> F64 {
  size = vector.total_length(aligned)
  if size == 0.0 { return 1.0 }
  reach = vector.total_dot(expected, aligned) / size
  positive_factor(reach, vector.total_length(expected), vector.total_dot(aligned, aligned) / size)
}

// The best positive factor for a source, given how far its target reaches in the source's
// direction. If they point apart, a smaller factor is always better, so this stops at one that's
// within rounding of the limit. Nothing is shrunk to match a zero, or any vector would pass for
// one.
fn positive_factor(reach: F64, target_length: F64, source_length: F64) -> F64 {
  // In working units a subnormal length is as good as zero, and dividing by it could overflow.
  if min(target_length, source_length) < F64.smallest_normal() { return 1.0 }
  max(reach, F64.epsilon() * target_length) / source_length
}
