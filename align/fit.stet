// Least-squares fits of the freedoms that have an exact solution.

import math
import ../linear/vector { Vector }
import ../model/transformation { Adjustment, Transformation, uses_only }
import ./problem { Problem, Vectors }

pub fn best_transformation(problem: Problem) -> Transformation {
  claim uses_only(result, problem.allowed)

  adjustments =
    List.filled_by(problem.count(), at => best_adjustment(problem, problem.actual, at, at))
  var found = Transformation { adjustments, scale: 1.0 }
  if problem.allowed.scale and not problem.allowed.length {
    found.scale = best_scale(problem.expected.rows, found.apply(problem.actual.rows))
  }

  found
}

// The sign and the stretch that bring vector `source` of `actual` nearest to expected vector `at`.
fn best_adjustment(problem: Problem, actual: Vectors, at: Int, source: Int) -> Adjustment {
  claim problem.allowed.sign or not result.is_negated
  claim problem.allowed.length or result.stretch == 1.0

  if not (problem.allowed.sign or problem.allowed.length) { return Adjustment {} }
  along = math.dot(problem.expected.rows[at], actual.directions[source])
  is_negated = problem.allowed.sign and along < 0.0
  if not problem.allowed.length { return Adjustment { is_negated } }

  reach = if is_negated { -along } else { along }
  stretch = positive_factor(reach, problem.expected.lengths[at], actual.lengths[source])
  Adjustment { is_negated, stretch }
}

fn best_scale(expected: [Vector], aligned: [Vector]) -> F64 {
  size = vector.total_length(aligned)
  if size == 0.0 { return 1.0 }
  reach = vector.total_dot(expected, aligned) / size
  positive_factor(reach, vector.total_length(expected), vector.total_dot(aligned, aligned) / size)
}

// The best positive factor for a source, given how far its target reaches in the source's
// direction. If they point apart, a smaller factor is always better, so this stops at one that's
// within rounding of the limit. Nothing is shrunk to match a zero, or any vector would pass for
// one.
fn positive_factor(reach: F64, target_length: F64, source_length: F64) -> F64 {
  if target_length == 0.0 or source_length == 0.0 { return 1.0 }
  max(reach, F64.epsilon() * target_length) / source_length
}
