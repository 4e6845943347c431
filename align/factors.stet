// The best factors: each untied vector's own sign, phase and stretch, and the scale of them all.

import math
import ../linear/mixing
import ../linear/parts
import ../linear/scalar
import ../linear/vector { Vector }
import ../model/transformation { Adjustment }
import ./problem { Problem, Vectors, rounding }

// The squared distance that would be left between two vectors if they were paired.
pub inline fn pair_cost(problem: Problem, actual: Vectors, at: Int, source: Int) -> F64 {
  if not problem.values.may_pair(at, source) { return F64.infinity() }
  if problem.is_complex { return complex_pair_cost(problem, actual, at, source) }
  factor = best_adjustment(problem, actual, at, source).factor()
  vector.squared_gap(problem.expected.rows[at], actual.rows[source], factor)
}

fn complex_pair_cost(problem: Problem, actual: Vectors, at: Int, source: Int) -> F64 {
  if not problem.values.are_close_in_plane(at, source) { return F64.infinity() }
  (target, partner) = (problem.expected.rows[at], actual.rows[source])
  if not problem.allowed.phase {
    return vector.squared_gap(
      target,
      partner,
      best_adjustment(problem, actual, at, source).factor(),
    )
  }

  Adjustment { phase_shift, stretch, .. } = best_phased_adjustment(problem, actual, at, source)
  parts.squared_gap(target, partner, phase_shift * stretch)
}

// The sign and the stretch that bring vector `source` of `actual` nearest to expected vector `at`.
pub fn best_adjustment(problem: Problem, actual: Vectors, at: Int, source: Int) -> Adjustment {
  claim problem.allowed.sign or not result.is_negated
  claim problem.allowed.length or result.stretch == 1.0

  if problem.values.is_tied(at) { return Adjustment {} }  // Its change of basis does both.
  if not (problem.allowed.sign or problem.allowed.length) { return Adjustment {} }
  along = math.dot(problem.expected.rows[at], actual.directions[source])
  is_negated = problem.allowed.sign and along < 0.0
  if not problem.allowed.length { return Adjustment { is_negated } }

  reach = if is_negated { -along } else { along }
  Adjustment { is_negated, stretch: best_stretch(problem, actual, at, source, reach) }
}

// The same, with a phase in place of the sign.
pub fn best_phased_adjustment(
  problem: Problem,
  actual: Vectors,
  at: Int,
  source: Int,
) -> Adjustment {
  claim not result.is_negated
  claim problem.allowed.length or result.stretch == 1.0

  if problem.values.is_tied(at) { return Adjustment {} }

  // If they're perpendicular, no phase brings them closer, and the cosine's is only rounding.
  cosine = parts.inner(problem.expected.directions[at], actual.directions[source])
  size = cosine.magnitude()
  phase_shift = if size < rounding { scalar.one } else { cosine / size }
  if not problem.allowed.length { return Adjustment { phase_shift } }

  along = parts.inner(problem.expected.rows[at], actual.directions[source])
  reach = (along * phase_shift.conj()).re
  Adjustment { phase_shift, stretch: best_stretch(problem, actual, at, source, reach) }
}

// `reach` is how far the expected vector goes in its partner's direction.
inline fn best_stretch(problem: Problem, actual: Vectors, at: Int, source: Int, reach: F64) -> F64 {
  length = problem.expected.lengths[at]

  // A faint vector counts as a zero, unless its partner points its way.
  is_zero = problem.is_faint[at] and not mixing.points_along(reach / length)
  positive_factor(problem, reach, if is_zero { 0.0 } else { length }, actual.lengths[source])
}

pub fn best_scale(problem: Problem, aligned: [Vector]) -> F64 {
  size = vector.total_length(aligned)
  if size == 0.0 { return 1.0 }
  expected = problem.expected.rows
  reach = vector.total_dot(expected, aligned) / size
  positive_factor(
    problem,
    reach,
    vector.total_length(expected),
    vector.total_dot(aligned, aligned) / size,
  )
}

// The best positive factor for a source, given how far its target reaches in the source's
// direction. If they point apart, a smaller factor is always better, so this stops at one that's
// within rounding of the limit, or sooner if wiping the source out could pass. Nothing is shrunk to
// match a zero, or any vector would pass for one.
fn positive_factor(problem: Problem, reach: F64, target_length: F64, source_length: F64) -> F64 {
  // In working units a subnormal length is as good as zero, and dividing by it could overflow.
  if min(target_length, source_length) < F64.smallest_normal() { return problem.neutral_factor() }

  shortest = if target_length <= problem.short_length() {
    min(target_length / 2.0, source_length * problem.neutral_factor())
  } else {
    F64.epsilon() * target_length
  }

  max(reach, shortest) / source_length
}
