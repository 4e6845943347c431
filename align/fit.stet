// Least-squares fits. Given the turn, all the other steps have an exact solution, and so does the
// turn, given the others.

import math
import ../linear/mixing
import ../linear/parts
import ../linear/procrustes
import ../linear/projection
import ../linear/scalar { Scalar }
import ../linear/turn { Turn }
import ../linear/vector { Vector }
import ../model/freedom { Allowed }
import ../model/pairing { Pairing, is_in_order }
import ../model/transformation { Adjustment, BasisChange, Transformation, permits, uses_only }
import ./assignment { Assignment }
import ./budget { Budget }
import ./nearest
import ./overlay
import ./problem { Problem, Vectors, rounding }

// Refining ends after this many rounds, or at one that removes less than this share of the error.
const max_rounds = 1000
const least_progress = 1e-9

// This many vectors are quick to pair, however they lie.
pub const few_vectors = 100

// Both are in the problem's working units.
pub data Fit { transformation: Transformation, error: F64 }

// Fits the turn and the other steps alternately, which finds the best alignment near `start`. It
// does one round even if the budget is spent.
pub fn refine(problem: Problem, start: Turn, edit work: Budget) -> Fit {
  proved require permits(problem.allowed, start)
  claim problem.admits(result.transformation)

  var best = fit_given_turn(problem, start, edit work)
  if not problem.allowed.may_turn() { return best }

  // Plain alternation creeps when a turn and a change of basis nearly undo each other. So a round
  // carries on in the direction of the last, the more so the longer that has kept helping.
  var previous = copy problem.actual.rows, streak = 0.0
  for _ in 0..max_rounds {
    sources = problem.aligned(best.transformation, problem.actual.rows)
    ahead = extrapolated(previous, sources, streak / (streak + 3.0))
    next =
      fit_given_turn(problem, best_turn(problem.allowed, problem.expected.rows, ahead), edit work)
    has_stalled = next.error >= best.error * (1.0 - least_progress)
    if next.error < best.error { best = next }
    if (has_stalled and streak == 0.0) or best.error <= rounding or work.is_spent() { break }
    streak = if has_stalled { 0.0 } else { streak + 1.0 }
    previous = sources
  }

  best
}

fn extrapolated(previous: [Vector], take current: List<Vector>, momentum: F64) -> List<Vector> {
  for at, row in previous {
    vector.add_multiple(edit current[at], vector.difference(current[at], row), momentum)
  }

  current
}

pub fn best_turn(allowed: Allowed, targets: [Vector], sources: [Vector]) -> Turn {
  claim permits(allowed, result)

  if allowed.rotation {
    return procrustes.best_rotation(targets, sources, allowed.reflection)
  }

  if allowed.reflection { procrustes.best_mirror(targets, sources) } else { Turn {} }
}

// A turn commutes with the other steps, so they can be fitted to vectors that it has been applied
// to.
fn fit_given_turn(problem: Problem, given: Turn, edit work: Budget) -> Fit {
  proved require permits(problem.allowed, given)
  claim problem.admits(result.transformation)

  work.spend(steps_to_turn(problem))
  turned = Vectors(given.apply_to_all(problem.actual.rows))
  Assignment { pairing, excess } = best_pairing(problem, turned, problem.noise_gap, edit work)
  found = fit_given_pairing(problem, given, turned, pairing)

  // How noisy repeats are paired among themselves only matters if it could decide the verdict.
  could_pass = excess > 0.0 and found.error.powi(2) - excess <= problem.resolution().powi(2)
  if found.error <= problem.error_limit or not could_pass { return found }
  fit_given_pairing(problem, given, turned, best_pairing(problem, turned, 0.0, edit work).pairing)
}

// An alignment with a free order and no turn, found without comparing every pair of vectors.
// Returns none if that doesn't come near the limit, though a better pairing might.
pub fn fit_greedily(problem: Problem, edit work: Budget) -> Fit? {
  require problem.allowed.order

  pairing = try nearest.greedy_pairing(
    problem,
    edit work,
    (at, source) => pair_cost(problem, problem.actual, at, source),
  )

  fit_given_pairing(problem, Turn {}, problem.actual, pairing)
}

fn fit_given_pairing(problem: Problem, given: Turn, turned: Vectors, take pairing: Pairing) -> Fit {
  proved require permits(problem.allowed, given)
  proved require pairing.sources.size == problem.count()
  proved require problem.allowed.order or is_in_order(pairing.sources)
  claim problem.admits(result.transformation)

  adjustments = List.filled_by(problem.count(), at => {
    if problem.allowed.phase {
      best_phased_adjustment(problem, turned, at, pairing.sources[at])
    } else {
      best_adjustment(problem, turned, at, pairing.sources[at])
    }
  })

  basis_changes = best_basis_changes(problem, turned)
  var steps = Transformation { pairing, adjustments, basis_changes, scale: 1.0, turn: given }
  if problem.allowed.scale and not problem.allowed.length {
    steps.scale = best_scale(problem, problem.aligned(steps, turned.rows))
  }

  error = vector.total_distance(problem.expected.rows, problem.aligned(steps, turned.rows))
  Fit { transformation: steps, error }
}

// The error that a turn would leave if each vector could have its nearest partner, or none as soon
// as that's over `limit`. It's at most the true error, or twice that if there's a common scale to
// fit.
pub fn estimate_error(problem: Problem, given: Turn, limit: F64, edit work: Budget) -> F64? {
  work.spend(steps_to_turn(problem))
  turned = Vectors(given.apply_to_all(problem.actual.rows))
  negligible_cost = problem.fine_resolution().powi(2) / F64(problem.count())
  var squared = 0.0
  for at in 0..problem.count() {
    if problem.values.is_tied(at) { continue }
    if pair_cost(problem, turned, at, problem.values.partner(at)) <= negligible_cost { continue }
    (first, end) = problem.source_range(at)
    work.spend(end - first)
    var least = F64.infinity(), source = problem.values.next_close(at, first, end)
    while source < end {
      least = min(least, pair_cost(problem, turned, at, source))
      source = problem.values.next_close(at, source + 1, end)
    }

    squared += least
    if squared.sqrt() > limit { return none }
  }

  for members in problem.values.ties {
    squared += best_mixing(problem, turned, members).error.powi(2)
    if squared.sqrt() > limit { return none }
  }

  squared.sqrt()
}

// Roughly what it costs to fit any turn that's allowed, apply it, and mix the tied groups.
pub fn steps_to_turn(problem: Problem) -> Int {
  rank = problem.turned_rank()
  ties = problem.values.ties.sum(members => members.size * members.size)
  problem.count() * (2 * rank + 20) + 50 * (rank * rank + ties)
}

// A common scale doesn't change which pairing is best, so it's left out. Vectors that are within
// `noise_gap` of each other may be paired even if that isn't the best.
fn best_pairing(
  problem: Problem,
  actual: Vectors,
  noise_gap: F64,
  edit work: Budget,
) -> Assignment {
  claim problem.allowed.order or is_in_order(result.pairing.sources)

  count = problem.count()
  if not problem.allowed.order { return Assignment { pairing: Pairing.in_order(count) } }
  if count <= few_vectors { return by_expected(problem, actual, noise_gap, edit work) }
  (partners, factor) = overlay.for_pairing(problem, actual) else (copy actual, 1.0)
  found = by_fewer_repeats(problem, partners, noise_gap, edit work)
  Assignment { ..found, excess: found.excess / factor }
}

// Equal vectors would all compete for one partner, while as partners they're simply tied. So the
// answer that has fewer of them chooses.
fn by_fewer_repeats(
  problem: Problem,
  actual: Vectors,
  noise_gap: F64,
  edit work: Budget,
) -> Assignment {
  if nearest.repeats(problem, problem.expected) <= nearest.repeats(problem, actual) {
    return by_expected(problem, actual, noise_gap, edit work)
  }

  backward = assignment.nearly_cheapest(
    problem.count(),
    noise_gap.powi(2),
    edit work,
    (source, at) => pair_cost(problem, actual, at, source),
  )

  Assignment { ..backward, pairing: backward.pairing.inverse() }
}

fn by_expected(problem: Problem, actual: Vectors, noise_gap: F64, edit work: Budget) -> Assignment {
  assignment.nearly_cheapest(problem.count(), noise_gap.powi(2), edit work, (at, source) => {
    pair_cost(problem, actual, at, source)
  })
}

// The squared distance that would be left between two vectors if they were paired.
inline fn pair_cost(problem: Problem, actual: Vectors, at: Int, source: Int) -> F64 {
  if not problem.values.may_pair(at, source) { return F64.infinity() }
  if problem.is_complex { return complex_pair_cost(problem, actual, at, source) }
  factor = best_adjustment(problem, actual, at, source).factor()
  vector.squared_gap(problem.expected.rows[at], actual.rows[source], factor)
}

fn complex_pair_cost(problem: Problem, actual: Vectors, at: Int, source: Int) -> F64 {
  if not problem.values.are_close_in_plane(at, source) { return F64.infinity() }
  (target, partner) = (problem.expected.rows[at], actual.rows[source])
  if not problem.allowed.phase {
    return vector.squared_gap(
      target,
      partner,
      best_adjustment(problem, actual, at, source).factor(),
    )
  }

  Adjustment { phase_shift, stretch, .. } = best_phased_adjustment(problem, actual, at, source)
  parts.squared_gap(target, partner, phase_shift * stretch)
}

// The sign and the stretch that bring vector `source` of `actual` nearest to expected vector `at`.
fn best_adjustment(problem: Problem, actual: Vectors, at: Int, source: Int) -> Adjustment {
  claim problem.allowed.sign or not result.is_negated
  claim problem.allowed.length or result.stretch == 1.0

  if problem.values.is_tied(at) { return Adjustment {} }  // Its change of basis does both.
  if not (problem.allowed.sign or problem.allowed.length) { return Adjustment {} }
  along = math.dot(problem.expected.rows[at], actual.directions[source])
  is_negated = problem.allowed.sign and along < 0.0
  if not problem.allowed.length { return Adjustment { is_negated } }

  reach = if is_negated { -along } else { along }
  Adjustment { is_negated, stretch: best_stretch(problem, actual, at, source, reach) }
}

// The same, with a phase in place of the sign.
fn best_phased_adjustment(problem: Problem, actual: Vectors, at: Int, source: Int) -> Adjustment {
  claim not result.is_negated
  claim problem.allowed.length or result.stretch == 1.0

  if problem.values.is_tied(at) { return Adjustment {} }

  // If they're perpendicular, no phase brings them closer, and the cosine's is only rounding.
  cosine = parts.inner(problem.expected.directions[at], actual.directions[source])
  size = cosine.magnitude()
  phase_shift = if size < rounding { scalar.one } else { cosine / size }
  if not problem.allowed.length { return Adjustment { phase_shift } }

  along = parts.inner(problem.expected.rows[at], actual.directions[source])
  reach = (along * phase_shift.conj()).re
  Adjustment { phase_shift, stretch: best_stretch(problem, actual, at, source, reach) }
}

// `reach` is how far the expected vector goes in its partner's direction.
inline fn best_stretch(problem: Problem, actual: Vectors, at: Int, source: Int, reach: F64) -> F64 {
  length = problem.expected.lengths[at]

  // A faint vector counts as a zero, unless its partner points its way.
  is_zero = problem.is_faint[at] and not mixing.points_along(reach / length)
  positive_factor(problem, reach, if is_zero { 0.0 } else { length }, actual.lengths[source])
}

fn best_basis_changes(problem: Problem, actual: Vectors) -> List<BasisChange> {
  claim problem.allowed.basis or result.size == 0
  claim if problem.allowed.basis { result.map(change => change.members) == problem.values.ties }

  if not problem.allowed.basis { return [] }
  problem.values.ties.map(members => {
    Mixing { weights, imaginary_weights, .. } = best_mixing(problem, actual, members)
    BasisChange { members, weights, imaginary_weights }
  })
}

type Mixing { weights: List<Vector>, imaginary_weights: List<Vector> = [], error: F64 }

fn best_mixing(problem: Problem, actual: Vectors, members: [Int]) -> Mixing {
  targets = members.map(at => problem.expected.rows[at])
  sources = members.map(at => actual.rows[problem.values.partner(at)])
  if not problem.is_complex {
    (weights, error) = best_weights(problem, targets, sources)
    return Mixing { weights, error }
  }

  // Mixing the two parts as real vectors could hide a conjugation.
  (weights, error) =
    best_weights(problem, parts.from_side_by_side(targets), parts.from_side_by_side(sources))
  Mixing { weights: parts.real(weights), imaginary_weights: parts.imaginary(weights), error }
}

// Returns them with the error that they leave.
fn best_weights<T: Scalar>(
  problem: Problem,
  targets: [List<T>],
  sources: [List<T>],
) -> (List<List<T>>, F64) {
  var choices: List<List<List<T>>> = [mixing.best_orthogonal(targets, sources)]
  if problem.allowed.length { choices.append(skewed_choices(problem, targets, sources)) }

  // Starting from the identity leaves equal answers with no error at all, even from rounding.
  var best = vector.axes<T>(targets.size), least = vector.total_distance(targets, sources)
  for weights in take choices {
    error = vector.total_distance(targets, vector.product(weights, sources))
    if error < least { (best, least) = (weights, error) }
  }

  (best, least)
}

fn skewed_choices<T: Scalar>(
  problem: Problem,
  targets: [List<T>],
  sources: [List<T>],
) -> List<List<List<T>>> {
  // Real answers don't take the shortcut, which would change the rounding in their results.
  short = problem.short_length()
  if problem.is_complex and projection.clear_mixing(targets, sources, short) is some(weights) {
    return [weights]
  }

  mixing.invertible_choices(targets, sources, short, problem.faint_limit)
}

fn best_scale(problem: Problem, aligned: [Vector]) -> F64 {
  size = vector.total_length(aligned)
  if size == 0.0 { return 1.0 }
  expected = problem.expected.rows
  reach = vector.total_dot(expected, aligned) / size
  positive_factor(
    problem,
    reach,
    vector.total_length(expected),
    vector.total_dot(aligned, aligned) / size,
  )
}

// The best positive factor for a source, given how far its target reaches in the source's
// direction. If they point apart, a smaller factor is always better, so this stops at one that's
// within rounding of the limit, or sooner if wiping the source out could pass. Nothing is shrunk to
// match a zero, or any vector would pass for one.
fn positive_factor(problem: Problem, reach: F64, target_length: F64, source_length: F64) -> F64 {
  // In working units a subnormal length is as good as zero, and dividing by it could overflow.
  if min(target_length, source_length) < F64.smallest_normal() { return problem.neutral_factor() }

  shortest = if target_length <= problem.short_length() {
    min(target_length / 2.0, source_length * problem.neutral_factor())
  } else {
    F64.epsilon() * target_length
  }

  max(reach, shortest) / source_length
}
